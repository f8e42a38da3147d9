# Sample templates. They show the language, and aren't postal advice.

country US, USA, "United States"
  max-width 28
  max-lines 4
  line {name}
  line {company}
  line {number} {street}[, Apt {unit}]
  line {city}, {region} {postcode}
  wrap company
  break before unit, region
  protect name, postcode
  require street, city
  abbreviate Boulevard to Blvd in street
  abbreviate Street to St in street
  abbreviate North to N in street
  abbreviate Incorporated to Inc. in company

country DE, Germany, Deutschland
  max-width 24
  max-lines 5
  line {company}
  line {name}
  line {street} {number}[/{unit}]
  caps-line {postcode} {city}
  line GERMANY
  wrap company
  protect name, postcode
  require street, city
  require number if unit
  abbreviate Straße to Str.
  abbreviate *straße to str.
  abbreviate "am Main" to a.M. in city

country JP, Japan
  max-width 28
  max-lines 5
  line [〒{postcode}]
  line {region}{city}{street} {number}[ {unit}号室]
  line {company}
  line [{name} 様]
  line JAPAN
  break before unit
  protect name, postcode
  require street, city
  require number if unit
  abbreviate *株式会社* to (株) in company
