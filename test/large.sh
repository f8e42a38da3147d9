#!/bin/sh
# Runs the built program, $PROGRAM, on many addresses, and on enormous values.
set -eu

cat > templates <<'END'
country US
  max-width 20
  max-lines 3
  line {name}
  line {street}
  line {zip}
  protect zip
  abbreviate Street to St
  abbreviate Boulevard to Blvd
  abbreviate North to N
END

awk 'BEGIN {
  print "country,name,street,zip"
  for (i = 1; i <= 100000; i++) print "US,Zoë " i ",North Lakeshore Boulevard," i
}' > many
awk 'BEGIN {
  for (i = 1; i <= 100000; i++) print (i > 1 ? "\n" : "") "Zoë " i "\nNorth Lakeshore Blvd\n" i
}' > expected
"$PROGRAM" print templates many > out
cmp expected out

awk 'BEGIN {
  printf "country,name,street,zip\nUS,Al,"
  for (i = 1; i <= 200000; i++) printf "North "
  print ",1"
}' > huge
code=0
"$PROGRAM" print templates huge > out 2> err || code=$?
[ "$code" = 1 ]
[ ! -s out ]
grep -q '^huge:2: rejected: line 2 is 399999 columns wide' err

echo 'require zip if street' >> templates
awk -F, 'BEGIN { OFS = "," } NR > 1 && NR % 2 == 0 { $4 = "" } { print }' many > half
code=0
"$PROGRAM" print templates half > out 2> err || code=$?
[ "$code" = 1 ]
[ "$(grep -c '{street} has a value, so {zip} is required' err)" = 50000 ]
grep -q '^50,000 labels printed, 50,000 addresses rejected' err

# Every stage of the abbreviations changes this value, and so has to be broken afresh.
echo 'wrap street' >> templates
awk 'BEGIN {
  printf "country,name,street,zip\nUS,Al,"
  for (i = 1; i <= 2500; i++) printf "North Lakeshore Boulevard Street "
  print ",1"
}' > pasted
code=0
timeout 10 "$PROGRAM" print templates pasted > out 2> err || code=$?
[ "$code" = 1 ]
[ ! -s out ]
grep -q '^pasted:2: rejected: the label has 2502 lines' err

sed 's/max-lines 3/max-lines 3000/' templates > tall
timeout 10 "$PROGRAM" print tall pasted > out
[ "$(grep -cx 'N Lakeshore Blvd St' out)" = 2500 ]

sed 's/^  line/  caps-line/' tall > capitals
timeout 10 "$PROGRAM" print capitals pasted > out
[ "$(grep -cx 'N LAKESHORE BLVD ST' out)" = 2500 ]

"$PROGRAM" print capitals many > out
sed 's/Zoë/ZOË/; s/North Lakeshore Blvd/NORTH LAKESHORE BLVD/' expected | cmp - out

# Of all the runs of spaces in this value, only one has something visible on both sides.
awk 'BEGIN {
  printf "country,name,street,zip\nUS,Al,"
  for (i = 1; i <= 100000; i++) printf "\342\200\213 "
  printf "Elm Road"
  for (i = 1; i <= 100000; i++) printf " \342\200\213"
  print ",1"
}' > hollow
code=0
timeout 10 "$PROGRAM" print capitals hollow > out 2> err || code=$?
[ "$code" = 1 ]
[ "$(grep -c '^  this stretch is 10000[34] columns wide' err)" = 2 ]

# A fault in the last row of a long list still stops every label.
{ cat many; echo 'country,street,name,zip'; } > joined
code=0
"$PROGRAM" print templates joined > out 2> err || code=$?
[ "$code" = 2 ]
[ ! -s out ]
grep -q '^joined:100002: .* the columns differ' err

# These two quotes make one cell of the whole list.
sed '2s/,1$/,"1/; $s/$/"/' many > swallowed
code=0
timeout 10 "$PROGRAM" print templates swallowed > out 2> err || code=$?
[ "$code" = 2 ]
[ ! -s out ]
grep -q '^swallowed:2: lines 2 to 100001 .* stray quote' err
