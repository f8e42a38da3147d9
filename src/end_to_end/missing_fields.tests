// What a missing field takes with it, and when it gets its address rejected.
import server/scenarios { CommandResult }
import ../main { print_rows, template_of, with_tool }

// ## Separators and groups

test "a missing field takes its separators, and the data keeps its punctuation" with scenarios {
  template = template_of(
    [
      `line Attn: {contact}, {team}`,
      `line {city}, {region} {postcode}`,
      `line {zip}-{extra} {town}`,
    ],
    max_width: 32,
    max_lines: 3,
  )
  with_tool(() => {
    ran = print_rows(template, [
      "country,contact,team,city,region,postcode,zip,extra,town",
      "XX,,Sales,Salem,,97301,10115,,Berlin",
      "XX,,,,OR,97301,,,Berlin",
      `XX,"Lee,, Jr.,",,- Salem -,,,10115,22,`,
    ])
    expect ran == CommandResult {
      stdout: "Attn: Sales\nSalem, 97301\n10115 Berlin\n\nOR 97301\nBerlin\n\n"
        + "Attn: Lee,, Jr.,\n- Salem -\n10115-22\n",
    }
  })
}

test "a fixed line is always printed, but isn't a label by itself" with scenarios {
  template = template_of(
    ["# Air mail only", "line - AIR MAIL -", `line [{name}\,]`, `line {city}[ \[{zone}\]]`],
    max_width: 20,
    max_lines: 3,
  )
  with_tool(() => {
    ran = print_rows(template, [
      "country,name,city,zone,note",
      "XX,Al,Oslo,4,",
      "XX,,,,call first",
      "XX,,Oslo,,",
    ])
    expect (ran.exit_code, ran.stdout) == (1, "- AIR MAIL -\nAl,\nOslo [4]\n\n- AIR MAIL -\nOslo\n")
    expect ran.stderr.starts_with("a:3: rejected: it has no value that the template for XX prints")
  })
}

test "a group may have a separator at one end" with scenarios {
  template = template_of([`line {city}[, {region}] {postcode}`, `line {town}[ {ward}]{street}`])
  with_tool(() => {
    ran = print_rows(template, [
      "country,city,region,postcode,town,ward,street", "XX,Salem,,97301,,,", "XX,Salem,OR,97301,,,",
      "XX,,,,千代田区,,丸の内",
    ])
    expect ran == CommandResult { stdout: "Salem 97301\n\nSalem, OR 97301\n\n千代田区丸の内\n" }
  })
}

test "an & outlives its field, unless it's in the field's group" with scenarios {
  couple: List<Str> = ["country,first,partner,surname,note", `XX,Ann,,Lee,"tube 12"""`]
  with_tool(() => {
    expect print_rows(template_of([`line {first} & {partner} {surname}`]), couple)
      == CommandResult { stdout: "Ann & Lee\n" }
    expect print_rows(template_of([`line {first}[ & {partner}] {surname}`]), couple)
      == CommandResult { stdout: "Ann Lee\n" }
  })
}

// ## Required and protected fields

test "an address without its required fields is rejected at its line" with scenarios {
  template = template_of(
    [
      `line {name}`,
      `line {street}`,
      `line {city} {postcode}`,
      "require street, postcode",
      "abbreviate Boulevard to Blvd",
    ],
    max_width: 18,
  )
  with_tool(() => {
    ran = print_rows(template, [
      "country,name,street,city,postcode",
      "XX,Bo Li,,,",
      "XX,Ann Lee,9 Lakeshore Boulevard,Chicago,60610",
      "XX,Cy Orr,5 Elm St,Salem,",
      "XX,,5 Elm St,,97301",
    ])
    expect ran.exit_code == 1
    expect ran.stdout == "Ann Lee\n9 Lakeshore Blvd\nChicago 60610\n\n5 Elm St\n97301\n"
    expect ran.stderr.lines() == [
      `a:2: rejected: {street} is required, but it's missing`,
      `a:2: rejected: {postcode} is required, but it's missing`,
      `a:4: rejected: {postcode} is required, but it's missing`,
      "2 labels printed, 2 addresses rejected",
    ]
  })
}

test "a requirement with a condition leaves other addresses alone" with scenarios {
  template =
    template_of(["require number if unit", `line {name}`, `line {street} {number}[/{unit}]`])
  with_tool(() => {
    ran = print_rows(template, [
      "country,name,street,number,unit",
      "XX,Eva Roth,Hauptstraße,,4",
      "XX,Jan Roth,Hauptstraße,17,4",
      "XX,Uta Roth,Schlosshof,,",
    ])
    expect (ran.exit_code, ran.stdout)
      == (1, "Jan Roth\nHauptstraße 17/4\n\nUta Roth\nSchlosshof\n")
    expect ran.stderr.starts_with(`a:2: rejected: {unit} has a value, so {number} is required`)
  })
}

test "a postal code that's left out with its group gets the address rejected" with scenarios {
  (keyword, need) = each(("require", "required"), ("protect", "protected"))
  template = template_of([`line {name}`, `line [{postcode} {city}]`, "{keyword} postcode"])
  with_tool(() => {
    ran = print_rows(template, [
      "country,name,postcode,city",
      "XX,Eva Roth,60327,",
      "XX,Jan Roth,10115,Berlin",
    ])
    expect (ran.exit_code, ran.stdout) == (1, "Jan Roth\n10115 Berlin\n")
    expect ran.stderr.lines()[0]
      == "a:2: rejected: \{postcode} is {need}, but it's left out with its group"
        + ` because {city} is missing`
  })
}

test "a protected postal code may be in any one of its places" with scenarios {
  template = template_of([
    `line {name}`,
    `line [{postcode} {city}]`,
    `line [{postcode} {depot}]`,
    "protect postcode",
  ])
  with_tool(() => {
    ran = print_rows(template, [
      "country,name,postcode,city,depot",
      "XX,Eva Roth,60327,,",
      "XX,Jan Roth,10115,,Mitte",
      "XX,Uta Roth,,Berlin,",
    ])
    expect (ran.exit_code, ran.stdout) == (1, "Jan Roth\n10115 Mitte\n\nUta Roth\n")
    expect ran.stderr.lines()[0]
      == `a:2: rejected: {postcode} is protected, but it's left out with its group`
        + ` because {city}, {depot} are missing`
  })
}
