// What an abbreviation matches, and what it prints.
import server/scenarios { CommandResult }
import ../main { print_rows, template_of, with_tool }

test "each line gets just the abbreviations it needs, and a protected one none" with scenarios {
  template = template_of(
    [
      `line {name}`,
      `line {street}`,
      `line {city}`,
      "protect name",
      "abbreviate Boulevard to Blvd",
      "abbreviate North to N",
      "abbreviate Blvd to Bd in street",
    ],
    max_width: 12,
    max_lines: 3,
  )
  with_tool(() => {
    ran = print_rows(template, [
      "country,name,street,city",
      "XX,Al North,North Boulevard,North Bend",
      "XX,Bo,North Lakeway Boulevard,North Bay Boulevard",
      "XX,Cyrilla North,1 Elm St,Salem",
      "XX,Di,NORTH BOULEVARD,Salem",
    ])
    expect ran.exit_code == 1
    expect ran.stdout.split_text("\n\n") == [
      "Al North\nNorth Blvd\nNorth Bend",
      "Bo\nN Lakeway Bd\nN Bay Blvd",
      "Di\nNORTH BLVD\nSalem\n",
    ]
    expect ran.stderr.contains(`({name} takes 13 and is protected)`)
  })
}

test "a word that an apostrophe continues is passed over for the next abbreviation" with scenarios {
  template = template_of(
    [`line {street}`, "abbreviate North to N", "abbreviate Avenue to Av", "abbreviate Road to Rd"],
    max_width: 14,
  )
  with_tool(() => {
    ran = print_rows(template, [
      "country,street",
      "XX,12 North's Road",
      "XX,12 North’s Road",
      "XX,8 l'Avenue Foch",
      "XX,The 'North' Gate",
    ])
    expect ran
      == CommandResult { stdout: "12 North's Rd\n\n12 North’s Rd\n\n8 l'Av Foch\n\nThe 'N' Gate\n" }
  })
}

test "a mistyped apostrophe ends a word" with scenarios {
  template = template_of([`line {street}`, "abbreviate North to N"], max_width: 6)
  with_tool(() => {
    expect print_rows(template, ["country,street", "XX,North´s", "XX,North‘s"])
      == CommandResult { stdout: "N´s\n\nN‘s\n" }
  })
}

test "a short form doesn't double a full stop, and is measured as it's printed" with scenarios {
  template = template_of(
    [`line {company}`, "abbreviate Incorporated to Inc.", "abbreviate Limited to Ltd"],
    max_width: 22,
  )
  with_tool(() => {
    ran = print_rows(template, [
      "country,company",
      "XX,Lakeside Supplies Incorporated.",
      "XX,Lakeside Supplies Incorporated",
      "XX,HARBOR TOOLS INCORPORATED.",
      "XX,Harbor Tools Incorporated...",
      "XX,Lakeside Supplies Limited.",
      "XX,Acme Incorporated.",
    ])
    expect ran == CommandResult {
      stdout: "Lakeside Supplies Inc.\n\nLakeside Supplies Inc.\n\nHARBOR TOOLS INC.\n\n"
        + "Harbor Tools Inc...\n\nLakeside Supplies Ltd.\n\nAcme Incorporated.\n",
    }
  })
}
