// How `break before` and `wrap` carry a long line over to spare ones.
import server/scenarios { CommandResult }
import ../main { print_rows, template_of, with_tool }

test "a line breaks before the latest field that it can, if a line is spare" with scenarios {
  template = template_of(
    [
      `line {name}`,
      `line {company}`,
      `line {street}`,
      `line {city}, {region} {postcode}`,
      "protect postcode",
      "break before region, postcode",
    ],
    max_width: 28,
  )
  with_tool(() => {
    ran = print_rows(template, [
      "country,name,company,street,city,region,postcode",
      "XX,Bo Li,,9 Main Street,Rancho Santa Margarita,CA,92688-1234",
      "XX,Cy Orr,Acme,9 Main Street,Rancho Santa Margarita,CA,92688-1234",
      "XX,Di Fox,,9 Main Street,Rancho Santa Margarita,,92688-1234",
      "XX,Ann Lee,,5 Elm Street,Salem,OR,97301",
    ])
    expect ran.exit_code == 1
    expect ran.stdout.split_text("\n\n") == [
      "Bo Li\n9 Main Street\nRancho Santa Margarita, CA\n92688-1234",
      "Di Fox\n9 Main Street\nRancho Santa Margarita\n92688-1234",
      "Ann Lee\n5 Elm Street\nSalem, OR 97301\n",
    ]
    expect ran.stderr.starts_with("a:3: rejected: the label has 5 lines, and XX allows 4\n")
  })
}

test "a line breaks before a group, and between fields that touch" with scenarios {
  template = template_of(
    [
      "break before unit",
      `line {street}[, Apt {unit}]`,
      `line {region}{city}{block}`,
      "break before block",
    ],
    max_width: 20,
    max_lines: 3,
  )
  with_tool(() => {
    ran = print_rows(template, [
      "country,street,unit,region,city,block",
      "XX,1200 Lakeshore Drive,2B,,,",
      "XX,9 Lakeshore Rd,1204,,,",
      "XX,,,東京都,千代田区,丸の内1-2-3",
    ])
    expect ran == CommandResult {
      stdout: "1200 Lakeshore Drive\nApt 2B\n\n9 Lakeshore Rd\nApt 1204\n\n"
        + "東京都千代田区\n丸の内1-2-3\n",
    }
  })
}

test "a wrapped value breaks at its spaces, and meets a requirement" with scenarios {
  template =
    template_of([`line {company}`, "wrap company", "require company"], max_width: 16, max_lines: 3)
  with_tool(() => {
    ran = print_rows(template, [
      "country,company",
      `XX,"Smith, Jones,   Brown & Co."`,
      "XX,Lakeside Regional Medical Center",
      "XX,Die Friedrich-Ebert-Stiftung",
      "XX,Bank of St.\u{a0}Augustine",
    ])
    expect ran.exit_code == 1
    expect ran.stdout.split_text("\n\n") == [
      "Smith, Jones,\nBrown & Co.",
      "Lakeside\nRegional Medical\nCenter",
      "Bank of\nSt.\u{a0}Augustine\n",
    ]
    expect ran.stderr.contains(
      "24 columns wide (\{company} takes 24)\n    Friedrich-Ebert-Stiftung"
    )
  })
}

test "a wrapped value's invisible last word stays with the one before it" with scenarios {
  template = template_of([`line {company}, {team}`, "wrap company"], max_width: 16, max_lines: 3)
  with_tool(() => {
    expect print_rows(template, ["country,company,team", "XX,Harbor Dental Co \u{200b},Billing"])
      == CommandResult { stdout: "Harbor Dental\nCo \u{200b}, Billing\n" }
  })
}

test "a break between fields is preferred to one inside a value" with scenarios {
  template = template_of([`line {company}, {team}`, "wrap company, team", "break before team"])
  with_tool(() => {
    ran = print_rows(template, [
      "country,company,team",
      "XX,Acme,Accounts Payable Office",
      "XX,Lakeside Regional Medical Center,Billing",
      "XX,,Office of the Dean of Arts",
    ])
    expect ran == CommandResult {
      stdout: "Acme\nAccounts Payable Office\n\nLakeside Regional\nMedical Center, Billing\n\n"
        + "Office of the Dean of\nArts\n",
    }
  })
}

test "a heading keeps its field, and broken lines share the spare ones" with scenarios {
  template = template_of(
    [
      `line Attn: {contact}`,
      `line {company}`,
      `line {street}`,
      "wrap company, street",
      "break before contact",
    ],
    max_width: 16,
  )
  with_tool(() => {
    ran = print_rows(template, [
      "country,contact,company,street",
      "XX,Maria Hernandez,Acme,5 Elm St",
      "XX,Bo Li,Harbor Dental Group,5 Elm St",
      "XX,Cy Orr,Harbor Dental Group,1200 Lakeshore Drive",
      "XX,,Harbor Dental Group,1200 Lakeshore Drive",
    ])
    expect ran.exit_code == 1
    expect ran.stdout.split_text("\n\n") == [
      "Attn: Bo Li\nHarbor Dental\nGroup\n5 Elm St",
      "Harbor Dental\nGroup\n1200 Lakeshore\nDrive\n",
    ]
    expect ran.stderr.lines().filter(line => not line.starts_with(" ")) == [
      `a:2: rejected: line 1 is 21 columns wide, and XX allows 16 ({contact} takes 15)`,
      "a:4: rejected: the label has 5 lines, and XX allows 4",
      "2 labels printed, 2 addresses rejected",
    ]
  })
}

test "the abbreviations start again for each number of lines" with scenarios {
  template = template_of(
    [
      `line {company}`,
      "wrap company",
      "abbreviate Incorporated to Inc.",
      "abbreviate International to Intl",
    ],
    max_width: 20,
  )
  with_tool(() => {
    ran = print_rows(template, [
      "country,company",
      "XX,Acme Tools Incorporated",
      "XX,Lakeside Medical Supply Incorporated",
      "XX,Harbor International Freight Lines Incorporated",
    ])
    expect ran == CommandResult {
      stdout: "Acme Tools Inc.\n\nLakeside Medical\nSupply Incorporated\n\n"
        + "Harbor International\nFreight Lines Inc.\n",
    }
  })
}
