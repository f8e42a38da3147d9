// These tests run the real main on a simulated machine. They cover the command line, the streams
// and the exit codes. Those in end_to_end/ use the same helpers, with a file for each other
// subject.
import server/scenarios { CommandResult, run_command, start_command, write_file }

const templates = `
  country US
    max-width 20
    max-lines 3
    line {name}
    line {street}[, #{unit}]
    line {city}, {zip}
  `

const header = "country,name,street,unit,city,zip\n"
const addresses = header + "US,\"Acme, Inc.\",1 Elm Street,4,Salem,97301\nUS,,2 Oak Road,,,10001\n"
const sheet = "Acme, Inc.\n1 Elm Street, #4\nSalem, 97301\n\n2 Oak Road\n10001\n"

// Runs a test's commands on a machine that starts with these files.
pub fn with_tool(scene: fn()) {
  scenarios.run(main, autostart: false, files: [("t", templates), ("a", addresses)], scene)
}

// A template file with these statements after its limits.
pub fn template_of(statements: [Str], max_width: Int = 24, max_lines: Int = 4) -> Text {
  "country XX\nmax-width {max_width}\nmax-lines {max_lines}\n{statements.join("\n")}\n"
}

// Prints these rows of a CSV file with one template.
pub fn print_rows(template: Str, rows: [Str]) -> CommandResult {
  write_file("t", template)
  write_file("a", rows.join("\n"))
  run_command("print t a")
}

// What a run gives if it stops with this message, and prints no label.
pub fn refusal(message: Str) -> CommandResult {
  CommandResult { exit_code: 2, stderr: "{message}\n" }
}

test "labels are printed with a blank line between them" with scenarios {
  with_tool(() => {
    expect run_command("print t a") == CommandResult { stdout: sheet }
    expect run_command("print t -", input: addresses) == CommandResult { stdout: sheet }
    expect run_command("print t -", input: header) == CommandResult {}
  })
}

test "a rejected address is explained, and the others are printed" with scenarios {
  input = header + "US,Al,1600 Pennsylvania Ave,,,\nUS,Bo,,,,\nFR,Cy,,,,\n"
  with_tool(() => {
    expect run_command("print t -", input: input) == CommandResult {
      exit_code: 1,
      stdout: "Bo\n",
      stderr: """
        standard input:2: rejected: line 2 is 21 columns wide, and US allows 20 (\{street} takes 21)
            1600 Pennsylvania Ave
                                ^
        standard input:4: rejected: there's no template for the country "FR"
        1 label printed, 2 addresses rejected

        """,
    }
  })
}

test "an address with two reasons gets both, and counts once" with scenarios {
  long = "x".repeat(21)
  with_tool(() => {
    ran = run_command("print t -", input: header + "US,{long},{long},,,\n")
    expect (ran.exit_code, ran.stdout) == (1, "")
    expect ran.stderr.lines().filter(line => not line.starts_with(" ")) == [
      `standard input:2: rejected: line 1 is 21 columns wide, and US allows 20 ({name} takes 21)`,
      `standard input:2: rejected: line 2 is 21 columns wide, and US allows 20 ({street} takes 21)`,
      "0 labels printed, 1 address rejected",
    ]
  })
}

test "a wrong command line prints no label" with scenarios {
  with_tool(() => {
    ran = run_command(each("print t", "print t a a", "sort t a"))
    expect (ran.exit_code, ran.stdout) == (2, "")
  })
}

test "faulty templates are reported by both commands" with scenarios {
  with_tool(() => {
    expect run_command("check t") == CommandResult { stdout: "t: no faults\n" }
    write_file("t", "country US\n  max-width 0\n")
    expected = refusal("t:2: expected a whole number, 1 or more\n    max-width 0\n              ^")
    expect run_command("check t") == expected
    expect run_command("print t a") == expected
  })
}

test "nothing is printed from a file that turns out to be broken" with scenarios {
  with_tool(() => {
    write_file("a", addresses + "US,\"Di,,,,\n")
    expect run_command("print t a") == refusal("a:4: a quote isn't closed")
  })
}

test "files that can't be read are refused" with scenarios {
  with_tool(() => {
    expect run_command("print t x") == refusal("labels: x: no such file or folder")
    expect run_command("print t -", input: concat([header, [0xfc]]))
      == refusal("labels: standard input isn't UTF-8. Save it as UTF-8")
    write_file("t", "")
    expect run_command("check t")
      == refusal("t:1: a template has to begin with its country, as in: country US")
  })
}

test "labels that couldn't be written are reported" with scenarios {
  with_tool(() => {
    process = start_command("print t a")
    process.close_output()
    expect process.wait_for_exit(1m) == 3
  })
}

test "a line breaks before the latest field that it can, if a line is spare" with scenarios {
  template = template_of(
    [
      `line {name}`,
      `line {company}`,
      `line {street}`,
      `line {city}, {region} {postcode}`,
      "protect postcode",
      "break before region, postcode",
    ],
    max_width: 28,
  )
  with_tool(() => {
    ran = print_rows(template, [
      "country,name,company,street,city,region,postcode",
      "XX,Bo Li,,9 Main Street,Rancho Santa Margarita,CA,92688-1234",
      "XX,Cy Orr,Acme,9 Main Street,Rancho Santa Margarita,CA,92688-1234",
      "XX,Di Fox,,9 Main Street,Rancho Santa Margarita,,92688-1234",
      "XX,Ann Lee,,5 Elm Street,Salem,OR,97301",
    ])
    expect ran.exit_code == 1
    expect ran.stdout.split_text("\n\n") == [
      "Bo Li\n9 Main Street\nRancho Santa Margarita, CA\n92688-1234",
      "Di Fox\n9 Main Street\nRancho Santa Margarita\n92688-1234",
      "Ann Lee\n5 Elm Street\nSalem, OR 97301\n",
    ]
    expect ran.stderr.starts_with("a:3: rejected: the label has 5 lines, and XX allows 4\n")
  })
}

test "a line breaks before a group, and between fields that touch" with scenarios {
  template = template_of(
    [
      "break before unit",
      `line {street}[, Apt {unit}]`,
      `line {region}{city}{block}`,
      "break before block",
    ],
    max_width: 20,
    max_lines: 3,
  )
  with_tool(() => {
    ran = print_rows(template, [
      "country,street,unit,region,city,block",
      "XX,1200 Lakeshore Drive,2B,,,",
      "XX,9 Lakeshore Rd,1204,,,",
      "XX,,,東京都,千代田区,丸の内1-2-3",
    ])
    expect ran == CommandResult {
      stdout: "1200 Lakeshore Drive\nApt 2B\n\n9 Lakeshore Rd\nApt 1204\n\n"
        + "東京都千代田区\n丸の内1-2-3\n",
    }
  })
}

test "a wrapped value breaks at its spaces, and meets a requirement" with scenarios {
  template =
    template_of([`line {company}`, "wrap company", "require company"], max_width: 16, max_lines: 3)
  with_tool(() => {
    ran = print_rows(template, [
      "country,company",
      `XX,"Smith, Jones,   Brown & Co."`,
      "XX,Lakeside Regional Medical Center",
      "XX,Die Friedrich-Ebert-Stiftung",
      "XX,Bank of St.\u{a0}Augustine",
    ])
    expect ran.exit_code == 1
    expect ran.stdout.split_text("\n\n") == [
      "Smith, Jones,\nBrown & Co.",
      "Lakeside\nRegional Medical\nCenter",
      "Bank of\nSt.\u{a0}Augustine\n",
    ]
    expect ran.stderr.contains(
      "24 columns wide (\{company} takes 24)\n    Friedrich-Ebert-Stiftung"
    )
  })
}

test "the abbreviations start again for each number of lines" with scenarios {
  template = template_of(
    [
      `line {company}`,
      "wrap company",
      "abbreviate Incorporated to Inc.",
      "abbreviate International to Intl",
    ],
    max_width: 20,
  )
  with_tool(() => {
    ran = print_rows(template, [
      "country,company",
      "XX,Acme Tools Incorporated",
      "XX,Lakeside Medical Supply Incorporated",
      "XX,Harbor International Freight Lines Incorporated",
    ])
    expect ran == CommandResult {
      stdout: "Acme Tools Inc.\n\nLakeside Medical\nSupply Incorporated\n\n"
        + "Harbor International\nFreight Lines Inc.\n",
    }
  })
}

test "a break between fields is preferred to one inside a value" with scenarios {
  template = template_of([`line {company}, {team}`, "wrap company, team", "break before team"])
  with_tool(() => {
    ran = print_rows(template, [
      "country,company,team",
      "XX,Acme,Accounts Payable Office",
      "XX,Lakeside Regional Medical Center,Billing",
      "XX,,Office of the Dean of Arts",
    ])
    expect ran == CommandResult {
      stdout: "Acme\nAccounts Payable Office\n\nLakeside Regional\nMedical Center, Billing\n\n"
        + "Office of the Dean of\nArts\n",
    }
  })
}

test "a heading keeps its field, and broken lines share the spare ones" with scenarios {
  template = template_of(
    [
      `line Attn: {contact}`,
      `line {company}`,
      `line {street}`,
      "wrap company, street",
      "break before contact",
    ],
    max_width: 16,
  )
  with_tool(() => {
    ran = print_rows(template, [
      "country,contact,company,street",
      "XX,Maria Hernandez,Acme,5 Elm St",
      "XX,Bo Li,Harbor Dental Group,5 Elm St",
      "XX,Cy Orr,Harbor Dental Group,1200 Lakeshore Drive",
      "XX,,Harbor Dental Group,1200 Lakeshore Drive",
    ])
    expect ran.exit_code == 1
    expect ran.stdout.split_text("\n\n") == [
      "Attn: Bo Li\nHarbor Dental\nGroup\n5 Elm St",
      "Harbor Dental\nGroup\n1200 Lakeshore\nDrive\n",
    ]
    expect ran.stderr.lines().filter(line => not line.starts_with(" ")) == [
      `a:2: rejected: line 1 is 21 columns wide, and XX allows 16 ({contact} takes 15)`,
      "a:4: rejected: the label has 5 lines, and XX allows 4",
      "2 labels printed, 2 addresses rejected",
    ]
  })
}

test "a wrapped value's invisible last word stays with the one before it" with scenarios {
  template = template_of([`line {company}, {team}`, "wrap company"], max_width: 16, max_lines: 3)
  with_tool(() => {
    expect print_rows(template, ["country,company,team", "XX,Harbor Dental Co \u{200b},Billing"])
      == CommandResult { stdout: "Harbor Dental\nCo \u{200b}, Billing\n" }
  })
}

test "a caps-line is printed in capitals, and tidied as any other" with scenarios {
  template = template_of(
    [
      `line {name}`,
      `line {street}`,
      `caps-line {city} {region} {postcode}`,
      "protect name, postcode",
      "require city",
    ],
    max_width: 28,
  )
  with_tool(() => {
    ran = print_rows(template, [
      "country,name,street,city,region,postcode",
      "XX,Ann McKay,12 Todd Street,Alice Springs,nt,0870",
      "XX,Bo Li,9 Bay Road,St. Kilda,,3182",
    ])
    expect ran == CommandResult {
      stdout: "Ann McKay\n12 Todd Street\nALICE SPRINGS NT 0870\n\n"
        + "Bo Li\n9 Bay Road\nST. KILDA 3182\n",
    }
  })
}

test "capitals are Unicode's, in any script" with scenarios {
  template =
    template_of([`caps-line {postcode} {city}`, "caps-line Par avion"], max_width: 30, max_lines: 2)
  towns: List<(Str, Str)> = [
    ("8001,Zürich", "8001 ZÜRICH"),
    ("8002,Zu\u{308}rich", "8002 ZU\u{308}RICH"),
    ("35390,Gießen", "35390 GIESSEN"),
    ("101000,Москва", "101000 МОСКВА"),
    ("100-0005,東京都", "100-0005 東京都"),
    ("35210,İzmir", "35210 İZMIR"),
  ]
  with_tool(() => {
    rows = towns.map(((cells, _)) => "XX,{cells}").join("\n")
    expect print_rows(template, ["country,postcode,city", rows])
      == CommandResult { stdout: towns.map(((_, line)) => "{line}\nPAR AVION\n").join("\n") }
  })
}

test "fixed text gets capitals too, and a field keeps its case on a plain line" with scenarios {
  template = template_of(
    [`caps-line Attn: {contact}`, `line {city} Office`, `caps-line {street}[, Apt {unit}], {city}`],
    max_width: 30,
    max_lines: 3,
  )
  with_tool(() => {
    ran = print_rows(template, [
      "country,contact,street,unit,city",
      "XX,Cy O'Neil,5 Elm Street,2b,Salem",
      "XX,,9 Oak Avenue,,Bend",
    ])
    expect ran == CommandResult {
      stdout: "ATTN: CY O'NEIL\nSalem Office\n5 ELM STREET, APT 2B, SALEM\n\n"
        + "Bend Office\n9 OAK AVENUE, BEND\n",
    }
  })
}

test "short forms are printed in capitals" with scenarios {
  template = template_of(
    [
      `caps-line {street} {number}`,
      `caps-line {postcode} {city}`,
      "abbreviate *straße to str.",
      `abbreviate "am Main" to a.M. in city`,
    ],
    max_width: 23,
    max_lines: 2,
  )
  with_tool(() => {
    ran = print_rows(template, [
      "country,street,number,postcode,city",
      "XX,Hauptstraße,5a,10115,Berlin",
      "XX,Friedrich-Ebert-Straße,17,63477,Dörnigheim am Main",
    ])
    expect ran == CommandResult {
      stdout: "HAUPTSTRASSE 5A\n10115 BERLIN\n\nFRIEDRICH-EBERT-STR. 17\n63477 DÖRNIGHEIM A.M.\n",
    }
  })
}

test "every part of a broken caps-line is in capitals" with scenarios {
  template = template_of(
    [
      `line {name}`,
      `caps-line {company}`,
      `caps-line {city}, {region} {postcode}`,
      "wrap company",
      "break before region",
    ],
    max_lines: 5,
  )
  with_tool(() => {
    ran = print_rows(template, [
      "country,name,company,city,region,postcode",
      "XX,Bo Li,Lakeside Regional Medical Center,Rancho Santa Margarita,Ca,92688-1234",
    ])
    expect ran == CommandResult {
      stdout: "Bo Li\nLAKESIDE REGIONAL\nMEDICAL CENTER\nRANCHO SANTA MARGARITA\nCA 92688-1234\n",
    }
  })
}

test "a caps-line that's too wide is shown in capitals" with scenarios {
  template = template_of([`line {name}`, `caps-line {city}`], max_width: 16, max_lines: 2)
  with_tool(() => {
    ran = print_rows(template, [
      "country,name,city",
      "XX,Di Fox,Llanfairpwllgwyngyll",
      "XX,Eva Roth,Bangor",
    ])
    expect (ran.exit_code, ran.stdout) == (1, "Eva Roth\nBANGOR\n")
    expect ran.stderr.contains("\n    LLANFAIRPWLLGWYNGYLL\n")
  })
}
