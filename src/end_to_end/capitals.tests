// What a `caps-line` prints.
import server/scenarios { CommandResult }
import ../main { print_rows, template_of, with_tool }

test "a caps-line is printed in capitals, and tidied as any other" with scenarios {
  template = template_of(
    [
      `line {name}`,
      `line {street}`,
      `caps-line {city} {region} {postcode}`,
      "protect name, postcode",
      "require city",
    ],
    max_width: 28,
  )
  with_tool(() => {
    ran = print_rows(template, [
      "country,name,street,city,region,postcode",
      "XX,Ann McKay,12 Todd Street,Alice Springs,nt,0870",
      "XX,Bo Li,9 Bay Road,St. Kilda,,3182",
    ])
    expect ran == CommandResult {
      stdout: "Ann McKay\n12 Todd Street\nALICE SPRINGS NT 0870\n\n"
        + "Bo Li\n9 Bay Road\nST. KILDA 3182\n",
    }
  })
}

test "capitals are Unicode's, in any script" with scenarios {
  template =
    template_of([`caps-line {postcode} {city}`, "caps-line Par avion"], max_width: 30, max_lines: 2)
  towns: List<(Str, Str)> = [
    ("8001,Zürich", "8001 ZÜRICH"),
    ("8002,Zu\u{308}rich", "8002 ZU\u{308}RICH"),
    ("35390,Gießen", "35390 GIESSEN"),
    ("101000,Москва", "101000 МОСКВА"),
    ("100-0005,東京都", "100-0005 東京都"),
    ("35210,İzmir", "35210 İZMIR"),
  ]
  with_tool(() => {
    rows = towns.map(((cells, _)) => "XX,{cells}").join("\n")
    expect print_rows(template, ["country,postcode,city", rows])
      == CommandResult { stdout: towns.map(((_, line)) => "{line}\nPAR AVION\n").join("\n") }
  })
}

test "fixed text gets capitals too, and a field keeps its case on a plain line" with scenarios {
  template = template_of(
    [`caps-line Attn: {contact}`, `line {city} Office`, `caps-line {street}[, Apt {unit}], {city}`],
    max_width: 30,
    max_lines: 3,
  )
  with_tool(() => {
    ran = print_rows(template, [
      "country,contact,street,unit,city",
      "XX,Cy O'Neil,5 Elm Street,2b,Salem",
      "XX,,9 Oak Avenue,,Bend",
    ])
    expect ran == CommandResult {
      stdout: "ATTN: CY O'NEIL\nSalem Office\n5 ELM STREET, APT 2B, SALEM\n\n"
        + "Bend Office\n9 OAK AVENUE, BEND\n",
    }
  })
}

test "short forms are printed in capitals" with scenarios {
  template = template_of(
    [
      `caps-line {street} {number}`,
      `caps-line {postcode} {city}`,
      "abbreviate *straße to str.",
      `abbreviate "am Main" to a.M. in city`,
    ],
    max_width: 23,
    max_lines: 2,
  )
  with_tool(() => {
    ran = print_rows(template, [
      "country,street,number,postcode,city",
      "XX,Hauptstraße,5a,10115,Berlin",
      "XX,Friedrich-Ebert-Straße,17,63477,Dörnigheim am Main",
    ])
    expect ran == CommandResult {
      stdout: "HAUPTSTRASSE 5A\n10115 BERLIN\n\nFRIEDRICH-EBERT-STR. 17\n63477 DÖRNIGHEIM A.M.\n",
    }
  })
}

test "every part of a broken caps-line is in capitals" with scenarios {
  template = template_of(
    [
      `line {name}`,
      `caps-line {company}`,
      `caps-line {city}, {region} {postcode}`,
      "wrap company",
      "break before region",
    ],
    max_lines: 5,
  )
  with_tool(() => {
    ran = print_rows(template, [
      "country,name,company,city,region,postcode",
      "XX,Bo Li,Lakeside Regional Medical Center,Rancho Santa Margarita,Ca,92688-1234",
    ])
    expect ran == CommandResult {
      stdout: "Bo Li\nLAKESIDE REGIONAL\nMEDICAL CENTER\nRANCHO SANTA MARGARITA\nCA 92688-1234\n",
    }
  })
}

test "a caps-line that's too wide is shown in capitals" with scenarios {
  template = template_of([`line {name}`, `caps-line {city}`], max_width: 16, max_lines: 2)
  with_tool(() => {
    ran = print_rows(template, [
      "country,name,city",
      "XX,Di Fox,Llanfairpwllgwyngyll",
      "XX,Eva Roth,Bangor",
    ])
    expect (ran.exit_code, ran.stdout) == (1, "Eva Roth\nBANGOR\n")
    expect ran.stderr.contains("\n    LLANFAIRPWLLGWYNGYLL\n")
  })
}

test "a caps-line is broken by the width of its capitals, and spares a postcode" with scenarios {
  template = template_of(
    [`caps-line {city} {postcode}`, "protect postcode", "break before postcode"],
    max_width: 11,
    max_lines: 2,
  )
  with_tool(() => {
    ran = print_rows(template, [
      "country,city,postcode",
      "XX,Ely,cb7 4dl",
      "XX,Gießen,3539",
      "XX,Großenstraß,1",
    ])
    expect (ran.exit_code, ran.stdout) == (1, "ELY cb7 4dl\n\nGIESSEN\n3539\n")
    expect ran.stderr.contains("\n    GROSSENSTRASS\n")
  })
}
