// A file of addresses that can't be trusted stops the run, but a faulty row is only rejected.
import server/scenarios { CommandResult, run_command, write_file }
import ../main { addresses, header, print_rows, refusal, template_of, with_tool }

// ## Files that can't be read

test "files that can't be read are refused" with scenarios {
  with_tool(() => {
    expect run_command("print t x") == refusal("labels: x: no such file or folder")
    expect run_command("print t -", input: concat([header, [0xfc]]))
      == refusal("labels: standard input isn't UTF-8. Save it as UTF-8")
    write_file("t", "")
    expect run_command("check t")
      == refusal("t:1: a template has to begin with its country, as in: country US")
  })
}

test "nothing is printed from a file that turns out to be broken" with scenarios {
  with_tool(() => {
    write_file("a", addresses + "US,\"Di,,,,\n")
    expect run_command("print t a") == refusal("a:4: a quote isn't closed")
  })
}

// ## Missing columns

const two_countries = `
  country US, "United States"
    max-width 20
    max-lines 2
    line {name}
    line {city} {zip code}
  country FR
    max-width 20
    max-lines 2
    line {name}
    line {city} {cedex}
  `

test "a field with no column stops the run, if an address uses its template" with scenarios {
  with_tool(() => {
    expect print_rows(two_countries, [
      "country,name,city,zip code",
      "US,Al,Salem,97301",
      "FR,Eva,Lyon,69001",
    ]) == refusal(`a:1: there's no column for {cedex}, which the template for FR prints`)
  })
}

test "a spreadsheet's untidy list needs no column for an unused template" with scenarios {
  input = "\u{feff}NAME\t Zip Code \tCountry\tCity\tnotes, misc\r\n"
    + " Al \t97301\tunited states\tSalem\t\r\n\t\t\t\t\r\n\r\nBo, Jr.\t\tus\tBend\tx\r\n"
  with_tool(() => {
    write_file("t", two_countries)
    expect run_command("print t -", input: input)
      == CommandResult { stdout: "Al\nSalem 97301\n\nBo, Jr.\nBend\n" }
  })
}

// ## Stray quotes

test "a quote in an unquoted cell stops the run" with scenarios {
  template = template_of([`line {street}`, "abbreviate North to N"], max_width: 6)
  with_tool(() => {
    ran = print_rows(template, ["country,street,note", "XX,Elm,", `XX,Oak,tube 12"`])
    expect (ran.exit_code, ran.stdout) == (2, "")
  })
}

test "ditto marks stop the run, and swallow no address" with scenarios {
  template = template_of([`line {name}`, `line {street}`])
  advice = "are read as one row, but look like several. Look for a stray quote"
  with_tool(() => {
    expect print_rows(template, [
      "country,name,street,note",
      "XX,Al,1 Elm St,fragile",
      `XX,Bo,2 Elm St,"`,
      `XX,Cy,3 Elm St,"`,
      "",
    ]) == refusal("a:3: lines 3 to 4 {advice}")

    expect print_rows(template, [
      "country;note;name;street\r",
      "XX;\"rush;Al;1 Elm St\r",
      "XX;;Bo;2 Elm St\r",
      "XX;tube 12\";Cy;3 Elm St\r",
      "XX;;Di;4 Elm St\r",
      "",
    ]) == refusal("a:2: lines 2 to 4 {advice}")
  })
}

test "a cell of several lines is read as one, if just one of them could be a row" with scenarios {
  with_tool(() => {
    ran = print_rows(template_of([`line {name}`, `line {street}`]), [
      "country,memo,name,street,note",
      "XX,,Al,1 Elm St,\"fragile\nring, wait, knock, leave\"",
      "XX,\"new\ncustomer\",Bo,2 Elm St,",
      `XX,,Cy,3 Elm St,"red, green, blue, black, white"`,
      "",
    ])
    expect ran == CommandResult { stdout: "Al\n1 Elm St\n\nBo\n2 Elm St\n\nCy\n3 Elm St\n" }
  })
}

// ## Joined lists

test "joined lists stop the run if their columns differ" with scenarios {
  expected = refusal("a:3: this row names columns, and the columns differ from the first row's")
  with_tool(() => {
    expect print_rows(template_of([`line {street} {number}[/{unit}]`]), [
      "country,street,number,unit",
      "XX,Ring,17,4",
      "country,street,unit,number",
      "XX,Ring,4,17",
    ]) == expected

    expect print_rows(template_of([`line {city}, {region}`]).replace("XX", "US, DE"), [
      "\u{feff}region,city,country",
      "OR,Salem,US",
      "\u{feff}Country,City,Region",
      "US,Dover,DE",
    ]) == expected
  })
}

test "a repeat of the first row is rejected, and one name isn't a row of names" with scenarios {
  with_tool(() => {
    ran = print_rows(template_of([`line {company}`, `line {street}`]), [
      "country,company,street,",
      "XX,Country,1 Elm St,",
      "\u{feff}COUNTRY,Company,street,",
      "XX,Acme,Street,",
    ])
    expect (ran.exit_code, ran.stdout) == (1, "Country\n1 Elm St\n\nAcme\nStreet\n")
    expect ran.stderr.starts_with("a:3: rejected: there's no template for the country")
  })
}

// ## Faulty rows

test "each faulty row is rejected with its own reason" with scenarios {
  with_tool(() => {
    ran = print_rows(template_of([`line {name}`, `line {city}`], max_width: 6, max_lines: 2), [
      "country;name;city",
      "XX;Al",
      ";Bo;Ulm",
      "ZZ;Cy;Ulm",
      "XX;\"D\ti\";Ulm",
      "XX;Zoe\u{308}lle;東京都",
      "XX;Ed;東京都1",
    ])
    expect (ran.exit_code, ran.stdout) == (1, "Zoe\u{308}lle\n東京都\n")
    expect ran.stderr.lines().filter(line => not line.starts_with(" ")) == [
      "a:2: rejected: it has 2 cells, and the first row has 3",
      "a:3: rejected: it has no country",
      `a:4: rejected: there's no template for the country "ZZ"`,
      `a:5: rejected: in {name}, a tab can't be printed on a label`,
      `a:7: rejected: line 2 is 7 columns wide, and XX allows 6 ({city} takes 7)`,
      "1 label printed, 5 addresses rejected",
    ]
  })
}

test "damaged text rejects an address, if it would be printed" with scenarios {
  template = template_of([`line {name}`, `line [{company} {team}]`, `caps-line {postcode} {city}`])
  with_tool(() => {
    ran = print_rows(template, [
      "country,name,company,team,postcode,city,note",
      "XX,Eva Roth,,,50667,K\u{fffd}ln,",
      "XX,Jan Roth,,,50667,Köln,T\u{fffd}r 2",
      "XX,Uta Roth,M\u{fffd}ller,,10115,Berlin,",
    ])
    expect (ran.exit_code, ran.stdout) == (1, "Jan Roth\n50667 KÖLN\n\nUta Roth\n10115 BERLIN\n")
    expect ran.stderr.lines() == [
      `a:2: rejected: in {city}, the text is damaged: U+FFFD stands for a character that was lost`,
      "2 labels printed, 1 address rejected",
    ]
  })
}
