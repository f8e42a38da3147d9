// The first example in README.md, and the sample templates and addresses in examples/.
import server/scenarios { CommandResult, run_command, write_file }
import ../main { with_tool }
import ../template_file

const world: [u8] = embed "../../examples/world.labels"
const world_addresses: [u8] = embed "../../examples/addresses.csv"
const header = "country,name,company,region,postcode,city,street,number,unit\n"

// Every sample's country, so that one that's added later is tried too.
fn sample_countries() -> List<Text> {
  template_file.parse(world.utf8() else panic("the samples are UTF-8")).keys()
}

test "README.md's first example runs as it's shown" with scenarios {
  template = `
    country US
      max-width 22
      max-lines 3
      line {name}
      line {street}[, Apt {unit}]
      line {city}, {region} {postcode}
      protect name, postcode
      abbreviate Boulevard to Blvd
    `

  addresses = """
    country,name,street,unit,city,region,postcode
    US,Ann Lee,5 Elm St,2B,Salem,OR,97301
    US,Bo Li,1200 Lakeshore Boulevard,,Chicago,,60610
    US,Cy Orr,9 Main St,,Rancho Santa Margarita,CA,92688
    """

  with_tool(() => {
    write_file("us.labels", template)
    write_file("list.csv", addresses)
    ran = run_command("print us.labels list.csv")
    expect ran.exit_code == 1
    expect ran.stdout
      == "Ann Lee\n5 Elm St, Apt 2B\nSalem, OR 97301\n\nBo Li\n1200 Lakeshore Blvd\nChicago, 60610\n"
    expect ran.stderr.lines() == [
      "list.csv:4: rejected: line 3 is 32 columns wide after trying every abbreviation, and US"
        + ` allows 22 ({city} takes 22, {region} takes 2, {postcode} takes 5 and is protected)`,
      "    Rancho Santa Margarita, CA 92688",
      "                          ^^^^^^^^^^",
      "2 labels printed, 1 address rejected",
    ]
  })
}

test "the sample addresses are printed, but for two that don't fit" with scenarios {
  with_tool(() => {
    write_file("t", world)
    write_file("a", world_addresses)
    ran = run_command("print t a")
    expect ran.exit_code == 1
    expect ran.stdout.split_text("\n\n") == [
      "Ann North\n1200 North Lakeshore Blvd\nChicago, IL 60610",
      "Smith, Jones & Co.\n5 Elm Street, Apt 2B\nSalem, 97301",
      "Jürgen Groß\nFriedrich-Ebert-Str. 17\n60327 FRANKFURT AM MAIN\nGERMANY",
      "〒100-0005\n東京都千代田区丸の内 1-2-3\n(株)さくら国際物流サービス\n山田 太郎 様\nJAPAN",
      "Bo Li\n9 Main Street\nRancho Santa Margarita\nCA 92688-1234\n",
    ]
    expect ran.stderr.starts_with("a:7: rejected: the label has 5 lines, and US allows 4\n")
    expect ran.stderr.contains("\na:8: rejected: line 1 is too wide wherever it's broken")
    expect ran.stderr.contains(`this stretch is 28 columns wide ({company} takes 28)`)
    expect ran.stderr.ends_with("5 labels printed, 2 addresses rejected\n")
  })
}

test "the German sample rejects a unit with no house number" with scenarios {
  input = """
    country,name,company,street,number,unit,postcode,city
    DE,Eva Roth,,Hauptstraße,,4,10115,Berlin
    DE,Jan Roth,,Hauptstraße,17,4,10115,Berlin
    DE,Uta Roth,,Schlosshof,,,10115,Berlin
    """

  with_tool(() => {
    write_file("t", world)
    expect run_command("print t -", input: input) == CommandResult {
      exit_code: 1,
      stdout: "Jan Roth\nHauptstraße 17/4\n10115 BERLIN\nGERMANY\n\n"
        + "Uta Roth\nSchlosshof\n10115 BERLIN\nGERMANY\n",
      stderr: """
        standard input:2: rejected: \{unit} has a value, so \{number} is required, but it's missing
        2 labels printed, 1 address rejected

        """,
    }
  })
}

test "the Japanese sample keeps the number apart, and prints the unit" with scenarios {
  input = """
    country,name,company,postcode,region,city,street,number,unit
    JP,山田,,,,千代田区,丸の内2,1-3,
    JP,山田,,,,港区,芝2,1-3,405
    JP,山田,,100-0005,東京都,千代田区,丸の内2,1-3,405
    JP,山田,,,,千代田区,丸の内2,,405
    """

  with_tool(() => {
    write_file("t", world)
    ran = run_command("print t -", input: input)
    expect ran.stdout.split_text("\n\n") == [
      "千代田区丸の内2 1-3\n山田 様\nJAPAN",
      "港区芝2 1-3 405号室\n山田 様\nJAPAN",
      "〒100-0005\n東京都千代田区丸の内2 1-3\n405号室\n山田 様\nJAPAN\n",
    ]
    expect ran.stderr.starts_with(
      `standard input:5: rejected: {unit} has a value, so {number} is required, but it's missing`
    )
  })
}

test "the samples reject a row that has only a name" with scenarios {
  input = header + "{each("US", "DE", "JP")},Al,,,,,,,\n"
  with_tool(() => {
    write_file("t", world)
    ran = run_command("print t -", input: input)
    expect (ran.exit_code, ran.stdout) == (1, "")
    expect ran.stderr.lines() == [
      `standard input:2: rejected: {street} is required, but it's missing`,
      `standard input:2: rejected: {city} is required, but it's missing`,
      "0 labels printed, 1 address rejected",
    ]
  })
}

test "the samples never give two different doors one label" with scenarios {
  country = each(sample_countries())
  var input = "{header}"
  for street in ["", "Elm", "Elm1", "丸の内", "丸の内1"] {
    for number in ["", "4", "7", "17"] {
      for unit in ["", "4", "17"] { input.add("{country},Al,,,,Ulm,{street},{number},{unit}\n") }
    }
  }

  with_tool(() => {
    write_file("t", world)
    labels = run_command("print t -", input: input).stdout.trim().split_text("\n\n")
    expect labels.size >= 40
    expect labels.filter(label => labels.count(other => other == label) > 1) == []
  })
}

test "a sample's label has a street, a city and every part of the door" with scenarios {
  country = each(sample_countries())
  (street, city) = (each("", "Elm"), each("", "ULM"))
  (number, unit) = (each("", "17"), each("", "405"))
  input = header + "{country},Al,,,,{city},{street},{number},{unit}\n"
  with_tool(() => {
    write_file("t", world)
    ran = run_command("print t -", input: input)
    if street == "" or city == "" {
      expect (ran.exit_code, ran.stdout) == (1, "")
    } else if ran.exit_code == 0 {
      expect [street, city, number, unit].all(value => ran.stdout.contains(value))
    } else {
      expect number == "" and unit != ""
    }
  })
}
