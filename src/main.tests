// These tests run the real main on a simulated machine. They cover the command line, the streams
// and the exit codes. Those in end_to_end/ use the same helpers, with a file for each other
// subject.
import server/scenarios { CommandResult, run_command, start_command, write_file }

const templates = `
  country US
    max-width 20
    max-lines 3
    line {name}
    line {street}[, #{unit}]
    line {city}, {zip}
  `

const header = "country,name,street,unit,city,zip\n"
const addresses = header + "US,\"Acme, Inc.\",1 Elm Street,4,Salem,97301\nUS,,2 Oak Road,,,10001\n"
const sheet = "Acme, Inc.\n1 Elm Street, #4\nSalem, 97301\n\n2 Oak Road\n10001\n"

// Runs a test's commands on a machine that starts with these files.
pub fn with_tool(scene: fn()) {
  scenarios.run(main, autostart: false, files: [("t", templates), ("a", addresses)], scene)
}

// A template file with these statements after its limits.
pub fn template_of(statements: [Str], max_width: Int = 24, max_lines: Int = 4) -> Text {
  "country XX\nmax-width {max_width}\nmax-lines {max_lines}\n{statements.join("\n")}\n"
}

// Prints these rows of a CSV file with one template.
pub fn print_rows(template: Str, rows: [Str]) -> CommandResult {
  write_file("t", template)
  write_file("a", rows.join("\n"))
  run_command("print t a")
}

// What a run gives if it stops with this message, and prints no label.
pub fn refusal(message: Str) -> CommandResult {
  CommandResult { exit_code: 2, stderr: "{message}\n" }
}

test "labels are printed with a blank line between them" with scenarios {
  with_tool(() => {
    expect run_command("print t a") == CommandResult { stdout: sheet }
    expect run_command("print t -", input: addresses) == CommandResult { stdout: sheet }
    expect run_command("print t -", input: header) == CommandResult {}
  })
}

test "a rejected address is explained, and the others are printed" with scenarios {
  input = header + "US,Al,1600 Pennsylvania Ave,,,\nUS,Bo,,,,\nFR,Cy,,,,\n"
  with_tool(() => {
    expect run_command("print t -", input: input) == CommandResult {
      exit_code: 1,
      stdout: "Bo\n",
      stderr: """
        standard input:2: rejected: line 2 is 21 columns wide, and US allows 20 (\{street} takes 21)
            1600 Pennsylvania Ave
                                ^
        standard input:4: rejected: there's no template for the country "FR"
        1 label printed, 2 addresses rejected

        """,
    }
  })
}

test "an address with two reasons gets both, and counts once" with scenarios {
  long = "x".repeat(21)
  with_tool(() => {
    ran = run_command("print t -", input: header + "US,{long},{long},,,\n")
    expect (ran.exit_code, ran.stdout) == (1, "")
    expect ran.stderr.lines().filter(line => not line.starts_with(" ")) == [
      `standard input:2: rejected: line 1 is 21 columns wide, and US allows 20 ({name} takes 21)`,
      `standard input:2: rejected: line 2 is 21 columns wide, and US allows 20 ({street} takes 21)`,
      "0 labels printed, 1 address rejected",
    ]
  })
}

test "a wrong command line prints no label" with scenarios {
  with_tool(() => {
    ran = run_command(each("print t", "print t a a", "sort t a"))
    expect (ran.exit_code, ran.stdout) == (2, "")
  })
}

test "faulty templates are reported by both commands" with scenarios {
  with_tool(() => {
    expect run_command("check t") == CommandResult { stdout: "t: no faults\n" }
    write_file("t", "country US\n  max-width 0\n")
    expected = refusal("t:2: expected a whole number, 1 or more\n    max-width 0\n              ^")
    expect run_command("check t") == expected
    expect run_command("print t a") == expected
  })
}

test "nothing is printed from a file that turns out to be broken" with scenarios {
  with_tool(() => {
    write_file("a", addresses + "US,\"Di,,,,\n")
    expect run_command("print t a") == refusal("a:4: a quote isn't closed")
  })
}

test "files that can't be read are refused" with scenarios {
  with_tool(() => {
    expect run_command("print t x") == refusal("labels: x: no such file or folder")
    expect run_command("print t -", input: concat([header, [0xfc]]))
      == refusal("labels: standard input isn't UTF-8. Save it as UTF-8")
    write_file("t", "")
    expect run_command("check t")
      == refusal("t:1: a template has to begin with its country, as in: country US")
  })
}

test "labels that couldn't be written are reported" with scenarios {
  with_tool(() => {
    process = start_command("print t a")
    process.close_output()
    expect process.wait_for_exit(1m) == 3
  })
}
