// These tests run the real main on a simulated machine. They cover the command line, the streams
// and the exit codes. Those in end_to_end/ use the same helpers, with a file for each other
// subject.
import server/scenarios { CommandResult, run_command, start_command, write_file }

const templates = `
  country US
    max-width 20
    max-lines 3
    line {name}
    line {street}[, #{unit}]
    line {city}, {zip}
  `

pub const header = "country,name,street,unit,city,zip\n"

pub const addresses =
  header + "US,\"Acme, Inc.\",1 Elm Street,4,Salem,97301\nUS,,2 Oak Road,,,10001\n"

const sheet = "Acme, Inc.\n1 Elm Street, #4\nSalem, 97301\n\n2 Oak Road\n10001\n"

// Runs a test's commands on a machine that starts with these files.
pub fn with_tool(scene: fn()) {
  scenarios.run(main, autostart: false, files: [("t", templates), ("a", addresses)], scene)
}

// A template file with these statements after its limits.
pub fn template_of(statements: [Str], max_width: Int = 24, max_lines: Int = 4) -> Text {
  "country XX\nmax-width {max_width}\nmax-lines {max_lines}\n{statements.join("\n")}\n"
}

// Prints these rows of a CSV file with one template.
pub fn print_rows(template: Str, rows: [Str]) -> CommandResult {
  write_file("t", template)
  write_file("a", rows.join("\n"))
  run_command("print t a")
}

// What a run gives if it stops with this message, and prints no label.
pub fn refusal(message: Str) -> CommandResult {
  CommandResult { exit_code: 2, stderr: "{message}\n" }
}

test "labels are printed with a blank line between them" with scenarios {
  with_tool(() => {
    expect run_command("print t a") == CommandResult { stdout: sheet }
    expect run_command("print t -", input: addresses) == CommandResult { stdout: sheet }
    expect run_command("print t -", input: header) == CommandResult {}
  })
}

test "a rejected address is explained, and the others are printed" with scenarios {
  input = header + "US,Al,1600 Pennsylvania Ave,,,\nUS,Bo,,,,\nFR,Cy,,,,\n"
  with_tool(() => {
    expect run_command("print t -", input: input) == CommandResult {
      exit_code: 1,
      stdout: "Bo\n",
      stderr: """
        standard input:2: rejected: line 2 is 21 columns wide, and US allows 20 (\{street} takes 21)
            1600 Pennsylvania Ave
                                ^
        standard input:4: rejected: there's no template for the country "FR"
        1 label printed, 2 addresses rejected

        """,
    }
  })
}

test "an address with two reasons gets both, and counts once" with scenarios {
  long = "x".repeat(21)
  with_tool(() => {
    ran = run_command("print t -", input: header + "US,{long},{long},,,\n")
    expect (ran.exit_code, ran.stdout) == (1, "")
    expect ran.stderr.lines().filter(line => not line.starts_with(" ")) == [
      `standard input:2: rejected: line 1 is 21 columns wide, and US allows 20 ({name} takes 21)`,
      `standard input:2: rejected: line 2 is 21 columns wide, and US allows 20 ({street} takes 21)`,
      "0 labels printed, 1 address rejected",
    ]
  })
}

test "a wrong command line prints no label" with scenarios {
  with_tool(() => {
    ran = run_command(each("print t", "print t a a", "sort t a"))
    expect (ran.exit_code, ran.stdout) == (2, "")
  })
}

test "labels that couldn't be written are reported" with scenarios {
  with_tool(() => {
    process = start_command("print t a")
    process.close_output()
    expect process.wait_for_exit(1m) == 3
  })
}
