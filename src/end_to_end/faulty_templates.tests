// A fault in a template stops the run, and is shown where it stands.
import server/scenarios { CommandResult, run_command, write_file }
import ../main { refusal, template_of, with_tool }

test "faulty templates are reported by both commands" with scenarios {
  with_tool(() => {
    expect run_command("check t") == CommandResult { stdout: "t: no faults\n" }
    write_file("t", "country US\n  max-width 0\n")
    expected = refusal("t:2: expected a whole number, 1 or more\n    max-width 0\n              ^")
    expect run_command("check t") == expected
    expect run_command("print t a") == expected
  })
}

test "a group with a separator at both ends is a fault for both commands" with scenarios {
  with_tool(() => {
    write_file("t", template_of([`line {city}[, {region} ]{postcode}`]))
    write_file("a", "country,city,region,postcode\nXX,Salem,,97301\nXX,Salem,OR,97301\n")
    expect run_command(each("print t a", "check t")) == refusal("""
      t:4: this group has a separator at both ends. Move one separator outside the brackets
          line \{city}[, \{region} ]\{postcode}
                     ^
      """)
  })
}

test "check points at a fault in a caps-line" with scenarios {
  with_tool(() => {
    write_file("t", template_of([`line {name}`, `caps-line {city},`], max_width: 20, max_lines: 2))
    ran = run_command("check t")
    expect (ran.exit_code, ran.stdout) == (2, "")
    expect ran.stderr.starts_with("t:5: a separator can't begin or end a line")
    expect ran.stderr.ends_with("\n    caps-line \{city},\n                    ^\n")
  })
}

test "check points at a condition that no line prints" with scenarios {
  with_tool(() => {
    write_file("t", template_of([`line {name}`, `line {street}`, "require street if flat"]))
    expect run_command("check t") == refusal("""
      t:6: no line of this template prints a field named "flat"
          require street if flat
                            ^
      """)
  })
}

test "a break before a field that no line prints is a fault for both commands" with scenarios {
  with_tool(() => {
    write_file("t", template_of([`line {city} {postcode}`, "break before region"], max_width: 20))
    expect run_command(each("print t a", "check t")) == refusal("""
      t:5: no line of this template prints a field named "region"
          break before region
                       ^
      """)
  })
}

test "wrapping a protected field is a fault for both commands" with scenarios {
  statements: List<Str> = ["wrap city, postcode", `line {city} {postcode}`, "protect postcode"]
  with_tool(() => {
    write_file("t", template_of(statements, max_width: 20))
    write_file("a", "country,city,postcode\nXX,London,SW1A 1AA\n")
    expect run_command(each("print t a", "check t")) == refusal("""
      t:4: "postcode" is protected, so it can't be wrapped
          wrap city, postcode
                     ^
      """)
  })
}

test "check finds no fault in a fixed line that can never fit" with scenarios {
  statements: List<Str> = [`line {name}`, "line GERMANY # in capitals"]
  with_tool(() => {
    write_file("t", template_of(statements, max_width: 4, max_lines: 1))
    expect run_command("check t") == CommandResult { stdout: "t: no faults\n" }
  })
}
