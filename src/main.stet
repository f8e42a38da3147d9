// The command: reads the files, prints the labels, and reports what was rejected.
import cli
import io
import system
import ./batch
import ./report { Report }
import ./template { Templates }
import ./template_file

// Lays out postal addresses as labels, with a template for each country.
type Command =
  // print a label for each row of a CSV file
  | print(templates: cli.File, addresses: cli.FileOrDash)
  | check(templates: cli.File)  // report the faults in a file of templates

Command is cli.Cli

// The ways that a run can stop. Each holds the message for the user.
type Failure = bad_input(Text) | output_lost(Text)

fn main() -> u8 {
  claim after run(_) returned exit_code { result == exit_code }

  command = cli.read<Command>("labels") catch e { return cli.report(e) }
  run(command) catch failure {
    (exit_code, message): (u8, Text) = match failure {
      :bad_input(text) => (2, text)
      :output_lost(text) => (3, text)
    }

    io.print_error(message)
    exit_code
  }
}

fn run(command: Command) -> u8 {
  claim if succeeds and command is :print(_, _) {
    any print_labels(_, _) returned exit_code { result == exit_code }
  }

  match command {
    :print(templates, addresses) => print_labels(load_templates(templates), addresses)
    :check(templates) => {
      _ = load_templates(templates)
      write("{templates.text()}: no faults\n")
      0
    }
  }
}

fn load_templates(file: cli.File) -> Templates {
  text = read_text(file.path(), file.text())
  template_file.parse(text) catch faults {
    fail Failure.bad_input(faults.describe(file.text(), text))
  }
}

// Nothing is printed until the whole file has been read, so that a run that stops on a bad file can
// be repeated without printing any label twice.
fn print_labels(templates: Templates, file: cli.FileOrDash) -> u8 {
  claim if succeeds {
    any batch.run(used, _) returned report {
      used == templates
        and io.printed() == report.sheet
        and result == if report.rejections.is_empty() { 0 } else { 1 }
    }
  }

  claim if succeeds and result != 0 {
    any batch.run(_, _) returned report { print_rejections(report, _) called }
  }

  claim before io.write_stdout(_) { batch.run returned _ }

  name = if file.path() is none { "standard input" } else { file.text() }
  text = read_text(file.path(), name)
  report = batch.run(templates, text) catch e {
    fail Failure.bad_input("{name}:{e.line_number}: {e.message}")
  }

  write(report.sheet)
  if report.rejections.is_empty() { return 0 }

  print_rejections(report, name)
  1
}

fn print_rejections(report: Report, file_name: Str) {
  // Each reason is reported, and then the totals.
  claim io.print_error.calls.size == report.rejections.sum(rejected => rejected.reasons.size) + 1

  for at, rejected in report.rejections {
    invariant io.print_error.calls.size == report.rejections[..at].sum(one => one.reasons.size)

    for index, reason in rejected.reasons {
      invariant io.print_error.calls.size
        == report.rejections[..at].sum(one => one.reasons.size) + index

      io.print_error("{file_name}:{rejected.line_number}: rejected: {reason}")
    }
  }

  addresses = report.rejections.size.with_noun("address", "addresses")
  io.print_error("{report.printed.with_noun("label")} printed, {addresses} rejected")
}

// Reads standard input if there's no path.
fn read_text(path: system.Path?, name: Str) -> Text {
  bytes = io.reader_or_stdin(path).read_all() catch e {
    fail Failure.bad_input("labels: {e.unquoted()}")
  }

  bytes.into_text() else fail Failure.bad_input("labels: {name} isn't UTF-8. Save it as UTF-8")
}

fn write(text: Str) {
  io.write_stdout(text) catch e {
    fail Failure.output_lost("labels: the output is incomplete: {e.unquoted()}")
  }
}
