// Reads a file of templates, and checks that the statements of each one make sense together.
import printf
import unicode
import ./characters
import ./pattern { Pattern }
import ./statement { Statement, Word }
import ./template { Fallback, Limit, Requirement, Template, Templates }

// `at` is a byte offset in the line.
pub data Fault { line_number: Int, at: Size, message: Text }

pub data Faults { faults: List<Fault> }

type Entry { line_number: Int, statement: Statement }

// A `country` statement and the statements below it.
type Section { line_number: Int, names: List<Word>, entries: List<Entry> = [] }

// Fails with every line that can't be parsed. If there are none, it fails with the first fault in
// each template. Looking for both at once would report a misspelled statement as a missing one too.
pub fn parse(text: Str) -> Templates {
  var templates = Templates(), faults = List<Fault>()
  for section in split_sections(parse_entries(text)) {
    add_section(edit templates, section) catch fault { faults.push(fault) }
  }

  if not faults.is_empty() { fail Faults { faults } }

  templates
}

fn parse_entries(text: Str) -> List<Entry> {
  var entries = List<Entry>(), faults = List<Fault>()
  for index, line in text.lines() {
    parsed = statement.parse(line) catch e {
      faults.push(Fault { line_number: index + 1, at: e.offset, message: e.message })
      continue
    }

    if parsed is some(found) {
      entries.push(Entry { line_number: index + 1, statement: found })
    }
  }

  if not faults.is_empty() { fail Faults { faults } }

  entries
}

fn split_sections(entries: [Entry]) -> List<Section> {
  message = "a template has to begin with its country, as in: country US"
  var sections = List<Section>()
  for entry in entries {
    if entry.statement is :country(names) {
      sections.push(Section { line_number: entry.line_number, names })
    } else if edit sections.last() is some(section) {
      section.entries.push(entry)
    } else {
      fail Faults { faults: [entry.fault(message)] }
    }
  }

  if sections.is_empty() {
    fail Faults { faults: [Fault { line_number: 1, at: 0, message }] }
  }

  sections
}

fn add_section(edit templates: Templates, section: Section) {
  template = section.template()
  for name in section.names {
    key = unicode.name_key(name.text)
    if templates.has(key) {
      fail section.fault(name, "\"{name.text}\" already has a template")
    }

    templates[key] = template
  }
}

fn Section.template(self) -> Template {
  // No statement is lost or overruled, and lines and abbreviations keep their order.
  claim if succeeds {
    every entry in @entries {
      keeps(entry.statement, result.max_width, result.max_lines, result.protected)
    }
  }

  claim if succeeds { result.patterns == stated_patterns(@entries) }
  claim if succeeds { are_stated_fallbacks(result.fallbacks, @entries) }
  claim if succeeds { result.requirements == stated_requirements(@entries) }
  claim if succeeds {
    every name: Text {
      result.break_before.has(name) == is_stated_break(name, @entries)
    }
  }

  claim if succeeds {
    every name: Text {
      result.wrapped.has(name) == is_stated_wrapped(name, @entries)
    }
  }

  // Only `protect` protects a field.
  claim if succeeds {
    every name in result.protected { is_stated_protected(name, @entries) }
  }

  var max_width: Limit? = none, max_lines: Limit? = none, patterns = List<Pattern>()
  var protected = List<Text>(), requirements = List<Requirement>(), fallbacks = List<Fallback>()
  var break_before = List<Text>(), wrapped = List<Text>()
  for at, entry in @entries {
    invariant every done in @entries[..at] {
      keeps(done.statement, max_width, max_lines, protected)
    }

    invariant patterns == stated_patterns(@entries[..at])
    invariant are_stated_fallbacks(fallbacks, @entries[..at])

    match entry.statement {
      :max_width(_) if max_width is not none => fail entry.fault("max-width is already set")
      :max_lines(_) if max_lines is not none => fail entry.fault("max-lines is already set")
      :max_width(limit) => max_width = limit
      :max_lines(limit) => max_lines = limit
      :line(line) => patterns.push(line)
      :break_before(fields) => break_before.append(keys(fields))
      :wrap(fields) => wrapped.append(keys(fields))
      :protect(fields) => protected.append(keys(fields))
      :require(fields, word) => {
        condition = word.map(name => unicode.name_key(name.text))
        requirements.append(keys(fields).map(field => Requirement { field, condition }))
      }
      :abbreviate(abbreviation, fields) => {
        fallbacks.push(Fallback { abbreviation, fields: keys(fields) })
      }
      :country(_) => panic("each country begins a section of its own")
    }
  }

  template = Template {
    country: @names[0].text,
    max_width: max_width else fail @lacks("a limit on its width, as in: max-width 35"),
    max_lines: max_lines else fail @lacks("a limit on its lines, as in: max-lines 5"),
    patterns,
    break_before,
    wrapped,
    protected,
    requirements,
    fallbacks,
  }

  if template.fields().is_empty() { fail @lacks(`a line with a field, as in: line {name}`) }
  for entry in @entries { entry.check_field_names(template) }

  template
}

spec fn keeps(stated: Statement, max_width: Limit?, max_lines: Limit?, protected: [Text]) -> Bool {
  match stated {
    :max_width(limit) => max_width == limit
    :max_lines(limit) => max_lines == limit
    :protect(names) => every name in names { protected.has(unicode.name_key(name.text)) }
    :country(_) | :line(_) | :require(_, _) | :abbreviate(_, _) => true
    :break_before(_) | :wrap(_) => true
  }
}

spec fn stated_patterns(entries: [Entry]) -> [Pattern] {
  entries.filter_map(entry => if entry.statement is :line(line) { line } else { none })
}

spec fn are_stated_fallbacks(fallbacks: [Fallback], entries: [Entry]) -> Bool {
  stated = entries.filter(entry => entry.statement is :abbreviate(_, _))
  fallbacks.size == stated.size and every index, entry in stated {
    entry.statement is :abbreviate(abbreviation, names)
      and fallbacks[index].abbreviation == abbreviation
      and fallbacks[index].fields == names.map(name => unicode.name_key(name.text))
  }
}

spec fn stated_requirements(entries: [Entry]) -> [Requirement] {
  entries.flat_map(entry => requirements_in(entry.statement))
}

spec fn requirements_in(stated: Statement) -> [Requirement] {
  :require(names, condition) = stated else return []
  names.map(name => Requirement {
    field: unicode.name_key(name.text),
    condition: if condition is some(word) { unicode.name_key(word.text) } else { none },
  })
}

spec fn is_stated_break(field: Text, entries: [Entry]) -> Bool {
  any entry in entries {
    entry.statement is :break_before(names) and is_named(field, names)
  }
}

spec fn is_stated_wrapped(field: Text, entries: [Entry]) -> Bool {
  any entry in entries { entry.statement is :wrap(names) and is_named(field, names) }
}

spec fn is_named(field: Text, names: [Word]) -> Bool {
  any name in names { unicode.name_key(name.text) == field }
}

spec fn is_stated_protected(field: Text, entries: [Entry]) -> Bool {
  any entry in entries {
    entry.statement is :protect(names)
      and any name in names { unicode.name_key(name.text) == field }
  }
}

fn keys(names: [Word]) -> List<Text> { names.map(name => unicode.name_key(name.text)) }

// A misspelled name after `protect` would otherwise leave the real field unprotected.
fn Entry.check_field_names(self, template: Template) {
  for name in @statement.field_names() {
    key = unicode.name_key(name.text)
    problem = if not template.fields().has(key) {
      "no line of this template prints a field named \"{name.text}\""
    } else if @statement is :abbreviate(_, _) and template.protected.has(key) {
      "\"{name.text}\" is protected, so it can't be abbreviated"
    } else if @statement is :wrap(_) and template.protected.has(key) {
      "\"{name.text}\" is protected, so it can't be wrapped"
    } else {
      continue
    }

    fail Fault { line_number: @line_number, at: name.at, message: problem }
  }
}

fn Section.lacks(self, what: Str) -> Fault { @fault(@names[0], "this template needs {what}") }

fn Section.fault(self, name: Word, message: Str) -> Fault {
  Fault { line_number: @line_number, at: name.at, message }
}

fn Entry.fault(self, message: Str) -> Fault { Fault { line_number: @line_number, at: 0, message } }

// Shows each fault above the line of `text` that it's in, with a caret under the place.
pub fn Faults.describe(self, file_name: Str, text: Str) -> Text {
  lines = text.lines()
  @faults
    .map(fault => {
      heading = "{file_name}:{fault.line_number}: {fault.message}"
      line = lines.get(fault.line_number - 1) else return heading  // The file is empty.
      indent = " ".repeat(characters.width(shown(line.first_bytes(fault.at))))
      "{heading}\n    {shown(line)}\n    {indent}^"
    })
    .join("\n")
}

fn shown(source: Str) -> Text {
  printf.replace_control_chars(source.replace("\t", " ").trim_start())
}
