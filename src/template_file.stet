// Reads a file of templates, and checks that the statements of each one make sense together.
import printf
import unicode
import ./characters
import ./pattern { Pattern }
import ./statement { Statement, Word }
import ./template { Fallback, Limit, Requirement, Template, Templates }

// `at` is a byte offset in the line.
pub data Fault { line_number: Int, at: Size, message: Text }

pub data Faults { faults: List<Fault> }

type Entry { line_number: Int, statement: Statement }

// A `country` statement and the statements below it.
type Section { line_number: Int, names: List<Word>, entries: List<Entry> = [] }

// Fails with every line that can't be parsed. If there are none, it fails with the first fault in
// each template. Looking for both at once would report a misspelled statement as a missing one too.
pub fn parse(text: Str) -> Templates {
  var templates = Templates(), faults = List<Fault>()
  for section in split_sections(parse_entries(text)) {
    add_section(edit templates, section) catch fault { faults.push(fault) }
  }

  if not faults.is_empty() { fail Faults { faults } }

  templates
}

fn parse_entries(text: Str) -> List<Entry> {
  var entries = List<Entry>(), faults = List<Fault>()
  for index, line in text.lines() {
    parsed = statement.parse(line) catch e {
      faults.push(Fault { line_number: index + 1, at: e.offset, message: e.message })
      continue
    }

    if parsed is some(found) {
      entries.push(Entry { line_number: index + 1, statement: found })
    }
  }

  if not faults.is_empty() { fail Faults { faults } }

  entries
}

fn split_sections(entries: [Entry]) -> List<Section> {
  message = "a template has to begin with its country, as in: country US"
  var sections = List<Section>()
  for entry in entries {
    if entry.statement is :country(names) {
      sections.push(Section { line_number: entry.line_number, names })
    } else if edit sections.last() is some(section) {
      section.entries.push(entry)
    } else {
      fail Faults { faults: [entry.fault(message)] }
    }
  }

  if sections.is_empty() {
    fail Faults { faults: [Fault { line_number: 1, at: 0, message }] }
  }

  sections
}

fn add_section(edit templates: Templates, section: Section) {
  template = section.template()
  for name in section.names {
    key = unicode.name_key(name.text)
    if templates.has(key) {
      fail section.fault(name, "\"{name.text}\" already has a template")
    }

    templates[key] = template
  }
}

fn Section.template(self) -> Template {
  // Each part of the template is just what its statements say, in their order. So none is lost or
  // overruled, and each limit is stated once.
  claim if succeeds { [result.max_width] == @entries.flat_map(width_in) }
  claim if succeeds { [result.max_lines] == @entries.flat_map(line_limit_in) }
  claim if succeeds { result.patterns == @entries.flat_map(pattern_in) }
  claim if succeeds { result.break_before == @entries.flat_map(breaks_in) }
  claim if succeeds { result.wrapped == @entries.flat_map(wrapped_in) }
  claim if succeeds { result.protected == @entries.flat_map(protected_in) }
  claim if succeeds { result.requirements == @entries.flat_map(requirements_in) }
  claim if succeeds { result.fallbacks == @entries.flat_map(fallback_in) }

  var max_width: Limit? = none, max_lines: Limit? = none, patterns = List<Pattern>()
  var protected = List<Text>(), requirements = List<Requirement>(), fallbacks = List<Fallback>()
  var break_before = List<Text>(), wrapped = List<Text>()
  for at, entry in @entries {
    invariant @entries[..at].flat_map(width_in) == if max_width is some(set) { [set] } else { [] }
    invariant @entries[..at].flat_map(line_limit_in)
      == if max_lines is some(set) { [set] } else { [] }
    invariant patterns == @entries[..at].flat_map(pattern_in)
    invariant fallbacks == @entries[..at].flat_map(fallback_in)

    match entry.statement {
      :max_width(_) if max_width is not none => fail entry.fault("max-width is already set")
      :max_lines(_) if max_lines is not none => fail entry.fault("max-lines is already set")
      :max_width(limit) => max_width = limit
      :max_lines(limit) => max_lines = limit
      :line(line) => patterns.push(line)
      :break_before(fields) => break_before.append(keys(fields))
      :wrap(fields) => wrapped.append(keys(fields))
      :protect(fields) => protected.append(keys(fields))
      :require(fields, word) => {
        condition = word.map(name => unicode.name_key(name.text))
        requirements.append(keys(fields).map(field => Requirement { field, condition }))
      }
      :abbreviate(abbreviation, fields) => {
        fallbacks.push(Fallback { abbreviation, fields: keys(fields) })
      }
      :country(_) => panic("each country begins a section of its own")
    }
  }

  template = Template {
    country: @names[0].text,
    max_width: max_width else fail @lacks("a limit on its width, as in: max-width 35"),
    max_lines: max_lines else fail @lacks("a limit on its lines, as in: max-lines 5"),
    patterns,
    break_before,
    wrapped,
    protected,
    requirements,
    fallbacks,
  }

  if template.fields().is_empty() { fail @lacks(`a line with a field, as in: line {name}`) }
  for entry in @entries { entry.check_field_names(template) }

  template
}

fn keys(names: [Word]) -> List<Text> { names.map(name => unicode.name_key(name.text)) }

// A misspelled name after `protect` would otherwise leave the real field unprotected.
fn Entry.check_field_names(self, template: Template) {
  for name in @statement.field_names() {
    key = unicode.name_key(name.text)
    problem = if not template.fields().has(key) {
      "no line of this template prints a field named \"{name.text}\""
    } else if @statement is :abbreviate(_, _) and template.protected.has(key) {
      "\"{name.text}\" is protected, so it can't be abbreviated"
    } else if @statement is :wrap(_) and template.protected.has(key) {
      "\"{name.text}\" is protected, so it can't be wrapped"
    } else {
      continue
    }

    fail Fault { line_number: @line_number, at: name.at, message: problem }
  }
}

fn Section.lacks(self, what: Str) -> Fault { @fault(@names[0], "this template needs {what}") }

fn Section.fault(self, name: Word, message: Str) -> Fault {
  Fault { line_number: @line_number, at: name.at, message }
}

fn Entry.fault(self, message: Str) -> Fault { Fault { line_number: @line_number, at: 0, message } }

// Shows each fault above the line of `text` that it's in, with a caret under the place.
pub fn Faults.describe(self, file_name: Str, text: Str) -> Text {
  lines = text.lines()
  @faults
    .map(fault => {
      heading = "{file_name}:{fault.line_number}: {fault.message}"
      line = lines.get(fault.line_number - 1) else return heading  // The file is empty.
      indent = " ".repeat(characters.width(shown(line.first_bytes(fault.at))))
      "{heading}\n    {shown(line)}\n    {indent}^"
    })
    .join("\n")
}

fn shown(source: Str) -> Text {
  printf.replace_control_chars(source.replace("\t", " ").trim_start())
}

// ## What each statement adds to its template

spec fn width_in(entry: Entry) -> [Limit] {
  if entry.statement is :max_width(limit) { [limit] } else { [] }
}

spec fn line_limit_in(entry: Entry) -> [Limit] {
  if entry.statement is :max_lines(limit) { [limit] } else { [] }
}

spec fn pattern_in(entry: Entry) -> [Pattern] {
  if entry.statement is :line(line) { [line] } else { [] }
}

spec fn breaks_in(entry: Entry) -> [Text] {
  if entry.statement is :break_before(names) { fields_named(names) } else { [] }
}

spec fn wrapped_in(entry: Entry) -> [Text] {
  if entry.statement is :wrap(names) { fields_named(names) } else { [] }
}

spec fn protected_in(entry: Entry) -> [Text] {
  if entry.statement is :protect(names) { fields_named(names) } else { [] }
}

spec fn requirements_in(entry: Entry) -> [Requirement] {
  :require(names, condition) = entry.statement else return []
  names.map(name => Requirement {
    field: unicode.name_key(name.text),
    condition: if condition is some(word) { unicode.name_key(word.text) } else { none },
  })
}

spec fn fallback_in(entry: Entry) -> [Fallback] {
  :abbreviate(abbreviation, names) = entry.statement else return []
  [Fallback { abbreviation, fields: fields_named(names) }]
}

// This is kept apart from `keys`, so that one slip can't change both.
spec fn fields_named(names: [Word]) -> [Text] { names.map(name => unicode.name_key(name.text)) }
