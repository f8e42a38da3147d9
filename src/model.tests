// Compares the real thing, from the text of both files to the text of the label or the reasons for
// its rejection, with a plain model of what README.md says. It calls none of the program's code.
import random
import ./batch
import ./report { Rejected, Report }
import ./template_file

type Field = a | b | c

// What a pattern can have between two separators. A group is `[Apt {first}/{second}]`.
type Slot = field(Field) | group(first: Field, second: Field) | word

table Separator | text: Str | strength: Int {
  nothing       | ""        | -1
  hyphen        | "-"       | 0
  wide_comma    | "、"      | 0
  space         | " "       | 1
  comma         | ", "      | 2
  dash          | " - "     | 2
}

// Whether a separator is written inside the brackets of the slot on one side, if that's a group.
type Place = between | in_left | in_right

// A slot, and the separator before it.
data Link { separator: Separator, place: Place, slot: Slot }

table Word | text: Str {
  north    | "North"
  street   | "Street"
  str      | "Str"
  small    | "north"
  capitals | "NORTH STREET"
  prefixed | "Highstreet"
  suffixed | "Northam"
  owner    | "North's"
  quoted   | "l'North'"
  accented | "Zu\u{308}rich,"
  marked   | "North\u{308}"
  wide     | "東京都港区"
  comma    | ","
  tabbed   | "x\ty"
  gapped   | "Elm   Rd"
  glued    | "St.\u{a0}Ann"
  hollow   | "Northam \u{a0} Eastham"
  trailing | "Westham \u{200b}"
  leading  | "\u{200b}  Southam"
  sharp    | "Großstraße"
  stopped  | "Highstreet."
  damaged  | "K\u{fffd}ln"
}

table Rule | long: Str      | short: Str {
  north    | "North"        | "N"
  street   | "Street"       | "Str"
  str      | "Str"          | "St"
  phrase   | "North Street" | "Nth St"
  ending   | "*street"      | "st."
  start    | "North*"       | "Nth"
  wide     | "*東京都*"     | "東京"
  sharp    | "*straße"      | "str."
}

// What a cell has around its value, or in place of one.
table Padding | around: Str | alone: Str {
  bare        | ""          | ""
  spaces      | " \u{a0}"   | "\u{200b}"
}

data ModelLine { first: Slot, rest: List<Link>, is_in_capitals: Bool = false } where rest.size <= 3
type Value = List<Word> where it.size <= 2
type Width = Int where 4 <= it <= 30
type Count = Int where 1 <= it <= 8

data Case {
  lines: List<ModelLine>,
  rules: List<(Rule, Field?)>,
  protected: Field?,
  required: List<(Field, Field?)> = [],  // Each field, and the one after its `if`.
  break_before: List<Field> = [],
  wrapped: List<Field> = [],
  also_printed: List<Field> = [],  // Some line has these, though no statement need name them.
  max_width: Width,
  max_lines: Count,
  values: [Value; 3],
  padding: Padding,
} where lines.size <= 4

// ## The two files

fn Slot.fields(self) -> List<Field> {
  match self {
    :field(field) => [field]
    :group(first, second) => [first, second]
    :word => []
  }
}

fn ModelLine.slots(self) -> List<Slot> { [@first] + @rest.map(link => link.slot) }

fn ModelLine.fields(self) -> List<Field> { @slots().flat_map(slot => slot.fields()) }

// The separator after slot `at`. Fixed text outside a group may not touch a field.
fn ModelLine.separator(self, at: Int) -> Separator {
  is_by_word = @slots()[at] is :word or @slots()[at + 1] is :word
  if @rest[at].separator is :nothing and is_by_word { :space } else { @rest[at].separator }
}

// The position of the group whose brackets hold the separator after slot `at`. A group that begins
// with a separator may not end with one.
fn ModelLine.owner(self, at: Int) -> Int? {
  begins_with_one = at > 0 and @owner(at - 1) == at and @separator(at - 1) is not :nothing
  match @rest[at].place {
    :in_left if @slots()[at] is :group(_, _) and not begins_with_one => at
    :in_right if @slots()[at + 1] is :group(_, _) => at + 1
    else => none
  }
}

fn ModelLine.source(self) -> Text {
  var text = ""
  for at, slot in @slots() {
    before = if at > 0 and @owner(at - 1) == at { @separator(at - 1).text } else { "" }
    after = if at < @rest.size and @owner(at) == at { @separator(at).text } else { "" }
    text.add(match slot {
      :field(field) => "\{{field.name}}"
      :group(first, second) => "[{before}Apt \{{first.name}}/\{{second.name}}{after}]"
      :word => "North"
    })

    if at < @rest.size and @owner(at) is none { text.add(@separator(at).text) }
  }

  text
}

// A template has to print some field, and every field that it names.
fn Case.all_lines(self) -> List<ModelLine> {
  named = [Field.a]
    + ([@protected] + @rules.map(((_, only)) => only)).filter_map(field => field)
    + @break_before
    + @wrapped
    + @also_printed
    + @required.map(((field, _)) => field)
    + @required.filter_map(((_, condition)) => condition)
  absent = Field.all.filter(field => {
    named.has(field) and not @lines.any(line => line.fields().has(field))
  })

  first = absent.first() else return @lines
  rest = absent[1..].map(field => Link { separator: :space, place: :between, slot: :field(field) })
  [ModelLine { first: :field(first), rest }] + @lines
}

fn Case.allowed_rules(self) -> List<(Rule, Field?)> {
  @rules.filter(((_, only)) => only is none or only != @protected)
}

fn Case.wraps(self, field: Field) -> Bool { @wrapped.has(field) and field != @protected }

fn Case.template(self) -> Text {
  var text = "country XX\nmax-width {@max_width}\nmax-lines {@max_lines}"
  if @protected is some(field) { text.add("\nprotect {field.name}") }
  for (field, condition) in @required {
    text.add("\nrequire {field.name}")
    if condition is some(other) { text.add(" if {other.name}") }
  }

  for field in @break_before { text.add("\nbreak before {field.name}") }
  for line in @all_lines() {
    text.add("\n{if line.is_in_capitals { "caps-line" } else { "line" }} {line.source()}")
  }

  for field in Field.all.filter(field => @wraps(field)) { text.add("\nwrap {field.name}") }
  for (rule, only) in @allowed_rules() {
    text.add("\nabbreviate \"{rule.long}\" to \"{rule.short}\"")
    if only is some(field) { text.add(" in {field.name}") }
  }

  text
}

fn Case.value(self, field: Field) -> Text { @values[Int(field)].map(word => word.text).join(" ") }

fn Case.cell(self, field: Field) -> Text {
  shown = if @value(field) == "" { "{@padding.alone}" } else { @value(field) }
  "\"{@padding.around}{shown}{@padding.around}\""
}

// ## What they should give

// These only know the characters in the tables above.
fn width(text: Str) -> Int {
  text.char_list().sum(c => {
    if c is '\u{308}' | '\u{200b}' { 0 } else if 0x3000 <= Int(c) < 0xfffd { 2 } else { 1 }
  })
}

fn shows(text: Str) -> Bool { text.chars.any(c => c is not ' ' | '\u{a0}' | '\u{200b}') }

fn ModelLine.cased(self, text: Str) -> Text {
  if @is_in_capitals { text.upper_ascii().replace("ß", "SS") } else { text }
}

fn is_word_edge(beyond: u8?) -> Bool { beyond is none | some(' ' | ',' | '.' | '\'') }

fn is_word_end(rest: [u8]) -> Bool {
  is_word_edge(rest.first()) and not (rest is ['\'', next, ..] and next.is_letter())
}

fn Rule.applied(self, text: Str) -> Text {
  long = @long.replace("*", "").lower_ascii()
  lower = text.lower_ascii()
  var out = List<u8>(), at = 0
  while at < text.size {
    end = at + long.size
    is_match = lower.bytes[at..].starts_with(long)
      and not text.bytes[end..].starts_with("\u{308}")
      and (@long.starts_with("*") or is_word_edge(text.get(at - 1)))
      and (@long.ends_with("*") or is_word_end(text.bytes[end..]))

    if is_match {
      is_in_capitals = text.bytes[at..end] == long.upper_ascii().bytes
      out.extend(if is_in_capitals { @short.upper_ascii() } else { "{@short}" })
      if @short.ends_with(".") and text.get(end) == '.' { _ = out.pop() }
      at = end
    } else {
      out.push(text[at])
      at += 1
    }
  }

  out.into_text() else panic("only whole characters are replaced")
}

// A line or a part of one as it's printed, and the text of each field in it. `gap` is what stands
// before it, unless the line breaks there.
data Printed {
  text: Text = "",
  fields: List<(Field, Text)> = [],
  gap: Text = "",
  is_in_value: Bool = false,
}

fn joined(parts: [Printed]) -> Printed {
  Printed {
    text: parts[0].text + parts[1..].map(part => part.gap + part.text).join(""),
    fields: parts.flat_map(part => part.fields),
  }
}

fn Case.is_present(self, slot: Slot) -> Bool { slot.fields().all(field => @value(field) != "") }

// A field's text after the first `stage` rules.
fn Case.abbreviated(self, field: Field, stage: Int) -> Text {
  var text = @value(field)
  for (rule, only) in @allowed_rules()[..stage] {
    if field != @protected and (only is none or only == field) { text = rule.applied(text) }
  }

  text
}

// The line, cut wherever it may break.
fn Case.stretches(self, line: ModelLine, stage: Int) -> List<Printed> {
  slots = line.slots()
  var parts: List<Printed> = [Printed {}], previous: Int? = none
  for at, slot in slots {
    if not @is_present(slot) { continue }

    var strongest = Separator.nothing
    for between in (previous else at)..at {
      if line.owner(between) is some(owner) and not @is_present(slots[owner]) { continue }
      separator = line.separator(between)
      if separator.strength >= strongest.strength { strongest = separator }
    }

    if slot.fields().any(field => @break_before.has(field)) and joined(parts).fields.size > 0 {
      parts.push(Printed { gap: strongest.text })
    } else {
      add_text(edit parts, strongest.text)
    }

    match slot {
      :field(field) => @add_value(edit parts, line, field, stage)
      :group(first, second) => {
        add_text(edit parts, line.cased("Apt "))
        @add_value(edit parts, line, first, stage)
        add_text(edit parts, "/")
        @add_value(edit parts, line, second, stage)
      }
      :word => add_text(edit parts, line.cased("North"))
    }

    previous = at
  }

  parts
}

fn add_text(edit parts: List<Printed>, text: Str) { parts[parts.size - 1].text.add(text) }

fn Case.add_value(self, edit parts: List<Printed>, line: ModelLine, field: Field, stage: Int) {
  value = if field == @protected { @value(field) } else { line.cased(@abbreviated(field, stage)) }
  words: List<Str> = if @wraps(field) { value.split_text(" ") } else { [value] }
  var gap = ""
  parts[parts.size - 1].fields.push((field, ""))
  for at, word in words {
    if word != "" {
      if words[..at].any(other => shows(other)) and words[at..].any(other => shows(other)) {
        parts.push(Printed { fields: [(field, "")], gap, is_in_value: true })
        gap = ""
      }

      edit part = parts[parts.size - 1]
      part.text.add(gap + word)
      part.fields[part.fields.size - 1].1.add(gap + word)
      gap = ""
    }

    gap.add(" ")
  }
}

fn Case.unbroken(self) -> Case {
  Case {
    ..self,
    also_printed: @also_printed + @break_before + @wrapped,
    break_before: [],
    wrapped: [],
  }
}

fn Case.whole(self, line: ModelLine, stage: Int) -> Printed {
  @unbroken().stretches(line, stage)[0]
}

// Every way to put the parts from `start` on into `count` lines that fit, as where each line ends.
fn Case.ways(self, parts: [Printed], start: Int, count: Int) -> List<List<Int>> {
  if count == 0 {
    return if start == parts.size { [[]] } else { [] }
  }

  var ways = List<List<Int>>()
  for end in start + 1..=parts.size {
    text = joined(parts[start..end]).text
    if width(text) > @max_width { break }
    if not shows(text) { continue }
    for rest in @ways(parts, end, count - 1) { ways.push([end] + rest) }
  }

  ways
}

fn Case.fitted(self, line: ModelLine) -> List<Printed> {
  stages = List
    .filled_by(@allowed_rules().size + 1, stage => @stretches(line, stage))
    .filter(parts => parts.all(part => width(part.text) <= @max_width))
  for count in 1..=(stages.map(parts => parts.size).max() else 0) {
    for parts in stages {
      ends = @ways(parts, 0, count).max_by(way => {
        (-way[..count - 1].count(end => parts[end].is_in_value), copy way)
      }) else continue

      return List.filled_by(count, at => joined(parts[(ends.get(at - 1) else 0)..ends[at]]))
    }
  }

  [@whole(line, @allowed_rules().size)]
}

type Verdict = label(Text) | rejection(reasons: List<Text>)

fn Case.verdict(self) -> Verdict {
  lines = @all_lines()
    .flat_map(line => @fitted(line).map(printed => (line, printed)))
    .filter(((line, _)) => line.fields().is_empty() or not @whole(line, 0).fields.is_empty())

  fields = lines.flat_map(((_, printed)) => printed.fields)
  var reasons = @omissions(fields.map(((field, _)) => field))
  for field in Set.of(fields.map(((field, _)) => field)) {
    if @values[Int(field)].has(:damaged) {
      reasons.push(
        "in \{{field.name}}, the text is damaged: U+FFFD stands for a character that was lost"
      )
    }
  }

  if fields.is_empty() {
    return :rejection(reasons + ["it has no value that the template for XX prints"])
  }

  if fields.first_where(((_, text)) => text.has('\t')) is some((field, _)) {
    return :rejection(reasons + ["in \{{field.name}}, a tab can't be printed on a label"])
  }

  var texts: List<Text> = lines.map(((_, printed)) => printed.text)
  if lines.size > @max_lines {
    texts.insert(@max_lines, "--- no room below here ---")
    heading = "the label has {lines.size} lines, and XX allows {@max_lines}"
    reasons.push(([heading] + texts).join("\n    "))
  }

  for at, (line, printed) in lines {
    if width(printed.text) > @max_width { reasons.push(@too_wide(at + 1, line)) }
  }

  if reasons.is_empty() { :label(texts.join("\n")) } else { :rejection(reasons) }
}

// The reasons that are about fields which have to be among those that are `printed`.
fn Case.omissions(self, printed: [Field]) -> List<Text> {
  var reasons = List<Text>()
  if @protected is some(field) and @value(field) != "" and not printed.has(field) {
    reasons.push("\{{field.name}} is protected, but it's {@absence(field)}")
  }

  for (field, condition) in @required {
    if printed.has(field) { continue }

    reason = "\{{field.name}} is required, but it's {@absence(field)}"
    match condition {
      none => reasons.push(reason)
      some(other) if @value(other) != "" => reasons.push("\{{other.name}} has a value, so {reason}")
      some(_) => {}
    }
  }

  Set.of(reasons).keys()
}

fn Case.absence(self, field: Field) -> Text {
  if @value(field) == "" { return "missing" }

  slots = @all_lines().flat_map(line => line.slots()).filter(slot => slot.fields().has(field))
  missing = Set.of(slots.flat_map(slot => slot.fields()).filter(other => @value(other) == ""))
  names = missing.map(other => "\{{other.name}}").join(", ")
  "left out with its group because {names} {if missing.size > 1 { "are" } else { "is" }} missing"
}

fn Case.too_wide(self, number: Int, line: ModelLine) -> Text {
  stage = @allowed_rules().size
  tried = if stage == 0 { "" } else { " after trying every abbreviation" }
  limit = "{tried}, and XX allows {@max_width}"
  parts = @stretches(line, stage)
  wide = parts.filter(part => width(part.text) > @max_width)
  if parts.size == 1 or wide.is_empty() {
    whole = @whole(line, stage)
    return "line {number} is {width(whole.text)} columns wide{limit}{@excess(whole)}"
  }

  shown = wide.map(part => "\n  this stretch is {width(part.text)} columns wide{@excess(part)}")
  "line {number} is too wide wherever it's broken{limit}{shown.join("")}"
}

fn Case.excess(self, line: Printed) -> Text {
  shares = line.fields.map(((field, text)) => {
    note = if field == @protected { " and is protected" } else { "" }
    "\{{field.name}} takes {width(text)}{note}"
  })

  detail = if shares.is_empty() { "" } else { " ({shares.join(", ")})" }
  [detail, line.text, " ".repeat(@max_width).pad_end(width(line.text), '^')].join("\n    ")
}

// ## The comparison

fn Case.run(self) -> Report {
  cells = Field.all.map(field => @cell(field)).join(",")
  batch.run(template_file.parse(@template()), "country,a,b,c\nXX,{cells}")
}

fn expect_match(case: Case) {
  report = case.run()
  given = report.rejections.map(rejected => rejected.reasons)
  match case.verdict() {
    :label(text) => expect report.sheet == "{text}\n" and given == []
    :rejection(reasons) => expect report.sheet == "" and given == [reasons]
  }
}

test "generated cases match the model" (case: Case) {
  expect_match(case)
  expect_match(Case { ..case, required: [] })
  expect_match(Case { ..case.unbroken(), required: [] })
}

test "a case with the most lines, and one more for its fields, matches the model" {
  expect_match(Case {
    lines: List.filled(4, ModelLine { first: :word, rest: [] }),
    rules: [],
    protected: none,
    max_width: 4,
    max_lines: 1,
    values: [[], [], []],
    padding: :bare,
  })
}

fn pick<T: Copy>(edit rng: random.Rng, choices: [T]) -> T { choices[rng.below(choices.size)] }

fn random_slot(edit rng: random.Rng) -> Slot {
  match rng.below(6) {
    0 => :word
    1 | 2 => :group(pick(edit rng, Field.all), pick(edit rng, Field.all))
    else => :field(pick(edit rng, Field.all))
  }
}

fn random_link(edit rng: random.Rng) -> Link {
  Link {
    separator: pick(edit rng, Separator.all),
    place: pick(edit rng, Place.all),
    slot: random_slot(edit rng),
  }
}

fn random_line(edit rng: random.Rng) -> ModelLine {
  first = random_slot(edit rng)
  size = rng.below(4)
  ModelLine { first, rest: List.filled_by(size, _ => random_link(edit rng)) }
}

fn random_value(edit rng: random.Rng) -> Value {
  size = rng.below(3)
  List.filled_by(size, _ => pick(edit rng, Word.all))
}

fn random_field(edit rng: random.Rng) -> Field? { Field.all.get(rng.below(6)) }

fn random_case(edit rng: random.Rng) -> Case {
  Case {
    lines: List.filled_by(2, _ => random_line(edit rng)),
    rules: List.filled_by(4, _ => (pick(edit rng, Rule.all), random_field(edit rng))),
    protected: random_field(edit rng),
    max_width: 10 + rng.below(21),
    max_lines: 1 + rng.below(4),
    values: [random_value(edit rng), random_value(edit rng), random_value(edit rng)],
    padding: pick(edit rng, Padding.all),
  }
}

// Generated cases lean toward small values and the ends of ranges, so they seldom give a label that
// only just fits. These are spread evenly, and the counts show that they reach each outcome, and
// that each rule shapes some labels.
test "thousands of busy cases match the model" {
  set_time_limit(120s)
  var rng = random.new(1), plain = 0, reasons = List<Text>(), needed = List<Rule>()
  for _ in 0..8000 {
    case = random_case(edit rng)
    expect_match(case)
    match case.verdict() {
      :rejection(given) => reasons.extend(given)
      :label(_) if case.without(Rule.all).verdict() is :label(_) => plain += 1
      :label(_) => {
        needed.append(Rule.all.filter(rule => case.without([rule]).verdict() is :rejection(_)))
      }
    }
  }

  expect plain > 100 and needed.size > 100 and Rule.all.all(rule => needed.has(rule))
  for kind in ["no value", "a tab", "damaged", "the label has", "columns wide"] {
    expect reasons.count(reason => reason.contains(kind)) > 100
  }

  expect reasons.count(reason => reason.contains("is protected, but")) > 50
}

fn Case.without(self, unused: [Rule]) -> Case {
  Case { ..self, lines: @all_lines(), rules: @rules.filter(((rule, _)) => not unused.has(rule)) }
}

test "busy cases with requirements match the model" {
  set_time_limit(120s)
  var rng = random.new(3), labels = 0, reasons = List<Text>()
  for _ in 0..2000 {
    required = List.filled_by(2, _ => (pick(edit rng, Field.all), random_field(edit rng)))
    case = Case { ..random_case(edit rng), required }
    expect_match(case)
    match case.verdict() {
      :label(_) => labels += 1
      :rejection(given) => reasons.extend(given)
    }
  }

  expect labels > 50
  for kind in ["required, but it's missing", "required, but it's left out", "has a value, so"] {
    expect reasons.count(reason => reason.contains(kind)) > 50
  }
}

test "busy cases with breaks match the model, and keep each label that needs none" {
  set_time_limit(120s)
  var rng = random.new(4), kept = 0, saved = 0, reasons = List<Text>()
  for _ in 0..2500 {
    case = Case {
      ..random_case(edit rng),
      break_before: Field.all.filter(_ => rng.below(3) > 0),
      wrapped: Field.all.filter(_ => rng.below(3) > 0),
      max_lines: 3 + rng.below(6),
    }

    expect_match(case)
    (made, plain) = (case.run(), case.unbroken().run())
    if plain.printed == 1 {
      expect made.sheet == plain.sheet
      kept += 1
    } else {
      saved += made.printed
      reasons.append(made.rejections.flat_map(rejected => rejected.reasons))
    }
  }

  expect kept > 200 and saved > 200
  for kind in ["the label has", "this stretch", "columns wide after"] {
    expect reasons.count(reason => reason.contains(kind)) > 50
  }
}

test "busy cases with capitals match the model" {
  set_time_limit(120s)
  var rng = random.new(5), labels = List<Text>(), reasons = List<Text>(), widened = 0
  for _ in 0..2500 {
    var plain = Case {
      ..random_case(edit rng),
      break_before: Field.all.filter(_ => rng.below(2) > 0),
      wrapped: Field.all.filter(_ => rng.below(2) > 0),
      max_lines: 3 + rng.below(6),
    }

    plain.values[rng.below(3)] = [pick(edit rng, Word.all), :sharp]
    if rng.below(2) == 0 { plain.rules.push((:sharp, none)) }
    lines = plain.lines.map(line => ModelLine { ..line, is_in_capitals: rng.below(4) > 0 })
    case = Case { ..plain, lines }
    expect_match(case)
    match case.verdict() {
      :label(text) => labels.push(text)
      :rejection(given) => {
        reasons.extend(given)
        widened += Int(plain.verdict() is :label(_))
      }
    }
  }

  expect widened > 20
  for kind in ["GROSSSTRASSE", "GROSSSTR.", "Großstraße", "APT"] {
    expect labels.count(label => label.contains(kind)) > 50
    expect reasons.count(reason => reason.contains(kind)) > 50
  }
}

// The label of a template that has only this line, or "" if the address is rejected.
fn Case.sheet_of(self, pattern: Str) -> Text {
  template = "country XX\nmax-width 999\nmax-lines 1\nline {pattern}"
  cells = Field.all.map(field => @cell(field)).join(",")
  batch.run(template_file.parse(template), "country,a,b,c\nXX,{cells}").sheet
}

// This doesn't ask the model, which has the same rules for separators as the code.
test "a heading is printed as written, and changes nothing after it" {
  heading = each("Attn: ", "Attn:", "Attn : ", "Für die Firma: ", `Attn\: `, "收件人： ")
  var rng = random.new(2)
  for _ in 0..300 {
    case = random_case(edit rng)
    line = case.lines[0]
    if line.fields().is_empty() { continue }

    rest = case.sheet_of(line.source())
    expect case.sheet_of(heading + line.source())
      == if rest == "" { "" } else { heading.replace(`\`, "") + rest }
  }
}

// Rows that have no label to compare, with the reason for rejecting each.
table OddRow | text: Str   | reason: Str {
  empty      | ""          | ""
  commas     | ", ,,,"     | ""
  short      | "XX,a"      | "it has 2 cells, and the first row has 5"
  no_country | ",a,b,c,"   | "it has no country"
  unknown    | "ZZ,a,b,c," | "there's no template for the country \"ZZ\""
}

test "a file of many addresses, for two countries, matches the model" (seed: u16) {
  var rng = random.new(Int(seed))
  countries: List<(Str, Case)> = [("XX", random_case(edit rng)), ("YY", random_case(edit rng))]
  ending = pick(edit rng, ["\n", "\r\n"])
  var text = "country,a,b,c,note{ending}", labels = List<Text>(), rejections = List<Rejected>()
  for _ in 0..20 {
    line_number = text.count("\n") + 1
    if rng.below(4) == 0 {
      odd = pick(edit rng, OddRow.all)
      text.add("{odd.text}{ending}")
      if odd.reason != "" {
        rejections.push(Rejected { line_number, reasons: [odd.reason] })
      }

      continue
    }

    (country, base) = pick(edit rng, countries)
    case = Case { ..base, values: random_case(edit rng).values }
    note = pick(edit rng, ["", "\"two\nlines\""])
    text.add("{country},{Field.all.map(field => case.cell(field)).join(",")},{note}{ending}")
    match case.verdict() {
      :label(label) => labels.push("{label}\n")
      :rejection(reasons) => rejections.push(Rejected {
        line_number,
        reasons: reasons.map(reason => reason.replace("XX", country)),
      })
    }
  }

  templates = countries.map(((country, case)) => case.template().replace("XX", country))
  made = batch.run(template_file.parse(templates.join("\n")), text)
  expect made.sheet == labels.join("\n")
  expect made.rejections == rejections
}
