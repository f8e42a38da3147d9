// Compares the real thing, from the text of both files to the text of the label, with a plain model
// of what README.md says. The model calls none of the program's code.
import random
import ./batch
import ./template_file

type Field = a | b | c

// What a pattern can have between two separators. A group is `[Apt {first}/{second}]`.
type Slot = field(Field) | group(first: Field, second: Field) | word

table Separator | text: Str | strength: Int {
  hyphen        | "-"       | 0
  space         | " "       | 1
  comma         | ", "      | 2
  dash          | " - "     | 2
}

table Word | text: Str {
  north    | "North"
  street   | "Street"
  str      | "Str"
  accented | "Zu\u{308}rich,"
  comma    | ","
}

table Rule | long: Str | short: Str {
  north    | "North"   | "N"
  street   | "Street"  | "Str"
  str      | "Str"     | "St"
}

data ModelLine { first: Slot, rest: List<(Separator, Slot)> } where rest.size <= 3
type Value = List<Word> where it.size <= 2
type Width = Int where 4 <= it <= 30
type Count = Int where 2 <= it <= 4

// The template begins with `line {a} {b} {c}`, so that every field may be named in it.
data Case {
  lines: List<ModelLine>,
  rules: List<(Rule, Field?)>,
  protected: Field?,
  max_width: Width,
  max_lines: Count,
  values: [Value; 3],
} where lines.size <= 3

fn Case.all_lines(self) -> List<ModelLine> {
  first = ModelLine { first: :field(:a), rest: [(:space, :field(:b)), (:space, :field(:c))] }
  [first] + @lines
}

fn Case.allowed_rules(self) -> List<(Rule, Field?)> {
  @rules.filter(((_, only)) => only is none or only != @protected)
}

fn Slot.source(self) -> Text {
  match self {
    :field(field) => "\{{field.name}}"
    :group(first, second) => "[Apt \{{first.name}}/\{{second.name}}]"
    :word => "North"
  }
}

fn Case.template(self) -> Text {
  var text = "country XX\nmax-width {@max_width}\nmax-lines {@max_lines}"
  if @protected is some(field) { text.add("\nprotect {field.name}") }
  for line in @all_lines() {
    text.add("\nline {line.first.source()}")
    for (separator, slot) in line.rest { text.add("{separator.text}{slot.source()}") }
  }

  for (rule, only) in @allowed_rules() {
    text.add("\nabbreviate {rule.long} to {rule.short}")
    if only is some(field) { text.add(" in {field.name}") }
  }

  text
}

// The field's text after the first `count` rules.
fn Case.value(self, field: Field, count: Int) -> Text {
  var words: List<Text> = @values[Int(field)].map(word => "{word.text}")
  for (rule, only) in @allowed_rules()[..count] {
    if field == @protected or (only is not none and only != field) { continue }
    for edit word in words {
      if word == rule.long { word = rule.short }
    }
  }

  words.join(" ")
}

fn Case.slot(self, slot: Slot, count: Int) -> Text {
  match slot {
    :field(field) => @value(field, count)
    :group(first, second) if @value(first, 0) == "" or @value(second, 0) == "" => ""
    :group(first, second) => "Apt {@value(first, count)}/{@value(second, count)}"
    :word => "North"
  }
}

// The line's text after the first `count` rules, which is empty if the line is left out.
fn Case.line(self, line: ModelLine, count: Int) -> Text {
  slots = [line.first] + line.rest.map(((_, slot)) => slot)
  with_fields = slots.filter(slot => slot is not :word)
  if with_fields.size > 0 and with_fields.all(slot => @slot(slot, 0) == "") { return "" }

  var text = "", previous: Int? = none
  for at, slot in slots {
    if @slot(slot, 0) == "" { continue }
    if previous is some(from) {
      between = line.rest[from..at].map(((separator, _)) => separator)
      strongest = between.last_where(one => between.all(other => other.strength <= one.strength))
      text.add(strongest?.text else panic("slots have separators between them"))
    }

    text.add(@slot(slot, count))
    previous = at
  }

  text
}

// The label, or none if the address has to be rejected.
fn Case.label(self) -> Text? {
  if @values.all(value => value.is_empty()) { return none }

  var printed = List<Text>()
  for line in @all_lines() {
    if @line(line, 0) == "" { continue }
    var tries = List<Text>()
    for count in 0..=@allowed_rules().size { tries.push(@line(line, count)) }
    printed.push(try tries.first_where(text => text.replace("\u{308}", "").size <= @max_width))
  }

  if printed.size > @max_lines { none } else { printed.join("\n") }
}

fn expect_match(case: Case) {
  cells = Field.all.map(field => "\"{case.value(field, 0)}\"").join(",")
  var labels = List<Text?>()
  batch.run(template_file.parse(case.template()), "country,a,b,c\nXX,{cells}", (_, outcome) => {
    labels.push(if outcome is :printed(label) { label.text() } else { none })
  })

  expect labels == [case.label()]
}

test "generated cases match the model" (case: Case) { expect_match(case) }

fn pick<T: Copy>(edit rng: random.Rng, choices: [T]) -> T { choices[rng.below(choices.size)] }

fn random_slot(edit rng: random.Rng) -> Slot {
  match rng.below(6) {
    0 => :word
    1 => :group(pick(edit rng, Field.all), pick(edit rng, Field.all))
    else => :field(pick(edit rng, Field.all))
  }
}

fn random_line(edit rng: random.Rng) -> ModelLine {
  first = random_slot(edit rng)
  size = rng.below(4)
  rest = List.filled_by(size, _ => (pick(edit rng, Separator.all), random_slot(edit rng)))
  ModelLine { first, rest }
}

fn random_value(edit rng: random.Rng) -> Value {
  size = rng.below(3)
  List.filled_by(size, _ => pick(edit rng, Word.all))
}

fn random_field(edit rng: random.Rng) -> Field? { Field.all.get(rng.below(6)) }

fn random_case(edit rng: random.Rng) -> Case {
  Case {
    lines: List.filled_by(2, _ => random_line(edit rng)),
    rules: List.filled_by(4, _ => (pick(edit rng, Rule.all), random_field(edit rng))),
    protected: random_field(edit rng),
    max_width: 10 + rng.below(21),
    max_lines: 2 + rng.below(3),
    values: [random_value(edit rng), random_value(edit rng), random_value(edit rng)],
  }
}

// Generated cases lean toward small values and the ends of ranges, so they seldom give a label that
// only just fits. These are spread evenly, and the counts show that they reach each outcome.
test "thousands of busy cases match the model" {
  var rng = random.new(1), plain = 0, abbreviated = 0, rejected = 0
  for _ in 0..3000 {
    case = random_case(edit rng)
    expect_match(case)
    if case.label() is none {
      rejected += 1
    } else if case.label() == (Case { ..case, rules: [] }).label() {
      plain += 1
    } else {
      abbreviated += 1
    }
  }

  expect plain > 100 and abbreviated > 100 and rejected > 100
}
