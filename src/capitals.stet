// Puts a `caps-line` in capitals.
import unicode
import ./characters
import ./layout { Line, Span }

// Returns the line in the case that it's printed in. A protected value stays exactly as it was
// given.
pub fn apply(take line: Line, protected: [Text]) -> Line {
  claim not result.needs_capitals
  claim if not (old line).needs_capitals { result == old line }
  claim if (old line).is_legible() { result.is_legible() }

  // Nothing is added, dropped or moved, and text changes only to its capitals.
  claim result.spans.size == (old line).spans.size
  claim every index, span in (old line).spans {
    result.spans[index].source == span.source
      and result.spans[index].opens == span.opens
      and if (old line).needs_capitals and gets_capitals(span, protected) {
        result.spans[index].text == unicode.upper(span.text)
      } else {
        result.spans[index].text == span.text
      }
  }

  if not line.needs_capitals { return line }

  Line {
    spans: line.spans.map(span => {
      if keeps_case(span, protected) { return span }
      Span { ..span, text: upper(span.text) }
    }),
    needs_capitals: false,
  }
}

pub spec fn gets_capitals(span: Span, protected: [Text]) -> Bool {
  match span.source {
    :field(name) => every other in protected { other != name }
    :fixed => true
    :separator => false
  }
}

// No separator has a letter in it.
fn keeps_case(span: Span, protected: [Text]) -> Bool {
  span.source is :separator or (span.source is :field(name) and protected.has(name))
}

// Only legible lines are fitted, but the proofs know nothing of Unicode's tables. So this checks
// that the capitals are legible too, which a test tries on every character.
fn upper(text: Str) -> Text {
  claim result == unicode.upper(text)
  claim characters.is_legible(result)

  capitals = unicode.upper(text)
  if characters.is_illegible(capitals) { panic("a line is legible, and so are its capitals") }
  capitals
}
