// Puts a `caps-line` in capitals.
import unicode
import ./layout { Line, Span }

// Returns the line in the case that it's printed in. A protected value stays exactly as it was
// given.
pub fn apply(take line: Line, protected: [Text]) -> Line {
  if not line.needs_capitals { return line }

  Line {
    spans: line.spans.map(span => {
      if keeps_case(span, protected) { return span }
      Span { ..span, text: unicode.upper(span.text) }
    }),
  }
}

// No separator has a letter in it.
fn keeps_case(span: Span, protected: [Text]) -> Bool {
  span.source is :separator or (span.source is :field(name) and protected.has(name))
}
