// Where a template lets a line break.
import ./layout { Line, Span }
import ./template { Template }

// Splits each wrapped value into its words, with a separator for each run of spaces. Every break
// then falls between two spans.
pub fn split(line: Line, template: Template) -> List<Span> {
  line.spans.flat_map(span => split_span(span, template))
}

fn split_span(span: Span, template: Template) -> List<Span> {
  if is_wrapped(span, template) { split_words(span) } else { [span] }
}

pub fn is_wrapped(span: Span, template: Template) -> Bool {
  span.source is :field(name) and template.wrapped.has(name) and not template.protected.has(name)
}

fn split_words(value: Span) -> List<Span> {
  text = value.text
  var at = text.find_or_end(' ')
  var spans: List<Span> = [Span { source: value.source, text: text[..at], opens: value.opens }]
  while at < text.size {
    start = text.skip(at, " ")
    end = start + text[start..].find_or_end(' ')
    spans.push(Span { source: :separator, text: text[at..start] })
    spans.push(Span { source: value.source, text: text[start..end], opens: :word })
    at = end
  }

  spans
}

// Returns true if a line may begin or end just before `spans[at]`: at either end, or at a break.
pub fn is_edge(spans: [Span], at: Int, template: Template) -> Bool {
  if not (0 < at < spans.size) { return at == 0 or at == spans.size }

  match spans[at].opens {
    :nothing => false
    :word => true
    :group => spans[..at].any(span => span.source is :field(_))
      and group_at(spans, at).any(span => {
        span.source is :field(name) and template.break_before.has(name)
      })
  }
}

fn group_at(spans: [Span], at: Int) -> [Span] {
  others = spans[at + 1..].find_where(span => span.opens is :group) else return spans[at..]
  spans[at..at + 1 + others]
}

// What's printed on a line from one edge to a later one. The separator at a break is dropped.
pub fn between(spans: [Span], start: Int, end: Int) -> [Span] {
  if spans[end - 1].source is :separator { spans[start..end - 1] } else { spans[start..end] }
}

// Makes a line from each of `edges` to the next.
pub fn cut(spans: [Span], edges: [Int]) -> List<Line> {
  List.filled_by(edges.size - 1, at => Line { spans: between(spans, edges[at], edges[at + 1]) })
}

// The parts of a line that can't be broken.
pub fn stretches(line: Line, template: Template) -> List<Line> {
  spans = split(line, template)
  places = List.filled_by(spans.size + 1, at => at)
  cut(spans, places.filter(at => is_edge(spans, at, template)))
}
