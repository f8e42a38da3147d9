// Chooses which of a line's possible breaks to take.
import ./breaks
import ./characters
import ./layout { Span }
import ./template { Template }

// The best way to lay out the spans from some edge on. Its first line ends at `end`.
data Plan { lines: Int, breaks_in_values: Int, end: Int }

// Returns the edges of the fewest lines that fit, or none if no breaks make them fit. Of those
// ways, it takes the one with the fewest breaks inside values, and then the one with the latest
// breaks.
pub fn choose_edges(spans: [Span], template: Template) -> List<Int>? {
  plans = plan_all(spans, template)
  var edges: List<Int> = [0], at = 0
  while at < spans.size {
    at = (try plans[at]).end
    edges.push(at)
  }

  edges
}

// Filling each line in turn wouldn't do, since it can break a value needlessly, or leave a last
// line that shows nothing. So this works back from the end, and finds the best plan from every
// edge.
fn plan_all(spans: [Span], template: Template) -> List<Plan?> {
  var plans: List<Plan?> = List.filled(spans.size + 1, none)
  plans[spans.size] = Plan { lines: 0, breaks_in_values: 0, end: spans.size }

  // A line that's too wide stays so if it starts earlier, so each end is only ruled out once.
  var reach = spans.size
  for start in reverse 0..spans.size {
    if not breaks.is_edge(spans, start, template) { continue }

    while reach > start and (plans[reach] is none or not fits(spans, start, reach, template)) {
      reach -= 1
    }

    plans[start] = best_plan(spans, plans, start, reach, template)
  }

  plans
}

// The line from `start` to `reach` is known to fit. The latest end is tried first, to win a tie.
fn best_plan(spans: [Span], plans: [Plan?], start: Int, reach: Int, template: Template) -> Plan? {
  var best: Plan? = none
  for end in reverse start + 1..reach + 1 {
    rest = plans[end] else continue
    is_in_value = end < spans.size and spans[end].opens is :word
    plan = Plan {
      lines: rest.lines + 1,
      breaks_in_values: rest.breaks_in_values + Int(is_in_value),
      end,
    }

    if best is some(other) and not plan.beats(other) { continue }
    if shows_nothing(spans, start, end) { break }  // Nor would a shorter line.
    if end == reach or fits(spans, start, end, template) { best = plan }
  }

  best
}

fn Plan.beats(self, other: Plan) -> Bool {
  (@lines, @breaks_in_values) < (other.lines, other.breaks_in_values)
}

fn shows_nothing(spans: [Span], start: Int, end: Int) -> Bool {
  breaks.between(spans, start, end).all(span => characters.is_invisible(span.text))
}

fn fits(spans: [Span], start: Int, end: Int, template: Template) -> Bool {
  characters.width(layout.text_of(breaks.between(spans, start, end))) <= template.max_width
}
