// Chooses which of a line's possible breaks to take.
import ./breaks
import ./characters
import ./layout { Span }
import ./template { Template }

// The best way to lay out the spans from some edge on. Its first line ends at `end`.
data Plan { lines: Int, breaks_in_values: Int, end: Int }

// Returns the edges of the fewest lines that fit, or none if no breaks make them fit. Of those
// ways, it takes the one with the fewest breaks inside values, and then the one with the latest
// breaks.
pub fn choose_edges(spans: [Span], template: Template) -> List<Int>? {
  claim if result is some(edges) { is_layout(spans, edges, template) }
  claim every other: List<Int> {
    if is_layout(spans, other, template) and all_tails_fit(spans, other, template) {
      result is some(edges) and edges.size <= other.size
    }
  }

  plans = plan_all(spans, template)
  prove every other: List<Int> {
    if is_layout(spans, other, template) and all_tails_fit(spans, other, template) {
      plans[0] is some(plan) and plan.lines < other.size
    }
  } by {
    no_layout_is_shorter(spans, plans, other, 0, template)
  }

  var edges: List<Int> = [0], at = 0
  while at < spans.size {
    invariant 0 <= at <= spans.size
      and edges.size > 0
      and edges[0] == 0
      and edges[edges.size - 1] == at

    invariant if plans[0] is some(whole) {
      plans[at] is some(rest) and edges.size - 1 + rest.lines == whole.lines
    }

    at = (try plans[at]).end
    edges.push(at)
  }

  edges
}

// The edges run from one end of `spans` to the other, and make lines that may be printed.
pub spec fn is_layout(spans: [Span], edges: [Int], template: Template) -> Bool {
  edges.size > 0
    and edges[0] == 0
    and edges[edges.size - 1] == spans.size
    and every at in 0..edges.size - 1 { is_line(spans, edges[at], edges[at + 1], template) }
}

// It begins where the template allows, is within its width, and shows something.
pub spec fn is_line(spans: [Span], start: Int, end: Int, template: Template) -> Bool {
  0 <= start < end <= spans.size
    and (start == 0 or breaks.allows_break(spans, start, template))
    and fits(spans, start, end, template)
    and shows(spans, start, end)
}

pub spec fn shows(spans: [Span], start: Int, end: Int) -> Bool {
  any span in breaks.printed(spans, start, end) { characters.shows(span.text) }
}

// What follows a separator in any of the lines would fit by itself. That's so of every layout, but
// it's only tested, since the proofs know nothing about how width is measured.
pub spec fn all_tails_fit(spans: [Span], edges: [Int], template: Template) -> Bool {
  every at in 0..edges.size - 1 { tails_fit(spans, edges[at], edges[at + 1], template) }
}

spec fn tails_fit(spans: [Span], start: Int, end: Int, template: Template) -> Bool {
  every later in max(start, 1)..min(end, spans.size) {
    if spans[later - 1].source is :separator { fits(spans, later, end, template) }
  }
}

// The plan from `start` can be followed, and no other first line leads to fewer lines.
spec fn is_best(
  best: Plan?,
  spans: [Span],
  plans: [Plan?],
  start: Int,
  template: Template,
) -> Bool {
  can_be_followed(best, spans, plans, start, template) and every end in start + 1..plans.size {
    if plans[end] is some(rest)
        and is_line(spans, start, end, template)
        and tails_fit(spans, start, end, template) {
      best is some(plan) and plan.lines <= rest.lines + 1
    }
  }
}

spec fn can_be_followed(
  best: Plan?,
  spans: [Span],
  plans: [Plan?],
  start: Int,
  template: Template,
) -> Bool {
  plan = best else return true
  is_line(spans, start, plan.end, template)
    and plan.end < plans.size
    and plans[plan.end] is some(rest)
    and plan.lines == rest.lines + 1
}

spec fn are_best(spans: [Span], plans: [Plan?], template: Template) -> Bool {
  plans.size == spans.size + 1
    and plans[spans.size] is some(last)
    and last.lines == 0
    and every start in 0..spans.size { is_best(plans[start], spans, plans, start, template) }
}

proof fn no_layout_is_shorter(
  spans: [Span],
  plans: [Plan?],
  edges: [Int],
  at: Int,
  template: Template,
) {
  require are_best(spans, plans, template), 0 <= at < edges.size
  require is_layout(spans, edges, template), all_tails_fit(spans, edges, template)
  decreases edges.size - at

  claim 0 <= edges[at] <= spans.size
    and plans[edges[at]] is some(plan)
    and plan.lines < edges.size - at

  if at < edges.size - 1 { no_layout_is_shorter(spans, plans, edges, at + 1, template) }
}

// Filling each line in turn wouldn't do, since it can break a value needlessly, or leave a last
// line that shows nothing. So this works back from the end, and finds the best plan from every
// edge.
fn plan_all(spans: [Span], template: Template) -> List<Plan?> {
  claim are_best(spans, result, template)

  var plans: List<Plan?> = List.filled(spans.size + 1, none)
  plans[spans.size] = Plan { lines: 0, breaks_in_values: 0, end: spans.size }

  // A line that's too wide stays so if it starts earlier, so each end is only ruled out once.
  var reach = spans.size
  for start in reverse 0..spans.size {
    // Each plan that has been made is the best from its edge.
    invariant every done in start..spans.size { is_best(plans[done], spans, plans, done, template) }
    invariant every end in reach + 1..plans.size {
      plans[end] is none or not tails_fit(spans, start, end, template)
    }

    if not breaks.is_edge(spans, start, template) { continue }

    var latest = reach
    while latest > start and (plans[latest] is none or not fits(spans, start, latest, template)) {
      invariant every end in latest + 1..reach + 1 {
        plans[end] is none or not fits(spans, start, end, template)
      }

      latest -= 1
    }

    plans[start] = best_plan(spans, plans, start, latest, template)

    // Fields that touch could each hold part of an emoji, and a part can be wider than the whole.
    if start > 0 and spans[start - 1].source is :separator { reach = latest }
  }

  plans
}

// The line from `start` to `reach` is known to fit. The latest end is tried first, to win a tie.
fn best_plan(spans: [Span], plans: [Plan?], start: Int, reach: Int, template: Template) -> Plan? {
  proved require plans.size == spans.size + 1 and 0 <= start <= reach <= spans.size
  proved require start == 0 or breaks.allows_break(spans, start, template)
  proved require start == reach or fits(spans, start, reach, template)

  claim can_be_followed(result, spans, plans, start, template)
  claim every end in start + 1..reach + 1 {
    if plans[end] is some(rest) and is_line(spans, start, end, template) {
      result is some(plan) and plan.lines <= rest.lines + 1
    }
  }

  var best: Plan? = none
  for end in reverse start + 1..reach + 1 {
    // No end that has been tried leads to fewer lines than `best`.
    invariant every tried in end..reach + 1 {
      if plans[tried] is some(after) and is_line(spans, start, tried, template) {
        best is some(found) and found.lines <= after.lines + 1
      }
    }

    rest = plans[end] else continue
    is_in_value = end < spans.size and spans[end].opens is :word
    plan = Plan {
      lines: rest.lines + 1,
      breaks_in_values: rest.breaks_in_values + Int(is_in_value),
      end,
    }

    if best is some(other) and not plan.beats(other) { continue }
    if shows_nothing(spans, start, end) { break }  // Nor would a shorter line.
    if end == reach or fits(spans, start, end, template) { best = plan }
  }

  best
}

fn Plan.beats(self, other: Plan) -> Bool {
  (@lines, @breaks_in_values) < (other.lines, other.breaks_in_values)
}

fn shows_nothing(spans: [Span], start: Int, end: Int) -> Bool {
  claim if start < end { result == not shows(spans, start, end) }
  claim if result {
    every earlier in start + 1..end { not shows(spans, start, earlier) }
  }

  breaks.between(spans, start, end).all(span => characters.is_invisible(span.text))
}

fn fits(spans: [Span], start: Int, end: Int, template: Template) -> Bool {
  characters.width(layout.text_of(breaks.between(spans, start, end))) <= template.max_width
}
