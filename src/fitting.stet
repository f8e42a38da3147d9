// Abbreviates a line until it fits, and breaks it if that isn't enough.
//
// A line's stage is the number of its template's fallbacks that it has had. Capitals can be wider,
// as SS is than ß, so each stage of a `caps-line` gets them before it's measured or broken.
part fitting/abbreviating, fitting/breaking, fitting/lemmas

import ./breaks
import ./capitals
import ./characters
import ./layout { Line, Span }
import ./planning
import ./template { Fallback, Template }

pub fn fits(line: Line, template: Template) -> Bool {
  claim result == (characters.width(line.text()) <= template.max_width)

  line.width() <= template.max_width
}

// Returns the lines that `line` is printed on. If nothing makes it fit, that's one line, which has
// had every fallback.
pub fn fit(line: Line, template: Template) -> List<Line> {
  claim is_fitted_from(result, line, template)
  claim keeps_fields(result, line, template)
  claim if is_ready_to_fit(line) {
    every one in result { is_ready_to_print(one, template) }
  }

  // A line that can be abbreviated to fit isn't broken.
  claim if fits(shorten(line, template), template) or not template.allows_breaks() {
    result == [shorten(line, template)]
  }

  claim result == [shorten(line, template)] or is_broken_soonest(result, line, template)

  // If there's any way to fit the line, this is one, and none takes fewer lines.
  claim every count: Int {
    if is_ready_to_fit(line) and can_fit(line, template, count) {
      fit_within(result, template, count)
    }
  } by {
    if not template.allows_breaks() and not fits(shorten(line, template), template) {
      needs_no_breaks(line, template, count)
    }
  }

  short = shorten(line, template)
  prove if is_ready_to_fit(line) { is_ready_to_print(short, template) } by {
    layout.text_is_legible(short)
  }

  if not template.allows_breaks() or fits(short, template) { return [short] }

  break_at_best_stage(line, template) else [short]
}

// ## What the claims mean

// What fitting needs of a line: everything in it is legible, and no value has been split yet.
pub spec fn is_ready_to_fit(line: Line) -> Bool {
  line.is_legible()
    and line.spans.size > 0
    and layout.has_no_stray_separator(line.spans)
    and is_unsplit(line)
}

spec fn is_unsplit(line: Line) -> Bool {
  every span in line.spans { span.opens is not :word }
}

// What fitting leaves true of each line that it returns. A word in the middle of a wrapped value
// may be invisible, but the line may not.
pub spec fn is_ready_to_print(line: Line, template: Template) -> Bool {
  line.spans.size > 0
    and layout.has_no_stray_separator(line.spans)
    and layout.neighbors_show(line.spans)
    and characters.is_legible(line.joined())
    and every span in line.spans {
      span.source is :separator
        or characters.shows(span.text)
        or (span.source is :field(name) and template.wrapped.has(name))
    }
}

// The lines are `full`, with nothing done to it but abbreviating, any capitals, and breaking.
pub spec fn is_fitted_from(lines: [Line], full: Line, template: Template) -> Bool {
  any short: Line {
    printed = capitals.apply(short, template.protected)
    is_abbreviated_from(short, full, template)
      and (lines == [printed] or is_broken_from(lines, printed, template))
  }
}

// The lines print the same fields as `full`, and each protected one just as it does.
pub spec fn keeps_fields(lines: [Line], full: Line, template: Template) -> Bool {
  (every name: Text {
    layout.prints_field(lines, name) == layout.has_field(full.spans, name)
  })
    and every line in lines {
      every span in line.spans {
        if span.source is :field(name) and template.protected.has(name) { full.spans.has(span) }
      }
    }
}

// At some stage of its abbreviations, the line fits on `count` lines or fewer.
pub spec fn can_fit(line: Line, template: Template, count: Int) -> Bool {
  any stage in 0..=template.fallbacks.size {
    can_break_into(at_stage(line, template, stage), template, count)
  }
}

pub spec fn fit_within(lines: [Line], template: Template, count: Int) -> Bool {
  lines.size <= count and every line in lines { fits(line, template) }
}
