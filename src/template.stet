// A country's template, after it has been parsed and checked.
import ./abbreviation { Abbreviation }
import ./pattern { Pattern }

pub type Limit = Int where it >= 1

// An abbreviation, and the fields that it's kept to. With none, it's for all that aren't protected.
pub data Fallback { abbreviation: Abbreviation, fields: List<Text> }

// A field that has to be on the label. With a `condition`, it's only if that field has a value.
pub data Requirement { field: Text, condition: Text? }

pub data Template {
  country: Text,
  max_width: Limit,
  max_lines: Limit,
  patterns: List<Pattern>,
  break_before: List<Text>,  // A line may break before the group of each of these fields.
  wrapped: List<Text>,       // A line may break at the spaces in these fields' values.
  protected: List<Text>,
  requirements: List<Requirement>,
  fallbacks: List<Fallback>,  // These are in order of preference.
}

// Each template is here under the `unicode.name_key` of each of its country's names.
pub type Templates = Map<Text, Template>

pub fn Template.fields(self) -> List<Text> {
  claim every name: Text {
    result.has(name)
      == any pattern in @patterns { pattern.groups.any(group => group.pieces.has(:field(name))) }
  }

  @patterns.flat_map(pattern => pattern.fields())
}

pub fn Template.allows_breaks(self) -> Bool {
  not (@break_before.is_empty() and @wrapped.is_empty())
}
