// A country's template, after it has been parsed and checked.
import ./pattern { Pattern }

pub type Limit = Int where it >= 1

pub data Template { country: Text, max_width: Limit, max_lines: Limit, patterns: List<Pattern> }

// Each template is here under the `unicode.name_key` of each of its country's names.
pub type Templates = Map<Text, Template>

pub fn Template.fields(self) -> List<Text> { @patterns.flat_map(pattern => pattern.fields()) }
