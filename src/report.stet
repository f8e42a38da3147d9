// Collects what became of each address: the text to print, and the reasons for the rejections.
import ./label { Label }

pub type Outcome = printed(Label) | rejected(reasons: List<Text>)

// `line_number` is the line of the address file on which the address starts.
pub data Rejected { line_number: Int, reasons: List<Text> }

pub type Report {
  pub readonly sheet: Text = "",
  pub readonly printed: Size = 0,
  pub readonly rejections: List<Rejected> = [],
  pub readonly outcomes: ProofOnly<List<Outcome>> = proof_only([]),
}
  claim @printed == labels(@outcomes).size
  claim @rejections.map(rejected => rejected.reasons) == reasons_given(@outcomes)

  // Split at its line breaks, the sheet is just the labels' lines, with an empty one after each
  // label.
  claim if @printed == 0 {
    @sheet == ""
  } else {
    @sheet.parts('\n') == labels(@outcomes).flat_map(made => made.texts() + [[]])
  }

spec fn labels(outcomes: [Outcome]) -> [Label] {
  outcomes.filter_map(outcome => if outcome is :printed(made) { made } else { none })
}

spec fn reasons_given(outcomes: [Outcome]) -> [List<Text>] {
  outcomes.filter_map(outcome => if outcome is :rejected(reasons) { reasons } else { none })
}

pub fn Report.new() -> Report {
  claim result.outcomes == []

  Report {}
}

pub fn Report.add(edit self, line_number: Int, take outcome: Outcome) {
  claim @outcomes == old @outcomes + [old outcome]

  @outcomes = proof_only(@outcomes + [outcome])
  match take outcome {
    :printed(made) => {
      text = made.text()
      proof parts_join(text, '\n', "")
      proof parts_join(@sheet, '\n', text.bytes + "\n")
      if @printed > 0 { @sheet.add("\n") }
      @sheet.add(text)
      @sheet.add("\n")
      @printed += 1
    }
    :rejected(reasons) => @rejections.push(Rejected { line_number, reasons })
  }
}
