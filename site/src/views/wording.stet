// The phrases that several views share.
import ../rules/controls { Input }
import ../rules/counts { Count }
import ../rules/design { Design, Effect }

pub fn effect(design: Design, what: Effect) -> Text {
  match what {
    :stays => "Stays put"
    :goes_back => "Goes back"
    :opens(mode) => "Opens {design.modes[mode].name}"
  }
}

pub fn presses(count: Int) -> Text { count.with_noun("press", "presses") }

pub fn way(inputs: [Input]) -> Text { inputs.map(input => input.label).join(" → ") }

pub fn count(found: Count) -> Text {
  match found {
    :presses(number) => "{number}"
    :locked => "Locked"
    :no_way => "No way"
  }
}
