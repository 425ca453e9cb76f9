// The phrases that several views share.
import ../rules/design { Design, Effect }

pub fn effect(design: Design, what: Effect) -> Text {
  match what {
    :stays => "Stays put"
    :goes_back => "Goes back"
    :opens(mode) => "Opens {design.modes[mode].name}"
  }
}
