// The design that's open, which is saved in the browser, and all that follows from it.
import storage
import ../rules/design { Design, ModeId, the_map }
import ../rules/example { example_design }
import ../rules/review { review }
import ../rules/survey { Survey }

live store = storage.slot("design", example_design())

pub live survey = Survey(@store.value)
pub live design = @survey.design
pub live findings = review(@survey)

// A mode that a view has chosen may since have been deleted or undone.
pub fn or_the_map(mode: ModeId) -> ModeId {
  if @design.modes.has(mode) { mode } else { the_map }
}
