// Where the designer is in the page.
import ../rules/design { ModeId, the_map }
import ./workspace

var chosen_mode = the_map

pub live mode = workspace.or_the_map(@chosen_mode)

pub fn show_mode(id: ModeId) { @chosen_mode = id }
