// Suggests a change for a finding, by trying a few likely ones and reviewing each result.
import ./controls { Input }
import ./design { CommandId, Design, ModeId, the_map }
import ./habits
import ./reach { costly_from, too_far_from }
import ./review { Finding, review }
import ./survey { Survey }

// No fix that's suggested takes a command out of a mode, unlocks one, or changes a deliberate slot.
pub type Fix =
  // Puts a command on an input that's empty in all these modes.
  | fill(command: CommandId, input: Input, modes: List<ModeId>)
  // Puts a command on an input, and moves whatever was there to the spare one.
  | displace(command: CommandId, input: Input, mode: ModeId, spare: Input)

// Each try costs a whole review.
const inputs_to_try = 3

pub fn Fix.apply(self, edit design: Design) {
  match self {
    :fill(command, input, modes) => for mode in modes { design.assign(mode, input, command) }
    :displace(command, input, mode, spare) => {
      design.assign(mode, spare, design.assigned(mode, input))
      design.assign(mode, input, command)
    }
  }
}

// Of the tries that clear the finding, returns the first that leaves the fewest others.
pub fn suggest(survey: Survey, finding: Finding) -> Fix? {
  // Tasks have no say in which fix is best.
  var untimed = copy survey.design
  for id, _ in survey.design.tasks { untimed.remove_task(id) }

  var best: Fix? = none, fewest = Int.max_value()
  for fix in candidates(survey, finding) {
    var fixed = copy untimed
    fix.apply(edit fixed)
    if not keeps_deliberate_slots(survey.design, fixed) { continue }
    after = Survey(fixed)

    // One kind of bad exit isn't mended by turning it into another.
    if finding is :trap(mode) | :driving_trap(mode) | :costly_exit(mode)
        and not after.has_harmless_exit(mode) {
      continue
    }

    // Nor is a costly way mended by burying its command.
    left = review(after)
    if finding is :costly_way(command) and left.has(:buried(command)) { continue }
    if not left.has(finding) and left.size < fewest { (best, fewest) = (copy fix, left.size) }
  }

  best
}

fn keeps_deliberate_slots(design: Design, fixed: Design) -> Bool {
  design.modes.all((id, mode) => {
    mode.slots.all((input, slot) => not slot.is_deliberate or fixed.slot(id, input) == slot)
  })
}

fn candidates(survey: Survey, finding: Finding) -> List<Fix> {
  design = survey.design
  match finding {
    :trap(mode) | :driving_trap(mode) | :costly_exit(mode) =>
      fills(design, best_exit(survey, mode) else return [], [mode])
    :buried(command) =>
      fills(design, command, [the_map]) + fills(design, command, too_far_from(survey, command))
    :costly_way(command) =>
      fills(design, command, [the_map]) + fills(design, command, costly_from(survey, command))
    :odd(mode, input) => restorations(design, mode, input)
    :moved(mode, input) => {
      command = design.assigned(mode, input) else return []
      [:displace(command, habits.usual_input(design, command) else return [], mode, input)]
    }
    :behind_lock(command) => {
      home = design.modes.values().first_where(mode => mode.offers(command)) else return []
      fills(design, command, [home.parent]) + fills(design, command, [the_map])
    }
    :never_opened(mode) => {
      opener = design.commands.keys().first_where(id => design.commands[id].effect == :opens(mode))
      fills(design, opener else return [], [design.modes[mode].parent])
    }
    :impossible(_) | :undrivable(_) | :too_slow(_) | :unassigned => []
  }
}

// Of the ways out that leave the trip alone, the one that the most modes have.
fn best_exit(survey: Survey, mode: ModeId) -> CommandId? {
  design = survey.design
  can_go_back = survey.has_harmless_exit(design.modes[mode].parent)
  exits = design.commands.filter((_, command) => {
    not command.is_locked
      and not command.changes_trip
      and (command.effect == :opens(the_map) or (command.effect == :goes_back and can_go_back))
  })

  exits.keys().min_by(id => -design.modes.count((_, other) => other.offers(id)))
}

// Prefers an input that already has the command elsewhere, and then one that few modes use.
fn fills(design: Design, command: CommandId, modes: List<ModeId>) -> List<Fix> {
  var empty = empty_inputs(design, modes)
  empty.sort_by(input => {
    (-habits.times_on(design, input, command), habits.times_filled(design, input))
  })

  empty.truncate(inputs_to_try)
  empty.map(input => Fix.fill(command, input, copy modes))
}

// Gives an odd input its usual command. The other one takes that command's slot, or an empty one
// nearby.
fn restorations(design: Design, mode: ModeId, input: Input) -> List<Fix> {
  usual = habits.usual_command(design, input) else return []
  nearby = empty_inputs(design, [mode])
    .sorted_by(other => (other.control != input.control, other.gesture != :hold))
  var spares = design.modes[mode].inputs_for(usual) + nearby
  spares.truncate(inputs_to_try)
  spares.map(spare => Fix.displace(usual, input, mode, spare))
}

fn empty_inputs(design: Design, modes: [ModeId]) -> List<Input> {
  Input.all.filter(input => modes.all(mode => design.slot(mode, input) is none))
}
