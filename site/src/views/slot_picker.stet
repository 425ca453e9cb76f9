// The dialog in which a slot is given its command.
import widgets/dialog { Dialog }
import ../rules/controls { Input }
import ../rules/design { CommandId, ModeId }
import ../rules/habits
import ../rules/reach
import ../state/place
import ../state/workspace
import ./command_search { CommandSearch }
import ./wording

pub view SlotPicker(mode: ModeId, input: Input) {
  var query = ""

  live design = workspace.design
  live current = @design.assigned(mode, input)
  live unassigned = reach.unassigned(@design)
  live title = "{input.label} in {@design.modes[mode].name}"

  // The likeliest come first. The present one leads, so that a stray Enter changes nothing.
  live ranked = @design.commands.keys().sorted_by(id => {
    (@current != id, not @unassigned.has(id), -habits.times_on(@design, input, id))
  })

  fn fill(command: CommandId?) {
    (target, slot) = (mode, input)
    if workspace.change(it => it.assign(target, slot, command)) { place.close_editor() }
  }

  // The Enter that opened the dialog may still be down, and its repeats aren't a choice. The list
  // picks before the field hears the key, so this waits for the chance to be stopped.
  action pick(command: CommandId) {
    restart if running

    await next_draw()
    fill(command)
  }

  <Dialog class="picker" aria-label={@title} on.close={place.close_editor()}>
    <h2>{@title}</h2>
    <CommandSearch
      aria-label="Command"
      placeholder="Find a command"
      autofocus
      mode={:always_open}
      query={edit @query}
      commands={@ranked}
      on.pick={pick(value)}
      on.keydown.enter={if event.repeat { pick.stop() }}
    >
      view details(id) {
        command = @design.commands.get(id) else return
        if @current == id { <span class="badge primary">"Here now"</span> }
        if @unassigned.has(id) { <span class="badge warning">"On no slot"</span> }
        <small class="muted effect">{wording.effect(@design, command.effect)}</small>
      }
    </CommandSearch>
    <footer>
      <button type="button" disabled={@current is none} on.click={fill(none)}>
        "Empty this slot"
      </button>
      <button type="button" on.click={place.close_editor()}>"Cancel"</button>
    </footer>
  </Dialog>
}
