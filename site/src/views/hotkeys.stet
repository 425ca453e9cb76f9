// The page's keyboard shortcuts.
import widgets/shortcuts { Command, Keys }
import ../rules/controls { Input }
import ../state/drive
import ../state/place
import ../state/workspace

pub type Hotkey = undo | redo | use(Input)

// The keys lie under each hand roughly as the controls lie under each thumb.
table keys_for(input: Input) -> Keys {
  :map        => "q"
  :menu       => "w"
  :voice      => "a"
  :star       => "s"
  :back       => "y"
  :ok         => "h"
  :turn_left  => "j"
  :knob       => "k"
  :turn_right => "l"
  :hold_map   => "shift+q"
  :hold_menu  => "shift+w"
  :hold_voice => "shift+a"
  :hold_star  => "shift+s"
  :hold_back  => "shift+y"
  :hold_ok    => "shift+h"
  :hold_knob  => "shift+k"
}

pub fn for_the_wheel() -> List<Command<Hotkey>> {
  Input.all.map(input => Command {
    id: Hotkey.use(input),
    label: input.label,
    keys: keys_for(input),
  })
}

fn active() -> List<Command<Hotkey>> {
  var commands: List<Command<Hotkey>> = [
    Command { id: :undo, label: "Undo", keys: "mod+z" },
    Command { id: :redo, label: "Redo", keys: "mod+shift+z" },
  ]
  if place.tab == :drive { commands.append(for_the_wheel()) }
  commands
}

var listener = shortcuts.Listener()

pub fn hear(key: KeyEvent) {
  hotkey = @listener.press(key, active()) else return
  match hotkey {
    :undo => workspace.step_back()
    :redo => workspace.step_forward()
    :use(input) => if not key.repeat { drive.press(input) }
  }
}
