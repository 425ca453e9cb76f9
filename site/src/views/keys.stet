// Small pieces that stand for a control, a run of presses, its warning or a command's marks.
import icons { Icon }
import ../rules/controls { Control, Input }
import ../rules/design { Command, CommandId }
import ../state/workspace
import ./wording

pub view ControlIcon(control: Control) {
  match control {
    :map => <Icon name={icons.map}/>
    :menu => <Icon name={icons.menu}/>
    :voice => <Icon name={icons.audio_lines}/>
    :star => <Icon name={icons.star}/>
    :back => <Icon name={icons.corner_up_left}/>
    :ok => <Icon name={icons.check}/>
    :knob => <Icon name={icons.circle_dot}/>
  }
}

pub view Way(presses: List<Input>) {
  <span class="way">
    for i, input in presses key i {
      <kbd class.held={input.gesture == :hold}>{input.label}</kbd>
      " "
    }
  </span>
}

// Follows a way, and draws nothing if that leaves the trip alone.
pub view TripWarning(commands: List<CommandId>) {
  if not commands.is_empty() {
    " " <strong class="trip-warning">{wording.warning(workspace.design, commands)}</strong>
  }
}

pub view Marks(command: Command) {
  if command.is_urgent {
    <span class="mark urgent" role="img" aria-label="Urgent" data-tip="Urgent">
      <Icon name={icons.zap}/>
    </span>
  }
  if command.is_locked {
    <span
      class="mark locked"
      role="img"
      aria-label="Locked while driving"
      data-tip="Locked while driving"
    >
      <Icon name={icons.lock}/>
    </span>
  }
  if command.changes_trip {
    <span class="mark trip" role="img" aria-label="Changes the trip" data-tip="Changes the trip">
      <Icon name={icons.route}/>
    </span>
  }
}
