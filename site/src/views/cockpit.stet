// The wheel in one mode, with what each of its controls does there on either side.
import icons { Icon }
import ../rules/controls { Control, Input }
import ../rules/design { ModeId, Situation }
import ../state/workspace
import ./keys { ControlIcon, Marks }
import ./wheel { Wheel }

// `children` is what the display shows. `on.use` comes from the wheel and from the slots alike.
pub view Cockpit(
  mode: ModeId,
  situation: Situation = :parked,
  lit: Input? = none,
  children: view(),
  on.use: Input,
) {
  var pointed_at: Input? = none

  <div class="cockpit dark" class.moving={situation == :driving}>
    <div class="layout">
      <div class="middle">
        <Wheel lit={lit else @pointed_at} on.use={on.use(value)}>children()</Wheel>
      </div>
      for i, side in sides key i {
        <div class="spoke-{i}">
          for control in side {
            <section aria-label="{control.label} slots">
              <h3><ControlIcon control={control}/>{control.label}</h3>
              for input in control.inputs() {
                <SlotButton
                  mode={mode}
                  input={input}
                  on.click={on.use(input)}
                  on.pointerenter={@pointed_at = input}
                  on.pointerleave={@pointed_at = none}
                />
              }
            </section>
          }
        </div>
      }
    </div>
  </div>
}

const sides: List<List<Control>> = [[:map, :menu, :voice, :star], [:back, :ok, :knob]]

view SlotButton(mode: ModeId, input: Input, ...button) {
  live command = workspace.design.command_on(mode, input)
  live next = workspace.design.mode_after(mode, input, :parked)

  <button
    class="plain slot"
    class.lockable={@command?.is_locked else false}
    class.flagged={workspace.is_inconsistent(mode, input)}
    aria-label="{input.label}: {@command?.name else "empty"}"
    ...
  >
    <small>{input.gesture.label}</small>
    if @command is some(command) {
      <span class="name">{command.name}</span>
      <Marks command={command}/>
      if @next != mode {
        <span class="opens" data-tip="Leads to {workspace.design.modes[@next].name}">
          <Icon name={icons.arrow_right}/>
        </span>
      }
    } else {
      <span class="name vacant">"Empty"</span>
    }
  </button>
}
