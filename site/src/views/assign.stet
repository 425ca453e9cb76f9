// The tab in which slots are filled, a mode at a time.
import icons { Icon }
import widgets/tabs
import ../rules/counts
import ../rules/design { ModeId, Situation, the_map }
import ../state/place
import ../state/workspace
import ./cockpit { Cockpit }
import ./display { Display }
import ./keys { TripWarning, Way }

pub view Assign() {
  <div class="mode-bar">
    <tabs.Tabs
      id="modes"
      aria-label="Modes"
      items={workspace.design.modes.keys()}
      selected={place.mode}
      on.select={place.show_mode(value)}
    >
      view label(mode) {
        <span class.trapped={workspace.is_trap(mode)}>{workspace.design.modes[mode].name}</span>
        if workspace.is_trap(mode) { <span class="trap-dot" role="img" aria-label="Trap"></span> }
      }
    </tabs.Tabs>
    <button
      class="ghost icon"
      aria-label="Edit this mode"
      data-tip="Edit this mode"
      on.click={place.open_editor(:mode(place.mode))}
    >
      <Icon name={icons.pencil}/>
    </button>
    <button
      class="ghost icon"
      aria-label="Add a mode"
      data-tip="Add a mode"
      on.click={place.open_editor(:new_mode)}
    >
      <Icon name={icons.plus}/>
    </button>
  </div>
  <tabs.Panel id="modes" class="mode-panel">
    <Cockpit mode={place.mode} on.use={place.open_editor(:slot(place.mode, value))}>
      <Display mode={workspace.design.modes[place.mode]}/>
    </Cockpit>
    if place.mode == the_map {
      <p class="muted hint">
        "Every drive starts here. Click a slot, or press, hold or turn a control on the wheel, to choose what it does."
      </p>
    } else {
      <div class="ways">
        <Ways title="Way in from the map" from={the_map} to={place.mode}/>
        <Ways title="Way back to the map" from={place.mode} to={the_map}/>
      </div>
    }
  </tabs.Panel>
}

view Ways(title: Str, from: ModeId, to: ModeId) {
  <section>
    <h3>{title}</h3>
    for situation in Situation.all {
      <p>
        <span class="muted">"{situation.label} "</span>
        match counts.directions_to_mode(workspace.survey, to, from, situation) {
          some(way) => <span>
            <Way presses={way.presses}/>
            <TripWarning commands={way.warning}/>
          </span>
          none => <strong class.danger={to == the_map}>"No way"</strong>
        }
      </p>
    }
  </section>
}
