// The tab that draws how deep each mode lies, and which are dead ends.
import icons { Icon }
import ../rules/design { ModeId, Situation, the_map }
import ../rules/tree { Branch }
import ../state/place
import ../state/workspace
import ./display { Display }
import ./situation_switch { SituationSwitch }
import ./wording

// Each level is a view inside the last, and Chromium's stack overflows between 200 and 250 of them.
const most_levels = 150

pub view ModeTree() {
  var situation = Situation.driving
  live branches = tree.branches(workspace.survey, @situation)
  live strays =
    workspace.design.modes.keys().filter(mode => workspace.findings.has(:never_opened(mode)))

  <div class="row">
    <SituationSwitch situation={@situation} on.choose={@situation = value}/>
    <span class="muted">"The shortest way into each mode, and how far it is back to the map."</span>
  </div>
  <div class="stage dark">
    if tree.is_deeper_than(@branches, most_levels) {
      <p>"This tree is too deep to draw. The limit is {most_levels} levels below the map."</p>
    } else {
      <Subtree mode={the_map} branches={@branches} situation={@situation}/>
    }
    if not @strays.is_empty() {
      <div class="strays row">
        <span class="muted">"Never opened"</span>
        for mode in @strays { <Node mode={mode} situation={@situation}/> }
      </div>
    }
  </div>
}

view Subtree(mode: ModeId, branches: List<Branch>, situation: Situation) {
  live onward = branches.filter(branch => branch.from == mode)

  <div class="subtree">
    <Node mode={mode} situation={situation}/>
    if not @onward.is_empty() {
      <ul>
        for branch in @onward {
          <li>
            <span class="edge" class.barred={branch.is_locked}>
              if branch.is_locked { <Icon name={icons.lock}/> }
              {branch.input.label}
            </span>
            <Subtree mode={branch.to} branches={branches} situation={situation}/>
          </li>
        }
      </ul>
    }
  </div>
}

view Node(mode: ModeId, situation: Situation) {
  screen = workspace.design.modes.get(mode) else return
  way_back = workspace.survey.way_to_mode(the_map, mode, situation)

  <button class="plain node" class.dead-end={way_back is none} on.click={place.show_mode(mode)}>
    <Display mode={screen} situation={situation}>
      <span class="way-back">
        match way_back {
          none => "No way back"
          some(_) if mode == the_map => "Start"
          some(way) => "{wording.presses(way.size)} back"
        }
      </span>
    </Display>
  </button>
}
