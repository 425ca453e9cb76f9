// The list of what's wrong, which stays beside every tab.
import icons { Icon }
import widgets/toasts
import ../rules/design { ModeId, PressLimit }
import ../rules/fixes { Fix }
import ../rules/reach
import ../rules/review { Finding }
import ../state/place
import ../state/workspace
import ./finding_text
import ./wording

pub view ReviewPanel() {
  var chosen: Finding? = none
  live open =
    workspace.findings.first_where(finding => @chosen == finding) else workspace.findings.first()

  <aside id="review" aria-label="Review" tabindex="-1">
    <h2>
      "Review "
      <span class="muted" role="status">
        {workspace.findings.size.with_noun("finding", "findings")}
      </span>
    </h2>
    if workspace.findings.is_empty() {
      <div class="all-clear">
        <Icon name={icons.circle_check}/>
        <strong>"Nothing to flag"</strong>
        <p>"Every mode leads back to the map, and every urgent command is within reach."</p>
      </div>
    }
    for finding in workspace.findings key finding {
      <Card finding={finding} is_open={@open == finding} on.open={@chosen = finding}/>
    }
    <Exceptions/>
    <UrgentLimit/>
  </aside>
}

view Card(finding: Finding, is_open: Bool, on.open) {
  live kind = finding_text.kind(finding)

  <article class="finding" class.open={is_open}>
    <button class="plain summary" aria-expanded={is_open} on.click={on.open()}>
      <small class="status {@kind.tone}">{@kind.label}</small>
      <strong class="title">{finding_text.title(workspace.design, finding)}</strong>
    </button>
    if is_open { <Details finding={finding}/> }
  </article>
}

// Only the open finding has this view, so only that one's fix is worked out.
view Details(finding: Finding) {
  live fix = fixes.suggest(workspace.survey, finding)

  <p class="detail">{finding_text.detail(workspace.survey, finding)}</p>
  if @fix is some(fix) {
    <p class="advice"><Icon name={icons.lightbulb}/>{finding_text.advice(workspace.design, fix)}</p>
  }

  <div class="row">
    if @fix is some(fix) {
      <button class="small primary" on.click={apply(fix)}>"Apply fix"</button>
    }
    if mode_to_show(finding) is some(mode) {
      <button class="small" on.click={go_to(mode)}>
        "Go to {workspace.design.modes[mode].name}"
      </button>
    }
    if finding is :impossible(task) | :undrivable(task) | :too_slow(task) {
      <button class="small" on.click={place.open_editor(:task(task))}>"Edit the task"</button>
    }
    if finding is :odd(mode, input) | :moved(mode, input) {
      <button class="small" on.click={workspace.change(it => it.set_deliberate(mode, input, true))}>
        "It's deliberate"
      </button>
    }
  </div>
}

// The slots that change may be in a mode that isn't showing, so a toast says what was done.
fn apply(fix: Fix) {
  advice = finding_text.advice(workspace.design, fix)
  if workspace.change(it => fix.apply(edit it)) { toasts.show("Done: {advice}", kind: :success) }
}

// On a phone, the review is a long way below the wheel.
fn go_to(mode: ModeId) {
  place.show_mode(mode)
  Window.scroll_into_view("workbench")
}

fn mode_to_show(finding: Finding) -> ModeId? {
  match finding {
    :trap(mode)
      | :driving_trap(mode)
      | :costly_exit(mode)
      | :never_opened(mode)
      | :odd(mode, _)
      | :moved(mode, _) => mode
    :buried(command) | :behind_lock(command) =>
      workspace.design.modes.keys().first_where(id => workspace.design.modes[id].offers(command))
    :costly_way(command) => reach.costly_from(workspace.survey, command).first()
    :impossible(_) | :undrivable(_) | :too_slow(_) | :unassigned => none
  }
}

view Exceptions() {
  for id, mode in workspace.design.modes {
    for input, slot in mode.slots {
      if slot.is_deliberate {
        <p class="exception">
          <span>"{input.label} in {mode.name} is deliberate. "</span>
          <button
            class="link"
            aria-label="Flag {input.label} in {mode.name} again"
            on.click={workspace.change(it => it.set_deliberate(id, input, false))}
          >
            "Flag again"
          </button>
        </p>
      }
    }
  }
}

view UrgentLimit() {
  live limit = workspace.design.urgent_limit

  fn step(by: Int) {
    next = PressLimit.of(@limit.checked_add(by) else return) else return
    workspace.change(it => it.urgent_limit = next)
  }

  <div class="limit">
    <span>"Urgent commands within " <strong>{wording.presses(@limit)}</strong></span>
    <button
      class="icon small"
      aria-label="Lower the limit"
      disabled={@limit == 1}
      on.click={step(-1)}
    >
      <Icon name={icons.minus}/>
    </button>
    <button class="icon small" aria-label="Raise the limit" on.click={step(1)}>
      <Icon name={icons.plus}/>
    </button>
  </div>
}
