// The fields in which the five times are set.
import browser
import ../rules/times { Setting, read_time }
import ../state/workspace

pub view TimeFields() {
  <section class="times" aria-label="Times">
    <h2>"Times"</h2>
    <div class="fields">
      for setting in Setting.all { <TimeField setting={setting}/> }
    </div>
    <small class="muted">
      "Pressing the knob is a short press, and turning it is a click. Reading is added to each press that changes the mode."
    </small>
  </section>
}

view TimeField(setting: Setting) {
  live stored = workspace.design.times.get(setting)
  live stored_text = "{@stored}"
  var draft = copy @stored_text
  var is_refused = false

  fn save() {
    (target, typed) = (setting, read_time(@draft))
    @is_refused = typed is none
    if typed is some(time) { workspace.change(it => it.times.set(target, time)) }
    @draft = @stored_text
  }

  task follow_the_design {
    restart on @stored

    @draft = @stored_text
    @is_refused = false
  }

  // A field that still has the focus isn't told that it's done when the page is left or printed.
  task save_before_leaving {
    run while @draft != @stored_text

    await Window.wait_for(["pagehide", "visibilitychange", "beforeprint"])
    save()
  }

  <label>
    {setting.label}
    <span class="input">
      <input aria-label={setting.label} inputmode="decimal" value={edit @draft} on.change={save()}/>
      <span class="unit">"s"</span>
    </span>
    if @is_refused {
      <small class="danger" role="alert">"Not changed. Give 0.1 to 60.0, in tenths."</small>
    }
  </label>
}
