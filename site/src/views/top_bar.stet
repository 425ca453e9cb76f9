import browser
import icons { Icon }
import unicode
import widgets/toasts
import ../state/workspace
import ./file_actions { FileActions }

pub view TopBar() {
  <header>
    <img src="/wheel.svg" alt="" width="32" height="32"/>
    <h1>"Steering Wheel Button Map"</h1>
    <DesignName/>
    <button class="small to-review" on.click={Window.scroll_to("review")}>
      "Review ({workspace.findings.size})"
    </button>
    <div class="actions">
      <button
        class="ghost icon"
        aria-label="Undo"
        data-tip="Undo"
        disabled={not workspace.can_undo}
        on.click={workspace.step_back()}
      >
        <Icon name={icons.undo_2}/>
      </button>
      <button
        class="ghost icon"
        aria-label="Redo"
        data-tip="Redo"
        disabled={not workspace.can_redo}
        on.click={workspace.step_forward()}
      >
        <Icon name={icons.redo_2}/>
      </button>
      <FileActions/>
    </div>
  </header>
  if workspace.is_unreadable {
    <p class="alert warning" role="alert">
      "The design saved in this browser couldn't be read, so this is the example."
      <button class="small" on.click={download_unreadable()}>"Download the saved text"</button>
    </p>
  }
}

fn download_unreadable() {
  match workspace.unreadable_text() {
    some(text) => Files.download(File([text], "Unreadable design.txt"))
    none => toasts.show("That text is no longer in this browser.", kind: :error)
  }
}

view DesignName() {
  var draft = copy workspace.design.name

  fn rename() {
    name = copy unicode.trim(@draft)
    if not name.is_empty() { workspace.change(it => it.name = copy name) }
    @draft = workspace.design.name
  }

  task follow_the_design {
    restart on workspace.design.name

    @draft = workspace.design.name
  }

  // A field that still has the focus isn't told that it's done when the page is left or printed.
  task save_before_leaving {
    run while @draft != workspace.design.name

    await Window.wait_for(["pagehide", "visibilitychange", "beforeprint"])
    rename()
  }

  <input aria-label="Name of the design" maxlength="60" value={edit @draft} on.change={rename()}/>
}
