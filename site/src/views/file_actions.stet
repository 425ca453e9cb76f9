// The buttons that start a new design, open one from a file, and download this one.
import browser
import icons { Icon }
import json
import unicode
import uploads
import widgets/dialog
import widgets/menus { Menu, MenuItem }
import widgets/toasts
import ../rules/design { Design }
import ../rules/example { example_design }
import ../rules/names
import ../state/workspace

pub view FileActions() {
  <Menu class="ghost">
    view label() { <Icon name={icons.file_plus}/> "New" }
    <MenuItem on.click={start_with(:empty_slots)}>
      "These modes and commands, with empty slots"
    </MenuItem>
    <MenuItem on.click={start_with(:design(Design("Untitled wheel")))}>"A blank design"</MenuItem>
    <MenuItem on.click={start_with(:design(example_design()))}>"The example"</MenuItem>
  </Menu>
  <uploads.FileButton
    class="ghost"
    accept=".json"
    multiple={false}
    on.files={for file in value { open(file) }}
  >
    <Icon name={icons.folder_open}/>
    "Open"
  </uploads.FileButton>
  <button class="ghost" on.click={download()}><Icon name={icons.download}/>"Download"</button>
}

fn download() {
  Files.download(File([json.encode(workspace.design)], "{workspace.design.name}.json"))
}

action open(file: File) {
  queue if running

  text = await Files.read_text(file)
  if text is some(contents) and json.try_decode<Design>(contents) is some(opened) {
    match bad_name(opened) {
      some(reason) => toasts.show("In that file, {reason}. Nothing was changed.", kind: :error)
      none => start_with(:design(opened))
    }
  } else {
    toasts.show("That file isn't a design from this page, so nothing was changed.", kind: :error)
  }
}

fn bad_name(design: Design) -> Text? {
  bad_name_among("mode", design.modes.map((_, mode) => copy mode.name))
    else bad_name_among("command", design.commands.map((_, command) => copy command.name))
    else bad_name_among("task", design.tasks.map((_, task) => copy task.name))
}

fn bad_name_among(kind: Str, all: [Text]) -> Text? {
  (name, problem) = try names.first_refused(all)
  match problem {
    :blank => "a {kind} has no name"
    :taken => "a {kind}'s name is taken: “{unicode.trim(name)}”"
  }
}

// The slots are emptied only after the question, since another tab may save while it's open.
type Start = design(Design) | empty_slots

action start_with(start: Start) {
  skip if running

  is_sure = await dialog.confirm(
    "Replace “{workspace.design.name}”?",
    detail: "Undo brings it back until you close or reload the page. To keep it for good, download it first.",
    accept: "Replace",
  )
  if not is_sure { return }
  match start {
    :design(replacement) => workspace.change((edit it) => it = copy replacement)
    :empty_slots => workspace.change(it => it.empty_slots())
  }
}
