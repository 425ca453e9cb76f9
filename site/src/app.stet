import widgets/shortcuts
import widgets/tabs
import widgets/tooltips
import ./state/place { Tab }
import ./state/workspace
import ./views/assign { Assign }
import ./views/editors { Editors }
import ./views/press_counts { PressCounts }
import ./views/review_panel { ReviewPanel }
import ./views/top_bar { TopBar }

type Shortcut = undo | redo

const keys: List<shortcuts.Command<Shortcut>> = [
  shortcuts.Command { id: :undo, label: "Undo", keys: "mod+z" },
  shortcuts.Command { id: :redo, label: "Redo", keys: "mod+shift+z" },
]

fn run(shortcut: Shortcut) {
  match shortcut {
    :undo => workspace.step_back()
    :redo => workspace.step_forward()
  }
}

view Page() {
  var listener = shortcuts.Listener()

  <div class="app" on.keydown={if @listener.press(event, keys) is some(shortcut) { run(shortcut) }}>
    <TopBar/>
    <div class="desk">
      <Workbench/>
      <ReviewPanel/>
    </div>
    <Editors/>
    <tooltips.Tooltips/>
  </div>
}

view Workbench() {
  <main>
    <tabs.Tabs
      id="views"
      aria-label="Views"
      items={Tab.all}
      selected={place.tab}
      on.select={place.show_tab(value)}
    >
      view label(tab) { {tab.label} }
    </tabs.Tabs>
    <tabs.Panel id="views" class="panel">
      match place.tab {
        :assign => <Assign/>
        :counts => <PressCounts/>
      }
    </tabs.Panel>
  </main>
}
