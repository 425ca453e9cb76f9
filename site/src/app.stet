import widgets/dialog
import widgets/tabs
import widgets/toasts
import widgets/tooltips
import ./state/place { Tab }
import ./state/workspace
import ./views/all_slots { AllSlots }
import ./views/assign { Assign }
import ./views/editors { Editors }
import ./views/hotkeys
import ./views/mode_tree { ModeTree }
import ./views/press_counts { PressCounts }
import ./views/print_sheet { PrintPreview, PrintSheet }
import ./views/review_panel { ReviewPanel }
import ./views/tasks { Tasks }
import ./views/test_drive { TestDrive }
import ./views/top_bar { TopBar }

view Page() {
  <div class="app" on.keydown={hotkeys.hear(event)}>
    <TopBar/>
    <div class="desk">
      <Workbench/>
      <ReviewPanel/>
    </div>
    // The browser's own Print gives the mapping too, whichever tab is open.
    <div class="on-paper light"><PrintSheet/></div>
    <Editors/>
    <dialog.ConfirmDialog/>
    <toasts.ToastList/>
    <tooltips.Tooltips/>
  </div>
}

view Workbench() {
  <main id="workbench">
    <tabs.Tabs
      id="views"
      class="views"
      aria-label="Views"
      items={Tab.all}
      selected={place.tab}
      on.select={place.show_tab(value)}
    >
      view label(tab) { {tab.label} }
    </tabs.Tabs>
    <tabs.Panel id="views" class="panel">
      match place.tab {
        :assign => <Assign/>
        :slots => <AllSlots/>
        :tree => <ModeTree/>
        :counts => <PressCounts/>
        :tasks => <Tasks/>
        :drive => <TestDrive/>
        :print => <PrintPreview/>
      }
    </tabs.Panel>
  </main>
}
