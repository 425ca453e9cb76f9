// The helpers that the page's tests share. Those of the rules' tests are in rules/small.tests.
import json
import test_tabs { BrowserTab, css, open_tab }
import ./rules/design { Design }
import ./rules/times { Setting }

// Saves a design as another tab would. With `is_heard: false`, this tab misses that, as a frozen
// one may.
pub fn store_design(tab: BrowserTab, design: Design, is_heard: Bool = true) {
  store_text(tab, json.encode(design), is_heard: is_heard)
}

pub fn stored_design(tab: BrowserTab) -> Design? { json.try_decode<Design>(try stored_text(tab)) }

// Puts any text in the saved design's place. With none, the page is back at the example.
pub fn store_text(tab: BrowserTab, text: Str?, is_heard: Bool = true) {
  tab.store(:local, "design", text, is_heard: is_heard)
}

pub fn stored_text(tab: BrowserTab) -> Text? { tab.stored(:local, "design") }

// Picks a file for Open, and leaves the question about replacing the design unanswered.
pub fn choose_file(tab: BrowserTab, bytes: [u8]) {
  tab.add_file("wheel.json", "application/json", bytes)
  tab.type(css("input[type=file]"), "wheel.json")
}

pub fn finding_titles(tab: BrowserTab) -> List<Text> { tab.texts(css(".finding .title")) }

// Assign has to be showing. Each slot is given by its label, such as "Map: Show map".
pub fn empty_slots(tab: BrowserTab, mode: Str, slots: [Text]) {
  tab.click(css("[role=tab]", text: mode))
  for slot in slots {
    for target in [copy slot, "Empty this slot"] { tab.click(target) }
  }
}

// Goes to Press counts and searches it. The next three helpers do so too, and all four end there.
pub fn search_counts(tab: BrowserTab, text: Str) {
  tab.click("Press counts")
  tab.type(css("input[type=search]"), text)
  tab.press("enter")
}

// The parked, driving and worst counts of the command that's found, and then its way.
pub fn look_up_counts(tab: BrowserTab, text: Str) -> List<Text> {
  search_counts(tab, text)
  tab.texts(css(".figure")) + tab.texts(css(".counts kbd"))
}

// Flips a switch in a command's form, and saves it.
pub fn toggle_switch(tab: BrowserTab, command: Str, label: Str) {
  search_counts(tab, command)
  for target in ["Edit {command}", label, "Save"] { tab.click(target) }
}

pub fn delete_command(tab: BrowserTab, command: Str) {
  search_counts(tab, command)
  for target in ["Edit {command}", "Delete"] { tab.click(target) }
}

// Opens a new tab on Tasks. The helpers from here on need that view to be showing.
pub fn open_tasks() -> BrowserTab {
  tab = open_tab("/")
  tab.click("Tasks")
  tab
}

// Each task's parked way, and then its driving one.
pub fn task_ways(tab: BrowserTab) -> List<Text> { tab.texts(css("main .quickest")) }

// The ways through the example's tasks.
pub const charger_way = "9.3 s, 6 presses OK Turn right Turn right Turn right OK OK"
pub const tolls_way = "8.4 s, 4 presses Hold OK Knob Star Map"
pub const address_way = "13.3 s, 7 presses OK Hold OK Turn right Knob OK OK OK"

// Each task's starting mode and steps.
pub fn task_outlines(tab: BrowserTab) -> List<Text> { tab.texts(css("main .outline")) }

pub fn set_time(tab: BrowserTab, label: Str, text: Str) {
  tab.type(label, text)
  tab.press("enter")
}

pub fn shown_times(tab: BrowserTab) -> List<Text> { Setting.all.map(it => tab.value(it.label)) }

pub const first_times: List<Text> = ["1.0", "1.8", "0.5", "1.2", "12.0"]

// A task's form has to be open.
pub fn add_step(tab: BrowserTab, command: Str) {
  tab.type("Add a step", command)
  tab.press("enter")
}

// Lifts a step in that form by its handle, and moves it up with the keys.
pub fn move_step_up(tab: BrowserTab, command: Str, places: Int) {
  tab.press_in("Move {command}", "enter")
  for _ in 0..places { tab.press("up") }
  tab.press("enter")
}
