// The design that a first visit opens: a nearly finished draft, with a few faults left in it to
// find.
import ./controls { Input }
import ./design { Command, CommandId, Design, Effect, ModeId, Picture, Task }

table Screen | label: Str      | parent: Screen | picture: Picture {
  map        | "Map"           | :map           | :map
  search     | "Search"        | :map           | :tiles
  keyboard   | "Keyboard"      | :search        | :keyboard
  results    | "Results"       | :search        | :list
  preview    | "Route preview" | :results       | :route
  options    | "Route options" | :preview       | :switches
  menu       | "Main menu"     | :map           | :tiles
  traffic    | "Traffic"       | :menu          | :route
  settings   | "Settings"      | :menu          | :switches
}

type Tag = plain | locked | urgent
type Lead = stay | back | to(Screen)

table Stock     | label: Str           | lead: Lead     | tag: Tag {
  show_map      | "Show map"           | :to(:map)      | :plain
  go_back       | "Go back"            | :back          | :plain
  open_menu     | "Open menu"          | :to(:menu)     | :plain
  mute          | "Mute guidance"      | :stay          | :urgent
  repeat        | "Repeat instruction" | :stay          | :urgent
  hazard        | "Report hazard"      | :stay          | :urgent
  cancel        | "Cancel route"       | :to(:map)      | :urgent
  zoom_in       | "Zoom in"            | :stay          | :plain
  zoom_out      | "Zoom out"           | :stay          | :plain
  recenter      | "Recenter"           | :stay          | :plain
  tilt          | "Switch 2D/3D"       | :stay          | :plain
  open_search   | "Open search"        | :to(:search)   | :plain
  go_home       | "Navigate home"      | :to(:preview)  | :plain
  overview      | "Route overview"     | :to(:preview)  | :plain
  say           | "Say a destination"  | :to(:results)  | :plain
  spell         | "Type an address"    | :to(:keyboard) | :locked
  recent        | "Recent places"      | :to(:results)  | :plain
  favorites     | "Favorites"          | :to(:results)  | :plain
  charger       | "Find a charger"     | :to(:results)  | :plain
  parking       | "Find parking"       | :to(:results)  | :plain
  next_letter   | "Next letter"        | :stay          | :locked
  last_letter   | "Previous letter"    | :stay          | :locked
  add_letter    | "Enter letter"       | :stay          | :locked
  cut_letter    | "Delete letter"      | :stay          | :locked
  end_typing    | "Finish typing"      | :to(:results)  | :locked
  next_item     | "Next item"          | :stay          | :plain
  last_item     | "Previous item"      | :stay          | :plain
  choose        | "Choose place"       | :to(:preview)  | :plain
  save          | "Save as favorite"   | :stay          | :plain
  call          | "Call this place"    | :stay          | :plain
  start         | "Start guidance"     | :to(:map)      | :plain
  add_stop      | "Add as a stop"      | :to(:map)      | :plain
  open_options  | "Edit route"         | :to(:options)  | :plain
  tolls         | "Avoid tolls"        | :stay          | :plain
  highways      | "Avoid highways"     | :stay          | :plain
  open_traffic  | "Check traffic"      | :to(:traffic)  | :plain
  detour        | "Take detour"        | :to(:map)      | :plain
  open_settings | "Open settings"      | :to(:settings) | :locked
  night         | "Night colors"       | :stay          | :plain
  update        | "Update maps"        | :stay          | :locked
}

// The commands that change the trip.
const marked_stock: List<Stock> = [:cancel, :go_home, :start, :add_stop, :detour, :tolls, :highways]

// What every screen has, except for the two that were meant only for a parked car.
const common_slots: List<(Input, Stock)> = [
  (:map, :show_map), (:menu, :open_menu), (:back, :go_back), (:voice, :repeat),
  (:hold_voice, :mute),
]

fn own_slots(screen: Screen) -> List<(Input, Stock)> {
  match screen {
    :map => [
      (:hold_map, :tilt), (:star, :go_home), (:hold_star, :hazard), (:ok, :open_search),
      (:hold_ok, :overview), (:knob, :recenter), (:turn_left, :zoom_out), (:turn_right, :zoom_in),
    ]
    :search => [
      (:ok, :say), (:hold_ok, :spell), (:star, :favorites), (:knob, :recent),
      (:turn_left, :parking), (:turn_right, :charger),
    ]
    :keyboard => [
      (:back, :cut_letter), (:ok, :end_typing), (:knob, :add_letter),
      (:turn_left, :last_letter), (:turn_right, :next_letter),
    ]
    :results => [
      (:ok, :choose), (:hold_ok, :call), (:star, :save), (:turn_left, :last_item),
      (:turn_right, :next_item),
    ]
    :preview => [
      (:ok, :start), (:hold_ok, :add_stop), (:hold_star, :save), (:knob, :open_options),
      (:turn_left, :last_item), (:turn_right, :next_item),
    ]
    :options => [(:ok, :start), (:hold_back, :cancel), (:star, :tolls), (:hold_star, :highways)]
    :menu => [
      (:ok, :open_search), (:star, :favorites), (:knob, :open_traffic),
      (:hold_knob, :open_settings),
    ]
    :traffic => [
      (:ok, :detour), (:hold_star, :hazard), (:turn_left, :last_item), (:turn_right, :next_item),
    ]
    :settings => [(:ok, :night), (:hold_ok, :update)]
  }
}

fn Screen.id(self) -> ModeId { ModeId(Int(self)) }
fn Stock.id(self) -> CommandId { CommandId(Int(self)) }

fn Stock.command(self) -> Command {
  effect: Effect = match @lead {
    :stay => :stays
    :back => :goes_back
    :to(screen) => :opens(screen.id())
  }

  Command {
    name: @label,
    effect,
    is_locked: @tag == :locked,
    is_urgent: @tag == :urgent,
    changes_trip: marked_stock.has(self),
  }
}

fn task_from_map(name: Str, steps: [Stock], is_parked_only: Bool = false) -> Task {
  Task { name, is_parked_only, steps: steps.map(stock => some(stock.id())) }
}

fn example_tasks() -> List<Task> {
  [
    task_from_map("Drive to a charger", [:charger, :next_item, :next_item, :choose, :start]),
    task_from_map("Skip the tolls", [:tolls, :show_map]),
    task_from_map(
      "Enter an address",
      [:spell, :next_letter, :add_letter, :end_typing, :choose, :start],
      is_parked_only: true,
    ),
  ]
}

pub fn example_design() -> Design {
  var design = Design("Touring wheel, draft 3")
  for screen in Screen.all {
    design.put_mode(screen.id(), screen.label, screen.parent.id(), screen.picture)
  }

  for stock in Stock.all { design.put_command(stock.id(), stock.command()) }
  for screen in Screen.all {
    slots = if screen is :keyboard | :settings {
      own_slots(screen)
    } else {
      copy common_slots + own_slots(screen)
    }

    for (input, stock) in slots { design.assign(screen.id(), input, stock.id()) }
  }

  for task in example_tasks() { design.put_task(design.unused_task_id(), task) }
  design
}
