// The wheel's six buttons and its knob, and the sixteen things that a thumb can do to them.

pub table Control | label: Str {
  map             | "Map"
  menu            | "Menu"
  voice           | "Voice"
  star            | "Star"
  back            | "Back"
  ok              | "OK"
  knob            | "Knob"
}

pub table Gesture | label: Str {
  press           | "Press"
  hold            | "Hold"
  left            | "Left"
  right           | "Right"
}

// Each input counts as one press. The holds come last, since the search tries inputs in this order,
// and a hold takes longer than a tap or a click of the knob.
pub table Input | control: Control | gesture: Gesture | label: Str {
  map           | :map             | :press           | "Map"
  menu          | :menu            | :press           | "Menu"
  voice         | :voice           | :press           | "Voice"
  star          | :star            | :press           | "Star"
  back          | :back            | :press           | "Back"
  ok            | :ok              | :press           | "OK"
  knob          | :knob            | :press           | "Knob"
  turn_left     | :knob            | :left            | "Turn left"
  turn_right    | :knob            | :right           | "Turn right"
  hold_map      | :map             | :hold            | "Hold Map"
  hold_menu     | :menu            | :hold            | "Hold Menu"
  hold_voice    | :voice           | :hold            | "Hold Voice"
  hold_star     | :star            | :hold            | "Hold Star"
  hold_back     | :back            | :hold            | "Hold Back"
  hold_ok       | :ok              | :hold            | "Hold OK"
  hold_knob     | :knob            | :hold            | "Hold Knob"
}

pub fn Control.inputs(self) -> List<Input> { Input.all.filter(input => input.control == self) }

test "a button is pressed or held, and the knob also turns" {
  for control in Control.all {
    gestures = control.inputs().map(input => input.gesture)
    if control == :knob {
      expect gestures == [:press, :left, :right, :hold]
    } else {
      expect gestures == [:press, :hold]
    }
  }
}

test "an input's name says which control and gesture it is" {
  for input in Input.all {
    expect input.label == match input.gesture {
      :press => input.control.label
      :hold => "Hold {input.control.label}"
      :left => "Turn left"
      :right => "Turn right"
    }
  }
}
