// The five times that tasks are measured by.
import ./controls { Input }

pub type Seconds = Decimal(1)
pub type Time = Seconds where 0.1 <= it <= 60.0, "must be from 0.1 to 60.0 seconds"

pub data Times {
  press: Time = 1.0,
  hold: Time = 1.8,
  click: Time = 0.5,    // The knob is turned by one click.
  reading: Time = 1.2,  // It's added to each press that changes the mode.
  limit: Time = 12.0,   // The most that a task may take while driving.
}

// A sum of times, in tenths of a second. It's wide enough for any list of presses.
pub type Tenths = i128

pub fn Times.of_press(self, input: Input, changes_mode: Bool) -> Tenths {
  own = match input.gesture {
    :press => @press
    :hold => @hold
    :left | :right => @click
  }

  own.units + if changes_mode { @reading.units } else { 0 }
}
