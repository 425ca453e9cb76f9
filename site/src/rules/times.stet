// The five times that tasks are measured by.
import unicode
import ./controls { Input }

pub type Seconds = Decimal(1)
pub type Time = Seconds where 0.1 <= it <= 60.0, "must be from 0.1 to 60.0 seconds"

// Reads a time as it's typed. Some phones' keypads have only a comma for the point.
pub fn read_time(typed: Str) -> Time? {
  var text = unicode.trim(typed).replace(",", ".")

  // 9.30 is a whole number of tenths too.
  while text.cut('.').1 is some(places) and places.size > 1 and places.ends_with("0") {
    text.truncate(text.size - 1)
  }

  Time.of(try Seconds.read(text))
}

expect read_time(each("9.3", " 9,3 ", "9.300", "09.3")) == some(9.3)
expect read_time(each("60", "60.0", "60.00")) == some(60.0)
expect read_time("0.1") == some(0.1)

expect read_time(each("0", "0.0", "0.05", "9.25", "9.301", "60.1", "600", "-1", "", "1.2.0", "x"))
  is none

pub data Times {
  press: Time = 1.0,
  hold: Time = 1.8,
  click: Time = 0.5,    // The knob is turned by one click.
  reading: Time = 1.2,  // It's added to each press that changes the mode.
  limit: Time = 12.0,   // The most that a task may take while driving.
}

// Names one of the five.
pub table Setting | label: Str {
  press           | "Short press"
  hold            | "Hold"
  click           | "Click of the knob"
  reading         | "Reading a new screen"
  limit           | "Driving limit"
}

pub fn Times.get(self, setting: Setting) -> Time {
  match setting {
    :press => @press
    :hold => @hold
    :click => @click
    :reading => @reading
    :limit => @limit
  }
}

pub fn Times.set(edit self, setting: Setting, time: Time) {
  claim every each: Setting {
    @get(each) == if each == setting { time } else { (old self).get(each) }
  }

  match setting {
    :press => @press = time
    :hold => @hold = time
    :click => @click = time
    :reading => @reading = time
    :limit => @limit = time
  }
}

// A sum of times, in tenths of a second. It's wide enough for any list of presses.
pub type Tenths = i128

pub fn Times.of_press(self, input: Input, changes_mode: Bool) -> Tenths {
  own = match input.gesture {
    :press => @press
    :hold => @hold
    :left | :right => @click
  }

  own.units + if changes_mode { @reading.units } else { 0 }
}
