// Tells a second tap on a dialog's button from a tap on whatever was under that button.

data Press { x: F64, y: F64, at: F64 }

var last_press: Press? = none

// A tap this near to a dialog's last one, in pixels and in milliseconds, is taken to repeat it.
const repeat_distance = 24.0
const repeat_time = 5000.0

pub fn note(tap: PointerEvent) {
  @last_press = Press { x: tap.client_x, y: tap.client_y, at: tap.time_stamp }
}

// A button that saves at one tap has to ask this, since it may have been under a dialog's Save.
pub fn is_repeat(tap: PointerEvent) -> Bool {
  first = @last_press else return false
  distance = max((tap.client_x - first.x).abs(), (tap.client_y - first.y).abs())
  distance < repeat_distance and tap.time_stamp - first.at < repeat_time
}
