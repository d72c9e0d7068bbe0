// Tells the second half of a double press from a new press. Stet drops some of those by itself, but
// for a mouse it goes by the browser's count of clicks, whose time and reach vary by device.

const double_press_ms = 500.0

// In pixels. It's less than a button's height, so a quick press on the next one still counts.
const same_place = 20.0

data Press { x: F64, y: F64, ms: F64 }

var latest: Press? = none
var is_latest_a_repeat = false

pub fn note(down: PointerEvent) {
  press = Press { x: down.client_x, y: down.client_y, ms: down.time_stamp }
  @is_latest_a_repeat = @latest is some(before)
    and press.ms - before.ms <= double_press_ms
    and (press.x - before.x).hypot(press.y - before.y) <= same_place
  @latest = press
}

// A click that's made by a key has no count, and never is one.
pub fn is_repeat(click: PointerEvent) -> Bool { click.click_count > 0 and @is_latest_a_repeat }
