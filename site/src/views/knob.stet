// The year dial, which is a slice of a tree that turns under the pointer.
import math { tau }
import ../rules/years { first_year, last_year }
import ../state/calendar

const years_to_a_turn = 24
const degrees_to_a_year = 360 / years_to_a_turn

// A hand on the dial. `slack` is the part of a year that it has turned beyond the last notch.
data Grip { pointer: Int, angle: F64, slack: F64 = 0.0 }

// The slider beside it does the same job for keyboards and screen readers.
pub view Knob() {
  var grip: Grip? = none

  fn turn(event: PointerEvent) {
    held = @grip else return
    if held.pointer != event.id { return }
    angle = angle_of(event)
    swept = (angle - held.angle + tau * 1.5).floor_mod(tau) - tau / 2.0
    years = held.slack + swept / tau * F64(years_to_a_turn)
    notches = years.round().to_int_clamped(first_year - last_year, last_year - first_year)
    @grip = Grip { pointer: event.id, angle, slack: years - F64(notches) }
    calendar.turn_by(notches)
  }

  <div
    class="knob"
    on.pointerdown={
      if event.button == 0 { @grip = Grip { pointer: event.id, angle: angle_of(event) } }
    }
    on.pointermove={turn(event)}
    on.pointerup={@grip = none}
    on.pointercancel={@grip = none}
  >
    <svg viewBox="-60 -60 120 120" aria-hidden="true">
      <g class="slice" style.rotate="{(calendar.year - first_year) * degrees_to_a_year}deg">
        <circle class="bark" r="54"/>
        <circle class="wood" r="50"/>
        for ring in 0..7 {
          <ellipse
            class="ring"
            cx={F64(ring % 3) * 0.5}
            rx={31.0 + F64(ring) * 2.5}
            ry={30 + ring * 2 + ring / 2}
          />
        }
        for notch in 0..years_to_a_turn {
          <path class="notch" d="M0 -56V-48" transform="rotate({notch * degrees_to_a_year})"/>
        }
        <circle class="dimple" cy="39" r="5"/>
      </g>
      <circle class="heart" r="29"/>
      <path class="needle" d="M-5 -60H5L0 -49Z"/>
    </svg>
    <span class="year">"{calendar.year}"</span>
  </div>
}

fn angle_of(event: PointerEvent) -> F64 {
  (event.y - event.height / 2.0).atan2(event.x - event.width / 2.0)
}
