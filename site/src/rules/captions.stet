// Words for what the listener hears and what she's standing on.
import math { tau }
import ./hearing { Chorus }
import ./land { Cause, Plot, long_ago }

const compass: List<Text> = [
  "east", "south-east", "south", "south-west", "west", "north-west", "north", "north-east",
]

pub fn describe_chorus(chorus: Chorus) -> Text {
  loudness = chorus.loudness()
  volume = if loudness > 0.6 { "loud" } else if loudness > 0.2 { "clear" } else { "faint" }
  (east, south) = chorus.lean()
  if east.hypot(south) < 0.15 { return "{volume}, all around" }
  eighth = (south.atan2(east) / tau * 8.0).round().to_int_clamped(-4, 4)
  "{volume}, to the {compass[eighth.floor_mod(8)]}"
}

// This only tells of what has happened by `year`.
pub fn describe_ground(plot: Plot, year: Int, reserved_since: Int? = none) -> Text {
  cover = describe_cover(plot, year)
  if reserved_since is some(since) and since <= year {
    "{cover}, in a reserve from {since}"
  } else {
    cover
  }
}

fn describe_cover(plot: Plot, year: Int) -> Text {
  clearing = plot.clearing else return "Old woods"
  if year < clearing.from { return "Old woods" }
  if year >= clearing.until { return "Woods, growing back since {clearing.until}" }
  if clearing.from == long_ago { return name_of(clearing.cause) }
  "{name_of(clearing.cause)} since {clearing.from}"
}

table name_of(cause: Cause) -> Str {
  :river     => "The river"
  :farm      => "Farmland"
  :logging   => "Stumps"
  :fire      => "Burned ground"
  :town      => "Streets"
  :reservoir => "Under water"
}
