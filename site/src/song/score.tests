// These listen to the whole chain, from a county to the samples that reach the speakers.
import ../invent/atlas { Atlas }
import ../rules/camera { Camera, closest_span }
import ../rules/hearing { ear_under, hear }
import ../rules/insects { insects_near }
import ../rules/land { Point }
import ../rules/samples { sample_county }
import ../rules/species { Species }
import ../rules/years { Year }
import ./calls { timbre_of }
import ./measures { Tape, decibels_over_wind, mixer_playing, power_near, tape, tape_of, volume }

fn parts_heard(county: County, ear: Ear, year: Year) -> List<Part> {
  score(hear(county, ear, year), insects_near(county, ear, year), ear, 1.0)
}

fn parts_at(x: F64, year: Year, span: F64 = 20.0) -> List<Part> {
  parts_heard(sample_county(), ear_under(Camera { middle: Point { x, y: 5.0 }, span }), year)
}

fn tape_at(x: F64, year: Year) -> Tape {
  var mixer = mixer_playing(parts_at(x, year))
  tape(edit mixer, 3)
}

// A call's buzz puts faint overtones at other species' pitches, so those that are under a twentieth
// of the strongest don't count.
fn species_on_tape(x: F64, year: Year) -> List<Species> {
  (samples, wind) = (tape_at(x, year).mono(), tape_at(x, 1900).mono())
  powers = Species.all.map(species => power_near(samples, timbre_of(species).pitch))
  threshold =
    max((powers.max() else never) / 20.0, 4.0 * power_near(wind, timbre_of(:drover).pitch))
  Species.all.filter(species => powers[Int(species)] > threshold)
}

test species_on_tape {
  9.0, 1953  => [:pharaoh]
  9.0, 1954  => []
  9.0, 1957  => [:tambourine]
  9.0, 1970  => [:pharaoh, :tambourine]
  55.0, 1970 => [:kettle]
  25.0, 1975 => [:drover, :vesper]
}

test "a chorus fades, and moves to the left, as she walks east out of it" {
  (inside, edge) = (tape_at(5.0, 1953), tape_at(11.0, 1953))
  expect (volume(inside.left) / volume(inside.right)).is_near(1.0, 0.25)
  expect volume(edge.left) < 0.7 * volume(inside.left)
  expect volume(edge.left) > 2.0 * volume(edge.right)
}

test "close up, the loudest part is one insect, and the crowd is far behind it" {
  crowd_level =
    parts_at(5.0, 1953).first_where(part => part.source is :crowd(_, _))?.level else never
  close = parts_at(5.0, 1953, span: 3.0)
  loudest = close.max_by(part => part.level) else never
  expect loudest.source is :insect(:pharaoh, 0..)
  expect close.all(part => part.source is not :crowd(_, _) or part.level < crowd_level / 10.0)
}

// This is county 1 in 1962, on the row that Hollis Hollow is in.
fn parts_by_the_hollow(x: F64, span: F64) -> List<Part> {
  parts_heard(Atlas(1).county, ear_under(Camera { middle: Point { x, y: 30.5 }, span }), 1962)
}

test "a chorus that grazes the ring is as strong as the wind, and 12 dB stronger at its heart" {
  (heart, edge) = (parts_by_the_hollow(16.5, 26.0), parts_by_the_hollow(31.5, 26.0))
  expect decibels_over_wind(:pharaoh, edge) >= 0.0
  expect tape_of(:pharaoh, heart).decibels() >= tape_of(:pharaoh, edge).decibels() + 12.0
  expect parts_by_the_hollow(32.5, 26.0).map(part => part.source) == [:wind(0), :wind(1)]
}

test "zoomed right in, a chorus that grazes the ring is as strong as the wind, on its own side" {
  edge = parts_by_the_hollow(26.8, closest_span)
  expect decibels_over_wind(:pharaoh, edge) >= 0.0
  pharaoh = tape_of(:pharaoh, edge)
  expect volume(pharaoh.left) > 2.0 * volume(pharaoh.right)
  expect parts_by_the_hollow(27.5, closest_span).map(part => part.source) == [:wind(0), :wind(1)]
}
