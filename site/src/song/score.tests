// These listen to the whole chain, from a county to the samples that reach the speakers.
import random
import ../invent/atlas { Atlas, CountyNumber }
import ../rules/brood { Brood }
import ../rules/camera { Camera, closest_span, widest_span }
import ../rules/hearing { ear_under, hear }
import ../rules/insects { insects_near }
import ../rules/land { Plot, Point, middle_of, plot_count }
import ../rules/samples { band, sample_county }
import ../rules/species { Species }
import ../rules/years { Rhythm, Year }
import ./calls { timbre_of }
import ./measures {
  Tape, decibels_over_wind, mixer_playing, playback_over_wind, playbacks, power_near, tape, tape_of,
  ten_seconds_of, volume,
}

fn parts_heard(county: County, ear: Ear, year: Year, playback: Species? = none) -> List<Part> {
  call = playback.map(species => Playback { species })
  score(hear(county, ear, year), insects_near(county, ear, year), ear, 1.0, playback: call)
}

fn parts_at(x: F64, year: Year, span: F64 = 20.0) -> List<Part> {
  parts_heard(sample_county(), ear_under(Camera { middle: Point { x, y: 5.0 }, span }), year)
}

fn tape_at(x: F64, year: Year) -> Tape {
  var mixer = mixer_playing(parts_at(x, year))
  tape(edit mixer, 3)
}

// A call's buzz puts faint overtones at other species' pitches, so those that are under a twentieth
// of the strongest don't count.
fn species_on_tape(x: F64, year: Year) -> List<Species> {
  (samples, wind) = (tape_at(x, year).mono(), tape_at(x, 1900).mono())
  powers = Species.all.map(species => power_near(samples, timbre_of(species).pitch))
  threshold =
    max((powers.max() else never) / 20.0, 4.0 * power_near(wind, timbre_of(:drover).pitch))
  Species.all.filter(species => powers[Int(species)] > threshold)
}

test species_on_tape {
  9.0, 1953  => [:pharaoh]
  9.0, 1954  => []
  9.0, 1957  => [:tambourine]
  9.0, 1970  => [:pharaoh, :tambourine]
  55.0, 1970 => [:kettle]
  25.0, 1975 => [:drover, :vesper]
}

test "a chorus fades, and moves to the left, as she walks east out of it" {
  (inside, edge) = (tape_at(5.0, 1953), tape_at(11.0, 1953))
  expect (volume(inside.left) / volume(inside.right)).is_near(1.0, 0.25)
  expect volume(edge.left) < 0.7 * volume(inside.left)
  expect volume(edge.left) > 2.0 * volume(edge.right)
}

test "close up, the loudest part is one insect, and the crowd is far behind it" {
  crowd_level =
    parts_at(5.0, 1953).first_where(part => part.source is :crowd(_, _))?.level else never
  close = parts_at(5.0, 1953, span: 3.0)
  loudest = close.max_by(part => part.level) else never
  expect loudest.source is :insect(:pharaoh, 0..)
  expect close.all(part => part.source is not :crowd(_, _) or part.level < crowd_level / 10.0)
}

// Hollis Hollow is at (16.5, 30.5), and the Pharaoh sings there in 1962.
fn parts_in_county_1(
  x: F64,
  y: F64,
  span: F64,
  year: Year,
  playback: Species? = none,
) -> List<Part> {
  parts_heard(
    Atlas(1).without_reserves,
    ear_at(Point { x, y }, span, false),
    year,
    playback: playback,
  )
}

test "a chorus that grazes the ring is as strong as the wind, and 12 dB stronger at its heart" {
  (heart, edge) =
    (parts_in_county_1(16.5, 30.5, 26.0, 1962), parts_in_county_1(31.5, 30.5, 26.0, 1962))
  expect decibels_over_wind(:pharaoh, edge) >= 0.0
  expect tape_of(:pharaoh, heart).decibels() >= tape_of(:pharaoh, edge).decibels() + 12.0
  expect parts_in_county_1(32.5, 30.5, 26.0, 1962).map(part => part.source) == [:wind(0), :wind(1)]
}

test "zoomed right in, a chorus that grazes the ring is as strong as the wind, on its own side" {
  edge = parts_in_county_1(26.8, 30.5, closest_span, 1962)
  expect decibels_over_wind(:pharaoh, edge) >= 0.0
  pharaoh = tape_of(:pharaoh, edge)
  expect volume(pharaoh.left) > 2.0 * volume(pharaoh.right)
  expect parts_in_county_1(27.5, 30.5, closest_span, 1962).map(part => part.source)
    == [:wind(0), :wind(1)]
}

// The pencil's reach is from state/pencil.stet.
fn ear_at(at: Point, span: F64, is_pencil: Bool) -> Ear {
  ear = ear_under(Camera { middle: at, span })
  if is_pencil { Ear { ..ear, reach: max(span * 0.075, 0.75) } } else { ear }
}

// The wind gusts, so `start` says which ten seconds are measured. This listens with a call playing
// from the notebook, and without.
fn drowned_out(county: County, ear: Ear, year: Year, start: F64) -> List<Species> {
  scores = [parts_heard(county, ear, year), parts_heard(county, ear, year, playback: :drover)]
  captioned = hear(county, ear, year).map(chorus => chorus.species)
  wind = tape_of(none, scores[0], start).decibels()
  captioned.filter(
    species => not scores.all(parts => tape_of(species, parts, start).decibels() >= wind)
  )
}

test "every brood in the captions is as strong as the wind, all the way out of earshot" (
  number: CountyNumber,
  species: Species,
  seed: u16,
) {
  set_time_limit(5m)
  county = Atlas(number).without_reserves
  var rng = random.new(seed)
  brood = county.brood(species)
  year = brood.rhythm.years()[rng.below(8)]
  singing = brood.chorus(county.land, year)
  span = closest_span * (widest_span / closest_span).pow(rng.float().powi(2))
  var ear = ear_at(middle_of(singing[rng.below(singing.size)]), span, rng.below(2) == 0)
  heading = rng.float() * 6.3
  var trail = List<Ear>()
  while hear(county, ear, year).any(chorus => chorus.species == species) {
    trail.push(ear)
    ear.at = ear.at.toward(heading, ear.reach / 8.0)
  }

  for step in [rng.below(trail.size), max(trail.size - 3, 0), trail.size - 1] {
    expect drowned_out(county, trail[step], year, rng.float() * 3600.0) == []
  }
}

// All six sing in 1950. The Pharaoh has columns 0 to 9, and the other five share 10 to 19.
fn crowded_county() -> County {
  County(
    List.filled(plot_count, Plot {}),
    Species.all.map(species => Brood {
      species,
      rhythm: Rhythm { cycle: :thirteen, anchor: 1950 },
      home: Set.of(if species == :pharaoh { band(0, 10) } else { band(10, 20) }),
    }),
  )
}

test "six broods at once are each as strong as the wind, however unequal they are" {
  set_time_limit(2m)
  (county, span) = (crowded_county(), each(closest_span, 6.0, 13.0, widest_span))
  var ear = ear_at(Point { x: 10.0, y: 5.0 }, span, each(false, true))
  ear.at.x += ear.reach * each(-0.95, 0.0, 0.95)
  expect hear(county, ear, 1950).size == 6
  expect drowned_out(county, ear, 1950, 0.0) == []
}

// In the crowded county, she comes from the south to the middle of a brood's ten columns.
fn parts_on_the_way_in(species: Species, span: F64, depth: F64) -> List<Part> {
  var ear = ear_at(Point { x: if species == :pharaoh { 5.0 } else { 15.0 }, y: 10.0 }, span, false)
  ear.at.y -= depth * ear.reach
  parts_heard(crowded_county(), ear, 1950)
}

test "every species swells as she walks into its chorus" {
  (species, span) = (each(Species.all), each(13.0, 26.0))
  strengths = [-0.95, -0.4, 0.0, 1.0].map(
    depth => tape_of(species, parts_on_the_way_in(species, span, depth)).decibels()
  )
  expect strengths == strengths.sorted() and strengths[3] > strengths[0] + 9.0
}

test "every species swells close up too, where it's mostly single insects" {
  species = each(Species.all)
  county = sample_county()
  brood = county.brood(species)
  year = brood.rhythm.years()[0]
  x = middle_of(brood.home.keys()[5]).x
  edge = parts_heard(county, ear_at(Point { x, y: 10.9 }, closest_span, false), year)
  inside = parts_heard(county, ear_at(Point { x, y: 5.0 }, closest_span, false), year)
  expect tape_of(species, inside).decibels() > tape_of(species, edge).decibels() + 3.0
  solos = inside.filter(part => part.source is :insect(_, 0..))
  expect tape_of(species, solos).decibels() > tape_of(species, inside).decibels() - 0.5
}

// The wind is at its strongest in the ten seconds from here.
const worst_gust = 262.0

test "a playback is one insect in the middle, at least 15 dB over the wind even in a gust" {
  species = each(Species.all)
  parts = parts_in_county_1(16.5, 30.5, 26.0, 1964, playback: species)
  expect parts.map(part => part.source) == [:wind(0), :wind(1), :playback(Playback { species })]
  expect playback_over_wind(parts, worst_gust) >= 15.0
  call = ten_seconds_of(playbacks(parts))
  expect call.left == call.right

  // The mixer rounds off the call's peaks, and that mustn't squash the wind.
  mixed = ten_seconds_of(playbacks(parts) + parts[..2])
  added = List.filled_by(call.left.size, i => mixed.left[i] - call.left[i])
  expect (20.0 * (volume(added) / volume(tape_of(none, parts).left)).log10()).is_near(0.0, 0.2)
}

test "a playback turns each brood down by 10 dB, near or far, and leaves the wind as it is" {
  span = each(4.0, 26.0)
  before = parts_in_county_1(24.5, 27.5, span, 1936)
  during = parts_in_county_1(24.5, 27.5, span, 1936, playback: :grinder)
  expect during.size == before.size + 1 and during[..2] == before[..2]
  for i in 2..before.size {
    expect during[i].source == before[i].source and during[i].pan == before[i].pan
    expect (20.0 * (during[i].level / before[i].level).log10()).is_near(-10.0, 0.001)
  }
}

test "a playback turns a faint brood down only as far as keeps it as strong as the wind" {
  for x in [24.5, 26.5, 28.5, 30.5, 31.5] {
    before = decibels_over_wind(:pharaoh, parts_in_county_1(x, 30.5, 26.0, 1962), worst_gust)
    parts = parts_in_county_1(x, 30.5, 26.0, 1962, playback: :pharaoh)
    during = decibels_over_wind(:pharaoh, parts, worst_gust)
    expect 0.0 <= during <= before and during.is_near(max(before - 10.0, 2.0), 0.5)
  }
}

// These sums were taken from the page as it was before it could play a call.
test "with no playback, the woods and the wind sound as they always have" {
  (x, y, span, year, left, right) = each(
    (16.5, 30.5, 26.0, 1962, 3146.356, 3222.891),
    (16.5, 30.5, 26.0, 1964, 288.743, 292.070),
    (31.5, 30.5, 26.0, 1962, 726.702, 334.880),
    (24.5, 27.5, 4.0, 1936, 2925.912, 3150.204),
  )
  var mixer = mixer_playing(parts_in_county_1(x, y, span, year))
  recorded = tape(edit mixer, 2)
  expect recorded.left.sum(sample => sample.abs()).is_near(left, 0.001)
  expect recorded.right.sum(sample => sample.abs()).is_near(right, 0.001)
}
