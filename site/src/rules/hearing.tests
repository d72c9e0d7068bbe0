import random
import ../invent/atlas { Atlas }
import ./captions { describe_chorus }
import ./land { Plot, every_spot, plot_count }
import ./years { Rhythm }
import ./samples { sample_county }

fn heard_at(x: F64, y: F64, year: Year) -> List<Text> {
  hear(sample_county(), Ear { at: Point { x, y }, reach: 4.0 }, year)
    .map(chorus => "{chorus.species.title}: {describe_chorus(chorus)}")
}

test heard_at {
  5.0, 5.0, 1953   => ["Pharaoh: loud, all around"]
  5.0, 5.0, 1954   => []
  10.1, 5.0, 1953  => ["Pharaoh: clear, to the west"]
  12.5, 5.0, 1953  => ["Pharaoh: faint, to the west"]
  14.5, 5.0, 1953  => []
  5.0, 12.0, 1953  => ["Pharaoh: faint, to the north"]
  48.0, 12.0, 1953 => ["Kettle: faint, to the north-east"]
  11.5, 5.0, 1970  => ["Pharaoh: faint, to the west", "Tambourine: loud, all around"]
}

test "a brood that sings underfoot is heard at any zoom" (zoom: u8) {
  ear = ear_under(Camera { middle: Point { x: 9.9, y: 9.9 }, span: 3.0 + F64(zoom) / 4.0 })
  expect hear(sample_county(), ear, 1953).map(chorus => chorus.species) == [:pharaoh]
}

// The Kettle sings on 13 plots here, all of which lie between the points where she listens.
test "a small patch at the edge of a wide ring is heard" {
  ear = ear_under(Camera { middle: Point { x: 27.266, y: 31.821 }, span: 68.0 })
  expect hear(Atlas(42).without_reserves, ear, 1971).map(chorus => chorus.species) == [:kettle]
}

// How far a plot's nearest edge or corner is outside the ring. It's below 0 for one that's inside.
fn gap_outside(ear: Ear, spot: Spot) -> F64 {
  east = (F64(spot % 64) + 0.5 - ear.at.x).abs() - 0.5
  south = (F64(spot / 64) + 0.5 - ear.at.y).abs() - 0.5
  max(east, 0.0).hypot(max(south, 0.0)) - ear.reach
}

// Only the Kettle has a home, which is the one plot whose middle is at (30.5, 20.5).
fn lone_singer() -> County {
  County(
    List.filled(plot_count, Plot {}),
    Species.all.map(species => Brood {
      species,
      rhythm: Rhythm { cycle: :thirteen, anchor: 1950 },
      home: if species == :kettle { Set.of([20 * 64 + 30]) } else { Set() },
    }),
  )
}

test "one plot is heard from wherever the ring touches it, on its own side, and from nowhere else" {
  (county, span) = (lone_singer(), each(3.0, 9.0, 26.0, 68.0))
  for step in 0..100 * 100 {
    middle = Point { x: 15.01 + F64(step % 100) * 0.31, y: 5.02 + F64(step / 100) * 0.31 }
    ear = ear_under(Camera { middle, span })
    heard = hear(county, ear, 1950)
    expect heard.size == if gap_outside(ear, 20 * 64 + 30) < 0.0 { 1 } else { 0 }
    distance = middle.distance_to(Point { x: 30.5, y: 20.5 })
    if distance > 2.0 and heard.first() is some(chorus) {
      (east, south) = chorus.lean()
      expect (east * (30.5 - middle.x) + south * (20.5 - middle.y)) / distance > 0.9
    }
  }
}

test "in a real county, she hears just the broods that a look at every plot finds in the ring" {
  set_time_limit(2m)
  number = each(1, 42, 99)
  county = Atlas(number).without_reserves
  var rng = random.new(number), times_heard = 0
  for _ in 0..1500 {
    middle = Point { x: rng.float() * 64.0, y: rng.float() * 44.0 }
    ear = ear_under(Camera { middle, span: 3.0 + rng.float() * 65.0 })
    year = Year(rng.between(1900, 2040))
    inside = every_spot().filter(spot => gap_outside(ear, spot) < 0.0)
    singers = Species.all.filter(species => inside.any(spot => county.sings(species, spot, year)))
    expect hear(county, ear, year).map(chorus => chorus.species) == singers
    times_heard += singers.size
  }

  expect times_heard > 100
}
