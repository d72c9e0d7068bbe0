import ./captions { describe_chorus }
import ./samples { sample_county }

fn heard_at(x: F64, y: F64, year: Year) -> List<Text> {
  hear(sample_county(), Ear { at: Point { x, y }, reach: 4.0 }, year)
    .map(chorus => "{chorus.species.title}: {describe_chorus(chorus)}")
}

test heard_at {
  5.0, 5.0, 1953   => ["Pharaoh: loud, all around"]
  5.0, 5.0, 1954   => []
  10.1, 5.0, 1953  => ["Pharaoh: clear, to the west"]
  12.5, 5.0, 1953  => ["Pharaoh: faint, to the west"]
  14.5, 5.0, 1953  => []
  5.0, 12.0, 1953  => ["Pharaoh: faint, to the north"]
  48.0, 12.0, 1953 => ["Kettle: faint, to the north-east"]
  11.5, 5.0, 1970  => ["Pharaoh: faint, to the west", "Tambourine: loud, all around"]
}

test "a brood that sings underfoot is heard at any zoom" (zoom: u8) {
  ear = ear_under(Camera { middle: Point { x: 9.9, y: 9.9 }, span: 3.0 + F64(zoom) / 4.0 })
  expect hear(sample_county(), ear, 1953).map(chorus => chorus.species) == [:pharaoh]
}
