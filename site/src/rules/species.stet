// The six invented cicadas. Each county has one brood of each, and deals their cycles afresh.
import json { Json }

pub table Species | title: Str   | sounds_like: Str {
  pharaoh         | "Pharaoh"    | "A long, level note that droops at the end"
  tambourine      | "Tambourine" | "Quick, bright shakes, high in the trees"
  drover          | "Drover"     | "Two low, throaty calls, the second lower"
  vesper          | "Vesper"     | "A ringing trill that slows and fades"
  grinder         | "Grinder"    | "A rasp that swings like a blade on a wheel"
  kettle          | "Kettle"     | "A whistle that climbs until it boils over"
}

Species is Json
