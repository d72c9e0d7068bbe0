// A saved notebook holds only years and plots, so it's true only while its county stays the same.
// If this fails, don't just replace pinned.txt: a change to how counties are invented also needs a
// new storage key for the notebooks.
import codec
import sha256 { sha256 }
import ../rules/brood { Brood }
import ../rules/land { Plot }
import ./atlas { Atlas, CountyNumber, last_county }

const pinned: Str = embed "pinned.txt"

test "every county has the land, homes, cycles and rumors that saved notebooks were written in" {
  set_time_limit(5m)
  lines = pinned.lines()
  expect lines.size == last_county
  for number in 1..=last_county { expect summary_of(number) == lines[number - 1] }
}

fn summary_of(number: CountyNumber) -> Text {
  atlas = Atlas(number)
  broods = atlas.without_reserves.broods
  land = digest(atlas.without_reserves.land.map(history_of))
  homes = digest(broods.map(home_of))
  rumors = digest(atlas.rumors.map(it => "{it.wood.name} {it.wood.at.x} {it.wood.at.y} {it.year}"))
  cycles = broods.map(brood => "{brood.rhythm.anchor}+{brood.rhythm.cycle.years}").join(" ")
  "{number.zero_pad(2)}: land {land}, homes {homes}, rumors {rumors}, cycles {cycles}"
}

fn history_of(plot: Plot) -> Text {
  clearing = plot.clearing else return "woods"
  "{clearing.cause.name} {clearing.from} {clearing.until}"
}

fn home_of(brood: Brood) -> Text {
  "{brood.species.name} {brood.home.keys().sorted().map(spot => "{spot}").join(" ")}"
}

fn digest(lines: [Text]) -> Text { codec.hex(sha256(lines.join("\n"))[..4]) }

const pinned_petitions: Str = embed "pinned_petitions.txt"

test "every county has the petitions that saved takes and reserves were made for" {
  set_time_limit(5m)
  lines = pinned_petitions.lines()
  expect lines.size == last_county
  for number in 1..=last_county { expect petitions_of(number) == lines[number - 1] }
}

fn petitions_of(number: CountyNumber) -> Text {
  asked = Atlas(number).petitions.map(it => "{it.species.name} at {it.spot} in {it.year}")
  "{number.zero_pad(2)}: {asked.join(", ")}"
}
