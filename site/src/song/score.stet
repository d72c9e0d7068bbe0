// Turns what's within earshot into parts for the mixer.
import ../rules/county { County }
import ../rules/hearing { Chorus, Ear, hear, is_in_earshot }
import ../rules/insects { Insect, insects_near }
import ../rules/land { Spot }
import ../rules/species { Species }
import ../rules/years { Year }
import ./voice { Part, Playback, Source, is_call_of }

// A crowd alone is only a band of noise, so a few distant calls are mixed in to give it its tune.
const choir_size = 5
const most_soloists = 8

// The wind is always there, so that a silent year isn't taken for a fault.
const wind_parts: List<Part> = [
  Part { source: :wind(0), level: 0.03, pan: -0.7 },
  Part { source: :wind(1), level: 0.03, pan: 0.7 },
]

const wind_power = wind_parts.sum(part => part.power())

// In ten seconds the wind can be half as strong again as its mean, and a call weaker than its own.
const least_power = 2.5 * wind_power

// This is 19 dB over the wind's mean, which leaves 15 in a gust and with its peaks rounded off.
const playback_power = 80.0 * wind_power

// `volume` is from 0 to 1. `playback` is the call that's being played from the notebook.
pub fn score(
  choruses: [Chorus],
  insects: [Insect],
  ear: Ear,
  volume: F64,
  playback: Playback? = none,
) -> List<Part> {
  claim every part in result { comes_from(part.source, choruses, playback) }
  claim result.count(part => part.source is :playback(_)) == if playback is none { 0 } else { 1 }
  claim every chorus in choruses { result.any(part => part.source == :crowd(chorus.species, 0)) }

  soloists = insects[..min(insects.size, most_soloists)]
  var parts = wind_parts
  for done, chorus in choruses {
    invariant every part in parts { comes_from(part.source, choruses, none) }
    invariant every earlier in choruses[..done] {
      parts.any(part => part.source == :crowd(earlier.species, 0))
    }

    solos = soloists.filter(it => it.species == chorus.species).map(it => solo(it, ear))
    brood = over_the_wind(roar(chorus, 1.0 - 0.93 * ear.closeness) + solos)
    parts.append(if playback is none { brood } else { turned_down(brood) })
  }

  if playback is some(call) { parts.push(from_the_notebook(call)) }
  scaled(parts, volume)
}

// Raises one brood's parts together, so that it keeps its side and its blend of roar and insects.
// The power is added, and isn't a lower limit, so even the faintest chorus swells as she walks in.
fn over_the_wind(parts: [Part]) -> List<Part> {
  scaled(parts, (1.0 + least_power / parts.sum(part => part.power())).sqrt())
}

// Turns one brood down by 10 dB. It's still in the captions, so it stops short of the wind.
fn turned_down(parts: [Part]) -> List<Part> {
  scaled(parts, max(0.1, least_power / parts.sum(part => part.power())).sqrt())
}

fn from_the_notebook(call: Playback) -> Part {
  part = Part { source: :playback(call), level: 1.0 }
  Part { ..part, level: (playback_power / part.power()).sqrt() }
}

fn scaled(parts: [Part], gain: F64) -> List<Part> {
  parts.map(part => Part { ..part, level: part.level * gain })
}

spec fn comes_from(source: Source, choruses: [Chorus], playback: Playback?) -> Bool {
  match source {
    :wind(_) => true
    :crowd(species, _) | :insect(species, _) => choruses.any(it => it.species == species)
    :playback(call) => playback == call
  }
}

// No call is played for a brood that's underground, unless it's from the notebook. Just the broods
// in earshot have one.
pub proof fn just_the_singers_are_played(
  county: County,
  ear: Ear,
  year: Year,
  volume: F64,
  playback: Playback?,
  species: Species,
) {
  spec parts =
    score(hear(county, ear, year), insects_near(county, ear, year), ear, volume, playback: playback)
  spec is_played = parts.any(part => is_call_of(part.source, species))
  claim if is_played {
    any spot: Spot { county.sings(species, spot, year) }
  }

  claim is_played == is_in_earshot(county, species, ear, year)
}

fn roar(chorus: Chorus, share: F64) -> List<Part> {
  claim every part in result { is_call_of(part.source, chorus.species) }
  claim result.size > 0 and result[0].source == :crowd(chorus.species, 0)

  level = chorus.loudness().pow(0.65) * share
  (east, _) = chorus.lean()
  crowd = List.filled_by(2, side => Part {
    source: :crowd(chorus.species, side),
    level: 0.14 * level,
    pan: spread(east, F64(side)),
  })

  // The choir's numbers are below 0, so that they aren't those of any insect on the map. The one in
  // the middle leads, so that the call can be recognized from afar.
  choir = List.filled_by(choir_size, seat => Part {
    source: :insect(chorus.species, -1 - seat),
    level: if seat == choir_size / 2 { 0.34 * level } else { 0.16 * level },
    pan: spread(east, F64(seat) / F64(choir_size - 1)),
  })

  crowd + choir
}

// A chorus that's all around is wide, and it narrows as it moves to one side. `seat` is from 0 on
// its left to 1 on its right.
fn spread(east: F64, seat: F64) -> F64 {
  middle = (east * 1.3).clamp(-0.9, 0.9)
  middle + (seat * 2.0 - 1.0) * (0.9 - middle.abs())
}

fn solo(insect: Insect, ear: Ear) -> Part {
  Part {
    source: :insect(insect.species, insect.number),
    level: 0.7 * ear.closeness * insect.nearness(ear).powi(2),
    pan: ((insect.at.x - ear.at.x) / ear.reach * 1.5).clamp(-0.9, 0.9),
  }
}
