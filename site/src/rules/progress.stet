// What the listener might do next, and what she's told when there's nothing left.
import ./brood { Brood }
import ./county { County }
import ./duet { Pair }
import ./letters { arrived_letters, is_duet }
import ./notebook { Notebook }
import ./species { Species }
import ./takes { Request }
import ./years { last_year }

pub type Step =
  | work_out(Species)
  | sketch(Species)
  | record(Pair)
  | follow_rumor(Species)
  | finished

// She's led to finish with the broods that she has met before she looks for another.
pub fn next_step(county: County, notebook: Notebook) -> Step {
  // It's complete exactly when nothing is left, going by the broods and not by the list of duets.
  spec knows_every_brood = every species: Species {
    notebook.knows_cycle(species) and notebook.entry(species).is_charted
  }

  spec has_every_duet = every pair: Pair {
    if is_duet(county, pair) { Request.letter(pair).success(county, notebook) is not none }
  }

  claim (result == :finished) == (knows_every_brood and has_every_duet)

  // She's never sent to record a pair that no letter asks for, or that she has already.
  claim if result is :record(pair) {
    arrived_letters(county, notebook).has(pair)
      and Request.letter(pair).success(county, notebook) is none
  }

  for species in Species.all {
    if notebook.has_heard(species) and not notebook.knows_cycle(species) {
      return :work_out(species)
    }
  }

  for duet in county.duets {
    is_asked_for = notebook.knows_cycle(duet.first) and notebook.knows_cycle(duet.second)
    if is_asked_for and Request.letter(duet.pair()).success(county, notebook) is none {
      return :record(duet.pair())
    }
  }

  for species in Species.all {
    if notebook.has_heard(species) and not notebook.entry(species).is_charted {
      return :sketch(species)
    }
  }

  for species in Species.all {
    if not notebook.has_heard(species) { return :follow_rumor(species) }
  }

  // These steps only shorten the proof.
  prove every species in Species.all {
    notebook.knows_cycle(species) and notebook.entry(species).is_charted
  }

  prove every duet in county.duets {
    Request.letter(duet.pair()).success(county, notebook) is not none
  }

  :finished
}

// Two broods that share ground and have no duet, and the next year after the dial's when both are
// due.
pub data NearMiss { pair: Pair, year: Int }

// The one that comes soonest.
pub fn nearest_miss(county: County) -> NearMiss? {
  var misses = List<NearMiss>()
  for i, a in county.broods {
    for b in county.broods[i + 1..] {
      pair = Pair { first: a.species, second: b.species }
      if county.duets.any(duet => duet.pair() == pair) { continue }
      if not Set.of(a.territory(county.land)).has_any(Set.of(b.territory(county.land))) { continue }
      if next_shared_year(a, b) is some(year) { misses.push(NearMiss { pair, year }) }
    }
  }

  misses.min_by(miss => miss.year)
}

fn next_shared_year(a: Brood, b: Brood) -> Int? {
  for year in last_year + 1..=last_year + 13 * 17 {
    if [a.rhythm, b.rhythm].all(it => (year - it.anchor) % it.cycle.years == 0) { return year }
  }

  none
}
