// Every way in which a notebook can change. The page says what the listener did, and what she
// learns from it is worked out here, from the newest notebook, which her tab may not have seen yet.
import ./county { County }
import ./entry { Entry, more_years_keep_it_confirmed }
import ./hearing { Ear, hear, is_in_earshot }
import ./land { Spot }
import ./notebook { LetterTake, Notebook, PetitionTake }
import ./reserve { Reserve, land_with }
import ./sketch { grade, is_good_sketch }
import ./species { Species }
import ./takes { Request, Take }
import ./years { Cycle, Year }

pub type Change =
  | listen(Ear, Year)
  | guess(Species, Cycle)
  | shade(Species, List<Spot>)
  | erase(Species, List<Spot>)
  | hand_in(Species)
  | record(Request, Take)
  | found(Reserve)
  | give_up(Reserve)

// Each year in it is one in which that brood sang, if only in a reserve that's since been given up.
// Each chart comes with a sketch that passes.
pub spec fn is_truthful(notebook: Notebook, county: County) -> Bool {
  every species: Species { is_true_entry(notebook.entry(species), species, county) }
}

spec fn is_true_entry(entry: Entry, species: Species, county: County) -> Bool {
  every year in entry.heard { sang_in(county, species, year) }
    and (not entry.is_charted or has_good_sketch(entry, species, county))
}

spec fn sang_in(county: County, species: Species, year: Year) -> Bool {
  any reserves: List<Reserve> {
    any spot: Spot {
      county.brood(species).sings(land_with(reserves, county.land), spot, year)
    }
  }
}

spec fn has_good_sketch(entry: Entry, species: Species, county: County) -> Bool {
  is_good_sketch(Set.of(entry.sketch), county.brood(species), county.land)
}

spec fn is_shaded_after(entry: Entry, species: Species, spot: Spot, change: Change) -> Bool {
  if entry.is_charted { return entry.sketch.has(spot) }
  match change {
    :shade(subject, spots) if subject == species and spots.has(spot) => true
    :erase(subject, spots) if subject == species and spots.has(spot) => false
    else => entry.sketch.has(spot)
  }
}

// `county` is as it would be with no reserves.
pub fn apply(edit notebook: Notebook, change: Change, county: County) {
  claim if is_truthful(old notebook, county) { is_truthful(notebook, county) }

  // A year is noted exactly when she listens in it with the brood in earshot, and is never lost.
  claim every species: Species {
    every year: Year {
      notebook.entry(species).heard.has(year)
        == ((old notebook).entry(species).heard.has(year)
          or (change is :listen(ear, then)
            and then == year
            and is_in_earshot(county.with_reserves(old notebook.reserves), species, ear, year)))
    }
  }

  // A brood is charted exactly when she hands in a good sketch of it, and then stays charted.
  claim every species: Species {
    notebook.entry(species).is_charted
      == ((old notebook).entry(species).is_charted
        or (change == :hand_in(species)
          and has_good_sketch((old notebook).entry(species), species, county)))
  }

  // Only the plots that she shades or erases change, and none does once the brood is charted.
  claim every species: Species {
    every spot: Spot {
      notebook.entry(species).sketch.has(spot)
        == is_shaded_after((old notebook).entry(species), species, spot, change)
    }
  }

  // Her latest guess stands, until the cycle is confirmed.
  claim every species: Species {
    notebook.entry(species).guess
      == if change is :guess(guessed, cycle)
          and guessed == species
          and not (old notebook).knows_cycle(species) {
            some(cycle)
          } else {
            (old notebook).entry(species).guess
          }
  }

  // A cycle that's confirmed stays confirmed.
  claim every species: Species {
    if is_truthful(old notebook, county) and (old notebook).knows_cycle(species) {
      notebook.knows_cycle(species)
    }
  }

  claim notebook.letter_takes
    == if change is :record(:letter(pair), Take { spot, year }) {
      old notebook.letter_takes + [LetterTake { pair, spot, year }]
    } else {
      old notebook.letter_takes
    }

  claim notebook.petition_takes
    == if change is :record(:petition(petition), Take { spot, year }) {
      old notebook.petition_takes + [PetitionTake { species: petition.species, spot, year }]
    } else {
      old notebook.petition_takes
    }

  // A reserve is founded exactly when it's new and she can pay, and stays until she gives it up.
  claim notebook.reserves == match change {
    :found(added)
      if not (old notebook.reserves).has(added) and added.price() <= (old notebook).money_left() =>
        old notebook.reserves + [added]
    :give_up(dropped) => (old notebook.reserves).filter(it => it != dropped)
    else => old notebook.reserves
  }

  match change {
    :listen(ear, year) => listen(edit notebook, county, ear, year)
    :guess(species, cycle) => {
      if not notebook.knows_cycle(species) { notebook.entry(species).guess = cycle }
    }
    :shade(species, spots) => {
      edit entry = notebook.entry(species)
      if not entry.is_charted { entry.sketch = Set.of(entry.sketch + spots).keys() }
    }
    :erase(species, spots) => {
      edit entry = notebook.entry(species)
      if not entry.is_charted { entry.sketch.retain(spot => not spots.has(spot)) }
    }
    :hand_in(species) => {
      edit entry = notebook.entry(species)
      if grade(Set.of(entry.sketch), county.brood(species), county.land).passes() {
        entry.is_charted = true
      }
    }
    :record(:letter(pair), Take { spot, year }) =>
      notebook.letter_takes.push(LetterTake { pair, spot, year })
    :record(:petition(petition), Take { spot, year }) =>
      notebook.petition_takes.push(PetitionTake { species: petition.species, spot, year })
    :found(reserve) => {
      if not notebook.reserves.has(reserve) and reserve.price() <= notebook.money_left() {
        notebook.reserves.push(reserve)
      }
    }
    :give_up(reserve) => notebook.reserves.retain(it => it != reserve)
  }

  prove every species: Species {
    if is_truthful(old notebook, county) and (old notebook).knows_cycle(species) {
      notebook.knows_cycle(species)
    }
  } by {
    if is_truthful(old notebook, county) and (old notebook).knows_cycle(species) {
      more_years_keep_it_confirmed(
        (old notebook).entry(species),
        notebook.entry(species),
        county.brood(species).rhythm,
      )
    }
  }
}

fn listen(edit notebook: Notebook, county: County, ear: Ear, year: Year) {
  claim identical(notebook, Notebook { ..old notebook, entries: notebook.entries })
  claim every species: Species {
    is_noted(
      (old notebook).entry(species),
      notebook.entry(species),
      year,
      is_in_earshot(county.with_reserves(old notebook.reserves), species, ear, year),
    )
  }

  claim if is_truthful(old notebook, county) { is_truthful(notebook, county) }

  choruses = hear(county.with_reserves(notebook.reserves), ear, year)
  for done, chorus in choruses {
    invariant every species: Species {
      is_noted(
        (old notebook).entry(species),
        notebook.entry(species),
        year,
        choruses[..done].any(it => it.species == species),
      )
    }

    notebook.entry(chorus.species).note(year)
  }
}

spec fn is_noted(before: Entry, after: Entry, year: Year, is_heard: Bool) -> Bool {
  identical(after, Entry { ..before, heard: after.heard }) and every other: Year {
    after.heard.has(other) == (before.heard.has(other) or (is_heard and other == year))
  }
}

pub proof fn a_new_notebook_is_truthful(county: County) { claim is_truthful(Notebook {}, county) }

// So the page never tells her that a wrong cycle is confirmed.
pub proof fn a_known_cycle_is_the_broods(notebook: Notebook, county: County, species: Species) {
  require is_truthful(notebook, county) and notebook.knows_cycle(species)
  claim notebook.entry(species).guess == county.brood(species).rhythm.cycle
}
