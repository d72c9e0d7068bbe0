// The two rules of the brief, SPEC.md, in its own words. `Brood.sings` and `arrived_letters` each
// claim more, by saying exactly when.
import ./county { County }
import ./duet { Pair }
import ./land { Spot }
import ./letters { arrived_letters }
import ./notebook { Notebook }
import ./species { Species }
import ./years { Year }

// "A brood sings only in years that fit its exact cycle, and only where woodland has stood since
// its last emergence."
pub proof fn a_brood_sings_only_in_its_years_and_woods(
  county: County,
  species: Species,
  spot: Spot,
  year: Year,
) {
  require county.sings(species, spot, year)

  spec rhythm = county.brood(species).rhythm
  spec last_emergence = year - rhythm.cycle.years
  claim (year - rhythm.anchor) % rhythm.cycle.years == 0
  claim every between in last_emergence..=year { county.land[spot].is_wooded(between) }
}

// "A duet is requested only when two broods share both ground and a year within the dial's range."
pub proof fn a_duet_is_requested_only_of_broods_that_meet(
  county: County,
  notebook: Notebook,
  pair: Pair,
) {
  require arrived_letters(county, notebook).has(pair)
  claim pair.first != pair.second and any year: Year {
    any spot: Spot {
      county.sings(pair.first, spot, year) and county.sings(pair.second, spot, year)
    }
  }
}
