// Petitions, which ask for a brood where it would be silent, and whether a take grants one.
import ./county { County }
import ./land { Spot }
import ./notebook { Notebook, PetitionTake }
import ./reserve { Reserve, land_with, years_to_regrow }
import ./species { Species }
import ./takes { Outcome, Request, Take }
import ./years { Year }

// She's only told the decade, in which the brood is due just once.
pub data Petition { species: Species, spot: Spot, year: Year }

pub fn Petition.decade(self) -> Int { @year / 10 * 10 }

// A petition arrives once she knows its brood's cycle.
pub fn arrived_petitions(petitions: [Petition], notebook: Notebook) -> List<Petition> {
  claim every petition: Petition {
    result.has(petition) == (petitions.has(petition) and notebook.knows_cycle(petition.species))
  }

  petitions.filter(petition => notebook.knows_cycle(petition.species))
}

pub fn Petition.judge(self, taken: Take, county: County) -> Outcome {
  // Every take meets one of these four, so none gets a letter's answer.
  spec is_as_asked = taken.spot == @spot and taken.year == @year
  spec has_brood = county.sings(@species, taken.spot, taken.year)
  claim (result == :wrong_plot) == (taken.spot != @spot)
  claim (result == :wrong_year) == (taken.spot == @spot and taken.year != @year)
  claim (result == :success) == (is_as_asked and has_brood)
  claim (result == :woods_too_young) == (is_as_asked and not has_brood)

  if taken.spot != @spot { return :wrong_plot }
  if taken.year != @year { return :wrong_year }
  if county.sings(@species, @spot, @year) { :success } else { :woods_too_young }
}

pub fn Petition.is_granted(self, county: County, notebook: Notebook) -> Bool {
  claim result
    == (notebook.petition_takes.has(PetitionTake { species: @species, spot: @spot, year: @year })
      and county.sings(@species, @spot, @year))

  Request.petition(self).success(county, notebook) is not none
}

// The last year in which a reserve on its plot would grant it. `county` has no reserves.
pub fn Petition.deadline(self, county: County) -> Year? {
  require county.brood(@species).rhythm.is_due(@year) and county.brood(@species).home.has(@spot)
  require not county.sings(@species, @spot, @year)
  claim every founded: Year {
    county.brood(@species)
        .sings(land_with([Reserve { spot: @spot, year: founded }], county.land), @spot, @year)
      == (result is some(last) and founded <= last)
  }

  clearing = try county.land[@spot].clearing
  last_emergence = @year - county.brood(@species).rhythm.cycle.years
  match clearing.cause {
    :farm | :logging => Year.of(max(clearing.from - 1, last_emergence - years_to_regrow))
    :town => Year.of(clearing.from - 1)
    :river | :reservoir | :fire => none
  }
}
