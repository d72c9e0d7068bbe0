// Petitions, which ask for a brood where it would be silent, and her attempts to grant them.
import json { Json }
import ./county { County }
import ./land { Spot }
import ./notebook { Notebook }
import ./reserve { Reserve, land_with, years_to_regrow }
import ./species { Species }
import ./years { Year }

// She's only told the decade, in which the brood is due just once.
pub data Petition { species: Species, spot: Spot, year: Year }

pub fn Petition.decade(self) -> Int { @year / 10 * 10 }

// A recording for a petition, which is known by its brood.
pub data Attempt { species: Species, spot: Spot, year: Year }

Attempt is Json

pub type Outcome = granted | wrong_plot | wrong_year | woods_too_young

// A petition arrives once she knows its brood's cycle.
pub fn arrived_petitions(petitions: [Petition], notebook: Notebook) -> List<Petition> {
  claim every petition: Petition {
    result.has(petition) == (petitions.has(petition) and notebook.knows_cycle(petition.species))
  }

  petitions.filter(petition => notebook.knows_cycle(petition.species))
}

pub fn Petition.attempts(self, notebook: Notebook) -> List<Attempt> {
  notebook.attempts.filter(attempt => attempt.species == @species)
}

pub fn Petition.judge(self, attempt: Attempt, county: County) -> Outcome {
  claim (result == :wrong_plot) == (attempt.spot != @spot)
  claim (result == :wrong_year) == (attempt.spot == @spot and attempt.year != @year)
  claim (result == :granted)
    == (attempt.spot == @spot
      and attempt.year == @year
      and county.sings(@species, attempt.spot, attempt.year))

  if attempt.spot != @spot { return :wrong_plot }
  if attempt.year != @year { return :wrong_year }
  if county.sings(@species, @spot, @year) { :granted } else { :woods_too_young }
}

// The notebook keeps only where and when she recorded, so this follows the land as it changes.
pub fn Petition.is_granted(self, county: County, notebook: Notebook) -> Bool {
  claim result
    == (notebook.attempts.has(Attempt { species: @species, spot: @spot, year: @year })
      and county.sings(@species, @spot, @year))

  @attempts(notebook).any(attempt => @judge(attempt, county) == :granted)
}

// The last year in which a reserve on its plot would grant it. `county` has no reserves.
pub fn Petition.deadline(self, county: County) -> Year? {
  require county.brood(@species).rhythm.is_due(@year) and county.brood(@species).home.has(@spot)
  require not county.sings(@species, @spot, @year)
  claim every founded: Year {
    county.brood(@species)
        .sings(land_with([Reserve { spot: @spot, year: founded }], county.land), @spot, @year)
      == (result is some(last) and founded <= last)
  }

  clearing = try county.land[@spot].clearing
  last_emergence = @year - county.brood(@species).rhythm.cycle.years
  match clearing.cause {
    :farm | :logging => Year.of(max(clearing.from - 1, last_emergence - years_to_regrow))
    :town => Year.of(clearing.from - 1)
    :river | :reservoir | :fire => none
  }
}
