import ../invent/atlas { Atlas }
import ./changes { Change, apply }
import ./samples { plot_at, reserve_at, sample_county }

// The Drover is due in 1962, 1975 and 1988, and this plot of its home is farmed from 1950.
const porch = Petition { species: :drover, spot: 24, year: 1975 }

fn outcome_of(spot: Spot, year: Year, founded: Year) -> Outcome {
  county = sample_county().with_reserves([Reserve { spot: 24, year: founded }])
  porch.judge(Take { spot, year }, county)
}

test outcome_of {
  24, 1975, 1957 => :success
  24, 1975, 1958 => :woods_too_young
  24, 1988, 1957 => :wrong_year
  24, 1974, 1958 => :wrong_year
  23, 1975, 1957 => :wrong_plot
  23, 1974, 1958 => :wrong_plot
}

test "a petition arrives with its brood's cycle" {
  var notebook = Notebook {}
  notebook.entry(:drover).heard = [1962, 1975]
  expect arrived_petitions([porch], notebook) == []
  notebook.entry(:drover).guess = :thirteen
  expect arrived_petitions([porch, Petition { ..porch, species: :vesper }], notebook) == [porch]
}

test "a take grants its own petition for as long as she keeps the reserve, and isn't lost" {
  (county, reserve) = (sample_county(), reserve_at(26.5, 2.5, 1957))
  var notebook = Notebook {}, granted = List<Bool>()
  for change in [
    :found(reserve),
    :record(:petition(Petition { ..porch, species: :vesper }), Take { spot: 24, year: 1975 }),
    :record(:petition(porch), Take { spot: 24, year: 1975 }),
    :record(:petition(porch), Take { spot: 25, year: 1975 }),
    :give_up(reserve),
    Change.found(reserve),
  ] {
    apply(edit notebook, change, county)
    granted.push(porch.is_granted(county.with_reserves(notebook.reserves), notebook))
  }

  expect granted == [false, false, true, true, false, true]
}

// These are the plots of county 1 that reserve.tests describes.
fn deadline_for(species: Species, x: F64, y: F64, year: Year) -> Year? {
  Petition { species, spot: plot_at(x, y), year }.deadline(Atlas(1).without_reserves)
}

test deadline_for {
  :pharaoh, 20.5, 28.5, 2001 => 1991
  :pharaoh, 20.5, 28.5, 2014 => 1996
  :pharaoh, 22.5, 30.5, 1923 => 1905
  :pharaoh, 22.5, 30.5, 1910 => none
  :pharaoh, 10.5, 28.5, 2001 => none
  :grinder, 37.5, 30.5, 2021 => 1968
}
