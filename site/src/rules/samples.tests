// A county that's small enough to work out by hand, for the rules' tests.
import ./brood { Brood }
import ./county { County }
import ./land { Clearing, Plot, Point, Spot, plot_count, spot_at, spots_in }
import ./reserve { Reserve }
import ./species { Species }
import ./years { Cycle, Rhythm, Year }

// The plots of the top ten rows, from one column up to another.
pub fn band(left: Int, right: Int) -> List<Spot> {
  spots_in(Point { x: F64(left), y: 0.0 }, Point { x: F64(right), y: 10.0 })
}

pub fn plot_at(x: F64, y: F64) -> Spot { spot_at(Point { x, y }) else never }

pub fn reserve_at(x: F64, y: F64, year: Year) -> Reserve { Reserve { spot: plot_at(x, y), year } }

fn brood(species: Species, cycle: Cycle, anchor: Year, left: Int, right: Int) -> Brood {
  Brood { species, rhythm: Rhythm { cycle, anchor }, home: Set.of(band(left, right)) }
}

// Each brood overlaps its neighbors in this list by two columns. Columns 24 and 25 are farmed from
// 1950.
pub fn sample_county() -> County {
  var land = List.filled(plot_count, Plot {})
  for spot in band(24, 26) { land[spot].clearing = Clearing { cause: :farm, from: 1950 } }
  County(land, [
    brood(:pharaoh, :seventeen, 1970, 0, 10),
    brood(:tambourine, :thirteen, 1970, 8, 18),  // It meets the Pharaoh in 1970.
    brood(:drover, :thirteen, 1975, 16, 26),  // It's always five years behind the Tambourine.
    brood(:vesper, :seventeen, 1975, 24, 34),  // It meets the Drover's year, but on farmland.
    brood(:grinder, :thirteen, 2030, 32, 42),  // It would meet the Vesper in 2043.
    brood(:kettle, :seventeen, 1970, 50, 60),  // It shares a year with many, and ground with none.
  ])
}
