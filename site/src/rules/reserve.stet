// Reserves: what they cost, and what they do to the land.
import json { Json }
import ./land { Clearing, Land, Plot, Point, Spot, columns, middle_of, plot_count, rows }
import ./years { Year, last_year }

part reserve_proofs

// In dollars, for each county.
pub const fund = 200

// A square reaches this many plots to each side of its middle one.
pub const square_reach = 2

pub const years_to_regrow = 5

// The square round a plot, from a year onward.
pub data Reserve { spot: Spot, year: Year }

Reserve is Json

// Those that she keeps in one county. A saved notebook with more is set aside.
pub type Reserves = List<Reserve> where cost_of(it) <= fund

pub fn Reserve.price(self) -> Int {
  claim result == 2041 - @year

  last_year - @year + 1
}

pub fn cost_of(reserves: [Reserve]) -> Int { reserves.sum(it => it.price()) }

pub fn Reserve.covers(self, spot: Spot) -> Bool {
  claim result == (-2 <= spot % 64 - @spot % 64 <= 2 and -2 <= spot / 64 - @spot / 64 <= 2)

  (spot % columns - @spot % columns).abs() <= square_reach
    and (spot / columns - @spot / columns).abs() <= square_reach
}

// The north-west and south-east corners of its square, which stops at the county line.
pub fn Reserve.corners(self) -> (Point, Point) {
  (middle, half) = (middle_of(@spot), F64(square_reach) + 0.5)
  (
    Point { x: max(middle.x - half, 0.0), y: max(middle.y - half, 0.0) },
    Point { x: min(middle.x + half, F64(columns)), y: min(middle.y + half, F64(rows)) },
  )
}

// The year of the earliest reserve that covers a plot.
pub fn reserved_since(reserves: [Reserve], spot: Spot) -> Year? {
  claim (result is none) == not reserves.any(it => it.covers(spot))
  claim if result is some(year) {
    reserves.any(it => it.covers(spot) and it.year == year)
      and every reserve in reserves { not reserve.covers(spot) or year <= reserve.year }
  }

  var earliest: Year? = none
  for reserve in reserves {
    if reserve.covers(spot) { earliest = min(earliest else reserve.year, reserve.year) }
  }

  earliest
}

// A plot's history, if it's in a reserve from the year `since`.
pub fn protected(plot: Plot, since: Year) -> Plot {
  claim every year: Int {
    result.is_wooded(year) == has_trees_in_reserve(plot, since, year)
  }

  clearing = plot.clearing else return plot
  match clearing.cause {
    :farm | :logging | :town if since < clearing.from => Plot {}
    :farm | :logging => Plot {
      clearing: Clearing { ..clearing, until: min(clearing.until, since + years_to_regrow) },
    }
    else => plot
  }
}

// A reserve keeps the trees that there would have been, and adds just these.
spec fn has_trees_in_reserve(plot: Plot, since: Year, year: Int) -> Bool {
  cause = plot.clearing?.cause
  is_worked = cause == :farm or cause == :logging
  is_spared = plot.is_wooded(since) and (is_worked or cause == :town) and year >= since
  has_regrown = not plot.is_wooded(since) and is_worked and year >= since + 5
  plot.is_wooded(year) or is_spared or has_regrown
}

pub fn plot_with(reserves: [Reserve], land: Land, spot: Spot) -> Plot {
  // An earlier reserve does all that a later one would.
  claim every year: Int {
    result.is_wooded(year)
      == (land[spot].is_wooded(year)
        or reserves.any(it => it.covers(spot) and has_trees_in_reserve(land[spot], it.year, year)))
  }

  protected(land[spot], reserved_since(reserves, spot) else return land[spot])
}

pub fn land_with(reserves: [Reserve], land: Land) -> Land {
  claim every spot: Spot { result[spot] == plot_with(reserves, land, spot) }

  List.filled_by(plot_count, spot => plot_with(reserves, land, spot))
}
