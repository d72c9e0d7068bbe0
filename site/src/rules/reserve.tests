// The cases are in county 1, where the Pharaoh is due in 1988, 2001, 2014, 2027 and 2040.
import ../invent/atlas { Atlas, CountyNumber }
import ./land { every_spot, spots_in }
import ./samples { plot_at, reserve_at }
import ./species { Species }

fn plot_after(reserves: [Reserve], x: F64, y: F64) -> Plot {
  land_with(reserves, Atlas(1).without_reserves.land)[plot_at(x, y)]
}

// The years from 1988 on in which a brood sings on a plot.
fn songs_after(reserves: [Reserve], species: Species, x: F64, y: F64) -> List<Year> {
  county = Atlas(1).without_reserves
  (brood, land) = (county.brood(species), land_with(reserves, county.land))
  brood.rhythm.years().filter(year => year >= 1988 and brood.sings(land, plot_at(x, y), year))
}

test "a reserve spares its woods, and its fields have trees five years later" {
  reserves = [reserve_at(21.5, 28.5, 1991)]
  expect songs_after([], :pharaoh, 20.5, 28.5) == [1988]
  expect songs_after(reserves, :pharaoh, 20.5, 28.5) == [1988, 2001, 2014, 2027, 2040]
  field = plot_after(reserves, 22.5, 30.5)
  expect not field.is_wooded(1995) and field.is_wooded(1996)
  expect songs_after(reserves, :pharaoh, 22.5, 30.5) == [2014, 2027, 2040]
  expect not plot_after(reserves, 22.5, 31.5).is_wooded(2040)
}

// The woods at (20.5, 28.5) become a farm in 1992.
fn pharaohs_return(founded: Year) -> Year? {
  songs_after([reserve_at(21.5, 28.5, founded)], :pharaoh, 20.5, 28.5).get(1)
}

test pharaohs_return {
  1991 => 2001
  1992 => 2014
  1996 => 2014
  1997 => 2027
  2040 => none
}

test "where reserves overlap, the earliest counts, whichever was founded first" {
  (late, early) = (reserve_at(21.5, 28.5, 1997), reserve_at(22.5, 28.5, 1991))
  reserves = each([late, early], [early, late])
  expect songs_after(reserves, :pharaoh, 20.5, 28.5) == [1988, 2001, 2014, 2027, 2040]
  expect songs_after(reserves, :pharaoh, 19.5, 28.5) == [1988, 2027, 2040]
}

test "streets that are built stay, and those to come are stopped" {
  reserves = [reserve_at(37.5, 30.5, 1969)]
  expect plot_after(reserves, 37.5, 30.5).clearing == Clearing { cause: :town, from: 1969 }
  expect plot_after([], 38.5, 30.5).clearing == Clearing { cause: :town, from: 1991 }
  expect songs_after(reserves, :grinder, 38.5, 30.5).has(2004)
}

test "a reserve doesn't stop the fire, or hold back trees that were coming sooner" {
  expect songs_after([reserve_at(10.5, 28.5, 1990)], :pharaoh, 10.5, 28.5) == [1988, 2027, 2040]
  expect not plot_after([reserve_at(10.5, 28.5, 1990)], 10.5, 28.5).is_wooded(1997)
  stumps = plot_after([reserve_at(51.5, 9.5, 1992)], 51.5, 9.5)
  expect not stumps.is_wooded(1995) and stumps.is_wooded(1996)
}

fn size_and_price(x: F64, y: F64, year: Year) -> (Int, Int) {
  reserve = reserve_at(x, y, year)
  (every_spot().count(spot => reserve.covers(spot)), reserve.price())
}

test size_and_price {
  0.5, 0.5, 1900   => (9, 141)
  40.5, 20.5, 1981 => (25, 60)
  63.5, 20.5, 2040 => (15, 1)
  62.5, 43.5, 1991 => (12, 50)
}

test "a reserve's outline goes round just the plots that it covers" {
  for spot in every_spot() {
    reserve = Reserve { spot, year: 2000 }
    (corner, far_corner) = reserve.corners()
    plots = every_spot().filter(other => reserve.covers(other))
    expect spots_in(corner, far_corner) == plots
    expect (far_corner.x - corner.x) * (far_corner.y - corner.y) == F64(plots.size)
  }
}

// This lives through a plot's years one at a time, and shares no code with the rules.
fn plain_history(plot: Plot, spot: Int, reserves: [Reserve]) -> List<Bool> {
  gap = plot.clearing else return List.filled(141, true)
  is_worked = gap.cause is :farm | :logging
  var has_trees = true, is_reserved = false, planted: Int? = none, history = List<Bool>()
  for year in 1800..=2040 {
    is_stopped = is_reserved and (is_worked or gap.cause == :town)
    if year == gap.from and not is_stopped { has_trees = false }
    if year == gap.until or planted == year - 5 { has_trees = true }
    for reserve in reserves {
      (east, south) = (spot % 64 - reserve.spot % 64, spot / 64 - reserve.spot / 64)
      if is_reserved or reserve.year != year or east * east > 4 or south * south > 4 { continue }
      is_reserved = true
      if is_worked and not has_trees { planted = year }
    }

    if year >= 1900 { history.push(has_trees) }
  }

  history
}

test "every plot of a county that's thick with reserves has the history that a plain model gives" {
  set_time_limit(2m)
  number = CountyNumber(each(1, 19, 51))
  land = Atlas(number).without_reserves.land
  reserves = List.filled_by(150, i => Reserve {
    spot: (i * 613 + number) % plot_count,
    year: 1900 + (i * 37 + number) % 141,
  })

  for spot, plot in land_with(reserves, land) {
    expect List.filled_by(141, i => plot.is_wooded(1900 + i))
      == plain_history(land[spot], spot, reserves)
  }
}
