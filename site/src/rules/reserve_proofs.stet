// The harm that a reserve must never do, whichever others there are.
part of reserve

import ./brood { Brood }

pub proof fn a_reserve_keeps_to_its_square_and_years(
  others: [Reserve],
  all: [Reserve],
  added: Reserve,
  land: Land,
  spot: Spot,
  year: Int,
) {
  require every reserve: Reserve {
    all.has(reserve) == (others.has(reserve) or reserve == added)
  }

  spec before = land_with(others, land)[spot]
  spec after = land_with(all, land)[spot]
  claim if not added.covers(spot) { after == before }
  claim if year < added.year { after.is_wooded(year) == before.is_wooded(year) }
}

pub proof fn more_reserves_never_silence_a_brood(
  fewer: [Reserve],
  more: [Reserve],
  brood: Brood,
  land: Land,
  spot: Spot,
  year: Year,
) {
  require every reserve in fewer { more.has(reserve) }
  require brood.sings(land, spot, year) or brood.sings(land_with(fewer, land), spot, year)
  claim brood.sings(land_with(more, land), spot, year)
}
