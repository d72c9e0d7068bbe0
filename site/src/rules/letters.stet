// The letters that ask the listener for duets, and whether a take has caught one.
import ./county { County }
import ./duet { Pair, ever_meet }
import ./notebook { Notebook }
import ./takes { Outcome, Take }

// Whether two broods, named in the species' order, share ground and a year.
pub spec fn is_duet(county: County, pair: Pair) -> Bool {
  Int(pair.first) < Int(pair.second)
    and ever_meet(county.brood(pair.first), county.brood(pair.second), county.land)
}

// A letter is known by its pair, and arrives once she knows both of its broods' cycles.
pub fn arrived_letters(county: County, notebook: Notebook) -> List<Pair> {
  // Every two broods that meet bring a letter once she knows both cycles, and no sooner.
  claim every pair: Pair {
    result.has(pair)
      == (is_duet(county, pair)
        and notebook.knows_cycle(pair.first)
        and notebook.knows_cycle(pair.second))
  }

  // No letter comes twice.
  claim every later in 0..result.size {
    every earlier in 0..later { result[earlier] != result[later] }
  }

  county.duets
    .filter(duet => notebook.knows_cycle(duet.first) and notebook.knows_cycle(duet.second))
    .map(duet => duet.pair())
}

pub fn judge_duet(pair: Pair, taken: Take, county: County) -> Outcome {
  spec has_first = county.sings(pair.first, taken.spot, taken.year)
  spec has_second = county.sings(pair.second, taken.spot, taken.year)
  claim (result == :success) == (has_first and has_second)
  claim (result == :neither) == (not has_first and not has_second)
  claim if has_first != has_second {
    result == :only(if has_first { pair.first } else { pair.second })
  }

  Take { spot, year } = taken
  match (county.sings(pair.first, spot, year), county.sings(pair.second, spot, year)) {
    (true, true) => :success
    (true, false) => :only(pair.first)
    (false, true) => :only(pair.second)
    (false, false) => :neither
  }
}
