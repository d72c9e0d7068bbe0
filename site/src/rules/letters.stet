// The letters that ask the listener for duets, and her attempts to record them.
import json { Json }
import ./county { County }
import ./duet { Pair, Take, ever_meet, record }
import ./land { Spot }
import ./notebook { Notebook }
import ./years { Year }

pub data Recording { pair: Pair, spot: Spot, year: Year }

Recording is Json

// Whether two broods, named in the species' order, share ground and a year.
pub spec fn is_duet(county: County, pair: Pair) -> Bool {
  Int(pair.first) < Int(pair.second)
    and ever_meet(county.brood(pair.first), county.brood(pair.second), county.land)
}

// A letter is known by its pair, and arrives once she knows both of its broods' cycles.
pub fn arrived_letters(county: County, notebook: Notebook) -> List<Pair> {
  claim every pair in result {
    pair.first != pair.second and any year: Year {
      any spot: Spot {
        county.sings(pair.first, spot, year) and county.sings(pair.second, spot, year)
      }
    }
  }

  claim every duet in county.duets {
    result.has(duet.pair())
      == (notebook.knows_cycle(duet.first) and notebook.knows_cycle(duet.second))
  }

  // Every two broods that meet bring a letter once she knows both cycles, and no sooner.
  claim every pair: Pair {
    result.has(pair)
      == (is_duet(county, pair)
        and notebook.knows_cycle(pair.first)
        and notebook.knows_cycle(pair.second))
  }

  claim every later in 0..result.size {
    every earlier in 0..later { result[earlier] != result[later] }
  }

  prove every duet in county.duets {
    county.sings(duet.first, duet.spot, duet.year)
      and county.sings(duet.second, duet.spot, duet.year)
  }

  county.duets
    .filter(duet => notebook.knows_cycle(duet.first) and notebook.knows_cycle(duet.second))
    .map(duet => duet.pair())
}

pub fn Recording.take_in(self, county: County) -> Take {
  claim (result == :both)
    == (county.sings(@pair.first, @spot, @year) and county.sings(@pair.second, @spot, @year))

  record(county.brood(@pair.first), county.brood(@pair.second), county.land, @spot, @year)
}

// Her first recording that has both broods on it. The notebook keeps only where and when she
// recorded, so it can't hold a success that didn't happen.
pub fn success(county: County, notebook: Notebook, pair: Pair) -> Recording? {
  claim if result is some(found) {
    notebook.recordings.has(found)
      and found.pair == pair
      and county.sings(pair.first, found.spot, found.year)
      and county.sings(pair.second, found.spot, found.year)
  }

  claim if result is none {
    every tried in notebook.recordings { tried.pair != pair or tried.take_in(county) != :both }
  }

  notebook.recordings.first_where(tried => tried.pair == pair and tried.take_in(county) == :both)
}
