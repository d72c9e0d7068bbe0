// The duets that the listener is asked for, and her attempts to record them.
import json { Json }
import ./county { County }
import ./duet { Pair, Take, record }
import ./land { Spot }
import ./notebook { Notebook }
import ./years { Year }

pub data Recording { pair: Pair, spot: Spot, year: Year }

Recording is Json

// A duet is asked for once she knows both of its broods' cycles.
pub fn requests(county: County, notebook: Notebook) -> List<Pair> {
  claim every pair in result {
    pair.first != pair.second and any year: Year {
      any spot: Spot {
        county.sings(pair.first, spot, year) and county.sings(pair.second, spot, year)
      }
    }
  }

  claim every duet in county.duets {
    result.has(duet.pair())
      == (notebook.knows_cycle(duet.first) and notebook.knows_cycle(duet.second))
  }

  county.duets
    .filter(duet => notebook.knows_cycle(duet.first) and notebook.knows_cycle(duet.second))
    .map(duet => duet.pair())
}

pub fn Recording.take_in(self, county: County) -> Take {
  claim (result == :both)
    == (county.sings(@pair.first, @spot, @year) and county.sings(@pair.second, @spot, @year))

  record(county.brood(@pair.first), county.brood(@pair.second), county.land, @spot, @year)
}

// Her first recording that has both broods on it. The notebook keeps only where and when she
// recorded, so it can't hold a success that didn't happen.
pub fn success(county: County, notebook: Notebook, pair: Pair) -> Recording? {
  claim if result is some(found) {
    notebook.recordings.has(found)
      and county.sings(pair.first, found.spot, found.year)
      and county.sings(pair.second, found.spot, found.year)
  }

  claim if result is none {
    every tried in notebook.recordings { tried.pair != pair or tried.take_in(county) != :both }
  }

  notebook.recordings.first_where(tried => tried.pair == pair and tried.take_in(county) == :both)
}
