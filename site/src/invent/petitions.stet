// Chooses a county's three petitions, so that the fund only just stretches to all of them.
import random { Rng }
import ../rules/county { County }
import ../rules/land { columns }
import ../rules/petition { Petition }
import ../rules/reserve { Reserve, cost_of, square_reach }
import ../rules/years { last_year }

// In dollars, for the cheapest reserves that grant all three.
const least_cost = 190
const most_cost = 195

// A petition, with the last reserve on its plot that grants it.
data Puzzle { petition: Petition, answer: Reserve }

// One is met by saving woods, one by growing them back, and the third by whatever fits. The tests
// try every county that can be visited.
pub fn choose(county: County, edit rng: Rng) -> List<Petition> {
  all = puzzles_in(county)
  standing = all.filter(it => it.is_wooded(county))
  cleared = all.filter(it => not it.is_wooded(county))
  loop {
    first = rng.choice(standing) else panic("each county loses some woods")
    second = rng.choice(cleared) else panic("each county has some fields")
    if not are_apart(first.petition, second.petition) { continue }
    third = rng.choice(all.filter(it => completes(first, second, it))) else continue
    return [first, second, third].map(it => it.petition).sorted_by(it => Int(it.species))
  }
}

// None is for the dial's last year, which is the only one of its decade.
fn puzzles_in(county: County) -> List<Puzzle> {
  var puzzles = List<Puzzle>()
  for brood in county.broods {
    due = brood.rhythm.years().filter(year => year < last_year)
    for spot in brood.home {
      if county.land[spot].clearing is none { continue }
      for year in due {
        if brood.sings(county.land, spot, year) { continue }
        petition = Petition { species: brood.species, spot, year }
        deadline = petition.deadline(county) else continue
        puzzles.push(Puzzle { petition, answer: Reserve { spot, year: deadline } })
      }
    }
  }

  puzzles
}

fn Puzzle.is_wooded(self, county: County) -> Bool {
  county.land[@answer.spot].is_wooded(@answer.year)
}

fn completes(first: Puzzle, second: Puzzle, third: Puzzle) -> Bool {
  least_cost <= cost_of([first.answer, second.answer, third.answer]) <= most_cost
    and are_apart(first.petition, third.petition)
    and are_apart(second.petition, third.petition)
}

// They're for different broods, and no reserve covers both.
fn are_apart(a: Petition, b: Petition) -> Bool {
  east = (a.spot % columns - b.spot % columns).abs()
  south = (a.spot / columns - b.spot / columns).abs()
  a.species != b.species and max(east, south) > 2 * square_reach
}
