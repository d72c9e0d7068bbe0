// The takes that the listener records, for letters and petitions alike. Stet reserves the word
// `take`, so a value of that type is named `taken`.
import ./county { County }
import ./duet { Pair }
import ./land { Spot }
import ./letters { judge_duet }
import ./notebook { LetterTake, Notebook, PetitionTake }
import ./petition { Petition }
import ./species { Species }
import ./years { Year }

// What a take is made for.
pub type Request = letter(Pair) | petition(Petition)

// A take is only where and when she recorded. It's always judged afresh, so it follows the land as
// that changes, and a notebook can't hold a success that didn't happen.
pub data Take { spot: Spot, year: Year }

pub type Outcome =
  | success
  // A letter's misses, by which of its broods sang.
  | only(Species)
  | neither
  // A petition's misses.
  | wrong_plot
  | wrong_year
  | woods_too_young

// Her takes for this request, oldest first.
pub fn Request.takes(self, notebook: Notebook) -> List<Take> {
  claim every spot: Spot {
    every year: Year {
      result.has(Take { spot, year }) == match self {
        :letter(pair) => notebook.letter_takes.has(LetterTake { pair, spot, year })
        :petition(petition) =>
          notebook.petition_takes.has(PetitionTake { species: petition.species, spot, year })
      }
    }
  }

  match self {
    :letter(pair) => notebook.letter_takes
      .filter(it => it.pair == pair)
      .map(it => Take { spot: it.spot, year: it.year })
    :petition(petition) => notebook.petition_takes
      .filter(it => it.species == petition.species)
      .map(it => Take { spot: it.spot, year: it.year })
  }
}

pub fn Request.judge(self, taken: Take, county: County) -> Outcome {
  // The page judges every take here, so all that's claimed of each kind's judge has to hold here.
  claim if self is :petition(petition) { result == petition.judge(taken, county) }
  claim if self is :letter(pair) { result == judge_duet(pair, taken, county) }

  // Nothing answers a letter but its duet.
  claim if self is :letter(pair) {
    (result == :success)
      == (county.sings(pair.first, taken.spot, taken.year)
        and county.sings(pair.second, taken.spot, taken.year))
  }

  match self {
    :letter(pair) => judge_duet(pair, taken, county)
    :petition(petition) => petition.judge(taken, county)
  }
}

// Her first take that answers this request.
pub fn Request.success(self, county: County, notebook: Notebook) -> Take? {
  claim if result is some(taken) {
    @takes(notebook).has(taken) and @judge(taken, county) == :success
  }

  claim if result is none {
    every taken in @takes(notebook) { @judge(taken, county) != :success }
  }

  @takes(notebook).first_where(taken => @judge(taken, county) == :success)
}

// `number` counts a request's takes from 1.
pub data Report { number: Int, year: Year, outcome: Outcome }

// The take that she's told about, which is her first success, or else her latest miss.
pub fn Request.report(self, county: County, notebook: Notebook) -> Report? {
  // Whichever take it is, she's given that take's own year and result.
  spec made = @takes(notebook)
  claim (result is none) == made.is_empty()
  claim if result is some(report) {
    1 <= report.number <= made.size
      and report.year == made[report.number - 1].year
      and report.outcome == @judge(made[report.number - 1], county)
  }

  // The page shows a request as answered by this, so no miss may hide a success.
  claim (result?.outcome == :success) == (@success(county, notebook) is not none)

  takes = @takes(notebook)
  index = takes.find_where(taken => @judge(taken, county) == :success) else takes.size - 1
  reported = try takes.get(index)
  Report { number: index + 1, year: reported.year, outcome: @judge(reported, county) }
}
