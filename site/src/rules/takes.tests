import ./changes { apply }
import ./samples { reserve_at, sample_county }

const letter = Request.letter(Pair { first: :pharaoh, second: :tambourine })
const porch = Request.petition(Petition { species: :drover, spot: 24, year: 1975 })

test "she's told of her latest miss until a take succeeds, and then of her first success" {
  county = sample_county().with_reserves([reserve_at(24.5, 0.5, 1957)])
  var notebook = Notebook {}
  for (request, right, miss) in [
    (letter, Take { spot: 9, year: 1970 }, Outcome.neither),
    (porch, Take { spot: 24, year: 1975 }, Outcome.wrong_year),
  ] {
    expect request.report(county, notebook) is none
    (early, late) = (Take { ..right, year: 1900 }, Take { ..right, year: 2040 })
    answered = Report { number: 3, year: right.year, outcome: :success }
    for (taken, report) in [
      (early, Report { number: 1, year: 1900, outcome: miss }),
      (late, Report { number: 2, year: 2040, outcome: miss }),
      (right, answered),
      (late, answered),
      (right, answered),
    ] {
      apply(edit notebook, :record(request, taken), sample_county())
      expect request.report(county, notebook) == report
    }
  }
}
