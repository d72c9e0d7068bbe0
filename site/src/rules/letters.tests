import ./entry { Entry }
import ./land { Spot }
import ./notebook { LetterTake }
import ./samples { sample_county }
import ./species { Species }
import ./takes { Request }
import ./years { Year }

const pair = Pair { first: :pharaoh, second: :tambourine }

fn knowing(known: [Species]) -> Notebook {
  var notebook = Notebook {}
  for species in known {
    rhythm = sample_county().brood(species).rhythm
    notebook.entry(species) = Entry { heard: rhythm.years()[..2], guess: rhythm.cycle }
  }

  notebook
}

test "a duet is asked for when both cycles are known, and pairs that never meet aren't" {
  expect arrived_letters(sample_county(), knowing([:pharaoh, :kettle])).is_empty()
  expect arrived_letters(sample_county(), knowing([:pharaoh, :tambourine])) == [pair]
  expect arrived_letters(sample_county(), knowing(Species.all)) == [pair]
}

fn outcome_at(spot: Spot, year: Year) -> Outcome {
  judge_duet(pair, Take { spot, year }, sample_county())
}

test outcome_at {
  9, 1970  => :success
  7, 1970  => :only(:pharaoh)
  10, 1970 => :only(:tambourine)
  9, 1987  => :only(:pharaoh)
  9, 1983  => :only(:tambourine)
  9, 1971  => :neither
  55, 1970 => :neither
}

test "only the right place in the right year is a success" {
  var notebook = Notebook {}
  notebook.letter_takes = [
    LetterTake { pair, spot: 9, year: 1987 },
    LetterTake { pair, spot: 7, year: 1970 },
  ]
  expect Request.letter(pair).success(sample_county(), notebook) is none
  notebook.letter_takes.push(LetterTake { pair, spot: 9, year: 1970 })
  expect Request.letter(pair).success(sample_county(), notebook) == Take { spot: 9, year: 1970 }
}
