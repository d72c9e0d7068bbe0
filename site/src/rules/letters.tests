import ./entry { Entry }
import ./samples { sample_county }
import ./species { Species }

const pair = Pair { first: :pharaoh, second: :tambourine }

fn knowing(known: [Species]) -> Notebook {
  var notebook = Notebook {}
  for species in known {
    rhythm = sample_county().brood(species).rhythm
    notebook.entry(species) = Entry { heard: rhythm.years()[..2], guess: rhythm.cycle }
  }

  notebook
}

test "a duet is asked for when both cycles are known, and pairs that never meet aren't" {
  expect arrived_letters(sample_county(), knowing([:pharaoh, :kettle])).is_empty()
  expect arrived_letters(sample_county(), knowing([:pharaoh, :tambourine])) == [pair]
  expect arrived_letters(sample_county(), knowing(Species.all)) == [pair]
}

test "only the right place in the right year is a success" {
  var notebook = Notebook {}
  notebook.recordings = [
    Recording { pair, spot: 9, year: 1987 },
    Recording { pair, spot: 7, year: 1970 },
  ]
  expect success(sample_county(), notebook, pair) is none
  notebook.recordings.push(Recording { pair, spot: 9, year: 1970 })
  expect success(sample_county(), notebook, pair) == Recording { pair, spot: 9, year: 1970 }
}
