import ./entry { Entry }
import ./notebook { LetterTake }
import ./samples { sample_county }

test "the steps lead from an empty notebook to a finished one" {
  county = sample_county()
  pair = Pair { first: :pharaoh, second: :tambourine }
  var notebook = Notebook {}
  expect next_step(county, notebook) == :follow_rumor(:pharaoh)
  notebook.entry(:vesper).note(1975)
  expect next_step(county, notebook) == :work_out(:vesper)
  for brood in county.broods {
    notebook.entry(brood.species) = Entry { heard: brood.rhythm.years(), guess: brood.rhythm.cycle }
  }

  expect next_step(county, notebook) == :record(pair)
  notebook.letter_takes.push(LetterTake { pair, spot: 9, year: 1970 })
  for species in Species.all {
    expect next_step(county, notebook) == :sketch(species)
    notebook.entry(species).is_charted = true
  }

  expect next_step(county, notebook) == :finished
}

expect nearest_miss(sample_county())
  == NearMiss { pair: Pair { first: :vesper, second: :grinder }, year: 2043 }
