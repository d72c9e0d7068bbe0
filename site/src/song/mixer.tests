import ../rules/species { Species }
import ./calls { timbre_of }
import ./measures { mixer_playing, power_near, tape, ten_seconds_of, volume }
import ./voice { Playback }

test "each species sounds at its own pitch, alone, in a crowd and from the notebook" {
  species = each(Species.all)
  var mixer = mixer_playing([
    Part {
      source: each(:insect(species, 3), :crowd(species, 0), :playback(Playback { species })),
      level: 0.3,
    },
  ])
  samples = tape(edit mixer, 5).left
  expect Species.all.max_by(other => power_near(samples, timbre_of(other).pitch)) == species
}

test "a part's samples have the power that the score counts on" {
  species = each(Species.all)
  part = Part {
    source: each(
      :insect(species, 7),
      :crowd(species, 1),
      :wind(1),
      :playback(Playback { species }),
    ),
    level: 0.1,
    pan: 0.4,
  }

  var mixer = mixer_playing([part])
  recorded = tape(edit mixer, 100)
  expect ((volume(recorded.left).powi(2) + volume(recorded.right).powi(2)) / part.power()).is_near(
    1.0,
    0.1,
  )
}

test "a chorus swells, and then falls wholly silent" {
  var mixer = mixer_playing([Part { source: :crowd(:kettle, 0), level: 0.3 }])
  rise = tape(edit mixer, 1).left
  expect volume(rise[..400]) < 0.2 * volume(rise[8000..])
  mixer.play([], 1.0)
  expect volume(tape(edit mixer, 2).left[..1600]) > 0.01
  expect tape(edit mixer, 1).left.all(sample => sample == 0.0)
}

test "a part on the left is louder on the left" {
  var mixer = mixer_playing([Part { source: :crowd(:vesper, 0), level: 0.2, pan: -0.8 }])
  recorded = tape(edit mixer, 1)
  expect (volume(recorded.left) / volume(recorded.right)).is_near(3.0, 0.2)
}

test "a rush past hundreds of insects neither piles up voices nor clips" {
  var mixer = Mixer(16_000.0)
  for step in 0..50 {
    mixer.play(
      List.filled_by(10, i => Part { source: :insect(:grinder, step * 10 + i), level: 1.0 }),
      0.0,
    )
  }

  expect mixer.voices.size == 64 and mixer.voices.count(voice => voice.part.level == 1.0) == 10
  expect tape(edit mixer, 1).left.all(sample => sample.abs() <= 1.0)
}

fn playback_of(species: Species) -> Part {
  Part { source: :playback(Playback { species }), level: 0.3 }
}

test "a playback starts from the beginning of its call whatever the time, and calls over and over" {
  recorded = ten_seconds_of([playback_of(:pharaoh)], each(0.0, 3.0, 1234.5)).left

  // The Pharaoh sings for 2.8 seconds in every 3.6, and each piece here is 0.4 seconds.
  heard = recorded.chunks(6400).map(piece => if volume(piece) > 0.01 { "#" } else { "." })
  expect heard.join("") == "#######..#######..#######"
}

// A click is a jump in loudness, so this compares the two milliseconds after a change with the
// call's own loudness.
test "a playback fades in and out without a click, and is gone in a quarter of a second" {
  var mixer = mixer_playing([playback_of(each(Species.all))])
  start = tape(edit mixer, 1).left
  expect volume(start[..32]) < 0.02 * volume(start)

  var unstopped = copy mixer
  going_on = tape(edit unstopped, 1).left
  mixer.play([], 1.0)
  end = tape(edit mixer, 1).left
  expect volume(end[..32]) > 0.9 * volume(going_on[..32])
  expect volume(end[1600..]) < 0.02 * volume(going_on) and end[4000..].all(sample => sample == 0.0)
}

test "a playback that ends during a rush past hundreds of insects still fades out" {
  var mixer = mixer_playing([playback_of(:pharaoh)])
  _ = tape(edit mixer, 1)
  for step in 0..50 {
    mixer.play(
      List.filled_by(10, i => Part { source: :insect(:grinder, step * 10 + i), level: 1.0 }),
      1.0,
    )
  }

  expect mixer.voices.size == 64 and mixer.voices[0].part.source == playback_of(:pharaoh).source
}
