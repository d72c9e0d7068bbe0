// Ways for a test to listen to the mixer.
import math { tau }
import ../rules/species { Species }
import ./mixer { Mixer }
import ./voice { Part }

const rate = 16_000

pub data Tape { left: List<F64> = [], right: List<F64> = [] }

pub fn mixer_playing(parts: [Part]) -> Mixer {
  var mixer = Mixer(F64(rate))
  mixer.play(parts, 0.0)
  mixer
}

pub fn tape(edit mixer: Mixer, seconds: Int) -> Tape { tape_for(edit mixer, 1s * seconds) }

// The time is rounded down to whole blocks, of five milliseconds.
pub fn tape_for(edit mixer: Mixer, time: Duration) -> Tape {
  var recorded = Tape {}, block = List.filled(160, F32(0.0))
  for _ in 0..time.ms() * rate / 80_000 {
    mixer.fill(edit block)
    for frame in block.chunks(2) {
      recorded.left.push(F64(frame[0]))
      recorded.right.push(F64(frame[1]))
    }
  }

  recorded
}

pub fn Tape.mono(self) -> List<F64> { List.filled_by(@left.size, i => @left[i] + @right[i]) }

pub fn volume(samples: [F64]) -> F64 { (samples.sum(x => x * x) / F64(samples.size)).sqrt() }

// This is none for the wind, and for a call from the notebook.
pub fn singer_of(part: Part) -> Species? {
  match part.source {
    :crowd(singer, _) | :insect(singer, _) => singer
    :wind(_) | :playback(_) => none
  }
}

// One brood's own sound, or the wind's, for ten seconds from a time on the page's clock.
pub fn tape_of(singer: Species?, parts: [Part], start: F64 = 0.0) -> Tape {
  woods = parts.filter(part => part.source is not :playback(_))
  ten_seconds_of(woods.filter(part => singer_of(part) == singer), start)
}

pub fn ten_seconds_of(parts: [Part], start: F64 = 0.0) -> Tape {
  var mixer = Mixer(F64(rate))
  mixer.play(parts, start)
  tape(edit mixer, 10)
}

// Its strength over both channels.
pub fn Tape.decibels(self) -> F64 { 20.0 * volume(@left + @right).log10() }

pub fn decibels_over_wind(species: Species, parts: [Part], start: F64 = 0.0) -> F64 {
  tape_of(species, parts, start).decibels() - tape_of(none, parts, start).decibels()
}

pub fn playbacks(parts: [Part]) -> List<Part> { parts.filter(part => part.source is :playback(_)) }

pub fn playback_over_wind(parts: [Part], start: F64 = 0.0) -> F64 {
  ten_seconds_of(playbacks(parts), start).decibels() - tape_of(none, parts, start).decibels()
}

// How much of the sound is within a tenth of a pitch, since a rasping call has no one frequency.
pub fn power_near(samples: [F64], pitch: F64) -> F64 {
  reach = (pitch / 1000.0).to_int() else never
  List.filled_by(reach * 2 + 1, i => power_at(samples, pitch + 100.0 * F64(i - reach))).sum()
}

// This hears about 50 hertz either side of the pitch.
fn power_at(samples: [F64], pitch: F64) -> F64 {
  var power = 0.0
  for slice in samples.chunks(160) {
    var real = 0.0, imaginary = 0.0
    for i, sample in slice {
      angle = tau * pitch * F64(i) / F64(rate)
      real += sample * angle.cos()
      imaginary += sample * angle.sin()
    }

    power += real * real + imaginary * imaginary
  }

  power
}
