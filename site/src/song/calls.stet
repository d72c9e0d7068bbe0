// Each species' call, as a tone that changes over time. Their pitches are notes of a D major chord,
// so that any two make a duet.
import math { pi, tau }
import ../rules/scatter { scatter }
import ../rules/species { Species }

// - `pitch` is in hertz, and `period` is the seconds from one call to the next.
// - `rasp` is the share of the sound that's noise, in a band `width` hertz either side of the
//   pitch.
// - `buzz` is how many times a second the insect's tymbals buckle.
pub data Timbre { pitch: F64, period: F64, rasp: F64, width: F64, buzz: F64 }

pub table timbre_of(species: Species) -> Timbre {
  :drover     => Timbre { pitch: 587.0, period: 2.4, rasp: 0.15, width: 90.0, buzz: 49.0 }
  :pharaoh    => Timbre { pitch: 1175.0, period: 3.6, rasp: 0.1, width: 60.0, buzz: 147.0 }
  :kettle     => Timbre { pitch: 1760.0, period: 4.2, rasp: 0.2, width: 50.0, buzz: 220.0 }
  :vesper     => Timbre { pitch: 2349.0, period: 4.6, rasp: 0.12, width: 80.0, buzz: 98.0 }
  :grinder    => Timbre { pitch: 2960.0, period: 4.0, rasp: 0.6, width: 240.0, buzz: 73.0 }
  :tambourine => Timbre { pitch: 4699.0, period: 3.0, rasp: 0.9, width: 450.0, buzz: 110.0 }
}

// A moment of a call. `bend` multiplies the species' pitch, and `loudness` is from 0 to 1.
pub data Note { bend: F64 = 1.0, loudness: F64 = 0.0 }

// `t` is the seconds since the call began.
pub fn note_at(species: Species, t: F64) -> Note {
  match species {
    :pharaoh => Note { bend: 1.0 - 0.25 * ramp(t, 2.1, 2.7), loudness: held(t, 0.0, 2.8, 0.3) }
    :tambourine => Note { loudness: held(t, 0.0, 2.2, 0.05) * struck(t * 5.5, 3.5) }
    :drover => Note {
      bend: if t < 0.75 { 0.94 + 0.06 * ramp(t, 0.0, 0.2) } else { 0.75 },
      loudness: held(t, 0.0, 0.6, 0.12) + held(t, 0.8, 1.7, 0.2),
    }
    :vesper => {
      beats = 9.0 * t - 0.7 * t * t
      Note {
        bend: 1.0 - 0.03 * t + 0.04 * struck(beats, 3.0),
        loudness: ramp(t, 0.0, 0.25) * (1.0 - ramp(t, 0.8, 3.9)) * struck(beats, 2.2),
      }
    }
    :grinder => {
      swing = (t * pi * 2.0).sin().abs()
      Note { bend: 0.88 + 0.14 * swing, loudness: held(t, 0.0, 3.5, 0.4) * (0.2 + 0.8 * swing) }
    }
    :kettle => Note {
      bend: 0.67 + 0.33 * ramp(t, 0.0, 2.0) + 0.025 * ramp(t, 2.0, 2.6) * (t * tau * 9.0).sin(),
      loudness: held(t, 0.0, 3.3, 0.1) * (0.25 + 0.75 * ramp(t, 0.0, 2.2)),
    }
  }
}

// One insect's note at a time on the page's clock. Each has its own tuning, tempo and start.
pub fn insect_note(species: Species, insect: Int, seconds: F64) -> Note {
  period = timbre_of(species).period
  tempo = 0.92 + 0.16 * scatter(insect, 60)
  note = note_at(species, (seconds * tempo + period * scatter(insect, 61)).floor_mod(period))
  Note { ..note, bend: note.bend * (0.975 + 0.05 * scatter(insect, 62)) }
}

// This rises smoothly from 0 to 1 between two times.
fn ramp(t: F64, from: F64, to: F64) -> F64 {
  share = ((t - from) / (to - from)).clamp(0.0, 1.0)
  share * share * (3.0 - 2.0 * share)
}

// This is 1 between two times, apart from a fade at each end.
fn held(t: F64, from: F64, to: F64, fade: F64) -> F64 {
  ramp(t, from, from + fade) * (1.0 - ramp(t, to - fade, to))
}

// This jumps to 1 on each beat, and dies away.
fn struck(beats: F64, damping: F64) -> F64 { (-damping * beats.floor_mod(1.0)).exp() }
