// One source of sound, made a sample at a time.
import math { tau }
import ../rules/species { Species }
import ./calls { Note, Timbre, insect_note, note_at, timbre_of }

// A crowd is thousands of insects, too far off to tell apart. The numbers tell one from another.
pub type Source = wind(Int) | crowd(Species, Int) | insect(Species, Int) | playback(Playback)

// The one insect that the notebook plays, which is nowhere in the woods. Each that she asks for has
// its own number, and so its own voice, even if the last one is still fading out.
pub data Playback { species: Species, number: Int = 0 }

// A source, how loud it is, and where it is from -1 on the left to 1 on the right.
pub data Part { source: Source, level: F64, pan: F64 = 0.0 }

// A chorus takes about this long to swell or to die away.
const swell_seconds = 0.22

// A playback is quicker, so that one is gone as the next begins, but not so quick that it clicks.
const playback_fade_seconds = 0.03

pub type Voice {
  pub part: Part,
  noise: u32,
  age: F64 = 0.0,
  level: F64 = 0.0,
  left: F64 = 0.0,
  right: F64 = 0.0,
  phase: F64 = 0.0,
  buzz_phase: F64 = 0.0,
  hiss: F64 = 0.0,
  band: F64 = 0.0,
}

pub fn Voice.new(part: Part, seed: u32) -> Voice {
  claim identical(result.part, part)

  Voice { part, noise: seed }
}

pub fn Voice.has_died_away(self) -> Bool { @part.level == 0.0 and @level < 0.001 }

// This is for the brood in the woods, which a playback isn't.
pub spec fn is_call_of(source: Source, species: Species) -> Bool {
  match source {
    :wind(_) | :playback(_) => false
    :crowd(singer, _) | :insect(singer, _) => singer == species
  }
}

fn Source.sound_at(self, seconds: F64) -> (Timbre, Note) {
  match self {
    :insect(species, number) => (timbre_of(species), insect_note(species, number, seconds))
    :playback(Playback { species, .. }) => {
      timbre = timbre_of(species)
      (timbre, note_at(species, seconds.floor_mod(timbre.period)))
    }
    :crowd(species, number) => {
      surge = (seconds * 1.1 + F64(Int(species)) + F64(number) * 0.8).sin()
      (
        Timbre { ..timbre_of(species), rasp: 1.0, buzz: 0.0 },
        Note { loudness: 0.75 + 0.25 * surge },
      )
    }
    :wind(number) => {
      gust = (seconds * 0.37 + F64(number)).sin() * (seconds * 0.23).sin()
      timbre = Timbre { pitch: 260.0, period: 1.0, rasp: 1.0, width: 300.0, buzz: 0.0 }
      (timbre, Note { bend: 1.0 + 0.4 * gust, loudness: 0.65 + 0.35 * gust })
    }
  }
}

// Some calls are mostly silence, so at the same level one can have a tenth of another's power.
const call_powers = Species.all.map(species => mean_power(:insect(species, 0)))
const crowd_powers = Species.all.map(species => mean_power(:crowd(species, 0)))
const wind_power = mean_power(:wind(0))

// The mean square of its samples in the long run, with both channels added. The pan doesn't matter.
pub fn Part.power(self) -> F64 {
  @level * @level * match @source {
    :insect(species, _) | :playback(Playback { species, .. }) => call_powers[Int(species)]
    :crowd(species, _) => crowd_powers[Int(species)]
    :wind(_) => wind_power
  }
}

// This is for a level of 1, over ten minutes. Its factors are the mean squares of those in
// `add_to`.
fn mean_power(source: Source) -> F64 {
  powers = List.filled_by(2000, step => {
    (timbre, note) = source.sound_at(F64(step) * 0.314)
    tone = 0.5 * ((1.0 - timbre.rasp).powi(2) + 0.75 * timbre.rasp.powi(2))
    pulse = if timbre.buzz > 0.0 { 0.463 } else { 1.0 }
    note.loudness.powi(2) * tone * pulse
  })

  powers.sum() / F64(powers.size)
}

// Adds this voice to a block of a few milliseconds, whose samples are left and right in turn.
pub fn Voice.add_to(edit self, edit block: [F32], seconds: F64, rate: F64) {
  frames = block.size / 2

  // A playback keeps its own time, so that it starts from the beginning of its call.
  (clock, fade_seconds) = if @part.source is :playback(_) {
    (@age, playback_fade_seconds)
  } else {
    (seconds, swell_seconds)
  }

  @age += F64(frames) / rate
  (timbre, note) = @part.source.sound_at(clock)
  @level += (@part.level - @level) * min(F64(frames) / rate / fade_seconds, 1.0)
  gain = @level * note.loudness
  left_step = (gain * ((1.0 - @part.pan) / 2.0).sqrt() - @left) / F64(frames)
  right_step = (gain * ((1.0 + @part.pan) / 2.0).sqrt() - @right) / F64(frames)

  // Noise that's smoothed twice, and then multiplies the tone, is a band of noise round its pitch.
  smoothing = min(tau * timbre.width / rate, 1.0)
  rasp = timbre.rasp * (9.0 / smoothing).sqrt()
  for frame in 0..frames {
    @noise = @noise *% 1_664_525 +% 1_013_904_223
    @hiss += (F64(@noise) / 2_147_483_648.0 - 1.0 - @hiss) * smoothing
    @band += (@hiss - @band) * smoothing
    @phase = next_phase(@phase, timbre.pitch * note.bend / rate)
    @buzz_phase = next_phase(@buzz_phase, timbre.buzz / rate)
    pulse = 1.0 - 0.7 * @buzz_phase
    sample = (@phase * tau).sin() * (1.0 - timbre.rasp + rasp * @band) * pulse
    @left += left_step
    @right += right_step
    block[frame * 2] += F32(sample * @left)
    block[frame * 2 + 1] += F32(sample * @right)
  }
}

fn next_phase(phase: F64, step: F64) -> F64 { phase + step - (phase + step).floor() }
