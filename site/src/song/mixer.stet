// Plays a list of parts, and fades from one list to the next. This runs on the audio thread.
import ./voice { Part, Voice }

// A quick pan passes more insects than can be left to die away, so the oldest are cut short.
const most_voices = 64

pub type Mixer { rate: F64, seconds: F64 = 0.0, voices: List<Voice> = [], next_seed: u32 = 1 }

pub fn Mixer.new(rate: F64) -> Mixer { Mixer { rate } }

// `now` is the page's clock, by which the insects on the map move in time with their calls.
pub fn Mixer.play(edit self, parts: [Part], now: F64) {
  // Whatever it was playing before, and isn't told to play now, is left to die away.
  claim every voice in @voices {
    voice.part.level == 0.0 or parts.any(part => identical(part, voice.part))
  }

  if (now - @seconds).abs() > 0.25 { @seconds = now }
  for edit voice in @voices { voice.part.level = 0.0 }
  for part in parts {
    if @voices.find_where(voice => voice.part.source == part.source) is some(index) {
      @voices[index].part = part
    } else {
      @next_seed = @next_seed *% 747_796_405 +% 12_345
      @voices.push(Voice(part, @next_seed))
    }
  }

  while @voices.size > most_voices {
    // A playback is too loud to cut short without a click.
    oldest = @voices.find_where(
      voice => voice.part.level == 0.0 and voice.part.source is not :playback(_)
    ) else break
    @voices.remove(oldest)
  }
}

// Fills a block, whose samples are left and right in turn.
pub fn Mixer.fill(edit self, edit block: [F32]) {
  block.fill(0.0)
  for edit voice in @voices { voice.add_to(edit block, @seconds, @rate) }
  @voices.retain(voice => not voice.has_died_away())
  @seconds += F64(block.size / 2) / @rate

  // However many sing at once, this rounds off the peaks before they can clip.
  for edit sample in block { sample = F32(F64(sample).tanh()) }
}
