// The call that she plays from a brood's entry in the notebook.
import ../rules/species { Species }
import ../song/voice { Playback }
import ./journal
import ./sound_switch

const playback_time = 10s

var asked_for: Playback? = none
var calls_asked_for = 0

// The call that's playing. Her notes on its brood can be lost meanwhile, through another tab.
pub live current: Playback? = if sound_switch.is_on
    and @asked_for is some(call)
    and journal.notebook.has_heard(call.species) {
  call
} else {
  none
}

pub fn start(species: Species) {
  sound_switch.switch_on_if_silent()
  @calls_asked_for += 1
  @asked_for = Playback { species, number: @calls_asked_for }
}

pub fn stop() { @asked_for = none }

// A call that's cut off is forgotten at once, so that it doesn't come back with the sound.
task end_playback {
  restart on @asked_for, @current

  if @current is not none { await sleep(playback_time) }
  stop()
}
