// The switch and the slider for the sound.
import icons { Icon }
import ../state/sound_switch
import ../state/speaker

pub view Volume() {
  <div class="volume">
    if sound_switch.state.status == :unavailable {
      <small>"No sound in this browser. Follow the ring instead."</small>
    } else {
      is_on = sound_switch.is_on
      <button
        class="ghost icon"
        aria-label="Sound"
        aria-pressed={is_on}
        on.click={sound_switch.toggle()}
      >
        <Icon name={if is_on { icons.volume_2 } else { icons.volume_x }}/>
      </button>
      <input
        class="wide-only"
        type="range"
        aria-label="Volume"
        min="0"
        max="100"
        disabled={not is_on}
        value={speaker.volume}
        on.input={speaker.set_volume(value)}
      />
    }
  </div>
}
