// What the page asks the audio to play.
import ../song/score { score }
import ./audio { Audio }
import ./listener
import ./playback
import ./sound_switch

pub var volume = 70

live parts = if sound_switch.is_audible {
  score(
    listener.choruses,
    listener.insects,
    listener.ear,
    (F64(@volume) / 100.0).powi(2),
    playback: playback.current,
  )
} else {
  []
}

pub fn set_volume(percent: Int) { @volume = percent }

task play {
  run while sound_switch.state.is_open
  restart on @parts

  Audio.play(@parts)
}
