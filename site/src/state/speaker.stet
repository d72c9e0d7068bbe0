// Connects the mixer to the browser's audio.
import browser
import sound
import ../song/mixer { Mixer }
import ../song/score { score }
import ./listener

pub type Status = off | on | unavailable

pub var status = Status.off
pub var volume = 70

// A browser allows sound only after a click or a key press, so this is made when it's switched on.
var audio: AudioContext? = none
var is_page_visible = true

live parts = if @status == :on and @is_page_visible {
  score(listener.choruses, listener.insects, listener.ear, (F64(@volume) / 100.0).powi(2))
} else {
  []
}

pub fn switch_on() {
  if @audio is none and window.supports("AudioContext") { @audio = AudioContext() }
  @status = if @audio is none { :unavailable } else { :on }
  wake()
}

pub fn toggle() {
  match @status {
    :on => @status = :off
    :off => switch_on()
    :unavailable => return
  }
}

pub fn set_volume(percent: Int) { @volume = percent }

// A phone suspends the audio for a call, and leaves it to the page to start it again.
action wake() {
  restart if running

  context = @audio else return
  await context.resume() catch _ { @status = :unavailable }
}

task play {
  run while @audio is not none

  context = @audio else return
  rate = context.sample_rate
  var (node, mixer) = await sound.keep(context, () => Mixer(rate), Mixer.fill, channels: 2) else {
    @status = :unavailable
    return
  }

  node.connect(context.destination)
  loop {
    (playing, now) = (@parts, window.performance.now() / 1000.0)
    await mixer.run((edit it) => it.play(playing, now))
    await until @parts != playing
  }
}

task hush_while_hidden {
  loop {
    await Window.wait_for(["visibilitychange"])
    @is_page_visible = Window.is_visible()
    if @is_page_visible { wake() }
  }
}
