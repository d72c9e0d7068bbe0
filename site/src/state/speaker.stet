// What the page asks the audio to play, and when.
import ../rules/species { Species }
import ../song/score { score }
import ../song/voice { Playback }
import ./audio { Audio }
import ./journal
import ./listener

const playback_time = 10s

// A browser can take a moment to start the sound, and may suspend it just before it hides the tab.
const silence_allowed = 1200ms

// While it's `waiting`, she has asked for sound and the browser hasn't answered. The switch is off.
pub type Status = off | waiting | on | unavailable

pub var status = Status.off
pub var volume = 70

var is_supported = Audio.is_supported()
var is_open = false
var has_started = false
var is_page_visible = true

// The status only tells of this once she has tried to switch the sound on.
pub live can_make_sound = @is_supported and @status != :unavailable

// The call that she has asked the notebook for.
var asked_for: Playback? = none
var calls_asked_for = 0

// The call that's playing. Her notes on its brood can be lost meanwhile, through another tab.
pub live playback: Playback? = if @status == :on
    and @asked_for is some(call)
    and journal.notebook.has_heard(call.species) {
  call
} else {
  none
}

live parts = if @status == :on and @is_page_visible {
  score(
    listener.choruses,
    listener.insects,
    listener.ear,
    (F64(@volume) / 100.0).powi(2),
    playback: @playback,
  )
} else {
  []
}

pub fn switch_on() {
  @is_open = Audio.open()
  @status = if @is_open { :on } else { :unavailable }
  wake()
}

pub fn toggle() {
  match @status {
    :on => @status = :off
    :off | :waiting => switch_on()
    :unavailable => return
  }
}

pub fn set_volume(percent: Int) { @volume = percent }

pub fn start_playback(species: Species) {
  if @can_make_sound and not (@status == :on and Audio.is_running()) { switch_on() }
  @calls_asked_for += 1
  @asked_for = Playback { species, number: @calls_asked_for }
}

pub fn stop_playback() { @asked_for = none }

// A call that's cut off is forgotten at once, so that it doesn't come back with the sound.
task end_playback {
  restart on @asked_for, @playback

  if @playback is not none { await sleep(playback_time) }
  stop_playback()
}

// Audio that has run before is only being withheld for a while, so she can switch it on again.
action wake() {
  restart if running

  if not @is_open { return }
  if await Audio.resume() is :resumed {
    @has_started = true
    if @status == :waiting { @status = :on }
  } else if @status is :on | :waiting {
    @status = if @has_started { :off } else { :unavailable }
  }
}

// The switch doesn't stay on over silence. Each time that she asks again, the browser gets longer.
task notice_silence {
  run while @status == :on and @is_page_visible
  restart on wake.running

  loop {
    while Audio.is_running() { await sleep(200ms) }
    await sleep(silence_allowed)
    if not Audio.is_running() { break }
  }

  @status = if wake.running { :waiting } else { :off }
}

task give_up {
  run while audio.is_mixer_missing

  @status = :unavailable
}

task play {
  run while @is_open
  restart on @parts

  Audio.play(@parts)
}

task hush_while_hidden {
  loop {
    await Window.wait_for(["visibilitychange"])
    @is_page_visible = Window.is_visible()
    if @is_page_visible { wake() }
  }
}
