// What the page asks the audio to play, and when.
import ../rules/species { Species }
import ../song/score { score }
import ./audio { Audio }
import ./journal
import ./listener

const playback_time = 10s

pub type Status = off | on | unavailable

pub var status = Status.off
pub var volume = 70

var is_supported = Audio.is_supported()
var is_open = false
var has_started = false
var is_page_visible = true

// The status only tells of this once she has tried to switch the sound on.
pub live can_make_sound = @is_supported and @status != :unavailable

// The brood whose call she has asked the notebook for.
var asked_for: Species? = none

// The brood whose call is playing. Her notes on it can be lost meanwhile, through another tab.
pub live playback: Species? = if @status == :on
    and @asked_for is some(species)
    and journal.notebook.has_heard(species) {
  species
} else {
  none
}

live parts = if @status == :on and @is_page_visible {
  score(
    listener.choruses,
    listener.insects,
    listener.ear,
    (F64(@volume) / 100.0).powi(2),
    playback: @playback,
  )
} else {
  []
}

pub fn switch_on() {
  @is_open = Audio.open()
  @status = if @is_open { :on } else { :unavailable }
  wake()
}

pub fn toggle() {
  match @status {
    :on => @status = :off
    :off => switch_on()
    :unavailable => return
  }
}

pub fn set_volume(percent: Int) { @volume = percent }

pub fn start_playback(species: Species) {
  if @status == :off { switch_on() }
  @asked_for = species
}

pub fn stop_playback() { @asked_for = none }

// A call that's cut off is forgotten at once, so that it doesn't come back with the sound.
task end_playback {
  restart on @asked_for, @playback

  if @playback is not none { await sleep(playback_time) }
  stop_playback()
}

// Audio that has run before is only being withheld for a while, so she can switch it on again.
action wake() {
  restart if running

  if not @is_open { return }
  if await Audio.resume() is :resumed {
    @has_started = true
  } else if @status == :on {
    @status = if @has_started { :off } else { :unavailable }
  }
}

task give_up {
  run while audio.is_mixer_missing

  @status = :unavailable
}

task play {
  run while @is_open
  restart on @parts

  Audio.play(@parts)
}

task hush_while_hidden {
  loop {
    await Window.wait_for(["visibilitychange"])
    @is_page_visible = Window.is_visible()
    if @is_page_visible { wake() }
  }
}
