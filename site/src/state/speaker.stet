// What the page asks the audio to play, and when.
import ../song/score { score }
import ./audio { Audio }
import ./listener

pub type Status = off | on | unavailable

pub var status = Status.off
pub var volume = 70

var is_open = false
var has_started = false
var is_page_visible = true

live parts = if @status == :on and @is_page_visible {
  score(listener.choruses, listener.insects, listener.ear, (F64(@volume) / 100.0).powi(2))
} else {
  []
}

pub fn switch_on() {
  @is_open = Audio.open()
  @status = if @is_open { :on } else { :unavailable }
  wake()
}

pub fn toggle() {
  match @status {
    :on => @status = :off
    :off => switch_on()
    :unavailable => return
  }
}

pub fn set_volume(percent: Int) { @volume = percent }

// Audio that has run before is only being withheld for a while, so she can switch it on again.
action wake() {
  restart if running

  if not @is_open { return }
  if await Audio.resume() is :resumed {
    @has_started = true
  } else if @status == :on {
    @status = if @has_started { :off } else { :unavailable }
  }
}

task give_up {
  run while audio.is_mixer_missing

  @status = :unavailable
}

task play {
  run while @is_open
  restart on @parts

  Audio.play(@parts)
}

task hush_while_hidden {
  loop {
    await Window.wait_for(["visibilitychange"])
    @is_page_visible = Window.is_visible()
    if @is_page_visible { wake() }
  }
}
