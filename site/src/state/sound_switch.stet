// The sound switch. This notes what she and the browser do, and `Sound.note` says what follows.
import ../rules/sound { Sound }
import ./audio { Audio }

// A browser can take a moment to start the sound, and may suspend it just before it hides the tab.
const silence_allowed = 1200ms

pub var state = Sound(Audio.is_supported())
var is_page_visible = true

pub live is_on = @state.status == :on
pub live is_audible = @is_on and @is_page_visible

pub fn switch_on() {
  if not Audio.open() { return @state.note(:failed) }
  @state.note(:switched_on)
  resume()
}

pub fn toggle() {
  match @state.status {
    :on => @state.note(:switched_off)
    :off | :waiting => switch_on()
    :unavailable => return
  }
}

// The switch may still be on, over audio that the browser has only just withheld.
pub fn switch_on_if_silent() {
  if @state.is_possible() and not (@is_on and Audio.is_running()) { switch_on() }
}

action resume() {
  restart if running

  @state.note(:resuming)
  answer = await Audio.resume()
  @state.note(if answer is :resumed { :resumed } else { :refused })
}

// The switch doesn't stay on over silence. Each time that she asks again, the browser gets longer.
task notice_silence {
  run while @is_audible
  restart on @state.is_resuming

  loop {
    while Audio.is_running() { await sleep(200ms) }
    await sleep(silence_allowed)
    if not Audio.is_running() { break }
  }

  @state.note(:fell_silent)
}

task notice_missing_mixer {
  run while @state.is_open

  if await Audio.wait_for_mixer() is :missing { @state.note(:failed) }
}

task follow_visibility {
  loop {
    await Window.wait_for(["visibilitychange"])
    @is_page_visible = Window.is_visible()
    if @is_page_visible and @state.is_open { resume() }
  }
}
