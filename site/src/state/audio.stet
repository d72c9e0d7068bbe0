// The browser's audio, behind a port so that a test can see what the page asks it to play.
import browser
import sound
import ../song/mixer { Mixer }
import ../song/voice { Part }

pub port Audio {
  // This can be asked before any click. It's false where there's no audio thread, as without https.
  is_supported() -> Bool

  // A browser allows this only after a click or a key press. It's false if there's no sound here.
  open() -> Bool

  // The mixer loads once it's open. It needs the audio thread, which a page without https lacks.
  wait_for_mixer() within forever -> loaded | missing

  // A phone suspends the audio for a call, and leaves it to the page to start it again.
  resume() within forever -> resumed | refused

  // This is false until it has been resumed, and whenever the browser is withholding it.
  is_running() -> Bool

  // These go on sounding until the next call.
  play(parts: [Part])
}

var context: AudioContext? = none
var wanted: List<Part> = []

// This is none until the mixer has loaded, or failed to.
var has_mixer: Bool? = none

pub data BrowserAudio {}

pub BrowserAudio is Audio {
  fn is_supported(self) -> Bool {
    window.supports("AudioContext") and window.supports("AudioWorklet")
  }

  fn open(self) -> Bool { open_context() }

  fn wait_for_mixer(self) -> Audio.wait_for_mixer { await mixer_once_loaded() }

  fn resume(self) -> Audio.resume { await resume_context() }

  fn is_running(self) -> Bool { is_context_running() }

  fn play(self, parts: [Part]) { want(parts) }
}

fn open_context() -> Bool {
  if @context is none and window.supports("AudioContext") { @context = AudioContext() }
  @context is not none
}

fn mixer_once_loaded() -> Audio.wait_for_mixer {
  await until @has_mixer is not none
  if @has_mixer == true { :loaded } else { :missing }
}

fn resume_context() -> Audio.resume {
  opened = @context else return :refused
  await opened.resume() catch _ { return :refused }
  :resumed
}

fn is_context_running() -> Bool { @context is some(opened) and opened.state == :running }

fn want(parts: [Part]) { @wanted = parts }

task mix {
  run while @context is not none

  opened = @context else return
  rate = opened.sample_rate
  var (node, mixer) = await sound.keep(opened, () => Mixer(rate), Mixer.fill, channels: 2) else {
    @has_mixer = false
    return
  }

  @has_mixer = true
  node.connect(opened.destination)
  loop {
    (playing, now) = (@wanted, window.performance.now() / 1000.0)

    // Suspended voices can't fade out, and would be heard again when the sound came back.
    if playing.is_empty() and not is_context_running() {
      await mixer.run((edit it) => it = Mixer(rate))
    }

    await mixer.run((edit it) => it.play(playing, now))
    await until @wanted != playing
  }
}
