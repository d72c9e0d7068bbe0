// The browser's audio, behind a port so that a test can see what the page asks it to play.
import browser
import sound
import ../song/mixer { Mixer }
import ../song/voice { Part }

pub port Audio {
  // This can be asked before any click. It's false where there's no audio thread, as without https.
  is_supported() -> Bool

  // A browser allows this only after a click or a key press. It's false if there's no sound here.
  open() -> Bool

  // A phone suspends the audio for a call, and leaves it to the page to start it again.
  resume() within forever -> resumed | refused

  // This is false until it has been resumed, and whenever the browser is withholding it.
  is_running() -> Bool

  // These go on sounding until the next call.
  play(parts: [Part])
}

// The mixer needs the audio thread, which a page without https doesn't get.
pub var is_mixer_missing = false

var context: AudioContext? = none
var wanted: List<Part> = []

pub data BrowserAudio {}

pub BrowserAudio is Audio {
  fn is_supported(self) -> Bool {
    window.supports("AudioContext") and window.supports("AudioWorklet")
  }

  fn open(self) -> Bool { open_context() }

  fn resume(self) -> Audio.resume { await resume_context() }

  fn is_running(self) -> Bool { is_context_running() }

  fn play(self, parts: [Part]) { want(parts) }
}

fn open_context() -> Bool {
  if @context is none and window.supports("AudioContext") { @context = AudioContext() }
  @context is not none
}

fn resume_context() -> Audio.resume {
  opened = @context else return :refused
  await opened.resume() catch _ { return :refused }
  :resumed
}

fn is_context_running() -> Bool { @context is some(opened) and opened.state == :running }

fn want(parts: [Part]) { @wanted = parts }

task mix {
  run while @context is not none

  opened = @context else return
  rate = opened.sample_rate
  var (node, mixer) = await sound.keep(opened, () => Mixer(rate), Mixer.fill, channels: 2) else {
    @is_mixer_missing = true
    return
  }

  node.connect(opened.destination)
  loop {
    (playing, now) = (@wanted, window.performance.now() / 1000.0)

    // Suspended voices can't fade out, and would be heard again when the sound came back.
    if playing.is_empty() and not is_context_running() {
      await mixer.run((edit it) => it = Mixer(rate))
    }

    await mixer.run((edit it) => it.play(playing, now))
    await until @wanted != playing
  }
}
