// An Audio for the page tests, and what the page last told it to play.
import ../rules/species { Species }
import ../song/measures { singer_of }
import ../song/voice { Part }
import ./audio { Audio }

pub shared data FakeAudio { is_suspended: Bool = true }

pub FakeAudio is Audio {
  fn is_supported(self) -> Bool { true }

  fn open(self) -> Bool { true }

  fn wait_for_mixer(self) -> Audio.wait_for_mixer { :loaded }

  fn resume(edit self) -> Audio.resume {
    @is_suspended = false
    :resumed
  }

  fn is_running(self) -> Bool { not @is_suspended }

  fn play(self, _parts: [Part]) {}
}

pub fn playing() -> List<Part> { Audio.play.calls.last()?.args.parts else [] }

pub fn singers() -> List<Species> {
  Species.all.filter(species => playing().any(part => singer_of(part) == species))
}

pub fn calls() -> List<Species> {
  playing().filter_map(part => if part.source is :playback(call) { call.species } else { none })
}
