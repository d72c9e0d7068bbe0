// Whether there's sound, and every way in which that changes.

// While it's `waiting`, she has asked for sound and the browser hasn't answered. The switch is off.
pub type Status = off | waiting | on | unavailable

pub type Event =
  | switched_on  // She has asked for sound, and the audio has opened.
  | switched_off
  | resuming  // The page has asked the browser to start the audio.
  | resumed
  | refused
  | fell_silent  // The audio has stayed stopped, with the switch on and the page in view.
  | failed       // The audio won't open, or its mixer won't load.

pub type Sound {
  pub readonly status: Status = :off,
  pub readonly is_open: Bool = false,
  pub readonly is_resuming: Bool = false,
  has_ever_resumed: Bool = false,
  is_supported: Bool,
}

pub fn Sound.new(is_supported: Bool) -> Sound { Sound { is_supported } }

// This can be false from the start, but the status is only `unavailable` once she has tried.
pub fn Sound.is_possible(self) -> Bool { @is_supported and @status != :unavailable }

pub fn Sound.note(edit self, event: Event) {
  @status = match event {
    :switched_on => :on
    :switched_off => :off
    :fell_silent => if @is_resuming { :waiting } else { :off }
    :failed => :unavailable
    :resumed if @status == :waiting => :on

    // Audio that has run before is only being withheld for a while, so she can switch it on again.
    :refused if @status is :on | :waiting => if @has_ever_resumed { :off } else { :unavailable }
    :resuming | :resumed | :refused => @status
  }

  if event == :switched_on { @is_open = true }
  if event == :resumed { @has_ever_resumed = true }
  if event is :resuming | :resumed | :refused { @is_resuming = event == :resuming }
}
