fn status_after(events: [Event]) -> Status {
  var sound = Sound(true)
  for event in events { sound.note(event) }
  sound.status
}

test status_after {
  []                                      => :off
  [:failed]                               => :unavailable
  [:switched_on, :resuming]               => :on
  [:switched_on, :resuming, :failed, :resumed] => :unavailable
  [:switched_on, :resuming, :refused]     => :unavailable
  [:switched_on, :resuming, :resumed, :resuming, :refused] => :off
  [:switched_on, :resuming, :resumed, :fell_silent] => :off
  [:switched_on, :resuming, :fell_silent] => :waiting
  [:switched_on, :resuming, :fell_silent, :resumed] => :on
  [:switched_on, :resuming, :fell_silent, :refused] => :unavailable
  [:switched_on, :resuming, :switched_off, :resumed] => :off
  [:switched_on, :resuming, :switched_off, :refused] => :off
}
