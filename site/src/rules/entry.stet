// What the listener has written down about one brood. An entry can't see the brood itself, so all
// that it concludes comes from her own notes.
import json { Json }
import ./land { Spot }
import ./years { Cycle, Rhythm, Year }

pub data Entry {
  heard: List<Year> = [],
  guess: Cycle? = none,
  sketch: List<Spot> = [],
  is_charted: Bool = false,
}

Entry is Json

// How her guess at the cycle stands. A contradiction has two years that the guess doesn't fit.
pub type Reckoning = unheard | unguessed | untested | contradicted(Year, Year) | confirmed

pub fn Entry.note(edit self, year: Year) {
  claim every other: Year {
    @heard.has(other) == (other == year or (old @heard).has(other))
  }

  if not @heard.has(year) { @heard.insert(@heard.count(other => other < year), year) }
}

// The years that she expects it in, if she has made a guess.
pub fn Entry.rhythm(self) -> Rhythm? {
  claim (result is none) == (@guess is none or @heard.is_empty())
  claim if result is some(rhythm) { @guess == rhythm.cycle and @heard.has(rhythm.anchor) }

  Rhythm { cycle: try @guess, anchor: try @heard.first() }
}

pub fn Entry.reckoning(self) -> Reckoning {
  if @heard.is_empty() { return :unheard }
  rhythm = @rhythm() else return :unguessed
  if @heard.first_where(year => not rhythm.is_due(year)) is some(misfit) {
    return :contradicted(rhythm.anchor, misfit)
  }

  if @heard.any(year => year != rhythm.anchor) { :confirmed } else { :untested }
}

// If her notes are true, a confirmed cycle predicts exactly the years that the brood keeps.
pub proof fn a_confirmed_cycle_is_right(entry: Entry, truth: Rhythm, year: Year) {
  require every heard in entry.heard { truth.is_due(heard) }
  require entry.reckoning() == :confirmed
  claim entry.guess == truth.cycle
  claim entry.rhythm() is some(expected) and expected.is_due(year) == truth.is_due(year)
}

// And the right guess is confirmed as soon as she has heard two different years.
pub proof fn the_right_cycle_is_confirmed(entry: Entry, truth: Rhythm, a: Year, b: Year) {
  require every heard in entry.heard { truth.is_due(heard) }
  require entry.guess == truth.cycle and a != b and entry.heard.has(a) and entry.heard.has(b)
  claim entry.reckoning() == :confirmed
}

// And it stays confirmed, however many more true years she notes.
pub proof fn more_years_keep_it_confirmed(before: Entry, after: Entry, truth: Rhythm) {
  require every heard in after.heard { truth.is_due(heard) }
  require every heard in before.heard { after.heard.has(heard) }
  require before.reckoning() == :confirmed and after.guess == before.guess
  claim after.reckoning() == :confirmed

  rhythm = before.rhythm() else return
  other = before.heard.first_where(year => year != rhythm.anchor) else return
  a_confirmed_cycle_is_right(before, truth, other)
  the_right_cycle_is_confirmed(after, truth, rhythm.anchor, other)
}
