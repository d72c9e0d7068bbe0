// Answering the letters that ask for duets.
import widgets/toasts
import ../rules/duet { Pair }
import ../rules/land { middle_of, spot_at }
import ../rules/requests { Recording, requests, success }
import ./journal
import ./listener
import ./pencil

// This is close enough to see both kinds of insect in the same trees.
const duet_span = 5.5

pub live letters = requests(listener.county, journal.notebook)

pub live successes = @letters.filter_map(pair => success(listener.county, journal.notebook, pair))

pub live unanswered = @letters.filter(pair => not @successes.any(found => found.pair == pair))

pub fn takes_of(pair: Pair) -> List<Recording> {
  journal.notebook.recordings.filter(tried => tried.pair == pair)
}

// Pressing the button twice without moving is only one take.
pub fn record(pair: Pair) {
  // The ring follows the pencil while she sketches, and that can be over the county line.
  spot = spot_at(listener.ear.at) else return
  recording = Recording { pair, spot, year: listener.year }
  if not @unanswered.has(pair) or takes_of(pair).last() == recording { return }
  journal.write(:record(recording))
  if recording.take_in(listener.county) == :both {
    toasts.show("The {pair.first.title} and the {pair.second.title}, together!", kind: :success)
    revisit(recording)
  }
}

pub fn revisit(recording: Recording) {
  pencil.put_down()
  listener.turn_to(recording.year)
  listener.go_close_to(middle_of(recording.spot), duet_span)
}
