// Answering the letters that ask for duets, and the petitions.
import widgets/toasts
import ../rules/duet { Pair }
import ../rules/land { Spot, middle_of, spot_at }
import ../rules/letters { Recording, arrived_letters, success }
import ../rules/petition { Attempt, Petition, arrived_petitions }
import ../rules/years { Year }
import ./journal
import ./listener
import ./pencil

// This is close enough to see both kinds of insect in the same trees.
const duet_span = 5.5

pub live letters = arrived_letters(listener.county, journal.notebook)

pub live successes = @letters.filter_map(pair => success(listener.county, journal.notebook, pair))

pub live unanswered = @letters.filter(pair => not @successes.any(found => found.pair == pair))

pub live petitions = arrived_petitions(listener.atlas.petitions, journal.notebook)
pub live granted = @petitions.filter(it => it.is_granted(listener.county, journal.notebook))

pub fn takes_of(pair: Pair) -> List<Recording> {
  journal.notebook.recordings.filter(tried => tried.pair == pair)
}

// Pressing the button twice without moving is only one take.
pub fn record(pair: Pair) {
  // The ring follows the pencil while she sketches, and that can be over the county line.
  spot = spot_at(listener.ear.at) else return
  recording = Recording { pair, spot, year: listener.year }
  if not @unanswered.has(pair) or takes_of(pair).last() == recording { return }
  journal.write(:record(recording))
  if recording.take_in(listener.county) == :both {
    toasts.show("The {pair.first.title} and the {pair.second.title}, together!", kind: :success)
    revisit(spot, recording.year)
  }
}

pub fn record_for(petition: Petition) {
  spot = spot_at(listener.ear.at) else return
  attempt = Attempt { species: petition.species, spot, year: listener.year }
  if @granted.has(petition) or petition.attempts(journal.notebook).last() == attempt { return }
  journal.write(:attempt(attempt))
  if petition.judge(attempt, listener.county) == :granted {
    toasts.show("The petition for the {petition.species.title} is granted!", kind: :success)
    revisit(spot, attempt.year)
  }
}

pub fn revisit(spot: Spot, year: Year) {
  pencil.put_down()
  listener.turn_to(year)
  listener.go_close_to(middle_of(spot), duet_span)
}
