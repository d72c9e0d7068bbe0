// Recording takes, to answer the letters and the petitions.
import widgets/toasts
import ../rules/land { middle_of, spot_at }
import ../rules/letters { arrived_letters }
import ../rules/petition { arrived_petitions }
import ../rules/takes { Report, Request, Take }
import ./calendar
import ./county
import ./journal
import ./listener
import ./pencil
import ./viewpoint
import ./woods

// This is close enough to see both kinds of insect in the same trees.
const duet_span = 5.5

pub live letters = arrived_letters(woods.with_reserves, journal.notebook)
pub live duets_recorded = @letters.filter_map(pair => success_of(:letter(pair)))

pub live petitions = arrived_petitions(county.atlas.petitions, journal.notebook)
pub live granted = @petitions.filter(it => it.is_granted(woods.with_reserves, journal.notebook))

pub fn report_on(request: Request) -> Report? {
  request.report(woods.with_reserves, journal.notebook)
}

fn success_of(request: Request) -> Take? { request.success(woods.with_reserves, journal.notebook) }

fn has_arrived(request: Request) -> Bool {
  match request {
    :letter(pair) => @letters.has(pair)
    :petition(petition) => @petitions.has(petition)
  }
}

pub fn record(request: Request) {
  if not has_arrived(request) or success_of(request) is not none { return }

  // The ring follows the pencil while she sketches, and that can be over the county line.
  spot = spot_at(listener.ear.at) else return
  taken = Take { spot, year: calendar.year }

  // Pressing the button twice without moving is only one take.
  if request.takes(journal.notebook).last() == taken { return }
  journal.write(:record(request, taken))
  if request.judge(taken, woods.with_reserves) == :success {
    toasts.show(congratulate(request), kind: :success)
    go_to(taken)
  }
}

fn congratulate(request: Request) -> Text {
  match request {
    :letter(pair) => "The {pair.first.title} and the {pair.second.title}, together!"
    :petition(petition) => "The petition for the {petition.species.title} is granted!"
  }
}

pub fn listen_again(request: Request) { go_to(success_of(request) else return) }

fn go_to(taken: Take) {
  pencil.put_down()
  calendar.turn_to(taken.year)
  viewpoint.go_close_to(middle_of(taken.spot), duet_span)
}
