// Telling the listener what has just come into her notebook.
import widgets/toasts
import ../rules/letters { arrived_letters }
import ../rules/notebook { Notebook }
import ../rules/petition { Petition, arrived_petitions }
import ../rules/species { Species }
import ./county
import ./journal
import ./woods

// Each piece of news shows for this long, which is also how long a petition waits for its turn.
const news_time = 5s

fn announce(text: Str, kind: toasts.Kind = :info) {
  toasts.show(text, kind: kind, duration: news_time)
}

pub fn announce_voice(species: Species) { announce("A new voice: the {species.title}.") }

// Tells her of the cycles that have just been confirmed, and the letters and petitions that follow.
pub fn announce_since(before: Notebook) {
  for species in Species.all {
    if before.knows_cycle(species) or not journal.notebook.knows_cycle(species) { continue }
    cycle = journal.notebook.entry(species).guess else panic("a known cycle was guessed")
    announce("The {species.title} returns every {cycle.years} years.", kind: :success)
  }

  earlier = arrived_letters(woods.without_reserves.with_reserves(before.reserves), before)
  for pair in arrived_letters(woods.with_reserves, journal.notebook) {
    if earlier.has(pair) { continue }
    announce("A letter asks for the {pair.first.title} and the {pair.second.title} together.")
  }

  for petition in arrived_petitions(county.atlas.petitions, journal.notebook) {
    if not before.knows_cycle(petition.species) { announce_petition(petition) }
  }
}

// Only three toasts show at once, so this waits for the news of the cycle and its letters to go.
action announce_petition(petition: Petition) {
  overlap if running

  await sleep(news_time)
  if not county.atlas.petitions.has(petition) { return }  // She has left the county.
  announce("A petition asks for the {petition.species.title}. It's under Woods.")
}
