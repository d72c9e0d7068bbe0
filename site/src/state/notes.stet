// Noting the years in which the listener hears each brood, and her guesses at their cycles.
import ../rules/species { Species }
import ../rules/years { Cycle }
import ./bookmark
import ./calendar
import ./county
import ./journal
import ./listener
import ./news

// A year that's only spun past isn't written down.
const time_to_notice = 600ms

live in_earshot = listener.choruses.map(chorus => chorus.species)

task note_what_is_heard {
  run while listener.has_begun
  restart on county.number, calendar.year, @in_earshot

  await sleep(time_to_notice)
  if @in_earshot.any(species => not journal.notebook.entry(species).heard.has(calendar.year)) {
    listen()
  }
}

fn listen() {
  before = journal.notebook
  journal.write(:listen(listener.ear, calendar.year))
  for species in @in_earshot {
    if before.has_heard(species) { continue }
    bookmark.unfold_unless_busy(species)
    news.announce_voice(species)
  }

  news.announce_since(before)
}

pub fn guess(species: Species, cycle: Cycle) {
  before = journal.notebook
  journal.write(:guess(species, cycle))
  news.announce_since(before)
}
