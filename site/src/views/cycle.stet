// The years in which a brood was heard, and the listener's guess at its cycle.
import icons { Icon }
import ../rules/entry { Entry }
import ../rules/species { Species }
import ../rules/years { Cycle, Rhythm }
import ../state/calendar
import ../state/notes

pub view CycleNotes(species: Species, entry: Entry) {
  <div class="line">
    <span class="eyebrow">"Heard"</span>
    <div class="years">
      for year in entry.heard {
        <button
          class="small"
          aria-current={year == calendar.year}
          on.click={calendar.turn_to(year)}
        >
          "{year}"
        </button>
      }
    </div>
  </div>
  <div class="line">
    <span class="eyebrow">"Cycle"</span>
    <div class="detail">
      if entry.reckoning() != :confirmed { <Guess species={species} guess={entry.guess}/> }
      <p class="reckoning" role="status">{explain(entry)}</p>
      if entry.reckoning() is :untested | :confirmed and entry.rhythm() is some(rhythm) {
        <Leaps rhythm={rhythm}/>
      }
    </div>
  </div>
}

view Guess(species: Species, guess: Cycle?) {
  <div class="segmented" role="group" aria-label="Guess at the cycle">
    for cycle in Cycle.all {
      <button class="small" aria-pressed={guess == cycle} on.click={notes.guess(species, cycle)}>
        "{cycle.years} years"
      </button>
    }
  </div>
}

fn explain(entry: Entry) -> Text {
  years = entry.guess?.years else return "Make a guess, and it will be penciled in on the dial."
  match entry.reckoning() {
    :confirmed => "Confirmed: it returns every {years} years."
    :contradicted(first, second) =>
      "{first} to {second} is {second - first} years, and {years} doesn't go into that."
    else => "Listen in a penciled year. If its woods are silent, try the other cycle."
  }
}

// Buttons for the years before and after the dial's in which she expects the brood.
view Leaps(rhythm: Rhythm) {
  due = rhythm.years()

  <div class="years leaps">
    if due.last_where(year => year < calendar.year) is some(year) {
      <button class="small" on.click={calendar.turn_to(year)}>
        <Icon name={icons.arrow_left}/>
        "Back to {year}"
      </button>
    }
    if due.first_where(year => year > calendar.year) is some(year) {
      <button class="small" on.click={calendar.turn_to(year)}>
        "On to {year}"
        <Icon name={icons.arrow_right}/>
      </button>
    }
  </div>
}
