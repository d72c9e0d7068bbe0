// The notebook's list of broods.
import icons { Icon }
import ../paint/colors
import ../rules/entry { Entry }
import ../rules/species { Species }
import ../song/calls { note_at, timbre_of }
import ../state/bookmark
import ../state/county
import ../state/journal
import ../state/pencil
import ../state/playback
import ../state/sound_switch
import ../state/viewpoint
import ./cycle { CycleNotes }

pub view Broods() {
  <ul class="broods">
    for species in Species.all {
      entry = journal.notebook.entry(species)
      <li
        id="brood-{species.name}"
        style.--ink={colors.ink(species)}
        style.--glow={colors.glow(species)}
      >
        if entry.heard.is_empty() {
          <Rumor species={species}/>
        } else {
          <Heading species={species} entry={entry}/>
          if bookmark.unfolded == species { <Notes species={species} entry={entry}/> }
        }
      </li>
    }
  </ul>
}

view Rumor(species: Species) {
  rumor = county.atlas.rumor(species)

  <div class="rumor">
    <span class="emblem" aria-hidden="true">"?"</span>
    <p>
      "Old diaries tell of a din at "
      <button class="link" on.click={viewpoint.walk_to(rumor.wood.at)}>{rumor.wood.name}</button>
      " in the {rumor.decade()}s."
    </p>
  </div>
}

view Heading(species: Species, entry: Entry) {
  <button
    class="plain heading"
    aria-expanded={bookmark.unfolded == species}
    on.click={bookmark.toggle(species)}
  >
    <svg class="emblem" viewBox="-4 0 68 36" aria-hidden="true"><path d={sonogram(species)}/></svg>
    <span class="title">
      <b>{species.title}</b>
      <small>{summary(entry)}</small>
    </span>
    <Icon name={if bookmark.unfolded == species { icons.chevron_up } else { icons.chevron_down }}/>
  </button>
}

fn summary(entry: Entry) -> Text {
  cycle = match (entry.reckoning(), entry.guess) {
    (:confirmed, some(known)) => "Every {known.years} years"
    else => "Cycle unknown"
  }

  "{cycle}, {if entry.is_charted { "charted" } else { "uncharted" }}"
}

view Notes(species: Species, entry: Entry) {
  <div class="notes">
    <Call species={species}/>
    <CycleNotes species={species} entry={entry}/>
    <GroundNotes species={species} entry={entry}/>
  </div>
}

view Call(species: Species) {
  is_playing = playback.current?.species == species

  <div class="call">
    <p>"{species.sounds_like}."</p>
    <button
      class="small"
      disabled={not sound_switch.state.is_possible()}
      on.click={if is_playing { playback.stop() } else { playback.start(species) }}
    >
      <Icon name={if is_playing { icons.square } else { icons.play }}/>
      if is_playing { "Stop" } else { "Play its call" }
    </button>
  </div>
}

view GroundNotes(species: Species, entry: Entry) {
  wood = county.atlas.rumor(species).wood

  <div class="line">
    <span class="eyebrow">"Ground"</span>
    <div class="detail">
      <p>
        if entry.is_charted { "Charted, round " } else { "Somewhere round " }
        <button class="link" on.click={viewpoint.walk_to(wood.at)}>{wood.name}</button>
        "."
      </p>
      if not entry.is_charted {
        <button
          class="small"
          aria-pressed={pencil.subject == species}
          on.click={toggle_pencil(species)}
        >
          <Icon name={icons.pencil}/>
          "Sketch its territory"
        </button>
      }
    </div>
  </div>
}

fn toggle_pencil(species: Species) {
  if pencil.subject == species { return pencil.put_down() }
  pencil.pick_up(species)
  Window.focus("map")
}

// The call as a field guide would draw it, with its pitch upward and its loudness as thickness.
fn sonogram(species: Species) -> Text {
  var path = ""
  for x in 0..=60 {
    note = note_at(species, timbre_of(species).period * F64(x) / 66.0)
    (middle, half) = (14.0 + (1.0 - note.bend) * 44.0, note.loudness * 5.0)
    if half > 0.1 {
      path.add("M{x} {(middle - half).to_fixed(1)}v{(half * 2.0).to_fixed(1)}")
    }
  }

  path
}
