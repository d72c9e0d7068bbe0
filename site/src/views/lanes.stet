// The marks above the year scale. Each brood has a lane, so a shared year is two marks in a line.
import ../paint/colors
import ../rules/entry { Entry }
import ../rules/species { Species }
import ../rules/years { first_year, last_year }
import ../state/journal

pub view Lanes() {
  <div class="lanes" aria-hidden="true">
    for species in Species.all {
      <Lane species={species} entry={journal.notebook.entry(species)}/>
    }
  </div>
}

view Lane(species: Species, entry: Entry) {
  <div
    id="lane-{species.name}"
    class="lane lane-{if entry.reckoning() == :confirmed { "sure" } else { "unsure" }}"
    style.color={colors.glow(species)}
  >
    if not entry.heard.is_empty() { <span class="name">{species.title}</span> }
    if entry.rhythm() is some(rhythm) {
      for year in rhythm.years() {
        if not entry.heard.has(year) {
          <i class="expected" style.left="{percent_along(year)}%"></i>
        }
      }
    }
    for year in entry.heard { <i class="noted" style.left="{percent_along(year)}%"></i> }
  </div>
}

pub fn percent_along(year: Int) -> F64 {
  (F64(year - first_year) * 100.0 / F64(last_year - first_year)).round_to(2)
}
