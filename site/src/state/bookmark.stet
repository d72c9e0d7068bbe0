// Which of the notebook's entries is unfolded.
import ../rules/species { Species }
import ./journal
import ./pencil

pub var unfolded: Species? = none

live is_busy = pencil.subject is not none
  or (@unfolded is some(species)
    and journal.notebook.has_heard(species)
    and not journal.notebook.knows_cycle(species))

pub fn toggle(species: Species) {
  if @unfolded == species { @unfolded = none } else { unfold(species) }
}

// A new voice doesn't take her away from an entry that she's still working on.
pub fn unfold_unless_busy(species: Species) {
  if not @is_busy { unfold(species) }
}

fn unfold(species: Species) {
  @unfolded = species
  Window.scroll_into_view("brood-{species.name}")
}
