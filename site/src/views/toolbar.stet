// The tools for sketching. They lie on the map, or on a small screen above the notebook.
import icons { Icon }
import ../paint/colors
import ../rules/sketch { Verdict, least_covered, most_astray }
import ../rules/species { Species }
import ../state/journal
import ../state/pencil { Tool }
import ../state/screen

pub type Place = on_map | above_notebook

live current_place: Place = if screen.is_small { :above_notebook } else { :on_map }

// Each place has its own slot in the markup, so that Tab reaches the tools where they're seen.
pub view ToolbarSlot(place: Place) {
  if place == @current_place and pencil.subject is some(species) { <Toolbar species={species}/> }
}

view Toolbar(species: Species) {
  <section
    class="toolbar dark"
    class.docked={@current_place == :above_notebook}
    aria-label="Sketching"
    style.--glow={colors.glow(species)}
  >
    <p role="status">
      if pencil.verdict is some(verdict) {
        {advice(verdict)}
      } else {
        "The "
        <b>{species.title}</b>
        "'s territory is all the ground where it sings in any year. Shade those woods. You now hear "
        "what's under the pencil."
      }
    </p>
    <div class="tools">
      <div class="segmented" role="group" aria-label="Tool">
        for tool in Tool.all {
          <button class="small" aria-pressed={pencil.tool == tool} on.click={pencil.choose(tool)}>
            {tool.label}
          </button>
        }
      </div>
      <button
        class="ghost small icon"
        aria-label="Undo"
        disabled={not pencil.can_undo}
        on.click={pencil.undo()}
      >
        <Icon name={icons.undo_2}/>
      </button>
      <div class="finish">
        <button
          class="primary small"
          disabled={journal.notebook.entry(species).sketch.is_empty()}
          on.click={pencil.check()}
        >
          "Check"
        </button>
        <button class="ghost small" on.click={pencil.put_down()}>"Done"</button>
      </div>
    </div>
  </section>
}

// This names no year but her own, since a second one would give the cycle away.
fn advice(verdict: Verdict) -> Text {
  grade = verdict.grade
  covered = if grade.covered < least_covered {
    outlook = if verdict.is_year_enough {
      "There's enough still to be found in {verdict.year}."
    } else {
      "{verdict.year} isn't enough, so listen in its other years."
    }

    "You have {grade.covered}% of its ground, and need {least_covered}%. {outlook}"
  } else {
    "You have {grade.covered}% of its ground, which is enough."
  }

  if grade.astray <= most_astray { return covered }
  "{covered} But {grade.astray}% of your sketch is astray, so erase until that's {most_astray}% or less."
}
