// The top of the notebook: how far the survey has come, and what to do next.
import icons { Icon }
import ../rules/progress { Step, nearest_miss, next_step }
import ../rules/species { Species }
import ../state/calendar
import ../state/county
import ../state/journal
import ../state/recorder
import ../state/viewpoint
import ../state/woods

pub view Guide(on.travel, on.see_petitions) {
  live step = next_step(woods.with_reserves, journal.notebook)
  live cycles = Species.all.count(species => journal.notebook.knows_cycle(species))
  live charts = journal.notebook.entries.count(entry => entry.is_charted)

  <div class="tally">
    <Count done={@cycles} total={Species.all.size} noun="cycles"/>
    <Count done={@charts} total={Species.all.size} noun="charts"/>
    <Count done={recorder.duets_recorded.size} total={woods.with_reserves.duets.size} noun="duets"/>
    <Count done={recorder.granted.size} total={county.atlas.petitions.size} noun="petitions"/>
  </div>
  if @step == :finished {
    <Ending on.travel={on.travel()} on.see_petitions={on.see_petitions()}/>
  } else {
    <p class="next">{suggest(@step)}</p>
  }
}

view Count(done: Int, total: Int, noun: Str) {
  <p style.--share="{done * 100 / total}%"><b>"{done}"</b>" of {total} {noun}"</p>
}

fn suggest(step: Step) -> Text {
  match step {
    :work_out(species) =>
      "Does the {species.title} return every 13 years, or 17? Hear it in a second year to be sure."
    :sketch(species) =>
      "Sketch where the {species.title} sings. Duets are found where territories overlap."
    :record(pair) => "Find when and where the {pair.first.title} and the {pair.second.title} meet, and record them under Duets."
    :follow_rumor(species) => {
      rumor = county.atlas.rumor(species)
      "Go to {rumor.wood.name}, and turn the dial slowly through the {rumor.decade()}s."
    }
    :finished => ""
  }
}

view Ending(on.travel, on.see_petitions) {
  live miss = nearest_miss(woods.with_reserves)
  live waiting = county.atlas.petitions.size - recorder.granted.size

  <section class="ending" on.mount={Window.scroll_into_view("ending")} id="ending">
    <h2>"The survey is complete"</h2>
    <p>
      "Every brood in {county.atlas.name} is on your map, and every letter is answered."
      if @miss is some(next) {
        " The {next.pair.first.title} and the {next.pair.second.title} share woods too, but aren't "
        "due together until {next.year}. Someone else will have to listen for that."
      }
    </p>
    if @waiting > 0 {
      <p>
        <button class="link" on.click={on.see_petitions()}>
          "{@waiting.with_noun("petition is", "petitions are")} still waiting"
        </button>
        " for you to save some woods."
      </p>
    }
    <div class="row">
      <button class="primary small" on.click={watch_all_years()}>
        <Icon name={icons.play}/>
        "Play it all from 1900"
      </button>
      <button class="ghost small" on.click={on.travel()}>"Move on"</button>
    </div>
  </section>
}

fn watch_all_years() {
  viewpoint.show_whole_county()
  calendar.run_from_the_start()
}
