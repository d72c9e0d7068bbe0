// The panel beside the map.
import icons { Icon }
import widgets/tabs
import ../state/county
import ../state/keys
import ../state/recorder
import ../state/warden
import ./broods { Broods }
import ./counties { Counties }
import ./duets { Duets }
import ./guide { Guide }
import ./petitions { Petitions }
import ./reserves { Reserves }

table Section | title: Str {
  broods      | "Broods"
  duets       | "Duets"
  woods       | "Woods"
}

pub view NotebookPanel() {
  var section = Section.broods
  var is_traveling = false
  live unanswered = recorder.letters.size - recorder.duets_recorded.size

  // A plan's square isn't left on the map without its price.
  fn turn_to(section: Section) {
    @section = section
    if section != :woods { warden.set_planning(false) }
  }

  fn see_petitions() {
    turn_to(:woods)
    Window.scroll_into_view("petitions")
  }

  <aside class="notebook" aria-label="Notebook">
    <header>
      <hgroup>
        <h1>"The Year They Sing"</h1>
        <p class="eyebrow">"Field notes from {county.atlas.name}"</p>
      </hgroup>
      <button
        class="ghost icon"
        aria-label="Another county"
        data-tip="Another county"
        on.click={@is_traveling = true}
      >
        <Icon name={icons.map}/>
      </button>
      <button
        class="ghost icon"
        aria-label="How to play"
        data-tip="How to play"
        on.click={keys.show_help(true)}
      >
        <Icon name={icons.circle_question_mark}/>
      </button>
    </header>
    <Guide on.travel={@is_traveling = true} on.see_petitions={see_petitions()}/>
    <tabs.Tabs
      id="sections"
      aria-label="Sections"
      items={Section.all}
      selected={@section}
      on.select={turn_to(value)}
    >
      view label(item) {
        {item.title}
        if item == :duets and @unanswered > 0 {
          <span class="badge">"{@unanswered} to record"</span>
        }
      }
    </tabs.Tabs>
    <tabs.Panel id="sections">
      match @section {
        :broods => <Broods/>
        :duets => <Duets/>
        :woods => {
          <Reserves/>
          <Petitions/>
        }
      }
    </tabs.Panel>
    if @is_traveling { <Counties on.close={@is_traveling = false}/> }
  </aside>
}
