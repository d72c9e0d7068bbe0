// The panel beside the map.
import widgets/tabs
import ../state/listener
import ../state/recorder
import ./broods { Broods }
import ./duets { Duets }
import ./guide { Guide }

table Section | title: Str {
  broods | "Broods"
  duets | "Duets"
}

pub view NotebookPanel() {
  var section = Section.broods

  <aside class="notebook" aria-label="Notebook">
    <header>
      <hgroup>
        <h1>"The Year They Sing"</h1>
        <p class="eyebrow">"Field notes from {listener.atlas.name}"</p>
      </hgroup>
    </header>
    <Guide/>
    <tabs.Tabs id="sections" aria-label="Sections" items={Section.all} selected={@section} on.select={@section = value}>
      view label(item) {
        {item.title}
        if item == :duets and not recorder.unanswered.is_empty() {
          <span class="badge">"{recorder.unanswered.size} to record"</span>
        }
      }
    </tabs.Tabs>
    <tabs.Panel id="sections">
      match @section {
        :broods => <Broods/>
        :duets => <Duets/>
      }
    </tabs.Panel>
  </aside>
}
