// The panel beside the map.
import ../state/listener
import ./broods { Broods }

pub view NotebookPanel() {
  <aside class="notebook" aria-label="Notebook">
    <header>
      <hgroup>
        <h1>"The Year They Sing"</h1>
        <p class="eyebrow">"Field notes from {listener.atlas.name}"</p>
      </hgroup>
    </header>
    <Broods/>
  </aside>
}
