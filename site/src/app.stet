// The Year They Sing: find a county's cicada broods by ear, and predict their duets.
import widgets/toasts
import widgets/tooltips
import ./state/audio { Audio, BrowserAudio }
import ./state/county
import ./state/journal
import ./state/keys
import ./state/listener
import ./state/presses
import ./state/screen
import ./views/dial { Dial }
import ./views/help { Help }
import ./views/map { CountyMap }
import ./views/notebook { NotebookPanel }
import ./views/toolbar { ToolbarSlot }
import ./views/welcome { Welcome }

with Audio = BrowserAudio {}

// Nothing saves a notebook but `journal.write`, whose changes keep it truthful.
claim never uses Storage.set except [journal.write, county.remember]

view Page() {
  <div
    class="page light"
    class.small-screen={screen.is_small}
    on.keydown={keys.press(event)}
    on.pointerdown={presses.note(event)}
  >
    <main class="field dark">
      <CountyMap/>
      <Dial/>
    </main>
    <ToolbarSlot place={:above_notebook}/>
    <NotebookPanel/>
    if not listener.has_begun { <Welcome on.close={begin()}/> }
    if keys.shows_help { <Help on.close={keys.show_help(false)}/> }
    <toasts.ToastList/>
    <tooltips.Tooltips/>
  </div>
}

fn begin() {
  listener.begin()
  Window.focus("map")
}
