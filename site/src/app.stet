// The Year They Sing: find a county's cicada broods by ear, and predict their duets.
import widgets/toasts
import widgets/tooltips
import ./state/listener
import ./views/dial { Dial }
import ./views/map { CountyMap }
import ./views/notebook { NotebookPanel }
import ./views/welcome { Welcome }

view Page() {
  <div class="page light">
    <main class="field dark">
      <CountyMap/>
      <Dial/>
    </main>
    <NotebookPanel/>
    if not listener.has_begun { <Welcome on.close={listener.begin()}/> }
    <toasts.ToastList/>
    <tooltips.Tooltips/>
  </div>
}
