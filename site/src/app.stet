// The Year They Sing: find a county's cicada broods by ear, and predict their duets.
import ./views/dial { Dial }
import ./views/map { CountyMap }
import ./views/welcome { Welcome }

view Page() {
  var is_welcoming = true

  <div class="page light">
    <main class="field dark">
      <CountyMap/>
      <Dial/>
    </main>
    if @is_welcoming { <Welcome on.close={@is_welcoming = false}/> }
  </div>
}
