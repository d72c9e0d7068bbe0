// The Year They Sing: find a county's cicada broods by ear, and predict their duets.
import ./views/dial { Dial }
import ./views/map { CountyMap }

view Page() {
  <div class="page">
    <main class="field dark">
      <CountyMap/>
      <Dial/>
    </main>
  </div>
}
