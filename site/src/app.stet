// The Year They Sing: find a county's cicada broods by ear, and predict their duets.
import ./rules/years { first_year, last_year }
import ./state/listener
import ./views/map { CountyMap }

view Page() {
  <div class="page dark">
    <main class="field">
      <CountyMap/>
      <input
        type="range"
        aria-label="Year"
        min={first_year}
        max={last_year}
        value={listener.year}
        on.input={listener.turn_to(value)}
      />
    </main>
  </div>
}
