// The controls for the year: the dial, its buttons, and a scale like a radio's.
import icons { Icon }
import ../rules/years { first_year, last_year }
import ../state/calendar
import ./knob { Knob }
import ./lanes { Lanes, percent_along }
import ./volume { Volume }

pub view Dial() {
  <section class="dial" aria-label="Year dial">
    <Knob/>
    <div class="steps">
      <button
        class="ghost icon"
        aria-label="A year earlier"
        disabled={calendar.year == first_year}
        on.click={calendar.turn_by(-1)}
      >
        <Icon name={icons.chevron_left}/>
      </button>
      <button
        class="ghost icon"
        aria-label="A year later"
        disabled={calendar.year == last_year}
        on.click={calendar.turn_by(1)}
      >
        <Icon name={icons.chevron_right}/>
      </button>
      <button class="ghost small" on.click={calendar.toggle_running()}>
        if calendar.are_years_running {
          <Icon name={icons.pause}/>
          <span class="words">"Stop the years"</span>
        } else {
          <Icon name={icons.play}/>
          <span class="words">"Let the years run"</span>
        }
      </button>
      <Volume/>
    </div>
    <Scale/>
  </section>
}

view Scale() {
  <div class="scale">
    <Lanes/>
    <div class="ruler" aria-hidden="true">
      for decade in first_year..=last_year by 10 {
        <span class="decade" style.left="{percent_along(decade)}%">"{decade}"</span>
      }
    </div>
    <div class="cursor" style.left="{percent_along(calendar.year)}%"></div>
    <input
      type="range"
      aria-label="Year"
      min={first_year}
      max={last_year}
      value={calendar.year}
      on.input={calendar.turn_to(value)}
    />
  </div>
}
