// The year on the dial, which she turns or lets run.
import ../rules/years { Year, first_year, last_year, nearest_year }
import ./county

pub var year = opening_year()
pub var are_years_running = false

// She starts in the middle of a chorus, so there's something to hear at once.
fn opening_year() -> Year { county.atlas.rumor(:pharaoh).year }

pub fn start_over() { turn_to(opening_year()) }

pub fn turn_to(wanted: Int) {
  @are_years_running = false
  @year = nearest_year(wanted)
}

pub fn turn_by(years: Int) { turn_to(@year + years) }

pub fn toggle_running() {
  @are_years_running = not @are_years_running
  if @are_years_running and @year == last_year { @year = first_year }
}

pub fn run_from_the_start() {
  @year = first_year
  @are_years_running = true
}

task run_years {
  run while @are_years_running

  while @year < last_year {
    await sleep(1s)
    @year = nearest_year(@year + 1)
  }

  @are_years_running = false
}
