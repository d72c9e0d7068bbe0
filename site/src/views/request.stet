// A letter or a petition, with the button that records a take for it.
import icons { Icon }
import ../rules/duet { Pair }
import ../rules/takes { Report, Request }
import ../rules/years { Year }
import ../state/calendar
import ../state/recorder
import ../state/woods

pub view RequestCard(request: Request, title: view(), words: view(), sender: Str, ...li) {
  report = recorder.report_on(request)
  is_answered = report?.outcome == :success

  <li class.answered={is_answered} ...>
    <h2>title()</h2>
    <blockquote>"“" words() "”"<small>{sender}</small></blockquote>
    <div class="recorder">
      <button
        class="small"
        class.primary={not is_answered}
        on.click={
          if is_answered { recorder.listen_again(request) } else { recorder.record(request) }
        }
      >
        if is_answered {
          <Icon name={icons.headphones}/>
          "Listen again"
        } else {
          <Icon name={icons.mic}/>
          "Record here in {calendar.year}"
        }
      </button>
      if not is_answered {
        <small>"Only the plot under the ring's center is recorded."</small>
      }
    </div>
    <p class="outcome" role="status">{report.map(it => describe(it, request)) else ""}</p>
  </li>
}

// A miss names no year but her own, so it gives away neither a petition's nor a reserve's.
fn describe(report: Report, request: Request) -> Text {
  Report { number, year, outcome } = report
  miss = match outcome {
    :success if request is :letter(_) => return "Recorded in {year}, on take {number}."
    :success => return "Granted in {year}, on take {number}."
    :only(species) => "only the {species.title} was singing there in {year}."
    :neither => "neither was singing there in {year}."
    :wrong_plot => "wrong plot. Put the ring's center on the one that's marked."
    :wrong_year => "the plot is right, but {year} is the wrong year."
    :woods_too_young => "the plot and the year are right, but the woods haven't stood long enough."
  }

  match request {
    :letter(pair) => "Take {number}: {miss} {advise_on_duet(pair, year)}"
    :petition(_) => "Take {number}: {miss}"
  }
}

fn advise_on_duet(pair: Pair, year: Year) -> Text {
  rhythms = [pair.first, pair.second].map(species => woods.with_reserves.brood(species).rhythm)
  if rhythms.all(rhythm => rhythm.is_due(year)) {
    "The year is right, so put the ring's center on woods that they share."
  } else {
    "Look on the dial for a year when both are due."
  }
}
