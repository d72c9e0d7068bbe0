// The fund, the plan for a new reserve, and the list of those that she keeps.
import icons { Icon }
import ../rules/land { middle_of, spots_in }
import ../rules/reserve { Reserve, fund }
import ../state/county
import ../state/journal
import ../state/presses
import ../state/warden
import ../state/woods

pub view Reserves() {
  <section class="reserves" aria-label="Reserves">
    <header>
      <hgroup>
        <h2>"Reserves"</h2>
        <p class="fund"><b>"${journal.notebook.money_left()}"</b>" left of ${fund}"</p>
      </hgroup>
      <button
        id="plan-a-reserve"
        class="small"
        aria-pressed={warden.is_planning}
        on.click={warden.set_planning(not warden.is_planning)}
      >
        <Icon name={icons.trees}/>
        "Plan a reserve"
      </button>
    </header>
    if warden.is_planning { <Plan/> }
    <ul>
      // A button stays with its reserve, since the list can move while she's pressing it.
      for reserve in woods.reserves key "{reserve.spot}-{reserve.year}" {
        <Kept reserve={reserve}/>
      }
    </ul>
    if woods.reserves.is_empty() and not warden.is_planning {
      <p class="muted">"A reserve keeps its woods from the axe, and lets its fields grow back."</p>
    }
  </section>
}

view Plan() {
  <div class="plan">
    <p class="offer">
      if warden.plan is some(reserve) {
        (corner, far_corner) = reserve.corners()
        "The {spots_in(corner, far_corner).size} plots in the dashed square, from {reserve.year} on, "
        "cost "
        <b>"${reserve.price()}"</b>
        "."
      } else {
        "The ring's center is beyond the county line."
      }
    </p>
    <p class="refusal" role="status">
      if warden.is_declined and warden.plan is some(reserve) { {explain_refusal(reserve)} }
    </p>
    <div class="row">
      <button class="primary small" disabled={warden.plan is none} on.click={found()}>
        "Found it"
      </button>
      <button class="ghost small" on.click={cancel()}>"Cancel"</button>
    </div>
  </div>
}

// This is empty if she has since given up enough to pay for it.
fn explain_refusal(reserve: Reserve) -> Text {
  if woods.reserves.has(reserve) { return "You already have this reserve." }
  left = journal.notebook.money_left()
  if reserve.price() <= left { return "" }
  "You can't afford it. It costs ${reserve.price()}, and you have ${left} left."
}

fn found() {
  warden.found()
  if not warden.is_planning { Window.focus("plan-a-reserve") }
}

fn cancel() {
  warden.set_planning(false)
  Window.focus("plan-a-reserve")
}

// The first half of a double press may have put this reserve under her hand.
fn give_up(reserve: Reserve, click: PointerEvent) {
  if presses.is_repeat(click) { return }
  warden.give_up(reserve)
  Window.focus("plan-a-reserve")
}

view Kept(reserve: Reserve) {
  name = "{reserve.year}, near {nearest_wood(reserve)}"

  <li>
    <button class="link" on.click={warden.visit(reserve)}>{name}</button>
    <span class="muted">"${reserve.price()}"</span>
    <button class="ghost small" aria-label="Give up {name}" on.click={give_up(reserve, event)}>
      "Give up"
    </button>
  </li>
}

fn nearest_wood(reserve: Reserve) -> Text {
  at = middle_of(reserve.spot)
  nearest = county.atlas.rumors.min_by(rumor => rumor.wood.at.distance_to(at))
  nearest?.wood.name else panic("each brood has a rumor")
}
