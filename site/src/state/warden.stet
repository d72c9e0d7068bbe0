// Founding reserves, and giving them up.
import widgets/toasts
import ../rules/land { middle_of, spot_at }
import ../rules/reserve { Reserve }
import ./calendar
import ./journal
import ./listener
import ./news
import ./viewpoint
import ./woods

pub var is_planning = false

// The last one that she asked for, and didn't get.
var declined: Reserve? = none

// The reserve that she would found, here and now. There's none beyond the county line.
pub live plan: Reserve? = if @is_planning {
  spot_at(listener.ear.at).map(spot => Reserve { spot, year: calendar.year })
} else {
  none
}

pub live is_declined = @declined is not none and @declined == @plan

pub fn set_planning(is_planning: Bool) {
  @is_planning = is_planning
  @declined = none
}

// Only the newest notebook can say whether she can pay, so this asks even if it seems that she
// can't.
pub fn found() {
  reserve = @plan else return
  before = journal.notebook
  journal.write(:found(reserve))
  if before.reserves.has(reserve) or not woods.reserves.has(reserve) {
    @declined = reserve
    return
  }

  set_planning(false)
  toasts.show("A reserve is founded in {reserve.year}, for ${reserve.price()}.", kind: :success)
  news.announce_since(before)
}

pub fn give_up(reserve: Reserve) {
  journal.write(:give_up(reserve))
  toasts.show(
    "The reserve of {reserve.year} is given up, and you have ${journal.notebook.money_left()}."
  )
}

pub fn visit(reserve: Reserve) {
  calendar.turn_to(reserve.year)
  viewpoint.walk_to(middle_of(reserve.spot))
}
