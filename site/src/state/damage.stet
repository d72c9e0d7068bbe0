// Telling the listener when her saved notes can't be read.
import storage
import widgets/toasts
import ../invent/atlas { CountyNumber, county_name }
import ./shelf { Loss, loss_in, shelf_key }

// The journal's slot doesn't call its handler for a text that it can't read at all, but this does.
live other_tabs = storage.watch(shelf_key, on.outside_change: report())

// The saved text as this tab last checked or wrote it.
var checked_text: Text? = none

task report_on_opening { report() }

pub fn report() {
  text = Storage.get(:local, shelf_key) else return
  if @checked_text == text { return }
  @checked_text = text
  loss = loss_in(text) else return
  toasts.show(describe_loss(loss), kind: :warning, duration: 0s)
}

// There's no need to look for damage in what this tab has just saved.
pub fn mark_as_checked() { @checked_text = Storage.get(:local, shelf_key) }

fn describe_loss(loss: Loss) -> Text {
  :counties(numbers) =
    loss else return "Your saved notes couldn't be read, and all of them were set aside."
  var names = numbers.map(number => match CountyNumber.of(number) {
    some(county) => "county {number} ({county_name(county)})"
    none => "county {number}"
  })

  last = names.pop() else panic("a loss names a county")
  listed = if names.is_empty() { last } else { "{names.join(", ")} and {last}" }
  "Your notes on {listed} couldn't be read, and were set aside."
}
