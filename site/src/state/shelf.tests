import ../rules/entry { Entry }
import ../rules/reserve { Reserve }

// The page saved this before there were reserves.
const older_text = `
  {"notebooks":[[1,{"entries":[
  {"heard":[1962,1975],"guess":"thirteen","sketch":[1936,1937],"is_charted":true},
  {"heard":[],"sketch":[],"is_charted":false},{},{},{},{}],
  "recordings":[{"pair":{"first":"pharaoh","second":"grinder"},"spot":1752,"year":1936}]}]]}
  `

test "a notebook from before there were reserves opens as it did, with none" {
  notebook = (read_shelf(older_text) else never).notebook(1)
  expect loss_in(older_text) is none and notebook.reserves == [] and notebook.money_left() == 200
  expect notebook.entry(:pharaoh)
    == Entry { heard: [1962, 1975], guess: :thirteen, sketch: [1936, 1937], is_charted: true }
  expect notebook.letter_takes.map(it => (it.spot, it.year)) == [(1752, 1936)]
}

test "reserves are saved with their own county, and text that overspends the fund is set aside" {
  var shelf = Shelf()
  shelf.write(Atlas(1), :found(Reserve { spot: 0, year: 1900 }))
  shelf.write(Atlas(1), :found(Reserve { spot: 1320, year: 1982 }))
  text = json.encode(shelf)
  reopened = read_shelf(text) else never
  expect [1, 2].map(number => reopened.notebook(number).money_left()) == [0, 200]
  expect loss_in(text.replace("1982", "1981")) == :counties([1])
}
