// The screen as a whole, the bar of states, and the keys that have no test file of their own.
import ./examples { example_app, example_book, screen_after }
import ./sketch { workbook_of }
import ./typing { down, has_row, outline_after, press, right, row, selected_name, shift_tab }

test "the screen has the outline, one invoice's lines, and every invoice's total" {
  screen = screen_after("")
  expect screen.contains("│ │ │ & COFINS 7,6% incl. ≈") and screen.contains("│ │ │ │ Goods")
  expect screen.contains("229,79") and screen.contains("1.504,28") and screen.contains("Collected")
}

test "keys turn to the other states and invoices, and wrap around" {
  expect screen_after(each("\t", shift_tab)).contains("1.627,77")
  expect screen_after("\t\t") == screen_after("")
  expect screen_after(each("]", "[[")).contains("48.250,90")
}

test "keys mark a tax, join it to another and remove it" {
  rest = "; .Goods; Freight; Discount"
  expect outline_after("A 10{rest}", "{down}irr") == "A 10 in down{rest}"
  expect outline_after("A 10; .B 5; ..Goods; Freight; Discount", "{down}j") == "A 10 & B 5{rest}"
  expect outline_after("A 10 & B 5{rest}", "{down}{down}j")
    == "B 5; .A 10; ..Goods; Freight; Discount"
  expect outline_after("A 10 & B 5{rest}", "{down}x") == "B 5{rest}"
}

test "a change that brings self-inclusive rates to 100% is refused, and changes nothing" {
  book = workbook_of("A 60 in; .B 40; ..Goods; C 40 in; .Freight; Discount")
  var app = App.new(book)
  screen = press(
    edit app,
    each("{down.repeat(2)}i", "{down.repeat(4)}{right}", "{down.repeat(4)}m{down}\r"),
  )
  expect screen.contains("self-inclusive rates must stay under 100%")
  expect app.book.value == book and app.past.is_empty()
}

test "undo brings back a charge that was removed, and redo removes it again" {
  var app = example_app()
  expect not press(edit app, "{down.repeat(7)}xy").contains("│ Freight")
  _ = press(edit app, "\tu")
  expect app.book.value == example_book() and app.state == 0
  expect press(edit app, "u").contains("nothing to undo")
  _ = press(edit app, "U")
  expect app.book.charges.size == 2
}

test "the selected state is named, even after two long names" {
  long_names = "sRio Grande do Sul (interestadual)\rsRio Grande do Norte (interestadual)\r"
  expect screen_after("{long_names}sAcre\r").lines()[0].contains("Acre")
}

test "whatever the states are called, the bar has the selected one's whole name" {
  (size, columns) = (each(1, 12, 19, 28, 29, 30, 38, 57), each(80, 100))
  var app = App.new(Workbook.starter())
  for letter in ["a", "é", "c", "d", "e"] { _ = press(edit app, "s{letter.repeat(size)}\r") }
  for _ in 0..app.book.states.size {
    bar = press(edit app, "\t", (columns, 24)).lines()[0]
    expect bar.contains(" {app.book.states[app.state].name}")
  }
}

test "removing a charge selects the row above it, and undo selects the charge again" {
  var app = example_app()
  screen = press(edit app, "{row(6)}xy", (80, 28))
  expect screen.contains("Removed Discount from every state and invoice. Press u to undo.")
  expect has_row(screen, "Total 1.578,20") and selected_name(app) == "Goods"
  _ = press(edit app, "u", (80, 28))
  expect selected_name(app) == "Discount"
}

test "undo turns to the state that it changes, and redo turns back to where I pressed u" {
  var app = example_app()
  expect has_row(press(edit app, "{down}i\tu", (80, 28)), "Total 1.504,28")
  expect app.state == 0 and selected_name(app) == "IPI"

  redone = press(edit app, "U", (80, 28))
  expect app.state == 1 and has_row(redone, "Total 1.627,77") and redone.contains("Redone.")
  expect has_row(press(edit app, "\t", (80, 28)), "Total 1.504,28 1.518,47")
}
