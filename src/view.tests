// A Session runs the view with no terminal.
import ./app
import ./comparison { Pair }
import ./examples { example_app, example_book, screen_after }
import ./saved
import ./sketch { nested, workbook_of }
import ./typing {
  bottom, down, escape, has_row, left, outline_after, press, right, row, shift_tab, singly_spaced,
  up,
}
import ./workbook

test "the screen has the outline, one invoice's lines, and every invoice's total" {
  screen = screen_after("")
  expect screen.contains("│ │ │ & COFINS 7,6% incl. ≈") and screen.contains("│ │ │ │ Goods")
  expect screen.contains("229,79") and screen.contains("1.504,28") and screen.contains("Collected")
}

test "the selected row is explained in words" {
  expect screen_after(down.repeat(2))
    .contains("ICMS is 18% of Goods, Discount, PIS, COFINS, ICMS; rounded half up.")
  expect screen_after(down.repeat(5))
    .contains("Goods (price) is in the base of IPI, ICMS, PIS, COFINS,")
  expect screen_after(down.repeat(7)).contains("Freight (freight) is in no tax's base")
}

test "keys turn to the other states and invoices, and wrap around" {
  expect screen_after(each("\t", shift_tab)).contains("1.627,77")
  expect screen_after("\t\t") == screen_after("")
  expect screen_after(each("]", "[[")).contains("48.250,90")
}

test "keys mark a tax, join it to another and remove it" {
  rest = "; .Goods; Freight; Discount"
  expect outline_after("A 10{rest}", "{down}irr") == "A 10 in down{rest}"
  expect outline_after("A 10; .B 5; ..Goods; Freight; Discount", "{down}j") == "A 10 & B 5{rest}"
  expect outline_after("A 10 & B 5{rest}", "{down}{down}j")
    == "B 5; .A 10; ..Goods; Freight; Discount"
  expect outline_after("A 10 & B 5{rest}", "{down}x") == "B 5{rest}"
}

test "a change that brings self-inclusive rates to 100% is refused, and changes nothing" {
  book = workbook_of("A 60 in; .B 40; ..Goods; C 40 in; .Freight; Discount")
  var app = App.new(book)
  screen = press(
    edit app,
    each("{down.repeat(2)}i", "{down.repeat(4)}{right}", "{down.repeat(4)}m{down}\r"),
  )
  expect screen.contains("self-inclusive rates must stay under 100%")
  expect app.book.value == book and app.past.is_empty()
}

test "undo brings back a charge that was removed, and redo removes it again" {
  var app = example_app()
  expect not press(edit app, "{down.repeat(7)}xy").contains("│ Freight")
  _ = press(edit app, "\tu")
  expect app.book.value == example_book() and app.state == 0
  expect press(edit app, "u").contains("nothing to undo")
  _ = press(edit app, "U")
  expect app.book.charges.size == 2
}

test "the selected state is named, even after two long names" {
  long_names = "sRio Grande do Sul (interestadual)\rsRio Grande do Norte (interestadual)\r"
  expect screen_after("{long_names}sAcre\r").lines()[0].contains("Acre")
}

test "whatever the states are called, the bar has the selected one's whole name" {
  (size, columns) = (each(1, 12, 19, 28, 29, 30, 38, 57), each(80, 100))
  var app = App.new(Workbook.starter())
  for letter in ["a", "é", "c", "d", "e"] { _ = press(edit app, "s{letter.repeat(size)}\r") }
  for _ in 0..app.book.states.size {
    bar = press(edit app, "\t", (columns, 24)).lines()[0]
    expect bar.contains(" {app.book.states[app.state].name}")
  }
}

test "a long invoice keeps its total in sight, and a long form its refusal" {
  var app = App.new(workbook_of(nested))
  for part in 0..30 { _ = press(edit app, "gPart {part}\r1\r") }
  screen = press(edit app, "")
  expect has_row(screen, "Total 1.450,00")
    and has_row(screen, "B 250,00")
    and screen.contains(" more")

  screen_with_form = press(edit app, "n{"\r".repeat(34)}")
  expect screen_with_form.contains("it needs a name")
    and has_row(screen_with_form, "│ Part 29 1,00")
}

test "a large invoice doesn't cut off the changes on an ordinary terminal" {
  screen = screen_after("]N\r12.000.000\r900.000\r\r[{bottom}m{down}{down}")
  expect has_row(screen, "Total 1.504,28 1.538,43 +34,15")
  expect has_row(screen, "18.634.792,97 18.942.110,04 +307.317,07")
}

test "an amount is shown whole or not at all, and 80 columns show all that are under a billion" {
  (digits, columns, rate) = (each(1..=16), each(60, 72, 80, 100), each("0", "11", "900"))
  var app = App.new(workbook_of(nested))
  screen = press(edit app, "N\r{"7".repeat(digits)}\r\r0\r{down}\r\r{rate}\r", (columns, 24))
  pair = Pair.of(app.book.value, 0, 0)
  rows = pair.rows()[1..] + [pair.total_row("Sample")]
  amounts = rows.flat_map(row => copy row[1..])

  // Any other number in the panels is just digits, or a rate.
  for word in screen.lines()[1..20].join(" ").replace("│", " ").words() {
    if word[0] is '+' | '-' | '0'..='9' and word.to_int() is none and not word.has('%') {
      expect amounts.has(Text(word))
    }
  }

  fits = columns >= 80 and amounts.all(amount => amount.trim_prefix("+").size <= 14)
  for row in rows {
    expect has_row(screen, if fits { row[1..].join(" ").trim() } else { row[2] })
  }
}

test "a deep line's name stays in sight" {
  var app = App.new(workbook_of(nested))
  for tax in 0..20 { _ = press(edit app, "tT{tax}\r1\r") }
  expect press(edit app, bottom).contains("22 │ Goods")
}

test "however long its names, a row shows that it has settings, and its description gives them" {
  (outer, inner) = ("a".repeat(40), "b".repeat(40))
  var app =
    App.new(workbook_of("{outer} 10 +40 -51,11 <{inner}; .{inner} 1; ..Goods; Freight; Discount"))
  size = (each(60, 80), 24)
  screen = press(edit app, "", size)
  expect screen.contains("│ *aaa") and screen.contains("│ bbb")
  expect singly_spaced(press(edit app, down, size))
    .contains("With margin 40%, reduction 51,11%, less {inner}:")
}

const gestures = [
  up,
  down,
  "{down}{down}{down}",
  left,
  right,
  escape,
  "\r",
  "\t",
  bottom,
  "[",
  "]",
  "m",
  "m{down}\r",
  "c{down}\r",
  "i",
  "r",
  "j",
  "x",
  "u",
  "U",
  "D",
  "X",
  "xy",
  "Dy",
  "Xy",
  "w",
  "v",
  "?",
  "tA\r45\r",
  "tB\r55\ri",
  "\r\r70\r",
  "dCoupon\r2000\r\r\r",
  "gBolts\r1\r2\r3\r",
  "nOther\r\r\r\r",
  "sAcre\r",
  "b40\r10\ricms\r",
  "b\r100\rPIS\r",
  "b0\r0\r-\r",
  "\rRenamed\r\r",
  "a",
]

type Key = Int where 0 <= it < gestures.size
type Side = Int where 0 <= it <= 120

test "whatever keys are typed, the workbook can be saved, and undo goes back to the start" (
  choices: List<Key>,
  size: (Side, Side),
) {
  set_time_limit(120s)
  var app = example_app()
  for choice in choices.first_items(40) {
    before = copy app.book
    _ = press(edit app, gestures[choice], size)
    expect saved.decode(saved.encode(app.book.value)) == app.book.value
    if gestures[choice].size == 1 and app.notice is :refused(_) { expect app.book == before }
  }

  _ = press(edit app, "{escape}{escape}{"u".repeat(app.past.size)}")
  expect app.book.value == example_book()
}
