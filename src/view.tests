// A Session runs the view with no terminal.
import ./app { Question }
import ./comparison { Pair }
import ./examples { example_app, example_book, screen_after }
import ./saved
import ./sketch { nested, sketch_of, workbook_of }
import ./typing {
  bottom, click, ctrl_c, delete, down, escape, f1, has_row, left, outline_after, page_up, paste,
  press, right, row, shift_tab, singly_spaced, up, wheel_up, with_alt,
}
import ./workbook

test "the screen has the outline, one invoice's lines, and every invoice's total" {
  screen = screen_after("")
  expect screen.contains("│ │ │ & COFINS 7,6% incl. ≈") and screen.contains("│ │ │ │ Goods")
  expect screen.contains("229,79") and screen.contains("1.504,28") and screen.contains("Collected")
}

test "the selected row is explained in words" {
  expect screen_after(down.repeat(2))
    .contains("ICMS is 18% of Goods, Discount, PIS, COFINS, ICMS; rounded half up.")
  expect screen_after(down.repeat(5))
    .contains("Goods (price) is in the base of IPI, ICMS, PIS, COFINS,")
  expect screen_after(down.repeat(7)).contains("Freight (freight) is in no tax's base")
}

test "keys turn to the other states and invoices, and wrap around" {
  expect screen_after(each("\t", shift_tab)).contains("1.627,77")
  expect screen_after("\t\t") == screen_after("")
  expect screen_after(each("]", "[[")).contains("48.250,90")
}

test "moving freight recalculates every invoice beside the previous arrangement" {
  screen = screen_after("{down.repeat(7)}{right}")
  expect screen.contains("Moved Freight under IPI.")
  expect has_row(screen, "IPI 127,66 137,66 +10,00")
  expect has_row(screen, "Total 1.504,28 1.514,28 +10,00")
  expect has_row(screen, "Pallet 69.898,09 70.112,09 +214,00")
}

test "the arrows nest a line and take it out" {
  expect outline_after(nested, "{down.repeat(4)}{right}")
    == "A 10; .B 20 in; ..Goods; ..Discount; Freight"
  expect outline_after(nested, "{down.repeat(3)}{left}{left}")
    == "A 10; .B 20 in; .Discount; Goods; Freight"
}

test "a long move is previewed, and then compared with where it started" {
  var app = App.new(workbook_of(nested))
  preview = press(edit app, "{down.repeat(5)}m{down}{down}{down}")
  expect preview.contains("Move Freight under B?") and has_row(preview, "Total 1.420,00 1.457,50")
  expect sketch_of(app.outline()) == nested

  expect has_row(press(edit app, "\r"), "Total 1.420,00 1.457,50 +37,50")
  expect app.book.states[0].previous.map(sketch_of) == nested
}

test "a move can be canceled, or can go back up" {
  expect outline_after(nested, "{down.repeat(5)}m{down}{escape}") == nested
  expect outline_after(nested, "{down.repeat(3)}m{up}{up}\r")
    == "A 10; .B 20 in; .Discount; Goods; Freight"
}

test "a charge that's counted again is billed once, and its extra line can be removed" {
  var app = App.new(workbook_of("A 10; .Goods; B 5; Freight; Discount"))
  screen = press(edit app, "{down.repeat(2)}c{down}\r")
  expect screen.contains("Goods (again)") and has_row(screen, "Total 1.150,00 1.200,00 +50,00")
  _ = press(edit app, "x")
  expect sketch_of(app.outline()) == "A 10; .Goods; B 5; Freight; Discount"
}

test "keys mark a tax, join it to another and remove it" {
  rest = "; .Goods; Freight; Discount"
  expect outline_after("A 10{rest}", "{down}irr") == "A 10 in down{rest}"
  expect outline_after("A 10; .B 5; ..Goods; Freight; Discount", "{down}j") == "A 10 & B 5{rest}"
  expect outline_after("A 10 & B 5{rest}", "{down}{down}j")
    == "B 5; .A 10; ..Goods; Freight; Discount"
  expect outline_after("A 10 & B 5{rest}", "{down}x") == "B 5{rest}"
}

test "a change that brings self-inclusive rates to 100% is refused, and changes nothing" {
  book = workbook_of("A 60 in; .B 40; ..Goods; C 40 in; .Freight; Discount")
  var app = App.new(book)
  screen = press(
    edit app,
    each("{down.repeat(2)}i", "{down.repeat(4)}{right}", "{down.repeat(4)}m{down}\r"),
  )
  expect screen.contains("self-inclusive rates must stay under 100%")
  expect app.book.value == book and app.past.is_empty()
}

test "undo brings back a charge that was removed, and redo removes it again" {
  var app = example_app()
  expect not press(edit app, "{down.repeat(7)}xy").contains("│ Freight")
  _ = press(edit app, "\tu")
  expect app.book.value == example_book() and app.state == 0
  expect press(edit app, "u").contains("nothing to undo")
  _ = press(edit app, "U")
  expect app.book.charges.size == 2
}

test "X asks about the state, and the last one is refused with no question" {
  var app = example_app()
  expect press(edit app, "X").contains("Remove the state São Paulo?")
  expect press(edit app, "q") == screen_after("")
  _ = press(edit app, "XY")
  expect app.book.states.map(state => state.name) == ["Bahia"]
  expect press(edit app, "X").contains("at least one state") and app.question is none
  expect has_row(press(edit app, "u"), "Total 1.504,28") and app.book.value == example_book()
}

test "x asks about a charge's last line, but not about a tax" {
  var app = example_app()
  screen = press(edit app, "{down.repeat(7)}x", (each(60, 80), 24))
  expect screen.contains("Remove the charge Freight?")
    and screen.contains("every state and invoice")
  expect screen.contains("Press y to go ahead, or any other key to cancel.")
  expect has_row(press(edit app, "y"), "Total 1.404,28")
  expect has_row(press(edit app, "u"), "Total 1.504,28")
  expect has_row(screen_after("{down}x"), "Total 1.504,28 1.376,62")
}

test "any key but y declines a question, and does nothing else" {
  question = each(
    Question.remove(:state(0)),
    :remove(:sample(0)),
    :remove(:charge(1)),
    :replace_report("report.txt"),
  )

  var keys: List<Text> = [
    up,
    down,
    left,
    right,
    delete,
    shift_tab,
    page_up,
    f1,
    with_alt("y"),
    paste("y"),
  ]
  for code in 0..128 { keys.push("{Char(u8(code))}") }

  var before = example_app()
  _ = press(edit before, down.repeat(7))
  for key in keys {
    if key is "y" | "Y" or key == ctrl_c { continue }
    var app = App { ..before, question }, session = ui.Session.new((80, 24))
    session.send_keys(key)
    _ = session.render((edit provider) => with ui.View = edit provider { show(edit app) })
    expect app == before and not session.has_quit()
  }
}

test "the mouse neither answers a question nor selects another row behind it" {
  click_or_wheel = each(click(0, 5), wheel_up(0, 5))
  asked = "{down.repeat(7)}x"
  expect screen_after(asked + click_or_wheel) == screen_after(asked)
  expect screen_after("{asked}{click_or_wheel}y") == screen_after("{asked}y")
}

test "the worked calculation scrolls, and follows the selected invoice" {
  expect screen_after("w").contains("Base = 950,00 ÷ (100% - 1,65% - 7,6%)")
  expect has_row(screen_after("w]{bottom}"), "= Total 69.898,09")
  expect screen_after("w{escape}") == screen_after("")
}

test "a wide screen has the previous calculation beside the new one" {
  var app = example_app()
  screen = press(edit app, "{down.repeat(7)}{right}w", (140, 60))
  expect has_row(screen, "PREVIOUS NOW") and has_row(screen, "= Total 1.504,28 = Total 1.514,28")
  expect screen.contains("IPI = 10% × 1.276,62") and screen.contains("IPI = 10% × 1.376,62")
}

test "the states are side by side, and scroll if there are many" {
  expect has_row(screen_after("v{bottom}"), "Total 1.504,28 1.627,77")
  many = "sAcre\rsPará\rsGoiás\rv"
  expect not screen_after(many).lines()[2].contains("Goiás")
  expect screen_after("{many}{right.repeat(9)}").lines()[2].contains("Goiás")
}

test "the selected state is named, even after two long names" {
  long_names = "sRio Grande do Sul (interestadual)\rsRio Grande do Norte (interestadual)\r"
  expect screen_after("{long_names}sAcre\r").lines()[0].contains("Acre")
}

test "whatever the states are called, the bar has the selected one's whole name" {
  (size, columns) = (each(1, 12, 19, 28, 29, 30, 38, 57), each(80, 100))
  var app = App.new(Workbook.starter())
  for letter in ["a", "é", "c", "d", "e"] { _ = press(edit app, "s{letter.repeat(size)}\r") }
  for _ in 0..app.book.states.size {
    bar = press(edit app, "\t", (columns, 24)).lines()[0]
    expect bar.contains(" {app.book.states[app.state].name}")
  }
}

test "the help fits an ordinary terminal's width" {
  expect screen_after("?").contains("Arranging")
  expect pages.width_of(pages.help_lines()) <= 77
}

test "a long invoice keeps its total in sight, and a long form its refusal" {
  var app = App.new(workbook_of(nested))
  for part in 0..30 { _ = press(edit app, "gPart {part}\r1\r") }
  screen = press(edit app, "")
  expect has_row(screen, "Total 1.450,00")
    and has_row(screen, "B 250,00")
    and screen.contains(" more")

  screen_with_form = press(edit app, "n{"\r".repeat(34)}")
  expect screen_with_form.contains("it needs a name")
    and has_row(screen_with_form, "│ Part 29 1,00")
}

test "a large invoice doesn't cut off the changes on an ordinary terminal" {
  screen = screen_after("]N\r12.000.000\r900.000\r\r[{bottom}m{down}{down}")
  expect has_row(screen, "Total 1.504,28 1.538,43 +34,15")
  expect has_row(screen, "18.634.792,97 18.942.110,04 +307.317,07")
}

test "an amount is shown whole or not at all, and 80 columns show all that are under a billion" {
  (digits, columns, rate) = (each(1..=16), each(60, 72, 80, 100), each("0", "11", "900"))
  var app = App.new(workbook_of(nested))
  screen = press(edit app, "N\r{"7".repeat(digits)}\r\r0\r{down}\r\r{rate}\r", (columns, 24))
  pair = Pair.of(app.book.value, 0, 0)
  rows = pair.rows()[1..] + [pair.total_row("Sample")]
  amounts = rows.flat_map(row => copy row[1..])

  // Any other number in the panels is just digits, or a rate.
  for word in screen.lines()[1..20].join(" ").replace("│", " ").words() {
    if word[0] is '+' | '-' | '0'..='9' and word.to_int() is none and not word.has('%') {
      expect amounts.has(Text(word))
    }
  }

  fits = columns >= 80 and amounts.all(amount => amount.trim_prefix("+").size <= 14)
  for row in rows {
    expect has_row(screen, if fits { row[1..].join(" ").trim() } else { row[2] })
  }
}

test "a deep line's name stays in sight" {
  var app = App.new(workbook_of(nested))
  for tax in 0..20 { _ = press(edit app, "tT{tax}\r1\r") }
  expect press(edit app, bottom).contains("22 │ Goods")
}

test "however long its names, a row shows that it has settings, and its description gives them" {
  (outer, inner) = ("a".repeat(40), "b".repeat(40))
  var app =
    App.new(workbook_of("{outer} 10 +40 -51,11 <{inner}; .{inner} 1; ..Goods; Freight; Discount"))
  size = (each(60, 80), 24)
  screen = press(edit app, "", size)
  expect screen.contains("│ *aaa") and screen.contains("│ bbb")
  expect singly_spaced(press(edit app, down, size))
    .contains("With margin 40%, reduction 51,11%, less {inner}:")
}

const gestures = [
  up,
  down,
  "{down}{down}{down}",
  left,
  right,
  escape,
  "\r",
  "\t",
  bottom,
  "[",
  "]",
  "m",
  "m{down}\r",
  "c{down}\r",
  "i",
  "r",
  "j",
  "x",
  "u",
  "U",
  "D",
  "X",
  "xy",
  "Dy",
  "Xy",
  "w",
  "v",
  "?",
  "tA\r45\r",
  "tB\r55\ri",
  "\r\r70\r",
  "dCoupon\r2000\r\r\r",
  "gBolts\r1\r2\r3\r",
  "nOther\r\r\r\r",
  "sAcre\r",
  "b40\r10\ricms\r",
  "b\r100\rPIS\r",
  "b0\r0\r-\r",
  "\rRenamed\r\r",
  "a",
]

type Key = Int where 0 <= it < gestures.size
type Side = Int where 0 <= it <= 120

test "whatever keys are typed, the workbook can be saved, and undo goes back to the start" (
  choices: List<Key>,
  size: (Side, Side),
) {
  set_time_limit(120s)
  var app = example_app()
  for choice in choices.first_items(40) {
    before = copy app.book
    _ = press(edit app, gestures[choice], size)
    expect saved.decode(saved.encode(app.book.value)) == app.book.value
    if gestures[choice].size == 1 and app.notice is :refused(_) { expect app.book == before }
  }

  _ = press(edit app, "{escape}{escape}{"u".repeat(app.past.size)}")
  expect app.book.value == example_book()
}
