// A Session runs the view with no terminal.
import ./app { Question }
import ./comparison { Pair }
import ./examples { example_app, example_book, example_file, screen_after }
import ./saved
import ./sketch { sketch_of, workbook_of }
import ./typing {
  bottom, click, ctrl_c, delete, down, escape, f1, has_row, left, page_up, paste, press, right,
  shift_tab, singly_spaced, top, up, wheel_up, with_alt,
}
import ./workbook { Charge }

test "the screen has the outline, one invoice's lines, and every invoice's total" {
  screen = screen_after("")
  expect screen.contains("│ │ │ & COFINS 7,6% incl. ≈") and screen.contains("│ │ │ │ Goods")
  expect screen.contains("229,79") and screen.contains("1.504,28") and screen.contains("Collected")
}

test "the selected row is explained in words" {
  expect screen_after(down.repeat(2))
    .contains("ICMS is 18% of Goods, Discount, PIS, COFINS, ICMS; rounded half up.")
  expect screen_after(down.repeat(5))
    .contains("Goods (price) is in the base of IPI, ICMS, PIS, COFINS,")
  expect screen_after(down.repeat(7)).contains("Freight (freight) is in no tax's base")
}

test "keys turn to the other states and invoices, and wrap around" {
  expect screen_after(each("\t", shift_tab)).contains("1.627,77")
  expect screen_after("\t\t") == screen_after("")
  expect screen_after(each("]", "[[")).contains("48.250,90")
}

// Returns the outline after these keys are typed.
fn outline_after(sketch: Str, keys: Str) -> Text {
  var app = App.new(workbook_of(sketch))
  _ = press(edit app, keys)
  sketch_of(app.outline())
}

const nested = "A 10; .B 20 in; ..Goods; .Discount; Freight"

test "moving freight recalculates every invoice beside the previous arrangement" {
  screen = screen_after("{down.repeat(7)}{right}")
  expect screen.contains("Moved Freight under IPI.")
  expect has_row(screen, "IPI 127,66 137,66 +10,00")
  expect has_row(screen, "Total 1.504,28 1.514,28 +10,00")
  expect has_row(screen, "Pallet 69.898,09 70.112,09 +214,00")
}

test "the arrows nest a line and take it out" {
  expect outline_after(nested, "{down.repeat(4)}{right}")
    == "A 10; .B 20 in; ..Goods; ..Discount; Freight"
  expect outline_after(nested, "{down.repeat(3)}{left}{left}")
    == "A 10; .B 20 in; .Discount; Goods; Freight"
}

test "a long move is previewed, and then compared with where it started" {
  var app = App.new(workbook_of(nested))
  preview = press(edit app, "{down.repeat(5)}m{down}{down}{down}")
  expect preview.contains("Move Freight under B?") and has_row(preview, "Total 1.420,00 1.457,50")
  expect sketch_of(app.outline()) == nested

  expect has_row(press(edit app, "\r"), "Total 1.420,00 1.457,50 +37,50")
  expect app.book.states[0].previous.map(sketch_of) == nested
}

test "a move can be canceled, or can go back up" {
  expect outline_after(nested, "{down.repeat(5)}m{down}{escape}") == nested
  expect outline_after(nested, "{down.repeat(3)}m{up}{up}\r")
    == "A 10; .B 20 in; .Discount; Goods; Freight"
}

test "a charge that's counted again is billed once, and its extra line can be removed" {
  var app = App.new(workbook_of("A 10; .Goods; B 5; Freight; Discount"))
  screen = press(edit app, "{down.repeat(2)}c{down}\r")
  expect screen.contains("Goods (again)") and has_row(screen, "Total 1.150,00 1.200,00 +50,00")
  _ = press(edit app, "x")
  expect sketch_of(app.outline()) == "A 10; .Goods; B 5; Freight; Discount"
}

test "keys mark a tax, join it to another and remove it" {
  rest = "; .Goods; Freight; Discount"
  expect outline_after("A 10{rest}", "{down}irr") == "A 10 in down{rest}"
  expect outline_after("A 10; .B 5; ..Goods; Freight; Discount", "{down}j") == "A 10 & B 5{rest}"
  expect outline_after("A 10 & B 5{rest}", "{down}{down}j")
    == "B 5; .A 10; ..Goods; Freight; Discount"
  expect outline_after("A 10 & B 5{rest}", "{down}x") == "B 5{rest}"
}

test "a change that brings self-inclusive rates to 100% is refused, and changes nothing" {
  book = workbook_of("A 60 in; .B 40; ..Goods; C 40 in; .Freight; Discount")
  var app = App.new(book)
  screen = press(
    edit app,
    each("{down.repeat(2)}i", "{down.repeat(4)}{right}", "{down.repeat(4)}m{down}\r"),
  )
  expect screen.contains("self-inclusive rates must stay under 100%")
  expect app.book.value == book and app.past.is_empty()
}

test "undo brings back a charge that was removed, and redo removes it again" {
  var app = example_app()
  expect not press(edit app, "{down.repeat(7)}xy").contains("│ Freight")
  _ = press(edit app, "\tu")
  expect app.book.value == example_book() and app.state == 0
  expect press(edit app, "u").contains("nothing to undo")
  _ = press(edit app, "U")
  expect app.book.charges.size == 2
}

test "X asks about the state, and the last one is refused with no question" {
  var app = example_app()
  expect press(edit app, "X").contains("Remove the state São Paulo?")
  expect press(edit app, "q") == screen_after("")
  _ = press(edit app, "XY")
  expect app.book.states.map(state => state.name) == ["Bahia"]
  expect press(edit app, "X").contains("at least one state") and app.question is none
  expect has_row(press(edit app, "u"), "Total 1.504,28") and app.book.value == example_book()
}

test "x asks about a charge's last line, but not about a tax" {
  var app = example_app()
  screen = press(edit app, "{down.repeat(7)}x", (each(60, 80), 24))
  expect screen.contains("Remove the charge Freight?")
    and screen.contains("every state and invoice")
  expect screen.contains("Press y to go ahead, or any other key to cancel.")
  expect has_row(press(edit app, "y"), "Total 1.404,28")
  expect has_row(press(edit app, "u"), "Total 1.504,28")
  expect has_row(screen_after("{down}x"), "Total 1.504,28 1.376,62")
}

test "any key but y declines a question, and does nothing else" {
  question = each(
    Question.remove(:state(0)),
    :remove(:sample(0)),
    :remove(:charge(1)),
    :replace_report("report.txt"),
  )

  var keys: List<Text> = [
    up,
    down,
    left,
    right,
    delete,
    shift_tab,
    page_up,
    f1,
    with_alt("y"),
    paste("y"),
  ]
  for code in 0..128 { keys.push("{Char(u8(code))}") }

  var before = example_app()
  _ = press(edit before, down.repeat(7))
  for key in keys {
    if key is "y" | "Y" or key == ctrl_c { continue }
    var app = App { ..before, question }, session = ui.Session.new((80, 24))
    session.send_keys(key)
    _ = session.render((edit provider) => with ui.View = edit provider { show(edit app) })
    expect app == before and not session.has_quit()
  }
}

test "the mouse neither answers a question nor selects another row behind it" {
  click_or_wheel = each(click(0, 5), wheel_up(0, 5))
  asked = "{down.repeat(7)}x"
  expect screen_after(asked + click_or_wheel) == screen_after(asked)
  expect screen_after("{asked}{click_or_wheel}y") == screen_after("{asked}y")
}

test "an outline is built from the starter" {
  var app = App.new(Workbook.starter())
  screen = press(edit app, "{down}tICMS\r18\ritIPI\r10\r")
  expect sketch_of(app.outline()) == "IPI 10; .ICMS 18 in; ..Goods; Freight; Discount"
  expect has_row(screen, "Total 1.269,51 1.391,46 +121,95")
}

test "a new charge goes under the selected tax, or beside the selected charge" {
  expect outline_after(nested, "{down}fCrate\r5\r")
    == "A 10; .B 20 in; ..Goods; .Discount; .Crate; Freight"
  expect outline_after(nested, "{down.repeat(3)}gCrate\r5\r")
    == "A 10; .B 20 in; ..Goods; ..Crate; .Discount; Freight"
  expect outline_after(nested, "dCrate\r5\r") == "{nested}; Crate"
  expect has_row(screen_after("dCoupon\r4,28\r\r\r"), "Total 1.500,00")
}

test "a field that's left empty keeps its value" {
  expect outline_after(nested, "{down.repeat(2)}\r\r7,6\r") == nested.replace("20", "7,6")
  expect outline_after(nested, "{down.repeat(3)}\rBolts\r\r") == nested.replace("Goods", "Bolts")
}

test "a form that's refused stays open, and changes nothing" {
  (keys, reason) = each(
    ("{down.repeat(2)}\r\r100\r", "self-inclusive rates must stay"),
    ("t\r5\r", "it needs a name"),
    ("tC\r\r", "has to be a percentage"),
    ("ta\r5\r", "two taxes called"),
    ("gCrate\r-5\r", "Sample needs an amount"),
    ("ggoods\r5\r", "used twice"),
  )
  var app = App.new(workbook_of(nested))
  expect press(edit app, keys).contains(reason) and app.form is not none
  _ = press(edit app, escape)
  expect app.form is none and app.book.value == workbook_of(nested)
}

// Returns the keys that rename the example's last row, which is its freight.
fn rename_freight(name: Str) -> Text { "{bottom}\r{name}\r\r\r\r" }

test "a form refuses a name that another of an invoice's lines has" {
  (keys, reason) = each(
    (rename_freight("icms"), "ICMS is a tax in São Paulo."),
    (rename_freight("total"), `"Total" is one of an invoice's own lines.`),
    (rename_freight("Rounding difference"), `"Rounding difference" is one of`),
    (rename_freight("FECP"), "FECP is a tax in Bahia."),
    ("tGoods\r5\r", "Goods is a charge."),
    ("t= Total\r5\r", `"= Total" is one of`),
  )
  var app = example_app()
  screen = press(edit app, keys)
  expect app.book.value == example_book()
  expect screen.contains(reason) and app.form is not none
  expect has_row(screen_after(rename_freight("Total freight")), "Total freight 100,00")
}

test "a tax's name is taken for as long as a previous arrangement has it" {
  var app = example_app()
  screen = press(edit app, "\t{down.repeat(3)}x{rename_freight("FECP")}")
  expect screen.contains("FECP is a tax in Bahia's previous arrangement.")
  _ = press(edit app, escape)
  expect has_row(press(edit app, "{top}{down}r{rename_freight("FECP")}"), "FECP 100,00 100,00")
}

test "a saved charge with a tax's name opens, prints and is edited, but can't take that name back" {
  var app = App.new(saved.decode(example_file.replace("Freight", "ICMS")))
  expect has_row(press(edit app, ""), "Total 1.504,28")
  expect has_row(worked.report(app.book.value), "= Total 1.504,28")
  expect has_row(press(edit app, each("{bottom}\r\r200\r\r\r", "N\r\r200\r\r")), "Total 1.604,28")
  expect press(edit app, rename_freight("Freight")).contains("Changed Freight.")
  expect press(edit app, rename_freight("ICMS")).contains("ICMS is a tax in São Paulo.")
  expect app.book.charges[1].name == "Freight"
}

test "a sample invoice is added, edited and removed" {
  var app = App.new(workbook_of(nested))
  expect has_row(press(edit app, "nLarge\r2.000\r\r0\r"), "Large 2.850,00")
  expect has_row(press(edit app, "N\r\r0\r\r"), "Large 2.750,00")
  expect press(edit app, "DyD").contains("at least one") and app.book.samples == ["Sample"]
}

test "a new state starts as a copy, and then changes alone" {
  var app = App.new(workbook_of(nested))
  _ = press(edit app, "sBahia\r{down}xSCeará\r")
  expect app.book.states.map(state => state.name) == ["São Paulo", "Ceará"]
  expect app.book.states[0].outline != app.book.states[1].outline
  _ = press(edit app, "Xy")
  expect app.book.value == workbook_of(nested)
}

test "the worked calculation scrolls, and follows the selected invoice" {
  expect screen_after("w").contains("Base = 950,00 ÷ (100% - 1,65% - 7,6%)")
  expect has_row(screen_after("w]{bottom}"), "= Total 69.898,09")
  expect screen_after("w{escape}") == screen_after("")
}

test "a wide screen has the previous calculation beside the new one" {
  var app = example_app()
  screen = press(edit app, "{down.repeat(7)}{right}w", (140, 60))
  expect has_row(screen, "PREVIOUS NOW") and has_row(screen, "= Total 1.504,28 = Total 1.514,28")
  expect screen.contains("IPI = 10% × 1.276,62") and screen.contains("IPI = 10% × 1.376,62")
}

test "the states are side by side, and scroll if there are many" {
  expect has_row(screen_after("v{bottom}"), "Total 1.504,28 1.627,77")
  many = "sAcre\rsPará\rsGoiás\rv"
  expect not screen_after(many).lines()[2].contains("Goiás")
  expect screen_after("{many}{right.repeat(9)}").lines()[2].contains("Goiás")
}

test "the selected state is named, even after two long names" {
  long_names = "sRio Grande do Sul (interestadual)\rsRio Grande do Norte (interestadual)\r"
  expect screen_after("{long_names}sAcre\r").lines()[0].contains("Acre")
}

test "whatever the states are called, the bar has the selected one's whole name" {
  (size, columns) = (each(1, 12, 19, 28, 29, 30, 38, 57), each(80, 100))
  var app = App.new(Workbook.starter())
  for letter in ["a", "é", "c", "d", "e"] { _ = press(edit app, "s{letter.repeat(size)}\r") }
  for _ in 0..app.book.states.size {
    bar = press(edit app, "\t", (columns, 24)).lines()[0]
    expect bar.contains(" {app.book.states[app.state].name}")
  }
}

test "the help fits an ordinary terminal's width" {
  expect screen_after("?").contains("Arranging")
  expect pages.width_of(pages.help_lines()) <= 77
}

test "a long invoice keeps its total in sight, and a long form its refusal" {
  var app = App.new(workbook_of(nested))
  for part in 0..30 { _ = press(edit app, "gPart {part}\r1\r") }
  screen = press(edit app, "")
  expect has_row(screen, "Total 1.450,00")
    and has_row(screen, "B 250,00")
    and screen.contains(" more")

  screen_with_form = press(edit app, "n{"\r".repeat(34)}")
  expect screen_with_form.contains("it needs a name")
    and has_row(screen_with_form, "│ Part 29 1,00")
}

test "a form tells long names apart" {
  var app = example_app()
  _ = press(
    edit app,
    "{bottom}\rFrete rodoviário municipal\r\r\r\rfFrete rodoviário interestadual\r\r\r\r",
  )
  screen = press(edit app, "N")
  expect has_row(screen, "│ Frete rodoviário municipal 100,00")
  expect has_row(screen, "│ Frete rodoviário interestadual 0,00")

  long_name = "Pedido de revenda para Feira de Santana"
  _ = press(edit app, escape)
  _ = press(edit app, "]N{long_name}\r\r\r\r\r")
  expect has_row(press(edit app, "{top}{down.repeat(5)}\r"), "│ {long_name} 48.250,90")
}

test "a form shows amounts whole, and from 80 columns, names of up to 40 columns" {
  set_time_limit(120s)
  (width, letters, columns) = (each(2, 18, 20, 38, 40), each("aé", "税"), each(60, 80, 81, 120))
  name = letters.repeat(width / 2)
  largest = "92.233.720.368.547.758,07"
  var app = App.new(Workbook.starter())
  _ = press(edit app, "N{name}\r\r\r\r{down}\r{name}\r{largest}\r")

  // With many fields, a scrollbar takes a column.
  for more in 0..each(0, 12) {
    charge = app.book.charges[1]
    app.set_charge(app.book.charges.size, Charge { ..charge, name: "Part {more}" })
    app.set_sample(
      app.book.samples.size,
      "Order {more}",
      app.book.charges.map(other => other.amounts[0]),
    )
  }

  for (keys, amount) in [
    ("N", largest),
    ("n", largest),
    ("{top}{down}\r", largest),
    ("g", "0,00"),
  ] {
    screen = press(edit app, keys, (columns, 24))
    expect has_row(screen, if columns >= 80 { "│ {name} {amount} " } else { " {amount} " })
    app.form = none
  }
}

test "a large invoice doesn't cut off the changes on an ordinary terminal" {
  screen = screen_after("]N\r12.000.000\r900.000\r\r[{bottom}m{down}{down}")
  expect has_row(screen, "Total 1.504,28 1.538,43 +34,15")
  expect has_row(screen, "18.634.792,97 18.942.110,04 +307.317,07")
}

test "an amount is shown whole or not at all, and 80 columns show all that are under a billion" {
  (digits, columns, rate) = (each(1..=16), each(60, 72, 80, 100), each("0", "11", "900"))
  var app = App.new(workbook_of(nested))
  screen = press(edit app, "N\r{"7".repeat(digits)}\r\r0\r{down}\r\r{rate}\r", (columns, 24))
  pair = Pair.of(app.book.value, 0, 0)
  rows = pair.rows()[1..] + [pair.total_row("Sample")]
  amounts = rows.flat_map(row => copy row[1..])

  // Any other number in the panels is just digits, or a rate.
  for word in screen.lines()[1..20].join(" ").replace("│", " ").words() {
    if word[0] is '+' | '-' | '0'..='9' and word.to_int() is none and not word.has('%') {
      expect amounts.has(Text(word))
    }
  }

  fits = columns >= 80 and amounts.all(amount => amount.trim_prefix("+").size <= 14)
  for row in rows {
    expect has_row(screen, if fits { row[1..].join(" ").trim() } else { row[2] })
  }
}

test "a deep line's name stays in sight" {
  var app = App.new(workbook_of(nested))
  for tax in 0..20 { _ = press(edit app, "tT{tax}\r1\r") }
  expect press(edit app, bottom).contains("22 │ Goods")
}

test "b on any row but a tax asks for one" {
  var app = example_app()
  expect press(edit app, each("b", "{bottom}b")).contains("select a tax") and app.form is none
}

test "b sets, keeps and clears each setting" {
  (keys, settings) = each(
    ("\r\r\r", " +40 -10 <B"),
    ("7,5%\r100\r b\r", " +7,5 -100 <B"),
    ("0\r\r\r", " -10 <B"),
    ("\r0,00\r\r", " +40 <B"),
    ("\r\r-\r", " +40 -10"),
    ("0\r0\r-\r", ""),
  )
  expect outline_after(nested.replace("A 10", "A 10 +40 -10 <B"), "{down}b{keys}")
    == nested.replace("A 10", "A 10{settings}")
}

test "a tax whose name is a dash can be deducted, and the form says how to clear it" {
  var app = App.new(workbook_of(nested))
  expect screen_after("{down}b").contains(" - to clear Less")
  expect press(edit app, "{down}{down}\r-\r\r{up}b").contains(" -- to clear Less")
  expect press(edit app, "\r\r-\r").contains("Changed A: less -.")
  expect press(edit app, "b\r\r--\r").contains("Changed A: no margin, reduction or deduction.")
}

test "a b form that's refused stays open with its reason, and changes nothing" {
  (keys, reason) = each(
    ("-5\r\r\r", "the margin has to be a percentage"),
    ("5\rhalf\r\r", "the reduction has to be a percentage"),
    ("5\r100,000001\r\r", "at most 100%"),
    ("400\r\r\r", "must stay under 100%"),
    ("5\r5\ra\r", "B can deduct A only"),
  )
  var app = App.new(workbook_of(nested))
  expect press(edit app, "{down}{down}b{keys}", (each(60, 80), 24)).contains(reason)
  expect app.form is not none and app.book.value == workbook_of(nested)
}

test "however long its names, a row shows that it has settings, and its description gives them" {
  (outer, inner) = ("a".repeat(40), "b".repeat(40))
  var app =
    App.new(workbook_of("{outer} 10 +40 -51,11 <{inner}; .{inner} 1; ..Goods; Freight; Discount"))
  size = (each(60, 80), 24)
  screen = press(edit app, "", size)
  expect screen.contains("│ *aaa") and screen.contains("│ bbb")
  expect singly_spaced(press(edit app, down, size))
    .contains("With margin 40%, reduction 51,11%, less {inner}:")
}

const gestures = [
  up,
  down,
  "{down}{down}{down}",
  left,
  right,
  escape,
  "\r",
  "\t",
  bottom,
  "[",
  "]",
  "m",
  "m{down}\r",
  "c{down}\r",
  "i",
  "r",
  "j",
  "x",
  "u",
  "U",
  "D",
  "X",
  "xy",
  "Dy",
  "Xy",
  "w",
  "v",
  "?",
  "tA\r45\r",
  "tB\r55\ri",
  "\r\r70\r",
  "dCoupon\r2000\r\r\r",
  "gBolts\r1\r2\r3\r",
  "nOther\r\r\r\r",
  "sAcre\r",
  "b40\r10\ricms\r",
  "b\r100\rPIS\r",
  "b0\r0\r-\r",
  "\rRenamed\r\r",
  "a",
]

type Key = Int where 0 <= it < gestures.size
type Side = Int where 0 <= it <= 120

test "whatever keys are typed, the workbook can be saved, and undo goes back to the start" (
  choices: List<Key>,
  size: (Side, Side),
) {
  set_time_limit(120s)
  var app = example_app()
  for choice in choices.first_items(40) {
    before = copy app.book
    _ = press(edit app, gestures[choice], size)
    expect saved.decode(saved.encode(app.book.value)) == app.book.value
    if gestures[choice].size == 1 and app.notice is :refused(_) { expect app.book == before }
  }

  _ = press(edit app, "{escape}{escape}{"u".repeat(app.past.size)}")
  expect app.book.value == example_book()
}
