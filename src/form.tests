import unicode
import ./examples { example_app, screen_after }
import ./outline { Outline, taxes_in }
import ./saved
import ./sketch { nested, outline_of, sketch_of, workbook_of }
import ./typing { down, escape, has_row, outline_after, press, row }
import ./workbook { State, Workbook }

const own_lines: List<Text> = ["Total", "= Total", "Rounding difference"]

// Returns a workbook whose file has had one name replaced by hand.
fn edited_book(name: Str, replacement: Str) -> Workbook {
  bahia = State {
    name: "Bahia",
    outline: outline_of("A 1 & Ação 2; .Goods; Freight; Discount"),
    previous: outline_of("Gone 3; .Goods; Freight; Discount"),
  }

  book = workbook_of("Old 1 & Ação 2; .Goods; Freight; Discount")
    .rearranged(0, outline_of("A 1 & B 2; .Goods; Freight; Discount"))
    .with_state(1, bahia)
  saved.decode(saved.encode(book).replace("\"{name}\"", "\"{replacement}\""))
}

fn is_alike(a: Str, b: Str) -> Bool { unicode.lower(a.trim()) == unicode.lower(b.trim()) }

fn has_tax_called(arrangement: Outline?, name: Str) -> Bool {
  arrangement is some(found) and taxes_in(found.lines).any(tax => is_alike(tax.name, name))
}

fn may_give(app: App, blank: Form, name: Str) -> Bool {
  if is_alike(blank.fields[0].current, name) { return true }
  if own_lines.any(own => is_alike(own, name)) { return false }
  if app.book.charges.any(charge => is_alike(charge.name, name)) { return false }
  if blank.topic is :new_tax | :tax { return not has_tax_called(app.outline(), name) }
  not app.book.states.any(
    state => has_tax_called(state.outline, name) or has_tax_called(state.previous, name)
  )
}

test "every form, on every row, accepts a name just if it's free or is left as it was" {
  set_time_limit(120s)
  book = each(
    edited_book("A", "A"),
    edited_book("Freight", "a"),
    edited_book("Freight", " Total "),
    edited_book("Goods", "Gone"),
    edited_book("B", "Rounding difference"),
  )

  names =
    own_lines + ["A", "B", "Ação", "Old", "Gone", "Goods", "Freight", "Bahia", "Sample", "Totals"]
  for cursor in App.new(book).rows() {
    before = App { ..App.new(book), cursor }
    var blanks = Kind.all.map(kind => new_charge(before, kind)) + [new_tax()]
    if for_selection(before) is some(blank) { blanks.push(blank) }
    for blank in blanks {
      for name in names + names.map(plain => " {unicode.upper(plain)}") {
        var filled = copy blank
        filled.fields[0].typed = name
        filled.fields[1].typed = "7"
        var app = App { ..before, form: filled }
        submit(edit app)
        expect (app.form is none) == may_give(before, blank, name)
        expect (app.book != before.book) == (app.form is none)
      }
    }
  }
}

test "an outline is built from the starter" {
  var app = App.new(Workbook.starter())
  screen = press(edit app, "{down}tICMS\r18\ritIPI\r10\r")
  expect sketch_of(app.outline()) == "IPI 10; .ICMS 18 in; ..Goods; Freight; Discount"
  expect has_row(screen, "Total 1.269,51 1.391,46 +121,95")
}

test "a new charge goes under the selected tax, or beside the selected charge" {
  expect outline_after(nested, "{down}fCrate\r5\r")
    == "A 10; .B 20 in; ..Goods; .Discount; .Crate; Freight"
  expect outline_after(nested, "{down.repeat(3)}gCrate\r5\r")
    == "A 10; .B 20 in; ..Goods; ..Crate; .Discount; Freight"
  expect outline_after(nested, "dCrate\r5\r") == "{nested}; Crate"
  expect has_row(screen_after("dCoupon\r4,28\r\r\r"), "Total 1.500,00")
}

test "a field that's left empty keeps its value" {
  expect outline_after(nested, "{down.repeat(2)}\r\r7,6\r") == nested.replace("20", "7,6")
  expect outline_after(nested, "{down.repeat(3)}\rBolts\r\r") == nested.replace("Goods", "Bolts")
}

test "a form that's refused stays open, and changes nothing" {
  (keys, reason) = each(
    ("{down.repeat(2)}\r\r100\r", "self-inclusive rates must stay"),
    ("t\r5\r", "it needs a name"),
    ("tC\r\r", "has to be a percentage"),
    ("ta\r5\r", "two taxes called"),
    ("gCrate\r-5\r", "Sample needs an amount"),
    ("ggoods\r5\r", "used twice"),
  )
  var app = App.new(workbook_of(nested))
  expect press(edit app, keys).contains(reason) and app.form is not none
  _ = press(edit app, escape)
  expect app.form is none and app.book.value == workbook_of(nested)
}

test "a sample invoice is added, edited and removed" {
  var app = App.new(workbook_of(nested))
  expect has_row(press(edit app, "nLarge\r2.000\r\r0\r"), "Large 2.850,00")
  expect has_row(press(edit app, "N\r\r0\r\r"), "Large 2.750,00")
  expect press(edit app, "DyD").contains("at least one") and app.book.samples == ["Sample"]
}

test "a new state starts as a copy, and then changes alone" {
  var app = App.new(workbook_of(nested))
  _ = press(edit app, "sBahia\r{down}xSCeará\r")
  expect app.book.states.map(state => state.name) == ["São Paulo", "Ceará"]
  expect app.book.states[0].outline != app.book.states[1].outline
  _ = press(edit app, "Xy")
  expect app.book.value == workbook_of(nested)
}

test "a charge that's added under a tax is a move in that state, and is untaxed in the others" {
  var app = example_app()
  screen = press(edit app, "{row(2)}fInsurance\r10,00\r\r\r", (80, 28))
  expect screen.contains("Added Insurance under ICMS. In the other states, it's outside every tax.")
  expect has_row(screen, "ICMS 229,79 231,99") and has_row(screen, "Total 1.514,28 1.517,70")
  expect has_row(press(edit app, "\t", (80, 28)), "Total 1.637,77")
  expect app.book.states[1].previous is none
}
