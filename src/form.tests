import unicode
import ./outline { Outline, taxes_in }
import ./saved
import ./sketch { outline_of, workbook_of }
import ./workbook { State, Workbook }

const own_lines: List<Text> = ["Total", "= Total", "Rounding difference"]

// Returns a workbook whose file has had one name replaced by hand.
fn edited_book(name: Str, replacement: Str) -> Workbook {
  bahia = State {
    name: "Bahia",
    outline: outline_of("A 1 & Ação 2; .Goods; Freight; Discount"),
    previous: outline_of("Gone 3; .Goods; Freight; Discount"),
  }

  book = workbook_of("Old 1 & Ação 2; .Goods; Freight; Discount")
    .rearranged(0, outline_of("A 1 & B 2; .Goods; Freight; Discount"))
    .with_state(1, bahia)
  saved.decode(saved.encode(book).replace("\"{name}\"", "\"{replacement}\""))
}

fn is_alike(a: Str, b: Str) -> Bool { unicode.lower(a.trim()) == unicode.lower(b.trim()) }

fn has_tax_called(arrangement: Outline?, name: Str) -> Bool {
  arrangement is some(found) and taxes_in(found.lines).any(tax => is_alike(tax.name, name))
}

fn may_give(app: App, blank: Form, name: Str) -> Bool {
  if is_alike(blank.fields[0].current, name) { return true }
  if own_lines.any(own => is_alike(own, name)) { return false }
  if app.book.charges.any(charge => is_alike(charge.name, name)) { return false }
  if blank.topic is :new_tax | :tax { return not has_tax_called(app.outline(), name) }
  not app.book.states.any(
    state => has_tax_called(state.outline, name) or has_tax_called(state.previous, name)
  )
}

test "every form, on every row, accepts a name just if it's free or is left as it was" {
  set_time_limit(120s)
  book = each(
    edited_book("A", "A"),
    edited_book("Freight", "a"),
    edited_book("Freight", " Total "),
    edited_book("Goods", "Gone"),
    edited_book("B", "Rounding difference"),
  )

  names =
    own_lines + ["A", "B", "Ação", "Old", "Gone", "Goods", "Freight", "Bahia", "Sample", "Totals"]
  for cursor in App.new(book).rows() {
    before = App { ..App.new(book), cursor }
    var blanks = Kind.all.map(kind => new_charge(before, kind)) + [new_tax()]
    if for_selection(before) is some(blank) { blanks.push(blank) }
    for blank in blanks {
      for name in names + names.map(plain => " {unicode.upper(plain)}") {
        var filled = copy blank
        filled.fields[0].typed = name
        filled.fields[1].typed = "7"
        var app = App { ..before, form: filled }
        submit(edit app)
        expect (app.form is none) == may_give(before, blank, name)
        expect (app.book != before.book) == (app.form is none)
      }
    }
  }
}
