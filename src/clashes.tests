// Names that a form refuses, typed into the example.
import ./app { App }
import ./examples { example_app, example_book, example_file, screen_after }
import ./saved
import ./typing { bottom, down, escape, has_row, press, top }
import ./worked

// Returns the keys that rename the example's last row, which is its freight.
fn rename_freight(name: Str) -> Text { "{bottom}\r{name}\r\r\r\r" }

test "a form refuses a name that another of an invoice's lines has" {
  (keys, reason) = each(
    (rename_freight("icms"), "ICMS is a tax in São Paulo."),
    (rename_freight("total"), `"Total" is one of an invoice's own lines.`),
    (rename_freight("Rounding difference"), `"Rounding difference" is one of`),
    (rename_freight("FECP"), "FECP is a tax in Bahia."),
    ("tGoods\r5\r", "Goods is a charge."),
    ("t= Total\r5\r", `"= Total" is one of`),
  )
  var app = example_app()
  screen = press(edit app, keys)
  expect app.book.value == example_book()
  expect screen.contains(reason) and app.form is not none
  expect has_row(screen_after(rename_freight("Total freight")), "Total freight 100,00")
}

test "a tax's name is taken for as long as a previous arrangement has it" {
  var app = example_app()
  screen = press(edit app, "\t{down.repeat(3)}x{rename_freight("FECP")}")
  expect screen.contains("FECP is a tax in Bahia's previous arrangement.")
  _ = press(edit app, escape)
  expect has_row(press(edit app, "{top}{down}r{rename_freight("FECP")}"), "FECP 100,00 100,00")
}

test "a saved charge with a tax's name opens, prints and is edited, but can't take that name back" {
  var app = App.new(saved.decode(example_file.replace("Freight", "ICMS")))
  expect has_row(press(edit app, ""), "Total 1.504,28")
  expect has_row(worked.report(app.book.value), "= Total 1.504,28")
  expect has_row(press(edit app, each("{bottom}\r\r200\r\r\r", "N\r\r200\r\r")), "Total 1.604,28")
  expect press(edit app, rename_freight("Freight")).contains("Changed Freight.")
  expect press(edit app, rename_freight("ICMS")).contains("ICMS is a tax in São Paulo.")
  expect app.book.charges[1].name == "Freight"
}
