// A tax whose name differs in case, between states or from the previous arrangement.
import ./examples { example_app, example_book }
import ./typing { expect_page, expect_screen, has_row, press, row }
import ./worked

test "ICMS and Icms share a row in every comparison" {
  var app = example_app()
  changes = "IPI 147,98 147,98 Icms 303,36 303,36 FECP 29,60 29,60"
  expect_screen(edit app, "\t{row(2)}\rIcms\r\r", ["Icms 20,5% incl.", "Icms 303,36 303,36"])
  expect_page(app, "w", [changes, "COFINS 79,56 79,56 Total", "ICMS = 20,5%", "Icms = 20,5%"])
  expect_page(app, "v", [
    "ICMS 229,79 303,36 rate 18% incl. 20,5% incl. base 1.276,621951… 1.479,780645… PIS",
  ])

  report = worked.report(app.book.value)
  expect has_row(report, "ICMS 229,79 303,36") and has_row(report, "Icms 303,36 303,36")
  expect not has_row(report, "Icms -") and not report.contains("-303,36")
}

test "a row isn't spelled as in an invoice that has no total" {
  var app = example_app()
  _ = press(edit app, "{row(2)}\rIcms\r\r{row(6)}tISS\r5\r")
  expect_page(app, "v", ["ICMS - 303,36 rate 20,5% incl."])

  without_total = example_book().rearranged(0, app.outline())
  expect has_row(worked.report(without_total), "ICMS 229,79 -")
}
