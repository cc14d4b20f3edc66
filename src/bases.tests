// Margins, reductions and deductions, typed into their form. The figures were worked out by hand.
import ./app { App }
import ./examples { example_after, example_app, screen_after, special_app }
import ./saved
import ./sketch { nested, workbook_of }
import ./typing {
  bottom, down, expect_page, expect_refusal, expect_screen, left, outline_after, press, row, top,
  up,
}

const add_substitution = "tICMS-ST\r18\rb40\r\ricms\r"

test "ICMS-ST has a margin and deducts ICMS, in one change" {
  var app = example_after(add_substitution)
  expect_screen(edit app, "", ["ICMS 229,79 229,79", "Total 1.775,05 1.653,57", "76.424,72"])
  expect_page(app, "w", [
    "Margin of ICMS-ST: 1.504,28 × (100% + 40%) = 2.105,992",
    "= 379,07856 - 229,79",
    "= 149,28856",
    "≈ 149,29",
  ])
  expect_screen(edit app, "u", ["Total 1.504,28 1.775,05"])
}

test "a deduction lasts through a move, a new name, a copy and a save" {
  var app = example_after(add_substitution)
  expect_screen(edit app, "{bottom}m{down}{down}\r", [
    "ICMS 229,79 251,74",
    "ICMS-ST 149,29 135,94",
    "Total 1.653,57 1.674,37",
  ])
  expect_screen(edit app, "{row(3)}\rICMS próprio\r\rsCopy\r", ["This is now Copy."])

  var reopened = App.new(saved.decode(saved.encode(app.book.value)))
  expect_screen(edit reopened, each("", "\t\t"), [
    "*ICMS-ST 18% ≈ margin 40%, less ICMS próprio",
    "Total 1.674,37",
  ])
}

test "a reduction lowers the base of a self-inclusive tax" {
  var app = example_after(row(2))
  _ = press(edit app, "b\r51,11\r\r")
  expect_page(app, "w", [
    "Whole = 1.046,83 ÷ (100% - 8,8002%)",
    "= 1.147,842429…",
    "Base of ICMS = 561,180163…",
    "ICMS 101,01",
    "IPI 114,78",
    "= Total 1.362,62",
  ])
  expect_screen(edit app, "b\r100\r\r", ["ICMS 101,01 0,00", "Total 1.362,62 1.251,51"])
  expect_refusal(app, "b\r100,01\r\r", "at most 100%")
  expect_screen(edit app, "b\r0\r\r", ["Total 1.251,51 1.504,28"])
}

test "DIFAL is in its own whole after its deduction, and never below zero" {
  var app = example_app()
  expect_screen(edit app, "{row(2)}\r\r7\r", ["ICMS 229,79 78,79", "Total 1.504,28 1.338,18"])
  _ = press(edit app, "{top}tDIFAL\r20,5\rib\r\rICMS\r")
  expect_page(app, "w", [
    "Base = (1.338,18 - 78,79) ÷ (100% - 20,5%)",
    "= 1.584,138364…",
    "DIFAL 245,96",
    "= Total 1.584,14",
  ])
  _ = press(edit app, "\r\r4\r")
  expect_page(app, "w", ["DIFAL is held at zero", "DIFAL = 4% × 1.338,18,", "= Total 1.338,18"])
  _ = press(edit app, "{top}tFCP\r2\rij")
  expect_page(app, "w", [
    "Step 4: FCP and DIFAL",
    "Base = 1.338,18 ÷ (100% - 2%)",
    "DIFAL = 4% × 1.365,489795…",
    "FCP 27,31 27,31",
    "DIFAL 0,00 0,00",
    "Total 1.365,49 1.365,49",
  ])
  _ = press(edit app, "{row(2)}\r\r5,8\r")
  expect_page(app, "w", ["= 1.365,932754…", "FCP 27,32", "DIFAL 0,43", "= Total 1.365,93"])
}

test "taxes that share a whole each have their own base and deduction" {
  var app =
    example_after("\ttICMS-ST\r20,5\rtFECP-ST\r2\rj{row(2)}b40\r10\rICMS\r{row(1)}b40\r\rFECP\r")
  expect_page(app, "v", [
    "ICMS-ST - 117,09 rate 20,5% margin 40% reduction 10% base 2.050,9902 deducted 303,36",
    "FECP-ST - 15,98 rate 2% margin 40% base 2.278,878 deducted 29,60",
    "Total 1.504,28 1.760,84",
  ])
  expect_refusal(app, "b\r\rICMS\r", "only one of FECP-ST and ICMS-ST")
  for name in ["ICMS-ST", "FECP-ST", "Goods", "ISS"] {
    expect_refusal(app, "b\r\r{name}\r", "FECP-ST can deduct {name} only")
  }
}

test "a deducted tax stays under the one that deducts it" {
  var app = example_after(add_substitution + row(3))
  expect_refusal(app, "x", "ICMS-ST can deduct ICMS only")
  expect_screen(edit app, left, ["Moved ICMS under ICMS-ST."])
  expect_refusal(app, left, "ICMS-ST can deduct ICMS only")
  expect_screen(edit app, "{row(1)}x{row(2)}x", ["Removed ICMS."])
}

test "a tax can't share the base of one that it deducts" {
  var app = example_after(row(1))
  expect_screen(edit app, "b\r\rICMS\r", ["IPI 127,66 0,00", "Total 1.504,28 1.376,62"])
  expect_refusal(app, "j", "IPI can deduct ICMS only")
}

test "margins and reductions count toward the limit of 100%" {
  var app = example_after("{row(2)}\r\r60,5\r")
  expect_refusal(app, "b50\r\r\r", "ICMS 90,75% + PIS 1,65% + COFINS 7,6%")
  expect_screen(edit app, "b49,99\r\r\rb50\r20\r\r", ["Total 12.540,65 4.302,61"])
  expect_refusal(app, "b\r0\r\r", "ICMS 90,75%")
}

test "the second example has ICMS-ST, a reduced base and DIFAL" {
  var app = special_app()
  expect_page(app, "v", ["Total 1.653,57 1.362,62 1.584,14"])
}

test "b on any row but a tax asks for one" {
  var app = example_app()
  expect press(edit app, each("b", "{bottom}b")).contains("select a tax") and app.form is none
}

test "b sets, keeps and clears each setting" {
  (keys, settings) = each(
    ("\r\r\r", " +40 -10 <B"),
    ("7,5%\r100\r b\r", " +7,5 -100 <B"),
    ("0\r\r\r", " -10 <B"),
    ("\r0,00\r\r", " +40 <B"),
    ("\r\r-\r", " +40 -10"),
    ("0\r0\r-\r", ""),
  )
  expect outline_after(nested.replace("A 10", "A 10 +40 -10 <B"), "{down}b{keys}")
    == nested.replace("A 10", "A 10{settings}")
}

test "a tax whose name is a dash can be deducted, and the form says how to clear it" {
  var app = App.new(workbook_of(nested))
  expect screen_after("{down}b").contains(" - to clear Less")
  expect press(edit app, "{down}{down}\r-\r\r{up}b").contains(" -- to clear Less")
  expect press(edit app, "\r\r-\r").contains("Changed A: less -.")
  expect press(edit app, "b\r\r--\r").contains("Changed A: no margin, reduction or deduction.")
}

test "a b form that's refused stays open with its reason, and changes nothing" {
  (keys, reason) = each(
    ("-5\r\r\r", "the margin has to be a percentage"),
    ("5\rhalf\r\r", "the reduction has to be a percentage"),
    ("5\r100,000001\r\r", "at most 100%"),
    ("400\r\r\r", "must stay under 100%"),
    ("5\r5\ra\r", "B can deduct A only"),
  )
  var app = App.new(workbook_of(nested))
  expect press(edit app, "{down}{down}b{keys}", (each(60, 80), 24)).contains(reason)
  expect app.form is not none and app.book.value == workbook_of(nested)
}
