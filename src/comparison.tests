import ./sketch { outline_of, workbook_of }
import ./workbook { State }

const freight_outside = "ICMS 20 in; .Goods; .Discount; Freight"

fn after_change(sketch: Str) -> Text {
  book = workbook_of(freight_outside).rearranged(0, outline_of(sketch))
  Pair.of(book, 0, 0).changes().lines().join("\n")
}

test "moving freight shows the invoice beside the previous arrangement" {
  expect after_change("ICMS 20 in; .Goods; .Discount; .Freight") == """
    R$        Previous       Now  Change
    Goods     1.000,00  1.000,00
    Freight     100,00    100,00
    Discount    -50,00    -50,00
    ICMS        237,50    262,50  +25,00
    Total     1.287,50  1.312,50  +25,00
    """
}

test "a tax that only one arrangement has changes by its whole amount" {
  expect after_change("IPI 10; .Goods; Discount; Freight").ends_with("""
    IPI              -    100,00  +100,00
    ICMS        237,50         -  -237,50
    Total     1.287,50  1.150,00  -137,50
    """)
}

test "nothing is compared with an invoice that has no total" {
  expect after_change("ICMS 20 in; .Discount; Goods; Freight").ends_with("""
    ICMS        237,50         -
    Total     1.287,50  no total
    """)
}

test "an outline that hasn't been changed has one column" {
  pair = Pair.of(workbook_of(freight_outside), 0, 0)
  expect pair.total_row("Total").in_columns(pair.columns())
    == Row { title: "Total", cells: ["1.287,50"] }
}

test "the same goods are compared across states" {
  other = State { name: "Bahia", outline: outline_of("ICMS 10; .Goods; .Freight; Discount") }
  book = workbook_of(freight_outside).with_state(1, other)
  expect across_states(book, 0, 0).lines().join("\n") == """
    R$                   São Paulo     Bahia
    Goods                 1.000,00  1.000,00
    Freight                 100,00    100,00
    Discount                -50,00    -50,00
    ICMS                    237,50    110,00
      rate               20% incl.       10%
      base                1.187,50  1.100,00
    Total                 1.287,50  1.160,00
      against São Paulo              -127,50
    """
}

test "a tax has a row for each setting that some state gives it" {
  other = State {
    name: "Bahia",
    outline: outline_of("A 20 +40 <B; .B 10 -50; ..Goods; Freight; Discount"),
  }

  book = workbook_of("A 20; .Goods; Freight; Discount").with_state(1, other)
  expect across_states(book, 0, 0).lines()[4..].join("\n") == """
    A                       200,00    244,00
      rate                     20%       20%
      margin                             40%
      base                1.000,00  1.470,00
      deducted                         50,00
    B                            -     50,00
      rate                               10%
      reduction                          50%
      base                            500,00
    Total                 1.250,00  1.344,00
      against São Paulo               +94,00
    """
}
