import ./sketch { outline_of, workbook_of }
import ./workbook { State }

fn worked(sketch: Str) -> Text {
  calculation(outline_of(sketch), Workbook.starter().items(0)).join("\n")
}

test "a calculation goes from the innermost base to the invoice" {
  expect worked("IPI 10; .ICMS 18 in & PIS 1,65 in exact; ..Goods; ..Discount; .Freight") == """
    Step 1: ICMS and PIS
      Goods     1.000,00
      Discount    -50,00
      = Nested    950,00
      The base includes ICMS and PIS too:
      Base = 950,00 ÷ (100% - 18% - 1,65%)
           = 1.182,327317… (exactly 1900000/1607)
      ICMS = 18% × 1.182,327317…
           = 212,818917… (exactly 342000/1607)
           ≈ 212,82, rounded half up
      PIS = 1,65% × 1.182,327317…
          = 19,508400… (exactly 31350/1607)

    Step 2: IPI
      Goods          1.000,00
      Freight          100,00
      Discount         -50,00
      ICMS             212,82
      PIS          19,508400…
      = Base    1.282,328400…
      IPI = 10% × 1.282,328400…
          = 128,232840… (exactly 103035087/803500)
          ≈ 128,23, rounded half up

    Invoice
      Goods     1.000,00
      Freight     100,00
      Discount    -50,00
      IPI         128,23
      ICMS        212,82
      PIS          19,51
      = Total   1.410,56
      Shown to the nearest centavo, but added unrounded: PIS.
      Total = 1.410,558400… (exactly 45335347/32140)
            ≈ 1.410,56, rounded half up
    """
}

test "a margin and a reduction each have a line, and so does the rate that they give" {
  expect worked("ICMS 18 in +40 -51,11 & FCP 2 in; .Goods").starts_with("""
    Step 1: ICMS and FCP
      Goods     1.000,00
      = Nested  1.000,00
      The whole includes ICMS and FCP too:
      ICMS counts as 18% × (100% + 40%) × (100% - 51,11%) = 12,32028%
      Whole = 1.000,00 ÷ (100% - 12,32028% - 2%)
            = 1.167,137334… (exactly 2500000000/2141993)
      Margin of ICMS: 1.167,137334… × (100% + 40%) = 1.633,992267…
      Reduction of ICMS: 1.633,992267… × (100% - 51,11%) = 798,858819…
      Base of ICMS = 798,858819… (exactly 244450000/305999)
      ICMS = 18% × 798,858819…
           = 143,794587… (exactly 44001000/305999)
           ≈ 143,79, rounded half up
      FCP = 2% × 1.167,137334…
    """)
}

test "deductions go into the whole's formula, but not those of a tax that's held at zero" {
  expect worked("A 20 in <X & B 1 in <Y exact; .X 10 & Y 4; ..Goods").contains("""
    = Nested  1.140,00
      The base includes A and B too:
      B is held at zero, so it adds nothing.
      Base = (1.140,00 - 100,00) ÷ (100% - 20%)
           = 1.300,00
      A = 20% × 1.300,00, less X
        = 260,00 - 100,00
        = 160,00
        ≈ 160,00, rounded half up
      B = 1% × 1.300,00, less Y
        = 13,00 - 40,00
        = 0,00, held at zero since that's negative
    """)
}

test "a tax that comes to just zero isn't said to be held there" {
  expect not worked("A 20 in <B; .B 25; ..Goods").contains("held")
}

test "taxes side by side are worked from the top down" {
  steps = worked("A 1; .B 1; .C 1; D 1").lines().filter(line => line.starts_with("Step"))
  expect steps == ["Step 1: B", "Step 2: C", "Step 3: A", "Step 4: D"]
}

test "an invoice with no total says why" {
  expect worked("IPI 10; .Discount")
    == "There's no total, because the discounts under IPI exceed the rest of its base."
}

test "the report has every sample invoice, in every state and arrangement" {
  book = workbook_of("A 10; .Goods; Freight; Discount")
    .rearranged(0, outline_of("A 10; .Goods; .Freight; Discount"))
    .with_state(1, State { name: "Bahia", outline: outline_of("Goods; Freight; Discount") })
    .with_sample(1, "Large", [2000, 0, 0])
  text = report(book)
  totals =
    text.lines().filter(line => line.contains("= Total")).filter_map(line => line.words().last())
  expect totals == ["1.160,00", "1.150,00", "1.050,00", "2.200,00", "2.200,00", "2.000,00"]
  expect text.contains("Large, in every state") and text.contains("Large, São Paulo: what changed")
}
