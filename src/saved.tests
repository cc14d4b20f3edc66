import ./sketch { outline_of, workbook_of }

fn sample() -> Workbook {
  workbook_of("A 60 in & B 7,6 in exact; .Goods; Freight; Discount")
    .rearranged(0, outline_of("A 18 down; .Goods; .Freight; Freight; Discount"))
    .with_sample(1, "Largest", [92233720368547758.07, 0, 0.01])
}

test "a workbook reads back as it was" { expect decode(encode(sample())) == sample() }

test "an edited file is held to the same rules" {
  text = encode(sample())
  expect decode(text.replace("7.600000", "40")) fails outline.Refusal.reaches_100_percent(_)
  expect decode(text.replace(`"depth": 1`, `"depth": 2`)) fails outline.Refusal.under_no_tax
  expect decode(
    text.replace(`"name": "Goods"`, `"name": "Bolts"`)
  ) fails workbook.Conflict.other_charges(_)
  expect decode(text.replace("1000.00,", "")) fails workbook.Conflict.missing_amounts(_)
}

test "a number or a name that couldn't be typed can't be loaded" {
  (old_text, new_text) = each(
    ("7.600000", "-1"),
    ("1000.00", "-1"),
    ("1000.00", "0.001"),
    ("Largest", `\u001b[2J`),
    (`"mark"`, `"from_a_later_version"`),
  )
  expect decode(encode(sample()).replace(old_text, new_text)) fails json.Error { .. }
}

test "a file's margins, reductions and deductions are checked, in both arrangements" {
  book = workbook_of("A 50 in +40 -20 <B; .B 1; ..Goods; Freight; Discount")
  text = encode(each(book, book.rearranged(0, outline_of("Goods; Freight; Discount"))))
  expect encode(decode(text)) == text
  expect decode(text.replace("40.000000", "150")) fails outline.Refusal.reaches_100_percent(_)
  expect decode(text.replace("40.000000", "-1")) fails json.Error { .. }
  expect decode(text.replace("20.000000", "100.01")) fails json.Error { .. }
  expect decode(
    text.replace(`"less": "B"`, `"less": "Goods"`)
  ) fails outline.Refusal.deducts_outside("A", "Goods")
}

test "a setting that's unset isn't written, so an earlier version still reads the file" {
  expect not encode(sample()).contains(each("margin", "reduction", "less"))
}
