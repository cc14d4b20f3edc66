import unicode

type Sample = empty | letter | amount | spaced | wide | emoji | unseen

table text_of(sample: Sample) -> Str {
  :empty  => ""
  :letter => "é"
  :amount => "-1.234,56"
  :spaced => " São Paulo "
  :wide   => "税税税税"
  :emoji  => "👍🏽"
  :unseen => "\u{200b}"
}

fn rows_of(drawn: [[Sample; 3]]) -> List<Row> {
  drawn.map(row => Row { title: text_of(row[0]), cells: [text_of(row[1]), text_of(row[2])] })
}

test "rows line up as in the library's tables" (drawn: List<[Sample; 3]>) {
  texts = drawn.map(row => row.map(sample => Text(text_of(sample))))
  expect aligned(rows_of(drawn)).map(line => "{line}\n").join("")
    == unicode.format_table(texts, [:left, :right, :right])
}

test "a title that's over its limit is marked, and the cells still line up" {
  rows = [Row { title: "税税税税", cells: ["1,00"] }, Row { title: "IPI", cells: ["10,00"] }]
  layout = Layout.of(rows, max_title_width: 6)
  expect rows.map(row => layout.line(row)) == ["税税…   1,00", "IPI    10,00"]
  expect layout.width() == 12 and layout.cells_width() == 7
}

test "a narrow table cuts its titles, then its heading, and then its amounts" {
  (width, heading, line) = each(
    (24, "R$          Minas Gerais", "Frete rod…      1.234,56"),
    (18, "R$      Minas Ger…", "Frete…    1.234,56"),
    (13, "R$   Minas G…", "Fr…  1.234,56"),
    (9, "…  Minas…", "…  1.234…"),
  )
  one_state = Table {
    heading: Row { title: "R$", cells: ["Minas Gerais"] },
    body: [Row { title: "Frete rodoviário", cells: ["1.234,56"] }],
  }

  layout = one_state.narrow_layout(width)
  expect one_state.rows().map(row => layout.line(row)) == [heading, line]
}
