import ./sketch { lines_of, outline_of, sketch_of }

test "a line holds the deeper lines that follow it" {
  lines = lines_of("A 1; .B 1; ..Goods; .Freight; Discount")
  expect [0, 1, 2, 3, 4].map(at => end_of(lines, at)) == [4, 3, 3, 4, 5]
}

test "self-inclusive rates that together reach the whole amount are refused" {
  expect outline_of(
    each(
      "A 100 in; .Goods",
      "A 250 in",
      "A 60 in & B 40 in",
      "A 60 in; .B 40 in; ..Goods",
      "A 60 in; .C 5; ..B 40 in; ...Goods",
      "A 60 in; .Goods; B 40 in; .Goods",
      "A 9000000000000 in & B 9000000000000 in",
      "A 50 in +100",
      "A 200 in -50",
      "A 60 in <B; .B 40 in; ..Goods",
      "A 40 in +50; .B 80 in -50; ..Goods",
      "A 9223372036854,775807 in +9223372036854,775807",
    )
  ) fails :reaches_100_percent(_)
}

test "other rates are accepted, however near or high" {
  sketch = each(
    "",
    "A 99,999999 in; .Goods",
    "A 60 in & B 39,999999 in; .Goods",
    "A 60 in & B 300; .Goods",
    "A 60 in; .Goods; B 60 in; .Freight",
    "A 60 in; .Goods; .Goods",
    "A 100 in +0,000001 -0,000001; .Goods",
    "A 900 in +900 -100 & B 60 +900; .Goods",
  )
  expect sketch_of(outline_of(sketch)) == sketch
}

test "nested rates count together once a charge is under them all" {
  expect outline_of("A 60 in; .Goods; .B 40 in") succeeds
  expect outline_of("A 60 in; .Goods; .B 40 in; ..Freight") fails :reaches_100_percent(_)
}

test "a refusal names the rates that are to blame" {
  _ = outline_of("A 60 in & C 5; .B 40 in; ..Goods") catch refusal {
    expect "{refusal}".contains("A 60% + B 40% wouldn't")
    return
  }

  expect false
}

fn refusal_of(sketch: Str) -> Text {
  _ = outline_of(sketch) catch refusal { return "{refusal}" }
  panic("it was accepted")
}

test "a refusal gives the rates as they counted" {
  expect refusal_of("A 60,5 in +50 & B 18,5 in -50").contains("A 90,75% + B 9,25% wouldn't")
}

test "only a tax has lines nested under it" {
  expect outline_of(each(".Goods", "Goods; .Freight", "A 1; ..Goods")) fails :under_no_tax
}

test "two taxes can't have one name" {
  expect outline_of(each("A 1 & A 2", "A 1; .a 2")) fails :repeated_tax(_)
}

test "a tax deducts one that's nested under it, at any depth and in any case" {
  expect outline_of(
    each("A 1 <b; .B 1", "A 1 <C; .B 1 <D; ..C 1 & D 1", "A 1 <B; .B 1 <C; ..C 1")
  ) succeeds
  expect refusal_of(each("A 1 <B", "A 1 <B; .B", "A 1 <B & B 1", "A 1 <B; B 1", "B 1; .A 1 <B"))
    == "A can deduct B only while that's a tax nested under it"
  expect outline_of("A 1 <A") fails :deducts_outside("A", "A")
}

test "no two taxes deduct the same one" {
  expect refusal_of(each("A 1 <c & B 1 <C; .C 1", "A 1 <C; .B 1 <C; ..C 1"))
    == "only one of A and B can deduct C"
}
