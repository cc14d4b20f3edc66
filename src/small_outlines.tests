// Tries every edit on every small outline. The claims say what an edit does if it's accepted, and
// these tests say that it's refused only when it has to be.
//
// The model has no depths or positions. It knows each row by the names of the taxes over it.
import ./edits { Misfit, Spot }
import ./outline { Line, Outline, Refusal, Tax }

const max_lines = 5

// Every rate is 50%, so any two self-inclusive ones reach 100%. Their names begin with
// I.
fn tax_named(name: Str) -> Tax {
  Tax { name, rate: 50, is_self_inclusive: is_inclusive(name) }
}

fn is_inclusive(name: Str) -> Bool { name.starts_with("I") }

data Row { charge: Text?, taxes: List<Text>, over: List<Text> }

fn rows_of(lines: [Line]) -> List<Row> {
  var rows = List<Row>(), open = List<List<Text>>()
  for line in lines {
    open.truncate(line.depth)
    over = open.flat_map(names => names)
    row = match line.entry {
      :charge(name) => Row { charge: name, taxes: [], over }
      :taxes(taxes) => Row { charge: none, taxes: taxes.map(tax => Text(tax.name)), over }
    }

    open.push(row.taxes)
    rows.push(row)
  }

  rows
}

fn is_too_much(rows: [Row]) -> Bool {
  rows.any(row => {
    together = if row.charge is none {
      row.taxes
    } else {
      rows.filter(other => other.charge == row.charge).flat_map(other => other.over)
    }

    Set.of(together).count(name => is_inclusive(name)) >= 2
  })
}

fn in_any_order(rows: [Row]) -> List<Text> {
  rows.map(row => "{row.charge else row.taxes.join("&")} under {row.over.sorted()}").sorted()
}

// Expects the edit to give these rows, unless their rates reach 100%.
fn expect_rows(expected: [Row], change: fn() -> Outline fails Refusal | Misfit) {
  if is_too_much(expected) {
    expect change() fails Refusal.reaches_100_percent(_)
  } else {
    expect in_any_order(rows_of(change().lines)) == in_any_order(expected)
  }
}

// Returns the valid outlines that begin with these lines.
fn outlines_from(lines: [Line], max_depth: Int) -> List<Outline> {
  if is_too_much(rows_of(lines)) { return [] }
  var found: List<Outline> = [Outline.of(lines)]
  if lines.size == max_lines { return found }

  (plain, inclusive) = (tax_named("P{lines.size}"), tax_named("I{lines.size}"))
  choices: List<List<Tax>> = [[plain], [plain, inclusive]]
  for depth in 0..=max_depth {
    for name in ["Goods", "Freight"] {
      found.append(outlines_from(lines + [Line { depth, entry: :charge(name) }], depth))
    }

    for taxes in choices {
      found.append(outlines_from(lines + [Line { depth, entry: :taxes(taxes) }], depth + 1))
    }
  }

  found
}

expect outlines_from([], 0).size == 13_229

// Returns each place that can hold a line, with the taxes that the line would then be under.
fn places(rows: [Row]) -> List<(Size?, List<Text>)> {
  var found: List<(Size?, List<Text>)> = [(none, [])]
  for at, row in rows {
    if row.charge is none { found.push((at, row.over + row.taxes)) }
  }

  found
}

fn is_in_branch(rows: [Row], inner: Size, top: Size) -> Bool {
  inner == top or rows[top].taxes.any(name => rows[inner].over.has(name))
}

test "a line moves anywhere else, unless that's into itself or brings rates to 100%" {
  set_time_limit(120s)
  for before in outlines_from([], 0) {
    rows = rows_of(before.lines)
    for at, moved in rows {
      for (parent, over) in places(rows) {
        if parent is some(target) and is_in_branch(rows, target, at) {
          expect edits.move(before, at, parent) fails :into_itself
        } else if over == moved.over {
          expect edits.move(before, at, parent) fails :already_there
        } else {
          var expected = copy rows
          for inner, edit row in expected {
            if is_in_branch(rows, inner, at) { row.over = over + row.over[moved.over.size..] }
          }

          expect_rows(expected, () => edits.move(before, at, parent).outline)
        }
      }
    }
  }
}

test "a charge or a tax is added anywhere, unless that brings rates to 100%" {
  set_time_limit(120s)
  for before in outlines_from([], 0) {
    rows = rows_of(before.lines)
    for (parent, over) in places(rows) {
      added = Row { charge: "Goods", taxes: [], over }
      if rows.has(added) {
        expect edits.add_charge(before, "Goods", parent) fails :already_there
      } else {
        expect_rows(rows + [added], () => edits.add_charge(before, "Goods", parent).outline)
      }
    }

    for at, top in rows {
      var expected = copy rows
      for inner, edit row in expected {
        if is_in_branch(rows, inner, at) { row.over.push("ICMS") }
      }

      expected.push(Row { charge: none, taxes: ["ICMS"], over: top.over })
      expect_rows(expected, () => edits.add_tax(before, tax_named("ICMS"), at).outline)
    }

    all_taxed = rows.map(row => Row { ..row, over: row.over + [Text("ICMS")] })
      + [Row { charge: none, taxes: ["ICMS"], over: [] }]
    expect_rows(all_taxed, () => edits.add_tax(before, tax_named("ICMS"), none).outline)
  }
}

fn without_tax(rows: [Row], name: Str) -> List<Row> {
  rows
    .map(row => Row {
      ..row,
      taxes: row.taxes.filter(tax => tax != name),
      over: row.over.filter(tax => tax != name),
    })
    .filter(row => row.charge is not none or not row.taxes.is_empty())
}

test "anything can be removed, and the rest stays in its other bases" {
  set_time_limit(120s)
  for before in outlines_from([], 0) {
    rows = rows_of(before.lines)
    expect_rows(
      rows.filter(row => row.charge != "Goods"),
      () => edits.without_charge(before, "Goods"),
    )
    for line, row in rows {
      if row.charge is not none {
        expect_rows(
          rows[..line] + rows[line + 1..],
          () => edits.remove(before, Spot { line }).outline,
        )
      }

      for tax, name in row.taxes {
        expect_rows(without_tax(rows, name), () => edits.remove(before, Spot { line, tax }).outline)
      }
    }
  }
}

test "a shared base can always be split, and joined again" {
  set_time_limit(120s)
  for before in outlines_from([], 0) {
    for line, row in rows_of(before.lines) {
      if row.taxes.size > 1 {
        expect edits.join(edits.split(before, Spot { line }).outline, line).outline == before
      }
    }
  }
}

// The margin and the reduction cancel out, so that they bring no rates to 100%.
fn with_settings(plain: Outline, name: Str, deducted: Str) -> List<Line> {
  plain.lines.map(line => match line.entry {
    :charge(_) => line
    :taxes(taxes) => {
      changed = taxes.map(tax => if tax.name == name {
        Tax { ..tax, margin: 100, reduction: 50, less: deducted }
      } else {
        tax
      })

      Line { ..line, entry: :taxes(changed) }
    }
  })
}

type Edit = move(Size, Size?) | add_tax(Size) | remove(Spot) | join(Size) | split(Spot)

fn Edit.apply(self, to: Outline) -> edits.Edited {
  match self {
    :move(at, parent) => edits.move(to, at, parent)
    :add_tax(at) => edits.add_tax(to, tax_named("New"), at)
    :remove(spot) => edits.remove(to, spot)
    :join(at) => edits.join(to, at)
    :split(spot) => edits.split(to, spot)
  }
}

fn edits_of(rows: [Row]) -> List<Edit> {
  var found = List<Edit>()
  for line, row in rows {
    found.extend([:add_tax(line), :join(line)])
    for (parent, _) in places(rows) { found.push(:move(line, parent)) }
    for tax in 0..max(row.taxes.size, 1) {
      found.push(:remove(Spot { line, tax }))
      if row.taxes.size > 1 { found.push(:split(Spot { line, tax })) }
    }
  }

  found
}

// Returns each tax with each that's under it.
fn nested_pairs(rows: [Row]) -> List<(Text, Text)> {
  rows.flat_map(row => row.over.flat_map(outer => row.taxes.map(inner => (outer, inner))))
}

test "settings last through every edit, which is refused only if it takes a deducted tax away" {
  set_time_limit(120s)
  for plain in outlines_from([], 0).filter(small => small.lines.size < max_lines) {
    rows = rows_of(plain.lines)
    for change in edits_of(rows) {
      after = change.apply(plain).outline catch _ { continue }
      rows_after = rows_of(after.lines)
      for (outer, inner) in nested_pairs(rows) {
        before = Outline.of(with_settings(plain, outer, inner))
        is_outer_gone = not rows_after.any(row => row.taxes.has(outer))
        if is_outer_gone or nested_pairs(rows_after).has((outer, inner)) {
          expect change.apply(before).outline.lines == with_settings(after, outer, inner)
        } else {
          expect change.apply(before) fails Refusal.deducts_outside(_, _)
        }
      }
    }
  }
}
