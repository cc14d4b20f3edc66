// The changes that a form asks for.
part of app

// Changes the charge at `at`, or adds one under the selected tax, or beside the selected charge.
pub fn App.set_charge(edit self, at: Size, charge: Charge) {
  claim if succeeds {
    workbook.is_put((old @book).charges, @book.charges, at, charge)
  }

  claim if succeeds { has_no_new_tax((old @book).value, @book.value) }

  book = @book.with_charge(at, charge)
  prove has_no_new_tax(@book.value, book)
  if at < @book.charges.size { return @commit(book, "Changed {charge.name}.") }

  // A new charge is on the last line, outside every tax.
  added = book.states[@state].outline
  line = added.lines.size - 1
  parent = if @cursor is some(spot) and @selected_tax() is none {
    parent_of(@lines(), spot.line)
  } else {
    @cursor?.line
  }

  placed = if parent is none {
    Edited { outline: added, spot: Spot { line } }
  } else {
    edits.move(added, line, parent)
  }

  elsewhere = if book.states.size > 1 {
    " In the other states, it's outside every tax."
  } else {
    ""
  }

  @commit(
    book.rearranged(@state, placed.outline),
    "Added {charge.name} {@place_of(parent)}.{elsewhere}",
  )
  @cursor = placed.spot
}

pub fn App.set_sample(edit self, at: Size, name: Name, amounts: [Money]) {
  claim if succeeds { keeps_names_apart((old @book).value, @book.value) }

  @commit(@book.with_sample(at, name, amounts), "Set the amounts for {name}.")
  @sample = at
}

pub fn App.set_state(edit self, at: Size, name: Name) {
  claim if succeeds { keeps_names_apart((old @book).value, @book.value) }

  state = if @book.states.get(at) is some(was) {
    State { ..was, name }
  } else {
    State { name, outline: @outline() }
  }

  @commit(@book.with_state(at, state), "This is now {name}.")
  @state = at
}
