// The changes that a form asks for.
part of app

pub fn App.add_tax(edit self, tax: Tax) {
  claim if succeeds { keeps_names_apart((old @book).value, @book.value) }

  clashes.check_tax_name(@book.value, tax.name)
  added = edits.add_tax(@outline(), tax, @cursor?.line)
  proof edits.adding_keeps_entries(@lines(), added.outline.lines, @cursor?.line else 0)
  @rearrange(added, "Added {tax.name}. Press i if it counts toward its own base.")
}

pub fn App.change_tax(edit self, name: Name, rate: Rate) {
  claim if succeeds { keeps_names_apart((old @book).value, @book.value) }

  (some(spot), some(was)) =
    (@cursor, @selected_tax()) else panic("the cursor stays put while a form is open")
  if not is_same_name(name, was.name) { clashes.check_tax_name(@book.value, name) }
  renamed = edits.rename_tax(@outline(), was.name, name)
  prove every key: Text {
    if clashes.has_tax(renamed, key) {
      key == unicode.name_key(name) or clashes.has_tax(@outline(), key)
    }
  }

  changed = edits.replace_tax(renamed, spot, Tax { ..was, name, rate })
  @rearrange(changed, "Changed {name}.")
}

pub fn App.set_base(edit self, margin: Rate?, reduction: Reduction?, less: Name?) {
  claim if succeeds { keeps_names_apart((old @book).value, @book.value) }

  was = @selected_tax() else panic("the cursor stays put while a form is open")
  tax = Tax { ..was, margin, reduction, less }
  @replace_tax(
    tax,
    "Changed {tax.name}: {tax.settings() else "no margin, reduction or deduction"}.",
  )
}

pub fn App.add_charge(edit self, charge: Charge) {
  claim if succeeds { @book.charges == (old @book).charges + [charge] }
  claim if succeeds { has_no_new_tax((old @book).value, @book.value) }
  claim if succeeds { keeps_names_apart((old @book).value, @book.value) }

  clashes.check_charge_name(@book.value, charge.name)
  book = @book.with_charge(@book.charges.size, charge)
  prove has_no_new_tax(@book.value, book)
  parent = @parent_for_new_charge()
  placed = place_new_charge(book.states[@state].outline, parent)
  elsewhere = if book.states.size > 1 {
    " In the other states, it's outside every tax."
  } else {
    ""
  }

  @commit(
    book.rearranged(@state, placed.outline),
    "Added {charge.name} {@place_of(parent)}.{elsewhere}",
  )
  @cursor = placed.spot
}

// A new charge goes under the selected tax, or beside the selected charge.
fn App.parent_for_new_charge(self) -> Size? {
  spot = try @cursor
  if @selected_tax() is none { parent_of(@lines(), spot.line) } else { spot.line }
}

// The workbook has put the new charge on the last line, outside every tax.
fn place_new_charge(added: Outline, parent: Size?) -> Edited {
  line = added.lines.size - 1
  if parent is none { return Edited { outline: added, spot: Spot { line } } }
  edits.move(added, line, parent)
}

pub fn App.change_charge(edit self, at: Size, charge: Charge) {
  require at < @book.charges.size
  claim if succeeds {
    @book.charges == (old @book).charges.with_item_at(at, charge)
  }

  claim if succeeds { has_no_new_tax((old @book).value, @book.value) }
  claim if succeeds { keeps_names_apart((old @book).value, @book.value) }

  if not is_same_name(charge.name, @book.charges[at].name) {
    clashes.check_charge_name(@book.value, charge.name)
  }

  book = @book.with_charge(at, charge)
  prove has_no_new_tax(@book.value, book)
  @commit(book, "Changed {charge.name}.")
}

pub fn App.set_sample(edit self, at: Size, name: Name, amounts: [Money]) {
  claim if succeeds { keeps_names_apart((old @book).value, @book.value) }

  @commit(@book.with_sample(at, name, amounts), "Set the amounts for {name}.")
  @sample = at
}

pub fn App.set_state(edit self, at: Size, name: Name) {
  claim if succeeds { keeps_names_apart((old @book).value, @book.value) }

  state = if @book.states.get(at) is some(was) {
    State { ..was, name }
  } else {
    State { name, outline: @outline() }
  }

  @commit(@book.with_state(at, state), "This is now {name}.")
  @state = at
}
