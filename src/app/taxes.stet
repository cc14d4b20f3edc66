// The keys that change the selected tax.
part of app

fn App.replace_tax(edit self, tax: Tax, summary: Str) {
  @rearrange(edits.replace_tax(@outline(), @cursor else fail Unfit.needs_tax, tax), summary)
}

pub fn App.toggle_inclusion(edit self) {
  claim if succeeds { @is_rearranged_from(old self) }

  tax = @selected_tax() else fail Unfit.needs_tax
  now = if tax.is_self_inclusive { "no longer counts" } else { "now counts" }
  @replace_tax(
    Tax { ..tax, is_self_inclusive: not tax.is_self_inclusive },
    "{tax.name} {now} toward its own base.",
  )
}

pub fn App.turn_mark(edit self) {
  claim if succeeds { @is_rearranged_from(old self) }

  tax = @selected_tax() else fail Unfit.needs_tax
  mark = Mark.all[(Int(tax.mark) + 1) % Mark.all.size]
  @replace_tax(Tax { ..tax, mark }, "Rounding of {tax.name}: {mark.title}.")
}

pub fn App.join_or_split(edit self) {
  claim if succeeds { @is_rearranged_from(old self) }

  (some(spot), some(tax)) = (@cursor, @selected_tax()) else fail Unfit.needs_tax
  if @lines()[spot.line].taxes().size > 1 {
    @rearrange(edits.split(@outline(), spot), "{tax.name} now has a base of its own.")
  } else {
    @rearrange(edits.join(@outline(), spot.line), "{tax.name} now shares a base.")
  }
}

// Makes the selected tax the same in every state that has it.
pub fn App.match_tax(edit self) {
  claim if succeeds {
    (old self).selected_tax() is some(tax)
      and workbook.is_matched((old @book).value, @book.value, @state, tax)
  }

  claim if succeeds { @can_undo_to(old self) }

  claim if (old self).selected_tax() is none {
    fails Unfit.needs_tax
  } else {
    succeeds or fails Conflict.in_state(_, _)
  }

  // It asks nothing, and the selection stays where it was.
  claim identical(self, App {
    ..old self,
    book: @book,
    past: @past,
    undone: @undone,
    notice: @notice,
  })

  tax = @selected_tax() else fail Unfit.needs_tax
  book = @book.with_tax_matched(@state, tax)
  @notice = :done(match_summary(tax.name, @book.states, book.states))
  _ = @record(book)
}

fn match_summary(name: Name, before: [State], after: [State]) -> Text {
  lacking = before.count(state => not state.outline.lines.any(line => line.has_tax(name)))
  if lacking == before.size - 1 { return "Nothing to change: no other state has {name}." }

  changed = after.count(state => not before.has(state))
  outcome = if changed == 0 {
    "Nothing to change: the states that have {name} already agree."
  } else {
    "Made {name} the same: {changed.with_noun("state")} changed."
  }

  if lacking == 0 { return outcome }
  "{outcome} {lacking.with_noun("state lacks", "states lack")} it."
}
