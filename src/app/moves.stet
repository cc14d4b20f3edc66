// Moving a row, by an arrow or by picking it up and putting it down.
part of app

// A row that has been picked up, to be moved or repeated under the one that's selected next.
pub data Held { spot: Spot, is_repeat: Bool }

// Taxes that share a base move together, and the selection stays on the same one of them.
fn App.moved(self, spot: Spot, parent: Size?) -> Edited {
  edited = edits.move(@outline(), spot.line, parent)
  Edited { ..edited, spot: edited.spot.map(landed => Spot { ..spot, line: landed.line }) }
}

fn App.move(edit self, spot: Spot, parent: Size?) {
  @rearrange(@moved(spot, parent), "Moved {@title_of(spot.line)} {@place_of(parent)}.")
}

pub fn App.move_out(edit self) {
  claim if succeeds { @is_rearranged_from(old self) }

  spot = @cursor else fail Unfit.needs_line
  parent = parent_of(@lines(), spot.line) else fail Unfit.is_outermost
  @move(spot, parent_of(@lines(), parent))
}

// Nests the selected line under the nearest tax at its level, looking up first.
pub fn App.move_in(edit self) {
  claim if succeeds { @is_rearranged_from(old self) }

  spot = @cursor else fail Unfit.needs_line
  beside = children_of(@lines(), parent_of(@lines(), spot.line))
    .filter(other => other != spot.line and @lines()[other].entry is :taxes(_))
  parent = beside.last_where(other => other < spot.line)
    else beside.first()
    else fail Unfit.has_no_neighbor
  @move(spot, parent)
}

pub fn App.pick_up(edit self, is_repeat: Bool) {
  spot = @cursor else fail Unfit.needs_line
  if is_repeat and @selected_charge() is none { fail Unfit.needs_charge }
  @held = Held { spot, is_repeat }
  @cursor = parent_of(@lines(), spot.line).map(parent => Spot { line: parent })
}

// Returns the outline that putting the held line down here would give.
fn App.placed(self, held: Held) -> Edited {
  if held.is_repeat and @lines()[held.spot.line].entry is :charge(name) {
    return edits.add_charge(@outline(), name, @cursor?.line)
  }

  @moved(held.spot, @cursor?.line)
}

// Returns the workbook as it would be with the held line put down here, and a line that says so.
pub fn App.preview(self, held: Held) -> (Workbook, Notice) {
  claim result.0 == @book.value or result.0.states[@state].previous == @outline()

  verb = if held.is_repeat { "Also count" } else { "Move" }
  question = "{verb} {@title_of(held.spot.line)} {@place_of(@cursor?.line)}?"
  book = @book.rearranged(@state, @placed(held).outline) catch reason {
    return (@book.value, Notice.refused("Not here: {reason}."))
  }

  (book, Notice.done(question))
}

pub fn App.put_down(edit self) {
  claim if succeeds and old @held is some(held) {
    @is_rearranged_from(App { ..old self, cursor: held.spot })
  }

  // What's put down is what was previewed.
  claim if succeeds and old @held is some(held) and (old self).preview(held) returns (shown, _) {
    @outline() == shown.states[@state].outline
  }

  held = @held.take() else return
  verb = if held.is_repeat { "Also counted" } else { "Moved" }
  summary = "{verb} {@title_of(held.spot.line)} {@place_of(@cursor?.line)}."
  placed = @placed(held)

  // Undo goes back to the row that's selected when the change is made.
  @cursor = held.spot
  @rearrange(placed, summary)
}

pub fn App.put_back(edit self) {
  held = @held.take() else return
  @cursor = held.spot
}
