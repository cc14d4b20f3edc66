// How a change reaches the workbook, and is undone and redone.
part of app

// What undo goes back to.
pub data Version { book: Frozen<Workbook>, state: Size, sample: Size, cursor: Spot? }

fn App.version(self) -> Version {
  claim result.book == @book

  Version { book: @book, state: @state, sample: @sample, cursor: @cursor }
}

fn App.restore(edit self, version: Version) {
  self = App {
    ..self,
    book: version.book,
    state: version.state,
    sample: version.sample,
    cursor: version.cursor,
  }
}

// Whether one undo would bring back the workbook of `earlier`, if that's a different one.
pub spec fn App.can_undo_to(self, earlier: App) -> Bool {
  if @book == earlier.book { return @past == earlier.past and @undone == earlier.undone }
  @past == earlier.past + [earlier.version()] and @undone.is_empty()
}

// Whether only the selected state has changed since `earlier`, and in one step, so that the outline
// which it had then is its previous arrangement.
pub spec fn App.is_rearranged_from(self, earlier: App) -> Bool {
  state = @book.states.get(@state) else return false
  @state == earlier.state
    and workbook.is_rearranged(earlier.book.value, @book.value, @state, state.outline)
    and @can_undo_to(earlier)
}

// Every change to the workbook comes through here, so that it can be undone. Returns whether there
// was a change.
fn App.record(edit self, book: Workbook) -> Bool {
  if book == @book.value { return false }
  @past.push(@version())
  @undone.clear()
  @book = Frozen.of(book)
  true
}

// Makes a change and reports it, or says nothing if the workbook is as it was.
fn App.commit(edit self, book: Workbook, summary: Str) {
  claim @book.value == book and @can_undo_to(old self)

  if @record(book) { @notice = :done(summary) }
}

fn App.rearrange(edit self, edited: Edited, summary: Str) {
  claim if succeeds {
    @is_rearranged_from(old self) and @outline() == edited.outline
  }

  @commit(@book.rearranged(@state, edited.outline), summary)

  // The last row may be the one that was removed.
  @cursor = if @rows().has(edited.spot) { edited.spot } else { @rows()[@rows().size - 1] }
}

pub fn App.undo(edit self) {
  claim if (old @past).last() is some(last) {
    @book == last.book
      and @past + [last] == old @past
      and @undone == old @undone + [(old self).version()]
  } else {
    @book == old @book
  }

  version = @past.pop() else {
    @notice = :refused("There's nothing to undo.")
    return
  }

  @undone.push(@version())
  @restore(version)
  @notice = :done("Undone.")
}

pub fn App.redo(edit self) {
  claim if (old @undone).last() is some(last) {
    @book == last.book
      and @undone + [last] == old @undone
      and @past == old @past + [(old self).version()]
  } else {
    @book == old @book
  }

  version = @undone.pop() else {
    @notice = :refused("There's nothing to redo.")
    return
  }

  @past.push(@version())
  @restore(version)
  @notice = :done("Redone.")
}
