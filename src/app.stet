// The state of the interface, and what the user can do to it. It knows nothing about the terminal.
import ./clashes { has_no_new_tax, keeps_names_apart }
import ./edits { Edited, Misfit, Spot, children_of, parent_of }
import ./form { Form }
import ./names { Name }
import ./numbers { Money }
import ./outline { Line, Mark, Outline, Tax }
import ./pages { Page }
import ./workbook { Charge, Conflict, State, Workbook }

// What the line at the foot of the screen says about the last key.
pub type Notice = quiet | done(Text) | refused(Text)

// A row that has been picked up, to be moved or repeated under the one that's selected next.
pub data Held { spot: Spot, is_repeat: Bool }

pub type Removal = state(Size) | sample(Size) | charge(Size)

// Something that would destroy the user's work, and so waits for a yes.
pub type Question = remove(Removal) | replace_report(file: Text)

// `agreed` is a request to print even over a report that may have the user's notes in it.
pub type ReportRequest = unasked | agreed

// What undo goes back to.
pub data Version { book: Frozen<Workbook>, state: Size, sample: Size, cursor: Spot? }

pub data App {
  book: Frozen<Workbook>,
  state: Size = 0,
  sample: Size = 0,
  // The selected row of the outline. None is the top row, which stands for the invoice's total.
  cursor: Spot? = none,
  held: Held? = none,
  form: Form? = none,
  question: Question? = none,
  page: Page? = none,
  // How far the page is scrolled sideways. In the table of all states, a step is one state.
  sideways_steps: Size = 0,
  notice: Notice = :quiet,
  // The view uses no files, so it leaves printing to main.
  report_request: ReportRequest? = none,
  past: List<Version> = [],
  undone: List<Version> = [],
}

pub fn App.new(book: Workbook) -> App { App { book: Frozen.of(book) } }

pub fn App.outline(self) -> read Outline { @book.states[@state].outline }

pub fn App.lines(self) -> [Line] { @outline().lines }

// Returns the outline's rows, from the top.
pub fn App.rows(self) -> List<Spot?> {
  var rows: List<Spot?> = [none]
  for at, line in @lines() {
    for tax in 0..max(line.taxes().size, 1) { rows.push(Spot { line: at, tax }) }
  }

  rows
}

pub fn App.cursor_row(self) -> Size { @rows().find(@cursor) else panic("the cursor is on a row") }

// A held line can only go under a base or the total, so then the other rows are skipped.
pub fn App.select(edit self, row: Size) {
  rows = @rows()
  @notice = :quiet
  if @held is none {
    @cursor = rows[row]
    return
  }

  ahead = if row > @cursor_row() { copy rows[row..] } else { rows[..row + 1].reversed() }
  if ahead.find_where(spot => @can_hold(spot)) is some(at) { @cursor = ahead[at] }
}

// Chooses the total, or the base of the tax on this row, for the held line. A charge has no base.
pub fn App.choose_base(edit self, row: Spot?) {
  base = row.map(spot => Spot { line: spot.line })
  if @can_hold(base) { (@cursor, @notice) = (base, :quiet) }
}

fn App.can_hold(self, row: Spot?) -> Bool {
  spot = row else return true
  spot.tax == 0 and @lines()[spot.line].entry is :taxes(_)
}

pub fn App.turn_sample(edit self, by: Int) {
  @sample = (@sample + by).floor_mod(@book.samples.size)
}

pub fn App.turn_state(edit self, by: Int) {
  @state = (@state + by).floor_mod(@book.states.size)
  @cursor = none
  @notice = :quiet
}

pub fn App.selected_tax(self) -> Tax? {
  spot = try @cursor
  @lines()[spot.line].taxes().get(spot.tax)
}

pub fn App.selected_charge(self) -> Size? {
  :charge(name) = @lines()[(try @cursor).line].entry else return none
  @book.find_charge(name)
}

// A key that doesn't apply to the selected row.
pub type Unfit = needs_line | needs_tax | needs_charge | is_outermost | has_no_neighbor

pub Unfit is Shown {
  fn text(self) -> Text {
    match self {
      :needs_line => "select a charge or a tax first"
      :needs_tax => "select a tax first"
      :needs_charge => "select a charge first"
      :is_outermost => "it's already outside every tax"
      :has_no_neighbor => "there's no tax beside it to nest it under"
    }
  }
}

// Runs an action on a copy, so that one that's refused changes nothing but the notice.
pub fn App.attempt(
  edit self,
  action: fn(edit App) fails outline.Refusal | Misfit | Conflict | Unfit,
) {
  claim if @notice is :refused(_) { identical(self, App { ..old self, notice: @notice }) }

  var draft = App { ..self, notice: :quiet }
  action(edit draft) catch reason {
    @notice = :refused("Refused: {reason}.")
    return
  }

  self = draft
}

fn App.version(self) -> Version {
  claim result.book == @book

  Version { book: @book, state: @state, sample: @sample, cursor: @cursor }
}

fn App.restore(edit self, version: Version) {
  self = App {
    ..self,
    book: version.book,
    state: version.state,
    sample: version.sample,
    cursor: version.cursor,
  }
}

// Whether one undo would bring back the workbook of `earlier`, if that's a different one.
pub spec fn App.can_undo_to(self, earlier: App) -> Bool {
  if @book == earlier.book { return @past == earlier.past and @undone == earlier.undone }
  @past == earlier.past + [earlier.version()] and @undone.is_empty()
}

// Whether only the selected state has changed since `earlier`, and in one step, so that the outline
// which it had then is its previous arrangement.
pub spec fn App.is_rearranged_from(self, earlier: App) -> Bool {
  state = @book.states.get(@state) else return false
  @state == earlier.state
    and workbook.is_rearranged(earlier.book.value, @book.value, @state, state.outline)
    and @can_undo_to(earlier)
}

// Every change to the workbook comes through here, so that it can be undone.
pub fn App.commit(edit self, book: Workbook, summary: Str) {
  claim @book.value == book and @can_undo_to(old self)

  if book == @book.value { return }
  @past.push(@version())
  @undone.clear()
  @book = Frozen.of(book)
  @notice = :done(summary)
}

pub fn App.rearrange(edit self, edited: Edited, summary: Str) {
  claim if succeeds {
    @is_rearranged_from(old self) and @outline() == edited.outline
  }

  @commit(@book.rearranged(@state, edited.outline), summary)

  // The last row may be the one that was removed.
  @cursor = if @rows().has(edited.spot) { edited.spot } else { @rows()[@rows().size - 1] }
}

pub fn App.undo(edit self) {
  claim if (old @past).last() is some(last) {
    @book == last.book
      and @past + [last] == old @past
      and @undone == old @undone + [(old self).version()]
  } else {
    @book == old @book
  }

  version = @past.pop() else {
    @notice = :refused("There's nothing to undo.")
    return
  }

  @undone.push(@version())
  @restore(version)
  @notice = :done("Undone.")
}

pub fn App.redo(edit self) {
  claim if (old @undone).last() is some(last) {
    @book == last.book
      and @undone + [last] == old @undone
      and @past == old @past + [(old self).version()]
  } else {
    @book == old @book
  }

  version = @undone.pop() else {
    @notice = :refused("There's nothing to redo.")
    return
  }

  @past.push(@version())
  @restore(version)
  @notice = :done("Redone.")
}

// Names a line, or the taxes on it.
pub fn App.title_of(self, at: Size) -> Text {
  match @lines()[at].entry {
    :charge(name) => name
    :taxes(taxes) => taxes.map(tax => Text(tax.name)).join(" & ")
  }
}

fn App.place_of(self, parent: Size?) -> Text {
  if parent is some(at) { "under {@title_of(at)}" } else { "outside every tax" }
}

// Taxes that share a base move together, and the selection stays on the same one of them.
fn App.moved(self, spot: Spot, parent: Size?) -> Edited {
  edited = edits.move(@outline(), spot.line, parent)
  Edited { ..edited, spot: edited.spot.map(landed => Spot { ..spot, line: landed.line }) }
}

fn App.move(edit self, spot: Spot, parent: Size?) {
  @rearrange(@moved(spot, parent), "Moved {@title_of(spot.line)} {@place_of(parent)}.")
}

pub fn App.move_out(edit self) {
  claim if succeeds { @is_rearranged_from(old self) }

  spot = @cursor else fail Unfit.needs_line
  parent = parent_of(@lines(), spot.line) else fail Unfit.is_outermost
  @move(spot, parent_of(@lines(), parent))
}

// Nests the selected line under the nearest tax at its level, looking up first.
pub fn App.move_in(edit self) {
  claim if succeeds { @is_rearranged_from(old self) }

  spot = @cursor else fail Unfit.needs_line
  beside = children_of(@lines(), parent_of(@lines(), spot.line))
    .filter(other => other != spot.line and @lines()[other].entry is :taxes(_))
  parent = beside.last_where(other => other < spot.line)
    else beside.first()
    else fail Unfit.has_no_neighbor
  @move(spot, parent)
}

pub fn App.pick_up(edit self, is_repeat: Bool) {
  spot = @cursor else fail Unfit.needs_line
  if is_repeat and @selected_charge() is none { fail Unfit.needs_charge }
  @held = Held { spot, is_repeat }
  @cursor = parent_of(@lines(), spot.line).map(parent => Spot { line: parent })
}

// Returns the outline that putting the held line down here would give.
fn App.placed(self, held: Held) -> Edited {
  if held.is_repeat and @lines()[held.spot.line].entry is :charge(name) {
    return edits.add_charge(@outline(), name, @cursor?.line)
  }

  @moved(held.spot, @cursor?.line)
}

// Returns the workbook as it would be with the held line put down here, and a line that says so.
pub fn App.preview(self, held: Held) -> (Workbook, Notice) {
  claim result.0 == @book.value or result.0.states[@state].previous == @outline()

  verb = if held.is_repeat { "Also count" } else { "Move" }
  question = "{verb} {@title_of(held.spot.line)} {@place_of(@cursor?.line)}?"
  was = @book.states[@state]
  (
    @book.with_state(@state, State {
      ..was,
      outline: @placed(held).outline,
      previous: was.outline,
    }),
    Notice.done(question),
  ) catch reason {
    (@book.value, Notice.refused("Not here: {reason}."))
  }
}

pub fn App.put_down(edit self) {
  claim if succeeds and old @held is some(held) {
    @is_rearranged_from(App { ..old self, cursor: held.spot })
  }

  // What's put down is what was previewed.
  claim if succeeds and old @held is some(held) and (old self).preview(held) returns (shown, _) {
    @outline() == shown.states[@state].outline
  }

  held = @held.take() else return
  verb = if held.is_repeat { "Also counted" } else { "Moved" }
  summary = "{verb} {@title_of(held.spot.line)} {@place_of(@cursor?.line)}."
  placed = @placed(held)

  // Undo goes back to the row that's selected when the change is made.
  @cursor = held.spot
  @rearrange(placed, summary)
}

pub fn App.put_back(edit self) {
  held = @held.take() else return
  @cursor = held.spot
}

pub fn App.replace_tax(edit self, tax: Tax, summary: Str) {
  @rearrange(edits.replace_tax(@outline(), @cursor else fail Unfit.needs_tax, tax), summary)
}

pub fn App.toggle_inclusion(edit self) {
  claim if succeeds { @is_rearranged_from(old self) }

  tax = @selected_tax() else fail Unfit.needs_tax
  now = if tax.is_self_inclusive { "no longer counts" } else { "now counts" }
  @replace_tax(
    Tax { ..tax, is_self_inclusive: not tax.is_self_inclusive },
    "{tax.name} {now} toward its own base.",
  )
}

pub fn App.turn_mark(edit self) {
  claim if succeeds { @is_rearranged_from(old self) }

  tax = @selected_tax() else fail Unfit.needs_tax
  mark = Mark.all[(Int(tax.mark) + 1) % Mark.all.size]
  @replace_tax(Tax { ..tax, mark }, "Rounding of {tax.name}: {mark.title}.")
}

pub fn App.join_or_split(edit self) {
  claim if succeeds { @is_rearranged_from(old self) }

  (some(spot), some(tax)) = (@cursor, @selected_tax()) else fail Unfit.needs_tax
  if @lines()[spot.line].taxes().size > 1 {
    @rearrange(edits.split(@outline(), spot), "{tax.name} now has a base of its own.")
  } else {
    @rearrange(edits.join(@outline(), spot.line), "{tax.name} now shares a base.")
  }
}

// Makes the selected tax the same in every state that has it.
pub fn App.match_tax(edit self) {
  claim if succeeds {
    (old self).selected_tax() is some(tax)
      and workbook.is_matched((old @book).value, @book.value, @state, tax)
  }

  claim if succeeds { @can_undo_to(old self) }

  claim if (old self).selected_tax() is none {
    fails Unfit.needs_tax
  } else {
    succeeds or fails Conflict.in_state(_, _)
  }

  // It asks nothing, and the selection stays where it was.
  claim identical(self, App {
    ..old self,
    book: @book,
    past: @past,
    undone: @undone,
    notice: @notice,
  })

  tax = @selected_tax() else fail Unfit.needs_tax
  book = @book.with_tax_matched(@state, tax)
  summary = match_summary(tax.name, @book.states, book.states)
  @commit(book, summary)

  // A commit says nothing if there was nothing to change.
  @notice = :done(summary)
}

fn match_summary(name: Name, before: [State], after: [State]) -> Text {
  lacking = before.count(state => not state.outline.lines.any(line => line.has_tax(name)))
  if lacking == before.size - 1 { return "Nothing to change: no other state has {name}." }

  changed = after.count(state => not before.has(state))
  outcome = if changed == 0 {
    "Nothing to change: the states that have {name} already agree."
  } else {
    "Made {name} the same: {changed.with_noun("state")} changed."
  }

  if lacking == 0 { return outcome }
  "{outcome} {lacking.with_noun("state lacks", "states lack")} it."
}

// Removes a tax, or one of a charge's lines. The charge itself would go with its last line, so
// then it only asks.
pub fn App.remove(edit self) {
  claim if succeeds { @can_undo_to(old self) }
  claim if succeeds and old @cursor is some(spot) {
    lines = (old self).lines()
    entry = lines[spot.line].entry
    if entry is :charge(name) and lines.count(line => line.entry == entry) == 1 {
      @book == old @book and @question == :remove(:charge(@book.find_charge(name)))
    } else {
      @is_rearranged_from(old self) and @question == old @question
    }
  }

  spot = @cursor else fail Unfit.needs_line
  name = match @lines()[spot.line].entry {
    :taxes(taxes) =>
      return @rearrange(edits.remove(@outline(), spot), "Removed {taxes[spot.tax].name}.")
    :charge(name) => name
  }

  if @lines().count(line => line.is_charge(name)) > 1 {
    return @rearrange(edits.remove(@outline(), spot), "Removed one of the lines for {name}.")
  }

  @ask_to_remove(:charge(@book.find_charge(name)))
}

// Changes the charge at `at`, or adds one under the selected tax, or beside the selected charge.
pub fn App.set_charge(edit self, at: Size, charge: Charge) {
  claim if succeeds {
    workbook.is_put((old @book).charges, @book.charges, at, charge)
  }

  claim if succeeds { has_no_new_tax((old @book).value, @book.value) }

  book = @book.with_charge(at, charge)
  prove has_no_new_tax(@book.value, book)
  if at < @book.charges.size { return @commit(book, "Changed {charge.name}.") }

  // A new charge is on the last line, outside every tax.
  added = book.states[@state].outline
  line = added.lines.size - 1
  parent = if @cursor is some(spot) and @selected_tax() is none {
    parent_of(@lines(), spot.line)
  } else {
    @cursor?.line
  }

  placed = if parent is none {
    Edited { outline: added, spot: Spot { line } }
  } else {
    edits.move(added, line, parent)
  }

  elsewhere = if book.states.size > 1 {
    " In the other states, it's outside every tax."
  } else {
    ""
  }

  @commit(
    book.rearranged(@state, placed.outline),
    "Added {charge.name} {@place_of(parent)}.{elsewhere}",
  )
  @cursor = placed.spot
}

pub fn App.set_sample(edit self, at: Size, name: Name, amounts: [Money]) {
  claim if succeeds { keeps_names_apart((old @book).value, @book.value) }

  @commit(@book.with_sample(at, name, amounts), "Set the amounts for {name}.")
  @sample = at
}

pub fn App.set_state(edit self, at: Size, name: Name) {
  claim if succeeds { keeps_names_apart((old @book).value, @book.value) }

  state = if @book.states.get(at) is some(was) {
    State { ..was, name }
  } else {
    State { name, outline: @outline() }
  }

  @commit(@book.with_state(at, state), "This is now {name}.")
  @state = at
}

// Whether this has gone, and no other state, sample invoice or charge has.
spec fn is_all_that_went(removal: Removal, before: Workbook, after: Workbook) -> Bool {
  match removal {
    :state(at) => after.states == before.states.without(at) and after.has_invoices_of(before)
    :sample(at) => after.samples == before.samples.without(at)
      and after.states == before.states
      and after.charges.size == before.charges.size
    :charge(at) => after.charges == before.charges.without(at)
      and after.samples == before.samples
      and after.states.size == before.states.size
  }
}

// This is private so that a key can only reach it through a question.
fn App.carry_out(edit self, removal: Removal) {
  match removal {
    :state(at) => {
      @commit(@book.without_state(at), "Removed {@book.states[at].name}. Press u to undo.")
      @state = min(@state, @book.states.size - 1)
      @cursor = none
    }
    :sample(at) => {
      @commit(@book.without_sample(at), "Removed {@book.samples[at]}. Press u to undo.")
      @sample = min(@sample, @book.samples.size - 1)
    }
    :charge(at) => {
      row = @cursor_row()
      @commit(
        @book.without_charge(at),
        "Removed {@book.charges[at].name} from every state and invoice. Press u to undo.",
      )
      @cursor = @rows()[row - 1]
    }
  }
}

// The removal is tried on a copy first, so that one that would be refused is refused at once.
pub fn App.ask_to_remove(edit self, removal: Removal) {
  claim if succeeds {
    identical(self, App { ..old self, question: :remove(removal), notice: :quiet })
  }

  var trial = copy self
  trial.carry_out(removal)
  @ask(:remove(removal))
}

pub fn App.ask(edit self, question: Question) {
  claim identical(self, App { ..old self, question, notice: :quiet })

  @question = question
  @notice = :quiet
}

pub fn App.decline(edit self) {
  claim identical(self, App { ..old self, question: none })

  @question = none
}

// Does what the open question asks about.
pub fn App.agree(edit self) {
  claim if succeeds { @can_undo_to(old self) }
  claim if old @question is some(:remove(removal)) {
    if succeeds { is_all_that_went(removal, (old @book).value, @book.value) }
  } else {
    @book == old @book
  }

  claim @report_request == old @report_request or old @question is some(:replace_report(_))

  question = @question.take() else return
  match question {
    :remove(removal) => @carry_out(removal)
    :replace_report(_) => @report_request = :agreed
  }
}

pub fn App.open_page(edit self, page: Page?) {
  @page = page
  @sideways_steps = 0
  @notice = :quiet
}
