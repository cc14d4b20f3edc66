// The selected state, sample invoice and row.
part of app

// Returns the outline's rows, from the top.
pub fn App.rows(self) -> List<Spot?> {
  var rows: List<Spot?> = [none]
  for at, line in @lines() {
    for tax in 0..max(line.taxes().size, 1) { rows.push(Spot { line: at, tax }) }
  }

  rows
}

pub fn App.cursor_row(self) -> Size { @rows().find(@cursor) else panic("the cursor is on a row") }

// A held line can only go under a base or the total, so then the other rows are skipped.
pub fn App.select(edit self, row: Size) {
  rows = @rows()
  @notice = :quiet
  if @held is none {
    @cursor = rows[row]
    return
  }

  ahead = if row > @cursor_row() { copy rows[row..] } else { rows[..row + 1].reversed() }
  if ahead.find_where(spot => @can_hold(spot)) is some(at) { @cursor = ahead[at] }
}

// Chooses the total, or the base of the tax on this row, for the held line. A charge has no base.
pub fn App.choose_base(edit self, row: Spot?) {
  base = row.map(spot => Spot { line: spot.line })
  if @can_hold(base) { (@cursor, @notice) = (base, :quiet) }
}

fn App.can_hold(self, row: Spot?) -> Bool {
  spot = row else return true
  spot.tax == 0 and @lines()[spot.line].entry is :taxes(_)
}

pub fn App.turn_sample(edit self, by: Int) {
  @sample = (@sample + by).floor_mod(@book.samples.size)
}

pub fn App.turn_state(edit self, by: Int) {
  @state = (@state + by).floor_mod(@book.states.size)
  @cursor = none
  @notice = :quiet
}

pub fn App.selected_tax(self) -> Tax? {
  spot = try @cursor
  @lines()[spot.line].taxes().get(spot.tax)
}

pub fn App.selected_charge(self) -> Size? {
  :charge(name) = @lines()[(try @cursor).line].entry else return none
  @book.find_charge(name)
}

// Names a line, or the taxes on it.
pub fn App.title_of(self, at: Size) -> Text {
  match @lines()[at].entry {
    :charge(name) => name
    :taxes(taxes) => taxes.map(tax => Text(tax.name)).join(" & ")
  }
}

fn App.place_of(self, parent: Size?) -> Text {
  if parent is some(at) { "under {@title_of(at)}" } else { "outside every tax" }
}
