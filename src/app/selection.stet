// The selected state, sample invoice and row.
part of app

// Returns the outline's rows, from the top.
pub fn App.rows(self) -> List<Spot?> {
  var rows: List<Spot?> = [none]
  for at, line in @lines() {
    for tax in 0..max(line.taxes().size, 1) { rows.push(Spot { line: at, tax }) }
  }

  rows
}

pub fn App.cursor_row(self) -> Size { @rows().find(@cursor) else panic("the cursor is on a row") }

// A row that was clicked, or that a key or the wheel stepped to.
pub type Pick = click(Size) | step(Size)

// While a line is held, this selects the base that the pick stands for, if there is one.
pub fn App.select(edit self, pick: Pick) {
  row = match pick {
    :click(row) | :step(row) if @held is none => row
    :click(row) => @base_row_of(row) else return
    :step(row) => @next_base_row(row)
  }

  @cursor = @rows()[row]
  @notice = :quiet
}

// Whether a held line can go under this row, which is so for the total and a base's first tax.
fn App.starts_base(self, row: Spot?) -> Bool {
  spot = row else return true
  spot.tax == 0 and @lines()[spot.line].entry is :taxes(_)
}

// Returns where the base of the tax on this row starts. A charge has no base.
fn App.base_row_of(self, row: Size) -> Size? {
  rows = @rows()
  first = row - (rows[row]?.tax else 0)
  if @starts_base(rows[first]) { first } else { none }
}

// Goes on from the cursor through `row` to the first base, or stays put if there's none.
fn App.next_base_row(self, row: Size) -> Size {
  (rows, from) = (@rows(), @cursor_row())
  found = if row > from {
    rows[row..].find_where(spot => @starts_base(spot)).map(at => row + at)
  } else {
    rows[..row + 1].find_last_where(spot => @starts_base(spot))
  }

  found else from
}

pub fn App.turn_sample(edit self, by: Int) {
  @sample = (@sample + by).floor_mod(@book.samples.size)
}

pub fn App.turn_state(edit self, by: Int) {
  @state = (@state + by).floor_mod(@book.states.size)
  @cursor = none
  @notice = :quiet
}

pub fn App.selected_tax(self) -> Tax? {
  spot = try @cursor
  @lines()[spot.line].taxes().get(spot.tax)
}

pub fn App.selected_charge(self) -> Size? {
  :charge(name) = @lines()[(try @cursor).line].entry else return none
  @book.find_charge(name)
}

// Names a line, or the taxes on it.
pub fn App.title_of(self, at: Size) -> Text {
  match @lines()[at].entry {
    :charge(name) => name
    :taxes(taxes) => taxes.map(tax => Text(tax.name)).join(" & ")
  }
}

fn App.place_of(self, parent: Size?) -> Text {
  if parent is some(at) { "under {@title_of(at)}" } else { "outside every tax" }
}
