// The state of the interface, and what the user can do to it. It knows nothing about the terminal.
import ./edits { Spot }
import ./outline { Line, Outline }
import ./workbook { Workbook }

pub data App {
  book: Frozen<Workbook>,
  state: Size = 0,
  sample: Size = 0,
  // The selected row of the outline. None is the top row, which stands for the invoice's total.
  cursor: Spot? = none,
}

pub fn App.new(book: Workbook) -> App { App { book: Frozen.of(book) } }

pub fn App.outline(self) -> read Outline { @book.states[@state].outline }

pub fn App.lines(self) -> [Line] { @outline().lines }

// Returns the outline's rows, from the top.
pub fn App.rows(self) -> List<Spot?> {
  var rows: List<Spot?> = [none]
  for at, line in @lines() {
    for tax in 0..max(line.taxes().size, 1) { rows.push(Spot { line: at, tax }) }
  }

  rows
}

pub fn App.cursor_row(self) -> Size { @rows().find(@cursor) else panic("the cursor is on a row") }

pub fn App.select(edit self, row: Size) { @cursor = @rows()[row] }

pub fn App.turn_sample(edit self, by: Int) {
  @sample = (@sample + by).floor_mod(@book.samples.size)
}

pub fn App.turn_state(edit self, by: Int) {
  @state = (@state + by).floor_mod(@book.states.size)
  @cursor = none
}
