// Lays tables out as lines of text. Every width is in a terminal's columns.
import extra/tui { display_width }

// The space before each cell.
const gap = 2

// To make room for amounts, titles are shortened this far before anything else gives way.
pub const min_title_width = 6

// The title is aligned left, and the cells right.
pub data Row { title: Text, cells: List<Text> }

pub data Table { heading: Row, body: List<Row> }
  where body.all(row => row.cells.size == heading.cells.size)

pub fn Table.rows(self) -> List<Row> { [@heading] + @body }

pub fn Table.lines(self) -> List<Text> { aligned(@rows()) }

pub fn Table.column_count(self) -> Size { @heading.cells.size }

// Returns the titles, and the columns of cells from `first` up to `end`.
pub fn Table.columns(self, first: Size, end: Size) -> Table {
  Table { heading: @heading.columns(first, end), body: @body.map(row => row.columns(first, end)) }
}

fn Row.columns(self, first: Size, end: Size) -> Row {
  Row { title: @title, cells: copy @cells[first..end] }
}

// The width of each column. Tables that are shown with one layout line up with each other.
pub type Layout { title_width: Size, cell_widths: List<Size> }

// Fits each column to its widest text, after cutting any that's over its limit.
pub fn Layout.of(
  rows: [Row],
  max_title_width: Size? = none,
  max_cell_width: Size? = none,
) -> Layout {
  var title_width: Size = 0, cell_widths = List<Size>()
  for row in rows {
    title_width = max(title_width, width_within(row.title, max_title_width))
    cell_widths.grow_to(row.cells.size, 0)
    for at, cell in row.cells {
      cell_widths[at] = max(cell_widths[at], width_within(cell, max_cell_width))
    }
  }

  Layout { title_width, cell_widths }
}

fn width_within(text: Str, limit: Size?) -> Size {
  max_width = limit else return display_width(text)
  display_width(tui.truncate(text, max_width))
}

// Returns the width of all but the titles.
pub fn Layout.cells_width(self) -> Int { @cell_widths.sum(width => gap + width) }

pub fn Layout.width(self) -> Int { @title_width + @cells_width() }

// Text that's too wide for its column is cut, and marked. No padding is left at the end.
pub fn Layout.line(self, row: Row) -> Text {
  var (line, padding) = cut_to(row.title, @title_width)
  for at, cell in row.cells {
    (shown, spare) = cut_to(cell, @cell_widths[at])
    padding += gap + spare
    if shown.is_empty() { continue }
    line.add(" ".repeat(padding))
    line.add(shown)
    padding = 0
  }

  line
}

// Returns what fits of the text, and how much of the width that leaves.
fn cut_to(text: Str, width: Size) -> (Text, Int) {
  spare = width - display_width(text)
  if spare >= 0 { return (text, spare) }
  cut = tui.truncate(text, width)
  (cut, width - display_width(cut))
}

pub fn Table.layout(self) -> Layout { Layout.of(@rows()) }

// Fits a table of one column into `width`. It cuts the titles first, then the column's heading, and
// the amounts only if there's no other way.
pub fn Table.narrow_layout(self, width: Int) -> Layout {
  require @column_count() == 1

  wanted = max(width - @layout().cells_width(), min_title_width)

  // The titles and the cells each keep room for a mark.
  title_width = max(min(wanted, width - Layout.of(@body).cells_width()), 1)
  Layout.of(@rows(), title_width, max(width - title_width - gap, 1))
}

// Lines the rows up, with nothing cut.
pub fn aligned(rows: [Row]) -> List<Text> {
  layout = Layout.of(rows)
  rows.map(row => layout.line(row))
}

pub fn width_of(lines: [Text]) -> Size { lines.map(line => display_width(line)).max() else 0 }
