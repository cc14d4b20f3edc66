// The sample invoices on the screen, beside the previous arrangement.
import extra/term_ui as ui
import extra/tui { Style }
import ./comparison { Column, Pair, PairRow, currency, heading }
import ./invoice { OwnLine }
import ./tables { Layout, Row, min_title_width }
import ./workbook { Workbook }

const min_width = 40

// The invoices leave this many columns for the outline, or half of a narrow screen.
const outline_width = 32

// To make room for large amounts, the titles are shortened, and then the outline is, this far.
const min_outline_width = 20

// Each of the two panels has a heading, and a border above and below.
const frame_rows = 6

// What one panel lists, under a heading that starts with `title`.
data Listing { title: Text, rows: List<PairRow> }

// Both panels have the same format, so that their amounts line up.
data Format { columns: List<Column>, layout: Layout }

// Shows the lines of one sample invoice, and the totals of as many as fit.
pub fn show(book: Workbook, state: Size, sample: Size, screen_width: Size, height: Size) {
  pair = Pair.of(book, state, sample)
  all_lines = pair.rows()
  count = min(book.samples.size, max(height - all_lines.size - frame_rows, height.ceil_div(6)))
  problem_rows = if pair.now is :no_total(_) { 2 } else { 0 }
  lines = Listing {
    title: currency,
    rows: shortened(all_lines, height - count - frame_rows - problem_rows),
  }

  first = (sample - count / 2).clamp(0, book.samples.size - count)
  var totals = Listing { title: OwnLine.total.title, rows: [] }
  for at in first..first + count {
    totals.rows.push(Pair.of(book, state, at).total_row(book.samples[at]))
  }

  width = panel_width(Layout.of(rows_of([lines, totals], pair.columns())), screen_width)
  format = fitted([lines, totals], pair.columns(), width - 2)
  ui.column(width: :fixed(width), height: :fill, () => {
    ui.panel(book.samples[sample], height: :fill, () => {
      show_listing(lines, format, bold_row: lines.rows.size - 1)
      if pair.now is :no_total(problem) {
        ui.text("No total: {problem}.", style: Style { color: :red })
      }
    })

    ui.panel("Invoice {sample + 1} of {book.samples.size}", height: :fixed(count + 3), () => {
      show_listing(totals, format, bold_row: sample - first)
    })
  })
}

// If the invoice is too long, its first lines are left out, since the taxes and the total come
// last.
fn shortened(rows: [PairRow], room: Int) -> List<PairRow> {
  kept = max(room - 1, 1)
  if rows.size <= kept + 1 { return copy rows }
  [PairRow { title: "… {rows.size - kept} more" }] + rows.last_items(kept)
}

fn show_listing(listing: Listing, format: Format, bold_row: Int) {
  ui.label(format.layout.line(heading(listing.title, format.columns)), style: Style { dim: true })
  for at, row in listing.rows {
    style = Style { color: if row.has_changed() { :yellow } else { :usual }, bold: at == bold_row }
    ui.label(format.layout.line(row.in_columns(format.columns)), style: style)
  }
}

fn rows_of(listings: [Listing], columns: [Column]) -> List<Row> {
  listings.flat_map(
    listing => [heading(listing.title, columns)] + listing.rows.map(row => row.in_columns(columns))
  )
}

// Returns the width of the panels, with their borders.
fn panel_width(uncut: Layout, screen_width: Size) -> Int {
  wanted = max(uncut.width() + 2, min_width)
  needed = min_title_width + uncut.cells_width() + 2
  max(
    min(wanted, max(screen_width - outline_width, screen_width / 2)),
    min(needed, screen_width - min_outline_width),
  )
}

// Fits the listings into `width`, with shorter titles if need be. An amount that's cut off can be
// read as another, so if they still don't fit, Previous is left out, and then Change.
fn fitted(listings: [Listing], columns: [Column], width: Int) -> Format {
  rows = rows_of(listings, columns)
  title_width = width - Layout.of(rows).cells_width()
  if title_width < min_title_width
      and [Column.previous, :change].first_where(column => columns.has(column)) is some(spare) {
    return fitted(listings, columns.filter(column => column != spare), width)
  }

  Format { columns, layout: Layout.of(rows, max(title_width, min_title_width)) }
}
