// What the screen shows, and what each key does.
import extra/term_ui as ui
import extra/tui { Run, Style }
import ./app { App, Held, Notice }
import ./form
import ./form_view
import ./invoice_view
import ./outline_view
import ./page_view
import ./pages { Page }
import ./question_view
import ./workbook { Workbook }
import ./worked

// This runs again after every key or timer, so change the state only inside a handler, such as
// `if ui.is_pressed(…)` or `if ui.every(…)`.
pub fn show(edit app: App) {
  state_bar(app)
  if app.page is some(page) {
    page_screen(edit app, page)
  } else if app.held is some(held) {
    placing_screen(edit app, held)
  } else {
    outline_screen(edit app)
  }

  form_view.show(edit app)
  question_view.show(edit app)
}

fn outline_screen(edit app: App) {
  book = copy app.book
  panels(edit app, book.value)
  footer(outline_view.describe(app), app.notice, [
    "←→ nest  m move  t tax  i self-inclusive  r rounding  Enter edit  u undo",
    "[ ] invoice  Tab state  w worked  v all states  p print  ? all keys  q quit",
  ])

  if ui.is_pressed(:left) { app.attempt(draft => draft.move_out()) }
  if ui.is_pressed(:right) { app.attempt(draft => draft.move_in()) }
  if is_typed('m') { app.attempt(draft => draft.pick_up(is_repeat: false)) }
  if is_typed('c') { app.attempt(draft => draft.pick_up(is_repeat: true)) }
  if is_typed('i') { app.attempt(draft => draft.toggle_inclusion()) }
  if is_typed('r') { app.attempt(draft => draft.turn_mark()) }
  if is_typed('j') { app.attempt(draft => draft.join_or_split()) }
  if is_typed('a') { app.attempt(draft => draft.match_tax()) }
  if is_typed('x') or ui.is_pressed(:delete) { app.attempt(draft => draft.remove()) }
  if is_typed('t') { app.form = form.new_tax() }
  if is_typed('b') { app.attempt(draft => draft.form = form.for_base(draft)) }
  if is_typed('g') { app.form = form.new_charge(app, :price) }
  if is_typed('f') { app.form = form.new_charge(app, :freight) }
  if is_typed('d') { app.form = form.new_charge(app, :discount) }
  if ui.is_pressed(:enter) { app.form = form.for_selection(app) }
  if is_typed('n') { app.form = form.for_sample(app, is_new: true) }
  if is_typed('N') { app.form = form.for_sample(app, is_new: false) }
  if is_typed('D') {
    app.attempt(draft => draft.ask_to_remove(:sample(draft.sample)))
  }

  if is_typed('s') { app.form = form.for_state(app, is_new: true) }
  if is_typed('S') { app.form = form.for_state(app, is_new: false) }
  if is_typed('X') {
    app.attempt(draft => draft.ask_to_remove(:state(draft.state)))
  }

  if is_typed('u') { app.undo() }
  if is_typed('U') { app.redo() }
  if is_typed('w') { app.open_page(:worked) }
  if is_typed('v') { app.open_page(:states) }
  if is_typed('p') { app.report_request = :unasked }
  if is_typed('?') { app.open_page(:help) }
  if is_typed('q') { ui.quit() }
  state_keys(edit app)
  sample_keys(edit app)
}

// While a line is held, the invoices show what putting it down would do.
fn placing_screen(edit app: App, held: Held) {
  (book, question) = app.preview(held)
  panels(edit app, book)
  footer("", question, [
    "↑↓ choose the tax to put it under, or the total for none",
    "Enter put it there  Esc cancel  [ ] invoice",
  ])

  if ui.is_pressed(:enter) { app.attempt(draft => draft.put_down()) }
  if ui.is_pressed(:escape) { app.put_back() }
  sample_keys(edit app)
}

fn page_screen(edit app: App, page: Page) {
  page_view.show(edit app, page)
  show_notice(app.notice, if page is :worked { worked.legend } else { "" })
  ui.label("↑↓←→ scroll  [ ] invoice  Tab state  p print  Esc back", style: Style { dim: true })
  if is_typed('p') { app.report_request = :unasked }
  if ui.is_pressed(:escape) or is_typed('q') { app.open_page(none) }
  state_keys(edit app)
  sample_keys(edit app)
}

fn panels(edit app: App, book: Workbook) {
  ui.with_size((columns, rows) => ui.row(height: :fill, () => {
    outline_view.show(edit app)
    invoice_view.show(book, app.state, app.sample, columns, rows)
  }))
}

fn footer(description: Str, notice: Notice, keys: [Str]) {
  // The text may need a second row, and the panels shouldn't jump when it does.
  ui.column(height: :fixed(2), () => show_notice(notice, description))
  for line in keys { ui.label(line, style: Style { dim: true }) }
}

fn show_notice(notice: Notice, otherwise: Str) {
  match notice {
    :quiet => ui.text(otherwise)
    :done(message) => ui.text(message, style: Style { color: :green })
    :refused(message) => ui.text(message, style: Style { color: :red, bold: true })
  }
}

fn is_typed(char: Char) -> Bool { ui.is_pressed(:char(char)) }

fn state_keys(edit app: App) {
  if ui.is_pressed(:tab) { app.turn_state(1) }
  if ui.is_pressed(:tab, mods: :shift) { app.turn_state(-1) }
}

fn sample_keys(edit app: App) {
  if is_typed(']') { app.turn_sample(1) }
  if is_typed('[') { app.turn_sample(-1) }
}

// The bar starts up to two states before the selected one, as long as that stays in sight.
fn state_bar(app: App) {
  ui.with_size(height: :fixed(1), (columns, _) => {
    var first = max(app.state - 2, 0)

    // The last column may be needed for an ellipsis.
    while first < app.state
        and bar_runs(app, first, app.state + 1).sum(run => tui.display_width(run.text)) >= columns {
      first += 1
    }

    ui.styled_text(bar_runs(app, first, app.book.states.size), wraps: false)
  })
}

// Returns the title, and the states from `first` up to `end`.
fn bar_runs(app: App, first: Size, end: Size) -> List<Run> {
  var runs: List<Run> = [Run { text: "Tax Base Nesting ", style: Style { bold: true } }]
  if first > 0 { runs.push(Run { text: " …" }) }
  for at in first..end {
    runs.push(Run {
      text: " {app.book.states[at].name} ",
      style: Style { reverse: at == app.state },
    })
  }

  runs
}

pub fn show_save_problem(problem: Str) {
  ui.text("Not saved: {problem}", style: Style { color: :red, bold: true, reverse: true })
}
