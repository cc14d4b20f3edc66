// What the screen shows, and what each key does.
import extra/term_ui as ui
import extra/tui { Run, Style }
import ./app { App }
import ./invoice_view
import ./outline_view

// The invoices leave this many columns for the outline, or half of a narrow screen.
const outline_width = 32

// This runs again after every key or timer, so change the state only inside a handler, such as
// `if ui.is_pressed(…)` or `if ui.every(…)`.
pub fn show(edit app: App) {
  state_bar(app)
  ui.with_size((columns, rows) => ui.row(height: :fill, () => {
    outline_view.show(edit app)
    invoice_view.show(
      app.book.value,
      app.state,
      app.sample,
      max(columns - outline_width, columns / 2),
      rows,
    )
  }))

  ui.label(outline_view.describe(app))
  ui.label("Tab state  [ ] invoice  q quit", style: Style { dim: true })
  if ui.is_pressed(:tab) { app.turn_state(1) }
  if ui.is_pressed(:tab, mods: :shift) { app.turn_state(-1) }
  if ui.is_pressed(:char(']')) { app.turn_sample(1) }
  if ui.is_pressed(:char('[')) { app.turn_sample(-1) }
  if ui.is_pressed(:char('q')) { ui.quit() }
}

// If there are many states, the bar starts near the selected one, so that it stays in sight.
fn state_bar(app: App) {
  var runs: List<Run> = [Run { text: "Tax Base Nesting ", style: Style { bold: true } }]
  first = max(app.state - 2, 0)
  if first > 0 { runs.push(Run { text: " …" }) }
  for at in first..app.book.states.size {
    runs.push(Run {
      text: " {app.book.states[at].name} ",
      style: Style { reverse: at == app.state },
    })
  }

  ui.styled_text(runs, wraps: false)
}
