// Helpers for tests that type keys and read the screen.
import extra/term_ui as ui
import extra/tui
import ./app { App }
import ./sketch { sketch_of, workbook_of }
import ./view

pub const top = "\x1b[H"
pub const bottom = "\x1b[F"
pub const up = "\x1b[A"
pub const down = "\x1b[B"
pub const right = "\x1b[C"
pub const left = "\x1b[D"
pub const page_up = "\x1b[5~"
pub const delete = "\x1b[3~"
pub const shift_tab = "\x1b[Z"
pub const f1 = "\x1bOP"
pub const escape = "\x1b"
pub const ctrl_c = "\x03"

pub fn with_alt(key: Str) -> Text { escape + key }

pub fn paste(text: Str) -> Text { "\x1b[200~{text}\x1b[201~" }

// Returns the keys that select this row, where the total's is 0.
pub fn row(at: Size) -> Text { top + down.repeat(at) }

// The mouse's actions are on a row of the outline, counted as `row` does if it hasn't scrolled.
fn mouse(code: Int, at: Size, column: Size) -> Text { "\x1b[<{code};{column};{at + 3}" }

pub fn click(at: Size, column: Size = 10, with_ctrl: Bool = false) -> Text {
  button = mouse(if with_ctrl { 16 } else { 0 }, at, column)
  "{button}M{button}m"
}

// A click during which the mouse slips a column.
pub fn slipping_click(at: Size) -> Text {
  "{mouse(0, at, 10)}M{mouse(32, at, 11)}M{mouse(0, at, 10)}m"
}

pub fn wheel_up(at: Size, column: Size) -> Text { "{mouse(64, at, column)}M" }

pub fn frame_after(edit app: App, keys: Str, size: (Int, Int)) -> tui.Frame {
  var session = ui.Session.new(size)
  session.send_keys(keys, uses_alt: false)
  session.render((edit provider) => with ui.View = edit provider { view.show(edit app) })
}

// Types the keys, and returns the text on the screen.
pub fn press(edit app: App, keys: Str, size: (Int, Int) = (80, 24)) -> Text {
  frame_after(edit app, keys, size).text()
}

// Returns the outline after these keys are typed.
pub fn outline_after(sketch: Str, keys: Str) -> Text {
  var app = App.new(workbook_of(sketch))
  _ = press(edit app, keys)
  sketch_of(app.outline())
}

pub fn selected_name(app: App) -> Text? {
  if app.selected_tax() is some(tax) { return Text(tax.name) }
  app.title_of((try app.cursor).line)
}

pub fn singly_spaced(text: Str) -> Text { text.words().list().join(" ") }

// Whether some row of the screen has these cells in a run, however they're spaced.
pub fn has_row(screen: Str, cells: Str) -> Bool {
  screen.lines().any(line => singly_spaced(line).contains(cells))
}

// Types the keys, and expects each of the texts on the screen, however it's spaced or wrapped.
pub fn expect_screen(edit app: App, keys: Str, texts: [Str]) {
  screen = singly_spaced(press(edit app, keys, (200, 120)).replace("│", " "))
  for text in texts { expect screen.contains(text) }
}

// Expects the texts on the page that this key opens.
pub fn expect_page(app: App, key: Str, texts: [Str]) {
  var trial = copy app
  expect_screen(edit trial, key, texts)
  expect trial.page is not none
}

pub fn expect_refusal(app: App, keys: Str, reason: Str) {
  var trial = copy app
  expect_screen(edit trial, keys, ["Refused:", reason])
  expect trial.book == app.book and trial.past == app.past
}
