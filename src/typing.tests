// Helpers for tests that type keys and read the screen.
import extra/term_ui as ui
import ./app { App }
import ./view

pub const top = "\x1b[H"
pub const bottom = "\x1b[F"
pub const up = "\x1b[A"
pub const down = "\x1b[B"
pub const right = "\x1b[C"
pub const left = "\x1b[D"
pub const escape = "\x1b"

// Returns the keys that select this row, where the total's is 0.
pub fn row(at: Size) -> Text { top + down.repeat(at) }

// Types the keys, and returns the text on the screen.
pub fn press(edit app: App, keys: Str, size: (Int, Int) = (80, 24)) -> Text {
  var session = ui.Session.new(size)
  session.send_keys(keys, uses_alt: false)
  session.render((edit provider) => with ui.View = edit provider { view.show(edit app) }).text()
}

// Whether some row of the screen has these cells in a run, however they're spaced.
pub fn has_row(screen: Str, cells: Str) -> Bool {
  screen.lines().any(line => line.words().list().join(" ").contains(cells))
}

// Types the keys, and expects each of the texts on the screen, however it's spaced or wrapped.
pub fn expect_screen(edit app: App, keys: Str, texts: [Str]) {
  screen = press(edit app, keys, (200, 120)).replace("│", " ").words().list().join(" ")
  for text in texts { expect screen.contains(text) }
  app.open_page(none)
}

pub fn expect_refusal(app: App, keys: Str, reason: Str) {
  var trial = copy app
  expect_screen(edit trial, keys, ["Refused:", reason])
  expect trial.book == app.book and trial.past == app.past
}
