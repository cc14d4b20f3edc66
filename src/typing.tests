// Helpers for tests that type keys and read the screen.
import extra/term_ui as ui
import ./app { App }
import ./view

pub const top = "\x1b[H"
pub const bottom = "\x1b[F"
pub const down = "\x1b[B"

// Returns the keys that select this row, where the total's is 0.
pub fn row(at: Size) -> Text { top + down.repeat(at) }

// Types the keys, and expects each of the texts on the screen, however it's spaced or wrapped.
pub fn expect_screen(edit app: App, keys: Str, texts: [Str]) {
  var session = ui.Session.new((200, 120))
  session.send_keys(keys, uses_alt: false)
  frame = session.render((edit provider) => with ui.View = edit provider { view.show(edit app) })
  screen = frame.text().replace("│", " ").words().list().join(" ")
  for text in texts { expect screen.contains(text) }
  app.open_page(none)
}

pub fn expect_refusal(app: App, keys: Str, reason: Str) {
  var trial = copy app
  expect_screen(edit trial, keys, ["Refused:", reason])
  expect trial.book == app.book and trial.past == app.past
}
