// The workbooks in examples/, for tests to start from.
import ./app { App }
import ./saved
import ./typing { press }
import ./workbook { Workbook }

pub const example_file: [u8] = embed "../examples/two-states.json"
pub const special_file: [u8] = embed "../examples/special-bases.json"

pub fn example_book() -> Workbook { saved.decode(example_file) }
pub fn special_book() -> Workbook { saved.decode(special_file) }

pub fn example_app() -> App { App.new(example_book()) }
pub fn special_app() -> App { App.new(special_book()) }

pub fn example_after(keys: Str) -> App {
  var app = example_app()
  _ = press(edit app, keys)
  app
}

// Types the keys into the example, and returns the text on the screen.
pub fn screen_after(keys: Str) -> Text {
  var app = example_app()
  press(edit app, keys)
}
