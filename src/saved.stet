// The workbook as a JSON file.
import json { Json }
import ./names { Name }
import ./outline { Line, Outline }
import ./workbook { Charge, State, Workbook }

// A file may have been edited by hand, so it's read as plain lists, which then have to pass the
// same rules as a change on the screen.
data SavedState { name: Name, outline: List<Line>, previous: List<Line>? }
data Saved { samples: List<Name>, charges: List<Charge>, states: List<SavedState> }

Saved is Json { is_saved = true }

pub fn encode(book: Workbook) -> Text {
  states = book.states.map(state => SavedState {
    name: state.name,
    outline: state.outline.lines,
    previous: state.previous?.lines,
  })

  json.pretty(json.encode(Saved { samples: book.samples, charges: book.charges, states })) + "\n"
}

pub fn decode(bytes: [u8]) -> Workbook {
  file = json.decode_saved<Saved>(bytes)
  var states = List<State>()
  for state in file.states {
    previous = if state.previous is some(lines) { Outline.of(lines) } else { none }
    states.push(State { name: state.name, outline: Outline.of(state.outline), previous })
  }

  Workbook.of(file.samples, file.charges, states)
}
