// The workbook as a JSON file.
import json { Json }
import ./names { Name }
import ./outline { Line, Outline }
import ./workbook { Charge, State, Workbook }

// A file may have been edited by hand, so it's read as plain lists, which then have to pass the
// same rules as a change on the screen.
data SavedState { name: Name, outline: List<Line>, previous: List<Line>? }
data Saved { samples: List<Name>, charges: List<Charge>, states: List<SavedState> }

Saved is Json { is_saved = true }

pub proof fn a_saved_workbook_reads_back(book: Workbook) {
  claim decode(encode(book)) == book

  if encode(book) returns text and contents_of(book) returns file {
    prove json.means_as_saved(text, file)
  }
}

pub fn encode(book: Workbook) -> Text { json.pretty(json.encode(contents_of(book))) + "\n" }

pub fn decode(bytes: [u8]) -> Workbook { workbook_in(json.decode_saved<Saved>(bytes)) }

// Whether the file has all of this workbook.
spec fn holds(file: Saved, book: Workbook) -> Bool {
  file.samples == book.samples
    and file.charges == book.charges
    and file.states.size == book.states.size
    and every at, state in book.states { holds_state(file.states[at], state) }
}

spec fn holds_state(kept: SavedState, state: State) -> Bool {
  kept.name == state.name
    and kept.outline == state.outline.lines
    and kept.previous == state.previous?.lines
}

fn contents_of(book: Workbook) -> Saved {
  claim holds(result, book)

  states = book.states.map(state => SavedState {
    name: state.name,
    outline: state.outline.lines,
    previous: state.previous?.lines,
  })

  Saved { samples: book.samples, charges: book.charges, states }
}

fn workbook_in(file: Saved) -> Workbook {
  claim every book: Workbook {
    if holds(file, book) { succeeds and result == book }
  }

  var states = List<State>()
  for at, kept in file.states {
    invariant every book: Workbook {
      if holds(file, book) { states == book.states[..at] }
    }

    states.push(state_in(kept))
  }

  Workbook.of(file.samples, file.charges, states)
}

fn state_in(kept: SavedState) -> State {
  claim every state: State {
    if holds_state(kept, state) { succeeds and result == state }
  }

  previous = if kept.previous is some(lines) { Outline.of(lines) } else { none }
  State { name: kept.name, outline: Outline.of(kept.outline), previous }
}
