// Types long runs of keys. After each, the workbook may only have changed as that key allows, and
// every screen has to show the right invoices in the right columns.
import big { Integer }
import random
import ./app { App }
import ./edits
import ./examples { example_app, example_book }
import ./invoice { Invoice }
import ./names { Name }
import ./numbers { show_centavos, show_change }
import ./outline { Outline, Tax }
import ./saved
import ./typing { bottom, delete, down, escape, left, press, right, singly_spaced, up }
import ./workbook { State, Workbook }
import ./worked

type Effect =
  | looks
  | arranges
  | matches_tax
  | removes_row
  | adds_charge
  | edits_samples
  | adds_state
  | renames_state
  | removes_state

// A # stands for a number that makes the name a new one.
table Gesture   | keys: Str                         | effect: Effect {
  up            | up                                | :looks
  down          | down                              | :looks
  far_down      | "{down}{down}{down}"              | :looks
  end           | bottom                            | :looks
  next_state    | "\t{down}"                        | :looks
  next_sample   | "]"                               | :looks
  canceled_move | "m{down}"                         | :looks
  take_out      | left                              | :arranges
  nest          | right                             | :arranges
  move_down     | "m{down}\r"                       | :arranges
  move_up       | "m{up}\r"                         | :arranges
  count_again   | "c{up}\r"                         | :arranges
  inclusion     | "i"                               | :arranges
  rounding      | "r"                               | :arranges
  join          | "j"                               | :arranges
  new_tax       | "tT#\r17,5\r"                     | :arranges
  set_base      | "b40\r10\r\r"                     | :arranges
  deduct        | "b\r\rpis\r"                      | :arranges
  match_tax     | "a"                               | :matches_tax
  remove        | "xy"                              | :removes_row
  new_discount  | "dCoupon #\r700\r1\r2\r3\r4\r5\r" | :adds_charge
  new_sample    | "nOrder #\r123,45\r\r\r\r\r\r"    | :edits_samples
  remove_sample | "Dy"                              | :edits_samples
  new_state     | "sState #\r"                      | :adds_state
  rename_state  | "SState #\r"                      | :renames_state
  remove_state  | "Xy"                              | :removes_state
}

// This is large enough that nothing is cut off.
const large_screen = (200, 200)

// Returns each stretch of text between the screen's borders, singly spaced.
fn stretches(screen: Str) -> List<Text> {
  screen.replace("│", "\n").lines().map(singly_spaced).filter(text => not text.is_empty())
}

// Returns the states that there should be after a key that changed the workbook.
fn expected_states(before: App, after: App, effect: Effect) -> List<State> {
  var states = copy before.book.states
  was = before.book.states[before.state]
  match effect {
    :looks | :edits_samples => {}
    :removes_row if after.book.charges != before.book.charges => {
      at = before.selected_charge() else panic("a charge went that wasn't selected")
      return without_charge(states, before.book.charges[at].name)
    }
    :arranges | :removes_row => states[before.state] = State {
      ..was,
      outline: after.outline(),
      previous: was.outline,
    }
    :matches_tax => {
      selected = before.selected_tax() else panic("a tax was copied that wasn't selected")
      return states.map(state => with_settings_of(selected, state))
    }
    // A charge that's added under a tax is compared with the same charge outside every tax.
    :adds_charge => if after.lines()
        .any(line => line.depth > 0 and line.is_charge(newest_charge(after))) {
      states[before.state].previous = was.outline
    }
    :adds_state =>
      states.push(State { name: after.book.states[after.state].name, outline: was.outline })
    :renames_state => states[before.state].name = after.book.states[after.state].name
    :removes_state => _ = states.remove(before.state)
  }

  states
}

// These runs spell a tax's name the same way in every state, so here it's simply copied whole.
fn with_settings_of(selected: Tax, state: State) -> State {
  var lines = copy state.outline.lines
  for edit line in lines {
    if line.entry is :taxes(taxes) {
      line.entry = :taxes(taxes.map(tax => if tax.name == selected.name { selected } else { tax }))
    }
  }

  if lines == state.outline.lines { return state }
  State { name: state.name, outline: Outline.of(lines), previous: state.outline }
}

fn newest_charge(app: App) -> Str { app.book.charges[app.book.charges.size - 1].name }

fn without_charge(states: [State], name: Str) -> List<State> {
  states.map(state => State {
    name: state.name,
    outline: edits.without_charge(state.outline, name),
    previous: state.previous.map(previous => edits.without_charge(previous, name)),
  })
}

fn expect_effect(before: App, after: App, effect: Effect) {
  expect effect is not :looks
  expect effect is :edits_samples or after.book.samples == before.book.samples
  expect effect is :edits_samples | :adds_charge | :removes_row
    or after.book.charges == before.book.charges
  states = if effect is :adds_charge {
    without_charge(after.book.states, newest_charge(after))
  } else {
    after.book.states
  }

  expect states == expected_states(before, after, effect)
}

fn invoice_for(book: Workbook, arrangement: Outline?, sample: Size) -> Invoice? {
  Invoice.of(try arrangement, book.items(sample)) catch _ { return none }
}

fn total_of(billed: Invoice?) -> Text {
  billed.map(found => show_centavos(found.total)) else "no total"
}

fn change_of(from: Invoice?, to: Invoice?) -> Text {
  (some(earlier), some(later)) = (from, to) else return ""
  show_change(later.total.sub(earlier.total))
}

fn expect_invoices(app: App, screen: [Text]) {
  state = app.book.states[app.state]
  for sample, name in app.book.samples {
    previous = invoice_for(app.book.value, state.previous, sample)
    now = invoice_for(app.book.value, state.outline, sample)
    totals = if state.previous is none {
      total_of(now)
    } else {
      "{total_of(previous)} {total_of(now)} {change_of(previous, now)}"
    }

    expect screen.has(singly_spaced("{name} {totals}"))
    if sample != app.sample { continue }

    expect screen.has(singly_spaced("Total {totals}"))
    for line in now?.lines else [] {
      was = previous?.lines.first_where(other => other.subject == line.subject)?.centavos
      earlier = if state.previous is none { "" } else { was.map(show_centavos) else "-" }
      change = if previous is none {
        ""
      } else {
        show_change(line.centavos.sub(was else Integer.from_int(0)))
      }

      expect screen.has(
        singly_spaced("{line.subject.title()} {earlier} {show_centavos(line.centavos)} {change}")
      )
    }
  }
}

fn expect_states_page(app: App, screen: [Text]) {
  invoices = app.book.states.map(state => invoice_for(app.book.value, state.outline, app.sample))
  changes = invoices.map(other => change_of(invoices[app.state], other))
  expect screen.has("Total {invoices.map(total_of).join(" ")}")
  expect screen.has(singly_spaced("against {app.book.states[app.state].name} {changes.join(" ")}"))
}

// The previous calculation is on the left, and the present one on the right.
fn expect_worked_page(app: App, screen: [Text]) {
  (state, items) = (app.book.states[app.state], app.book.items(app.sample))
  for line in worked.calculation(state.outline, items).map(singly_spaced) {
    expect screen.any(row => row.ends_with(line))
  }

  previous = state.previous else return
  expect screen.has("PREVIOUS NOW")
  for line in worked.calculation(previous, items).map(singly_spaced) {
    expect screen.any(row => row.starts_with(line))
  }

  (earlier, now) = (
    invoice_for(app.book.value, previous, app.sample),
    invoice_for(app.book.value, state.outline, app.sample),
  )
  expect screen.has(
    singly_spaced("Total {total_of(earlier)} {total_of(now)} {change_of(earlier, now)}")
  )
}

test "each key changes only what it should, and every screen follows" {
  set_time_limit(120s)
  var changed_by = Set<Gesture>()
  for seed in 0..12 {
    var app = example_app(), rng = random.new(u64(seed))
    for turn in 0..40 {
      gesture = Gesture.all[rng.below(Gesture.all.size)]
      before = copy app

      // Escape closes a form that was refused, and puts back a line that's still held.
      screen =
        stretches(press(edit app, gesture.keys.replace("#", "{turn}") + escape, large_screen))
      if app.book != before.book {
        changed_by.add(gesture)
        expect_effect(before, app, gesture.effect)
      }

      expect_invoices(app, screen)
      states_page = stretches(press(edit app, "v", large_screen))
      worked_page = stretches(press(edit app, "qw", large_screen))
      app.open_page(none)
      expect_states_page(app, states_page)
      expect_worked_page(app, worked_page)
    }
  }

  expect Gesture.all.filter(gesture => gesture.effect is not :looks and not changed_by.has(gesture))
    == []
}

fn names_in(book: Workbook) -> List<Name> {
  book.states.map(state => state.name) + book.samples + book.charges.map(charge => charge.name)
}

// Returns the state, sample invoice or charge that a removing key would take away.
fn at_stake(app: App, key: Str) -> Name? {
  if key == "X" {
    return if app.book.states.size > 1 { app.book.states[app.state].name } else { none }
  }

  if key == "D" {
    return if app.book.samples.size > 1 { app.book.samples[app.sample] } else { none }
  }

  :charge(name) = app.lines()[(try app.cursor).line].entry else return none
  if app.lines().count(line => line.is_charge(name)) == 1 { name } else { none }
}

test "wherever I am, a removing key takes only what it named, and only after a yes" {
  set_time_limit(120s)
  var app = example_app(), rng = random.new(u64(each(0..6)))
  for turn in 0..25 {
    _ = press(
      edit app,
      Gesture.all[rng.below(Gesture.all.size)].keys.replace("#", "{turn}") + escape,
      large_screen,
    )
    for key in ["X", "D", "x", delete] {
      var trial = copy app
      screen = stretches(press(edit trial, key, large_screen))
      expect names_in(trial.book.value) == names_in(app.book.value)
      expect screen.any(row => row.starts_with("Press y")) == (at_stake(app, key) is not none)

      name = at_stake(app, key) else continue
      expect screen.any(row => row.starts_with("Remove") and row.ends_with(" {name}?"))
      expect trial.book == app.book
      _ = press(edit trial, "y", large_screen)
      expect names_in(trial.book.value) == names_in(app.book.value).filter(other => other != name)
      trial.undo()
      expect trial.book == app.book
    }
  }
}

// Unlike a Gesture, these may leave a form, a question or a page open, or a line held.
const loose_keys = [
  up,
  down,
  "{down}{down}{down}",
  left,
  right,
  escape,
  "\r",
  "\t",
  bottom,
  "[",
  "]",
  "m",
  "m{down}\r",
  "c{down}\r",
  "i",
  "r",
  "j",
  "x",
  "u",
  "U",
  "D",
  "X",
  "xy",
  "Dy",
  "Xy",
  "w",
  "v",
  "?",
  "tA\r45\r",
  "tB\r55\ri",
  "\r\r70\r",
  "dCoupon\r2000\r\r\r",
  "gBolts\r1\r2\r3\r",
  "nOther\r\r\r\r",
  "sAcre\r",
  "b40\r10\ricms\r",
  "b\r100\rPIS\r",
  "b0\r0\r-\r",
  "\rRenamed\r\r",
  "a",
]

type Key = Int where 0 <= it < loose_keys.size
type Side = Int where 0 <= it <= 120

test "whatever keys are typed, the workbook can be saved, and undo goes back to the start" (
  choices: List<Key>,
  size: (Side, Side),
) {
  set_time_limit(120s)
  var app = example_app()
  for choice in choices.first_items(40) {
    before = copy app.book
    _ = press(edit app, loose_keys[choice], size)
    expect saved.decode(saved.encode(app.book.value)) == app.book.value
    if loose_keys[choice].size == 1 and app.notice is :refused(_) { expect app.book == before }
  }

  _ = press(edit app, "{escape}{escape}{"u".repeat(app.past.size)}")
  expect app.book.value == example_book()
}
