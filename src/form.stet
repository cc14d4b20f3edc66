// The forms in which the user types names, rates and amounts.
import ./app { App, Unfit }
import ./clashes { keeps_names_apart }
import ./names { Name, read_name }
import ./numbers { Money, Rate, Reduction, read_money, read_rate, show_money, show_rate }
import ./outline { Line, Tax, spelling_in }
import ./workbook { Charge, Kind }

// What a form is about. A sample invoice or a state just past the end of its list is a new one.
pub type Topic =
  | new_tax
  | tax
  | base
  | new_charge(Kind)
  | charge(Size, Kind)
  | sample(Size)
  | state(Size)

// A field that's left empty keeps its `current` value.
pub data Field { label: Text, current: Text = "", typed: Text = "" }

pub data Form {
  topic: Topic,
  title: Text,
  fields: List<Field>,
  hint: Text = "",
  problem: Text = "",
}

pub type Typo = no_name | not_a_percentage(Text) | reduction_too_large | not_an_amount(Text)

pub Typo is Shown {
  fn text(self) -> Text {
    match self {
      :no_name => "it needs a name, on one line"
      :not_a_percentage(what) =>
        "the {what} has to be a percentage such as 18 or 1,65, with up to six places"
      :reduction_too_large => "the reduction can be at most 100%"
      :not_an_amount(label) =>
        "{label} needs an amount such as 1.234,56, with no sign and up to two places"
    }
  }
}

fn Field.value(self) -> Str {
  if @typed.is_blank() { @current } else { @typed }
}

fn name_field(current: Str) -> Field { Field { label: "Name", current } }

pub fn new_tax() -> Form {
  Form { topic: :new_tax, title: "New tax", fields: [name_field(""), Field { label: "Rate, %" }] }
}

pub fn new_charge(app: App, kind: Kind) -> Form {
  amounts = app.book.samples.map(sample => Field { label: sample, current: "0,00" })
  Form { topic: :new_charge(kind), title: "New {kind.name}", fields: [name_field("")] + amounts }
}

// Returns the form for the selected tax or charge.
pub fn for_selection(app: App) -> Form? {
  if app.selected_tax() is some(tax) {
    rate = Field { label: "Rate, %", current: show_rate(tax.rate) }
    return Form { topic: :tax, title: "Edit tax", fields: [name_field(tax.name), rate] }
  }

  at = try app.selected_charge()
  charge = app.book.charges[at]
  var fields: List<Field> = [name_field(charge.name)]
  for sample, label in app.book.samples {
    fields.push(Field { label, current: show_money(charge.amounts[sample]) })
  }

  Form { topic: :charge(at, charge.kind), title: "Edit {charge.kind.name}", fields }
}

// Returns the form for the selected tax's margin, reduction and deduction.
pub fn for_base(app: App) -> Form {
  tax = app.selected_tax() else fail Unfit.needs_tax
  Form {
    topic: :base,
    title: "Base of {tax.name}",
    fields: [
      Field { label: "Margin, %", current: tax.margin.map(show_rate) else "" },
      Field { label: "Reduction, %", current: tax.reduction.map(part => show_rate(part)) else "" },
      Field { label: "Less", current: tax.less.map(name => Text(name)) else "" },
    ],
    hint: "Less names a tax under this one, to deduct from it.\nType 0 to clear a percentage, and {word_for_no_tax(app.lines())} to clear Less.",
  }
}

// This is a dash, or several if a tax has that name.
fn word_for_no_tax(lines: [Line]) -> Text {
  var word = "-"
  while lines.any(line => line.has_tax(word)) { word.add("-") }
  word
}

// A new sample invoice starts with the amounts of the selected one.
pub fn for_sample(app: App, is_new: Bool) -> Form {
  amounts = app.book.charges.map(charge => Field {
    label: charge.name,
    current: show_money(charge.amounts[app.sample]),
  })

  if is_new {
    Form {
      topic: :sample(app.book.samples.size),
      title: "New sample invoice",
      fields: [name_field("")] + amounts,
    }
  } else {
    name = name_field(app.book.samples[app.sample])
    Form { topic: :sample(app.sample), title: "Edit sample invoice", fields: [name] + amounts }
  }
}

// A new state starts with the outline of the selected one.
pub fn for_state(app: App, is_new: Bool) -> Form {
  name = app.book.states[app.state].name
  if is_new {
    Form {
      topic: :state(app.book.states.size),
      title: "New state, copied from {name}",
      fields: [name_field("")],
    }
  } else {
    Form { topic: :state(app.state), title: "Rename state", fields: [name_field(name)] }
  }
}

// Makes the change that the form asks for, and closes it. If that's refused, the form stays open
// with the reason, and nothing else changes.
pub fn submit(edit app: App) {
  claim if app.form is not none { identical(app, App { ..old app, form: app.form }) }
  claim app.can_undo_to(old app)
  claim if app.form is none
      and (old app).form is some(filled)
      and filled.topic is :new_tax | :tax | :base {
    app.is_rearranged_from(old app)
  }

  // No form makes a name ambiguous that wasn't already.
  claim keeps_names_apart((old app).book.value, app.book.value)

  filled = app.form else return
  var draft = App { ..app, form: none }
  filled.apply(edit draft) catch reason {
    app.form = Form { ..filled, problem: "Refused: {reason}." }
    return
  }

  app = draft
}

fn Form.apply(self, edit app: App) {
  claim if succeeds { keeps_names_apart((old app).book.value, app.book.value) }

  match @topic {
    :new_tax => app.add_tax(Tax { name: @name(), rate: @rate() })
    :tax => app.change_tax(@name(), @rate())
    :base => app.set_base(@margin(), @reduction(), @less(app.lines()))
    :new_charge(kind) => app.add_charge(@charge(kind))
    :charge(at, kind) => app.change_charge(at, @charge(kind))
    :sample(at) => app.set_sample(at, @name(), @amounts())
    :state(at) => app.set_state(at, @name())
  }
}

fn Form.name(self) -> Name { read_name(@fields[0].value()) else fail Typo.no_name }

fn Form.rate(self) -> Rate {
  read_rate(@fields[1].value()) else fail Typo.not_a_percentage("rate")
}

fn Field.optional_rate(self, what: Str) -> Rate? {
  if @value().is_empty() { return none }
  rate = read_rate(@value()) else fail Typo.not_a_percentage(what)
  if rate == 0 { none } else { rate }
}

fn Form.margin(self) -> Rate? { @fields[0].optional_rate("margin") }

fn Form.reduction(self) -> Reduction? {
  rate = try @fields[1].optional_rate("reduction")
  Reduction.of(rate) else fail Typo.reduction_too_large
}

fn Form.less(self, lines: [Line]) -> Name? {
  typed = @fields[2].value()
  if typed.is_empty() { return none }
  name = read_name(typed) else fail Typo.no_name
  if name == word_for_no_tax(lines) { return none }
  spelling_in(lines, name)
}

fn Form.charge(self, kind: Kind) -> Charge { Charge { name: @name(), kind, amounts: @amounts() } }

fn Form.amounts(self) -> List<Money> {
  var amounts = List<Money>()
  for field in @fields[1..] {
    amounts.push(read_money(field.value()) else fail Typo.not_an_amount(field.label))
  }

  amounts
}
