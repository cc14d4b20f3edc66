// All of the user's work: the charges, their amounts on each sample invoice, and an outline for
// each state. The states share the charges, so that they're compared on the same goods.
import ./edits
import ./names { Name, are_distinct, first_repeat }
import ./numbers { Money }
import ./outline { Line, Outline, Tax, charges_in }
import ./steps { Item }

pub table Kind | sign: Int {
  price        | 1
  freight      | 1
  discount     | -1
}

// `amounts` has one for each sample invoice.
pub data Charge { name: Name, kind: Kind, amounts: List<Money> }

// `previous` is the arrangement before the last change to this state's outline.
pub data State { name: Name, outline: Outline, previous: Outline? = none }

// Returns the state with a new outline, and with its old one to compare that with. It's none if the
// outline is no different, since the state then keeps its previous arrangement.
fn State.changed_to(self, arrangement: Outline) -> State? {
  if arrangement == @outline { return none }
  State { name: @name, outline: arrangement, previous: @outline }
}

pub type Workbook {
  pub readonly samples: List<Name>,
  pub readonly charges: List<Charge>,
  pub readonly states: List<State>,
}
  claim @samples.size > 0 and @states.size > 0
  claim every charge in @charges { charge.amounts.size == @samples.size }
  claim have_own_names(@samples, @charges, @states)
  claim every state in @states { state.has_just(@charges) }

pub spec fn have_own_names(samples: [Name], charges: [Charge], states: [State]) -> Bool {
  are_distinct(samples)
    and are_distinct(charges.map(charge => charge.name))
    and are_distinct(states.map(state => state.name))
}

// Whether the outline has a line for each of these charges, and for no other.
pub spec fn lists_just(arrangement: Outline, charges: [Charge]) -> Bool {
  (every charge in charges { arrangement.lines.any(line => line.is_charge(charge.name)) })
    and every line in arrangement.lines {
      if line.entry is :charge(name) { charges.any(charge => charge.name == name) }
    }
}

pub spec fn State.has_just(self, charges: [Charge]) -> Bool {
  lists_just(@outline, charges) and if @previous is some(previous) { lists_just(previous, charges) }
}

pub type Conflict =
  | none_left
  | repeated(Name)
  | missing_amounts(Name)
  | other_charges(Name)
  | in_state(state: Name, reason: outline.Refusal)

pub Conflict is Shown {
  fn text(self) -> Text {
    match self {
      :none_left => "there has to be at least one state and one sample invoice"
      :repeated(name) => "the name {name} would be used twice"
      :missing_amounts(charge) => "{charge} needs one amount for each sample invoice"
      :other_charges(state) => "the outline for {state} has to have every charge, and no others"
      :in_state(state, reason) => "in {state}, {reason}"
    }
  }
}

// Every workbook is made here, so every change and every file goes through these rules.
pub fn Workbook.of(
  take samples: List<Name>,
  take charges: List<Charge>,
  take states: List<State>,
) -> Workbook {
  claim if succeeds {
    result.samples == old samples and result.charges == old charges and result.states == old states
  }

  // A workbook is refused for these reasons alone, and the one that's given is a true one.
  spec has_enough = (old samples).size > 0 and (old states).size > 0
  spec has_own_names = have_own_names(old samples, old charges, old states)
  spec has_amounts = every charge in old charges { charge.amounts.size == (old samples).size }
  spec outlines_fit = every state in old states { state.has_just(old charges) }
  claim succeeds == (has_enough and has_own_names and has_amounts and outlines_fit)
  claim if fails Conflict.none_left { not has_enough }
  claim if fails Conflict.repeated(_) { not has_own_names }
  claim if fails Conflict.missing_amounts(_) { not has_amounts }
  claim if fails Conflict.other_charges(_) { not outlines_fit }

  if samples.is_empty() or states.is_empty() { fail Conflict.none_left }

  charge_names = charges.map(charge => charge.name)
  repeat = first_repeat(samples)
    else first_repeat(charge_names)
    else first_repeat(states.map(state => state.name))
  if repeat is some(name) { fail Conflict.repeated(name) }

  for charge in charges {
    if charge.amounts.size != samples.size { fail Conflict.missing_amounts(charge.name) }
  }

  for state in states {
    if not has_charges(state.outline, charges)
        or (state.previous is some(previous) and not has_charges(previous, charges)) {
      fail Conflict.other_charges(state.name)
    }
  }

  Workbook { samples, charges, states }
}

fn has_charges(arrangement: Outline, charges: [Charge]) -> Bool {
  claim result == lists_just(arrangement, charges)

  Set.of(charges_in(arrangement.lines)) == Set.of(charges.map(charge => charge.name))
}

// A new workbook has charges to practice on, but no taxes, since the user enters every rate.
pub fn Workbook.starter() -> Workbook {
  charges: List<Charge> = [
    Charge { name: "Goods", kind: :price, amounts: [1000] },
    Charge { name: "Freight", kind: :freight, amounts: [100] },
    Charge { name: "Discount", kind: :discount, amounts: [50] },
  ]
  lines = charges.map(charge => Line { depth: 0, entry: :charge(charge.name) })
  Workbook.of(["Sample"], charges, [
    State { name: "Home state", outline: Outline.of(lines) },
  ]) catch _ {
    panic("the starter follows the rules")
  }
}

pub fn Workbook.items(self, sample: Size) -> List<Item> {
  require sample < @samples.size

  // Each charge is one item, which a discount takes off and any other adds.
  claim result.size == @charges.size and every at, charge in @charges {
    entered = charge.amounts[sample].units
    result[at].name == charge.name
      and result[at].centavos == if charge.kind is :discount { -entered } else { entered }
  }

  @charges.map(charge => Item {
    name: charge.name,
    centavos: charge.kind.sign * charge.amounts[sample].units,
  })
}

pub fn Workbook.find_charge(self, name: Str) -> Size {
  @charges.find_where(charge => charge.name == name) else panic("an outline has only these charges")
}

pub spec fn Workbook.has_invoices_of(self, other: Workbook) -> Bool {
  @samples == other.samples and @charges == other.charges
}

// Whether this state now has `arrangement`, and if that's new, has its old outline as the previous
// one. No other state has changed, and no amount has.
pub spec fn is_rearranged(
  before: Workbook,
  after: Workbook,
  state: Int,
  arrangement: Outline,
) -> Bool {
  (some(was), some(now)) = (before.states.get(state), after.states.get(state)) else return false
  after.has_invoices_of(before)
    and after.states.without(state) == before.states.without(state)
    and now.name == was.name
    and now.outline == arrangement
    and now.previous == if arrangement == was.outline { was.previous } else { was.outline }
}

// Gives a state a new outline, and keeps the old one to compare it with.
pub fn Workbook.rearranged(self, state: Size, arrangement: Outline) -> Workbook {
  claim succeeds == lists_just(arrangement, @charges)
  claim if succeeds { is_rearranged(self, result, state, arrangement) }

  changed = @states[state].changed_to(arrangement) else return self
  @with_state(state, changed)
}

// Whether the tax of `model`'s name is now like it in every state but `source`, and each state that
// this changed has its old outline as the previous one. Nothing else has changed.
pub spec fn is_matched(before: Workbook, after: Workbook, source: Int, model: Tax) -> Bool {
  after.has_invoices_of(before)
    and after.states.size == before.states.size
    and every at, was in before.states {
      now = after.states[at]
      if at == source { now == was } else { is_state_matched(was, now, model) }
    }
}

pub spec fn is_state_matched(was: State, now: State, model: Tax) -> Bool {
  now.name == was.name
    and edits.is_matched(was.outline.lines, now.outline.lines, model)
    and now.previous == if now.outline == was.outline { was.previous } else { was.outline }
}

pub spec fn State.can_match(self, model: Tax) -> Bool {
  any other: Outline { edits.is_matched(@outline.lines, other.lines, model) }
}

// Makes the tax of `model`'s name just like it, in every state but `source`. If one state can't
// take it, all of it is refused, since a state that was skipped would show a difference that isn't
// real.
pub fn Workbook.with_tax_matched(self, source: Size, model: Tax) -> Workbook {
  claim if succeeds { is_matched(self, result, source, model) }

  // It's only refused for a state that it names, and that no outline would do for.
  claim succeeds or fails Conflict.in_state(_, _)
  claim if fails Conflict.in_state(name, _) {
    any at, state in @states {
      at != source and state.name == name and not state.can_match(model)
    }
  }

  var states = copy @states
  for at, was in @states {
    if at == source { continue }
    matched = edits.match_tax(was.outline, model) catch reason {
      fail Conflict.in_state(was.name, reason)
    }

    if was.changed_to(matched) is some(changed) { states[at] = changed }
  }

  Workbook.of(@samples, @charges, states)
}

// Whether `item` has been put at `at`, and the rest are as they were. Here and below, a position
// just past the end adds one.
pub spec fn is_put<T: Exact + Equal>(before: [T], after: [T], at: Int, item: T) -> Bool {
  after == if at == before.size { before + [item] } else { before.with_item_at(at, item) }
}

pub fn Workbook.with_state(self, at: Size, state: State) -> Workbook {
  claim if succeeds {
    result.has_invoices_of(self) and is_put(@states, result.states, at, state)
  }

  Workbook.of(@samples, @charges, with_item(@states, at, state))
}

pub fn Workbook.without_state(self, at: Size) -> Workbook {
  claim succeeds == (@states.size > 1)
  claim if succeeds {
    result.has_invoices_of(self) and result.states == @states.without(at)
  }

  Workbook.of(@samples, @charges, without_item(@states, at))
}

// `amounts` has one for each charge.
pub fn Workbook.with_sample(self, at: Size, name: Name, amounts: [Money]) -> Workbook {
  claim if succeeds {
    result.states == @states
      and is_put(@samples, result.samples, at, name)
      and result.charges.size == @charges.size
      and every index, charge in @charges {
        now = result.charges[index]
        now.name == charge.name
          and now.kind == charge.kind
          and is_put(charge.amounts, now.amounts, at, amounts[index])
      }
  }

  var charges = copy @charges
  for index, edit charge in charges {
    charge.amounts = with_item(charge.amounts, at, amounts[index])
  }

  Workbook.of(with_item(@samples, at, name), charges, @states)
}

pub fn Workbook.without_sample(self, at: Size) -> Workbook {
  claim succeeds == (@samples.size > 1)
  claim if succeeds {
    result.states == @states
      and result.samples == @samples.without(at)
      and result.charges.size == @charges.size
      and every index, charge in @charges {
        now = result.charges[index]
        now.name == charge.name
          and now.kind == charge.kind
          and now.amounts == charge.amounts.without(at)
      }
  }

  charges = @charges.map(charge => Charge { ..charge, amounts: without_item(charge.amounts, at) })
  Workbook.of(without_item(@samples, at), charges, @states)
}

// Whether the states are the same ones, and every outline, previous ones too, has changed this way.
pub spec fn all_change(
  before: [State],
  after: [State],
  has_changed: fn([Line], [Line]) -> Bool,
) -> Bool {
  after.size == before.size and every at, was in before {
    now = after[at]
    now.name == was.name
      and has_changed(was.outline.lines, now.outline.lines)
      and if was.previous is some(earlier) {
        now.previous is some(kept) and has_changed(earlier.lines, kept.lines)
      } else {
        now.previous is none
      }
  }
}

// A new charge starts outside every tax, in every state.
pub fn Workbook.with_charge(self, at: Size, charge: Charge) -> Workbook {
  claim if succeeds {
    result.samples == @samples and is_put(@charges, result.charges, at, charge)
  }

  // A name that's taken is refused for that, whatever the outlines are.
  spec names = with_item(@charges, at, charge).map(other => other.name)
  claim (fails Conflict.repeated(_)) == not are_distinct(names)

  claim if succeeds {
    all_change(@states, result.states, (before, after) => if at < @charges.size {
      edits.is_renamed(before, after, @charges[at].name, charge.name)
    } else {
      after == before + [Line { depth: 0, entry: :charge(charge.name) }]
    })
  }

  // An outline knows a charge by its name, so it would take two of one name for one charge.
  charges = with_item(@charges, at, charge)
  if first_repeat(charges.map(other => other.name)) is some(name) { fail Conflict.repeated(name) }

  states = @states_after(arrangement => if @charges.get(at) is some(was) {
    edits.rename_charge(arrangement, was.name, charge.name)
  } else {
    Outline.of(arrangement.lines + [Line { depth: 0, entry: :charge(charge.name) }])
  })

  Workbook.of(@samples, charges, states)
}

pub fn Workbook.without_charge(self, at: Size) -> Workbook {
  claim if succeeds {
    result.samples == @samples and result.charges == @charges.without(at)
  }

  claim if succeeds {
    all_change(
      @states,
      result.states,
      (before, after) => edits.is_without(before, after, @charges[at].name),
    )
  }

  states = @states_after(arrangement => edits.without_charge(arrangement, @charges[at].name))
  Workbook.of(@samples, without_item(@charges, at), states)
}

fn Workbook.states_after(
  self,
  change: fn(Outline) -> Outline fails outline.Refusal,
) -> List<State> {
  var states = copy @states
  for edit state in states {
    state.outline = change(state.outline)
    if state.previous is some(previous) { state.previous = change(previous) }
  }

  states
}

fn with_item<T: Copy + Owned>(items: [T], at: Size, item: T) -> List<T> {
  var changed = copy items
  if at == items.size { changed.push(item) } else { changed[at] = item }
  changed
}

fn without_item<T: Copy + Owned>(items: [T], at: Size) -> List<T> { items[..at] + items[at + 1..] }
