// The changes that can be made to an outline. Each returns a new one, or fails and leaves the old.
part proofs/edits

import ./names { Name, is_same_name }
import ./outline { Entry, Line, Outline, Tax, end_of, is_under, is_well_nested, spelling_in }

// A row of the outline. Taxes that share a base share a line, and `tax` says which of them it is.
pub data Spot { line: Size, tax: Size = 0 }

// An outline after a change, and where the row that was changed is now.
pub data Edited { outline: Outline, spot: Spot? }

pub type Misfit = into_itself | already_there | nothing_to_join

pub Misfit is Shown {
  fn text(self) -> Text {
    match self {
      :into_itself => "a tax can't be nested under itself"
      :already_there => "it's already there"
      :nothing_to_join =>
        "to share a base, a tax needs another tax, and nothing else, directly under it"
    }
  }
}

// Whether `line` is the one at `outer`, or is nested under it. Here and below, none is the top of
// the outline.
pub spec fn is_within(lines: [Line], line: Int?, outer: Int) -> Bool {
  line is some(at) and (at == outer or is_under(lines, at, outer))
}

// Returns the line that this one is directly under.
pub fn parent_of(lines: [Line], at: Size) -> Size? {
  require at < lines.size
  claim every outer in 0..lines.size {
    is_under(lines, at, outer) == is_within(lines, result, outer)
  }

  lines[..at].find_last_where(line => line.depth < lines[at].depth)
}

pub spec fn depth_under(lines: [Line], parent: Int?) -> Int {
  if parent is some(at) and 0 <= at < lines.size { lines[at].depth + 1 } else { 0 }
}

pub spec fn is_child(lines: [Line], at: Int, parent: Int?) -> Bool {
  0 <= at < lines.size
    and lines[at].depth == depth_under(lines, parent)
    and if parent is some(outer) { is_under(lines, at, outer) }
}

pub fn children_of(lines: [Line], parent: Size?) -> List<Size> {
  claim every at in 1..result.size { result[at - 1] < result[at] }
  claim every child in result { is_child(lines, child, parent) }
  claim every at in 0..lines.size {
    if is_child(lines, at, parent) { result.has(at) }
  }

  (first, end, depth) = inside(lines, parent)
  var children = List<Size>()
  for at in first..end {
    if lines[at].depth == depth { children.push(at) }
  }

  children
}

// Returns where the lines under `parent` begin and end, and the depth of its children.
fn inside(lines: [Line], parent: Size?) -> (Size, Size, Size) {
  at = parent else return (0, lines.size, 0)
  (at + 1, end_of(lines, at), lines[at].depth + 1)
}

fn shifted(lines: [Line], levels: Int) -> List<Line> {
  lines.map(line => Line { ..line, depth: line.depth + levels })
}

// Replaces the lines from `first` up to `end`, and selects the first of the new ones.
fn spliced(lines: [Line], first: Size, end: Size, new: [Line]) -> Edited {
  Edited { outline: Outline.of(lines[..first] + new + lines[end..]), spot: Spot { line: first } }
}

// Where the line at `line` is, once those from `first` up to `end` have been moved to `to`.
pub spec fn after_move(line: Int, first: Int, end: Int, to: Int) -> Int {
  if first <= line < end { return to + line - first }
  closed = if line < first { line } else { line - (end - first) }
  if closed < to { closed } else { closed + (end - first) }
}

// Whether `after` has the same lines as `before`, with those from `first` up to `end` now at `to`.
// They've left the taxes that they were under for `parent` and those over it, and nothing else has
// entered or left any base.
pub spec fn is_move(
  before: [Line],
  after: [Line],
  first: Int,
  end: Int,
  to: Int,
  parent: Int?,
) -> Bool {
  after.size == before.size
    and 0 <= first < end <= before.size
    and 0 <= to <= before.size - (end - first)
    and (every at, line in before { after[after_move(at, first, end, to)].entry == line.entry })
    and every inner in 0..before.size {
      every outer in 0..before.size {
        is_under(after, after_move(inner, first, end, to), after_move(outer, first, end, to))
          == if first <= inner < end and not first <= outer < end {
            is_within(before, parent, outer)
          } else {
            is_under(before, inner, outer)
          }
      }
    }
}

// Moves a line, with all that's under it.
pub fn move(from: Outline, at: Size, parent: Size?) -> Edited {
  claim if succeeds {
    result.spot is some(spot)
      and is_move(from.lines, result.outline.lines, at, end_of(from.lines, at), spot.line, parent)
  }

  claim if succeeds {
    every line in result.outline.lines {
      any other in from.lines { other.entry == line.entry }
    }
  }

  claim (fails Misfit.into_itself) == is_within(from.lines, parent, at)
  claim (fails Misfit.already_there) == (parent == parent_of(from.lines, at))

  lines = from.lines
  end = end_of(lines, at)
  if parent is some(target) and at <= target < end { fail Misfit.into_itself }
  if parent == parent_of(lines, at) { fail Misfit.already_there }

  (position, depth) = landing(lines, at, parent)
  new_at = if position > at { position - (end - at) } else { position }
  moved = spliced(
    lines[..at] + lines[end..],
    new_at,
    new_at,
    shifted(lines[at..end], depth - lines[at].depth),
  )

  proof move_keeps_nesting(lines, moved.outline.lines, at, end, position, new_at, parent)
  moved
}

// Returns where the line at `at` goes under `parent`, and how deep. It goes last, but one that
// moves outward stays next to the tax that it left.
fn landing(lines: [Line], at: Size, parent: Size?) -> (Size, Size) {
  claim is_gap_under(lines, result.0, parent) and result.1 == depth_under(lines, parent)
  claim if at < lines.size and not is_within(lines, parent, at) {
    not is_under(lines, result.0, at)
  }

  (_, last, depth) = inside(lines, parent)
  holder = children_of(lines, parent).first_where(child => child < at < end_of(lines, child))
  (if holder is some(child) { end_of(lines, child) } else { last }, depth)
}

pub spec fn entries(lines: [Line]) -> List<Entry> { lines.map(line => line.entry) }
pub spec fn depths(lines: [Line]) -> List<Size> { lines.map(line => line.depth) }

// Where the line at `line` is, once another has been put in at `added`.
pub spec fn after_adding(line: Int, added: Int) -> Int {
  if line < added { line } else { line + 1 }
}

// Whether `longer` has one more line, at `added`, and all the others are nested as in `shorter`.
pub spec fn nests_alike(shorter: [Line], longer: [Line], added: Int) -> Bool {
  longer.size == shorter.size + 1 and 0 <= added < longer.size and every inner in 0..shorter.size {
    every outer in 0..shorter.size {
      is_under(longer, after_adding(inner, added), after_adding(outer, added))
        == is_under(shorter, inner, outer)
    }
  }
}

// Whether the line at `added` is all that's different about `longer`.
pub spec fn has_one_more(shorter: [Line], longer: [Line], added: Int) -> Bool {
  nests_alike(shorter, longer, added) and entries(longer).without(added) == entries(shorter)
}

// Adds a line for a charge, which may have others.
pub fn add_charge(to: Outline, name: Name, parent: Size?) -> Edited {
  // The charge enters the base of `parent` and of those over it, and no other.
  claim if succeeds {
    after = result.outline.lines
    result.spot is some(spot)
      and has_one_more(to.lines, after, spot.line)
      and after[spot.line].entry == :charge(name)
      and every outer in 0..to.lines.size {
        is_under(after, spot.line, after_adding(outer, spot.line))
          == is_within(to.lines, parent, outer)
      }
  }

  claim (fails Misfit.already_there) == any at, line in to.lines {
    is_child(to.lines, at, parent) and line.entry == :charge(name)
  }

  if children_of(to.lines, parent).any(child => to.lines[child].is_charge(name)) {
    fail Misfit.already_there
  }

  (_, end, depth) = inside(to.lines, parent)
  spliced(to.lines, end, end, [Line { depth, entry: :charge(name) }])
}

// Adds a tax over the line at `at`, or over the whole outline.
pub fn add_tax(to: Outline, tax: Tax, at: Size?) -> Edited {
  // The tax takes that line's place in other bases, and its own has just that line's branch.
  claim if succeeds {
    (after, added) = (result.outline.lines, at else 0)
    has_one_more(to.lines, after, added)
      and after[added].taxes() == [tax]
      and every other in 0..to.lines.size {
        now = after_adding(other, added)
        is_under(after, now, added) == (at is none or is_within(to.lines, other, added))
          and is_under(after, added, now) == is_under(to.lines, added, other)
      }
  }

  lines = to.lines
  (first, end, depth) = if at is some(inner) {
    (inner, end_of(lines, inner), lines[inner].depth)
  } else {
    (0, lines.size, 0)
  }

  branch = [Line { depth, entry: :taxes([tax]) }] + shifted(lines[first..end], 1)
  taxed = spliced(lines, first, end, branch)
  prove every inner in first + 1..=end {
    taxed.outline.lines[inner].depth == lines[inner - 1].depth + 1
  }

  prove is_branch(taxed.outline.lines, first, end + 1)
  proof wrapping_keeps_nesting(lines, taxed.outline.lines, first, end)
  taxed
}

// Whether the line at `at` now has these taxes, and all else is as it was.
pub spec fn has_other_taxes(before: [Line], after: [Line], at: Int, taxes: [Tax]) -> Bool {
  0 <= at < before.size
    and depths(after) == depths(before)
    and after.without(at) == before.without(at)
    and after[at].taxes() == taxes
}

pub fn replace_tax(from: Outline, spot: Spot, tax: Tax) -> Edited {
  claim if succeeds {
    changed = from.lines[spot.line].taxes().with_item_at(spot.tax, tax)
    has_other_taxes(from.lines, result.outline.lines, spot.line, changed)
  }

  line = from.lines[spot.line]
  var taxes = copy line.taxes()
  taxes[spot.tax] = tax
  Edited {
    ..spliced(from.lines, spot.line, spot.line + 1, [Line { ..line, entry: :taxes(taxes) }]),
    spot,
  }
}

// Removes one row. What was nested under a tax stays in the outline.
pub fn remove(from: Outline, spot: Spot) -> Edited {
  claim if succeeds {
    sharing = from.lines[spot.line].taxes()
    if sharing.size > 1 {
      has_other_taxes(from.lines, result.outline.lines, spot.line, sharing.without(spot.tax))
    } else {
      has_one_more(result.outline.lines, from.lines, spot.line)
    }
  }

  (at, line) = (spot.line, from.lines[spot.line])
  if line.taxes().size > 1 {
    others = line.taxes()[..spot.tax] + line.taxes()[spot.tax + 1..]
    return spliced(from.lines, at, at + 1, [Line { ..line, entry: :taxes(others) }])
  }

  end = end_of(from.lines, at)
  removed = spliced(from.lines, at, end, shifted(from.lines[at + 1..end], -1))
  proof wrapping_keeps_nesting(removed.outline.lines, from.lines, at, end - 1)
  removed
}

// Makes the taxes at `at` share one base with those that are directly under them.
pub fn join(from: Outline, at: Size) -> Edited {
  claim if succeeds {
    (before, after) = (from.lines, result.outline.lines)
    is_merged(before, after, at)
      and after[at].taxes() == before[at].taxes() + before[at + 1].taxes()
  }

  // There's something to join just if the next line has taxes, and holds all the rest of this base.
  claim (fails Misfit.nothing_to_join)
    == not (is_under(from.lines, at + 1, at)
      and from.lines[at + 1].entry is :taxes(_)
      and end_of(from.lines, at + 1) == end_of(from.lines, at))

  lines = from.lines
  [child] = children_of(lines, at) else fail Misfit.nothing_to_join
  :taxes(inner) = lines[child].entry else fail Misfit.nothing_to_join
  joined = Line { ..lines[at], entry: :taxes(lines[at].taxes() + inner) }
  end = end_of(lines, at)
  prove child == at + 1
  prove is_branch(lines, at + 1, end)
  merged = spliced(lines, at, end, [joined] + shifted(lines[child + 1..end], -1))
  proof wrapping_keeps_nesting(merged.outline.lines, lines, at, end - 1)
  proof wrapping_keeps_nesting(merged.outline.lines, lines, at + 1, end - 1)
  merged
}

// Whether the lines at `at` and just after it in `apart` are one line in `together`, which holds
// what each of them held, and is under what each was under.
pub spec fn is_merged(apart: [Line], together: [Line], at: Int) -> Bool {
  nests_alike(together, apart, at)
    and nests_alike(together, apart, at + 1)
    and entries(apart).without(at).without(at) == entries(together).without(at)
}

// Takes a tax out of the base that it shares, and nests the others under it.
pub fn split(from: Outline, spot: Spot) -> Edited {
  claim if succeeds {
    (sharing, after) = (from.lines[spot.line].taxes(), result.outline.lines)
    is_merged(after, from.lines, spot.line)
      and after[spot.line].taxes() == [sharing[spot.tax]]
      and after[spot.line + 1].taxes() == sharing.without(spot.tax)
  }

  taxes = from.lines[spot.line].taxes()
  if taxes.size < 2 { panic("only a shared base is split") }

  // This isn't a removal and then an addition, since a tax that's deducted can't be removed.
  (lines, at) = (from.lines, spot.line)
  end = end_of(lines, at)
  alone = Line { ..lines[at], entry: :taxes([taxes[spot.tax]]) }
  others = Line { depth: alone.depth + 1, entry: :taxes(taxes[..spot.tax] + taxes[spot.tax + 1..]) }
  apart = spliced(lines, at, end, [alone, others] + shifted(lines[at + 1..end], 1))
  proof wrapping_keeps_nesting(lines, apart.outline.lines, at, end)
  proof wrapping_keeps_nesting(lines, apart.outline.lines, at + 1, end)
  apart
}

pub spec fn is_without(before: [Line], after: [Line], name: Str) -> Bool {
  opaque
  after == before.filter(line => not (line.entry is :charge(own) and own == name))
}

pub fn without_charge(from: Outline, name: Str) -> Outline {
  claim if succeeds { is_without(from.lines, result.lines, name) }

  Outline.of(from.lines.filter(line => not line.is_charge(name)))
}

pub spec fn is_renamed(before: [Line], after: [Line], name: Str, new_name: Name) -> Bool {
  depths(after) == depths(before) and every at, line in before {
    has_name = line.entry is :charge(own) and own == name
    after[at].entry == if has_name { :charge(new_name) } else { line.entry }
  }
}

pub fn rename_charge(from: Outline, name: Str, new_name: Name) -> Outline {
  claim if succeeds { is_renamed(from.lines, result.lines, name, new_name) }

  Outline.of(from.lines.map(line => if line.is_charge(name) {
    Line { ..line, entry: :charge(new_name) }
  } else {
    line
  }))
}

// Whether `now` is `was`, with the new name wherever it had the old: as its own, or as what it
// deducts.
pub spec fn follows_name(was: Tax, now: Tax, name: Name, new_name: Name) -> Bool {
  now.name == (if was.name == name { new_name } else { was.name })
    and now.less == (if was.deducts(name) { new_name } else { was.less })
    and now == Tax { ..was, name: now.name, less: now.less }
}

pub fn rename_tax(from: Outline, name: Name, new_name: Name) -> Outline {
  claim if succeeds {
    depths(result.lines) == depths(from.lines) and every at, line in from.lines {
      now = result.lines[at]
      (line.entry is :taxes(_) or now == line)
        and now.taxes().size == line.taxes().size
        and every index, tax in line.taxes() {
          follows_name(tax, now.taxes()[index], name, new_name)
        }
    }
  }

  Outline.of(from.lines.map(line => match line.entry {
    :charge(_) => line
    :taxes(taxes) => Line { ..line, entry: :taxes(taxes.map(tax => renamed(tax, name, new_name))) }
  }))
}

fn renamed(take tax: Tax, name: Name, new_name: Name) -> Tax {
  if tax.name == name { tax.name = new_name }
  if tax.deducts(name) { tax.less = new_name }
  tax
}

// Whether `now` is just like `model`, but for how it spells names. It keeps the spellings of `was`,
// and spells a new deduction as `lines` spell that tax.
pub spec fn follows_model(was: Tax, now: Tax, model: Tax, lines: [Line]) -> Bool {
  now == Tax { ..model, name: was.name, less: now.less } and match model.less {
    none => now.less is none
    some(deducted) if was.deducts(deducted) => now.less == was.less
    some(deducted) =>
      now.less is some(own) and is_same_name(own, deducted) and outline.is_spelled_as_in(lines, own)
  }
}

// Whether the tax of `model`'s name now follows it, and all else is as it was.
pub spec fn is_matched(before: [Line], after: [Line], model: Tax) -> Bool {
  depths(after) == depths(before) and every at, line in before {
    (line.entry is :taxes(_) or after[at] == line)
      and after[at].taxes().size == line.taxes().size
      and every index, was in line.taxes() {
        now = after[at].taxes()[index]
        if is_same_name(was.name, model.name) {
          follows_model(was, now, model, before)
        } else {
          now == was
        }
      }
  }
}

// Makes the tax that has `model`'s name, if there is one, just like it. The outline keeps its own
// spelling of every name.
pub fn match_tax(from: Outline, model: Tax) -> Outline {
  claim if succeeds { is_matched(from.lines, result.lines, model) }

  // It's only refused if no outline that follows the rules would do.
  claim every other: Outline {
    if is_matched(from.lines, other.lines, model) { succeeds }
  }

  lines = from.lines.map(line => match line.entry {
    :charge(_) => line
    :taxes(taxes) => Line {
      ..line,
      entry: :taxes(taxes.map(tax => matched(tax, model, from.lines))),
    }
  })

  prove is_matched(from.lines, lines, model)
  prove every other: Outline {
    if is_matched(from.lines, other.lines, model) { other.lines == lines }
  } by {
    if is_matched(from.lines, other.lines, model) {
      a_match_is_unique(from.lines, other, lines, model)
    }
  }

  Outline.of(lines)
}

fn matched(tax: Tax, model: Tax, lines: [Line]) -> Tax {
  if not is_same_name(tax.name, model.name) { return tax }
  deducted = model.less else return Tax { ..model, name: tax.name }

  // A file that was edited by hand may spell a deduction unlike its tax, and that's no difference.
  less = if tax.deducts(deducted) { tax.less } else { spelling_in(lines, deducted) }
  Tax { ..model, name: tax.name, less }
}
