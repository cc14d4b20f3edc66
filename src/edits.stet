// The changes that can be made to an outline. Each returns a new one, or fails and leaves the old.
import ./names { Name }
import ./outline { Line, Outline, Tax, end_of }

// A row of the outline. Taxes that share a base share a line, and `tax` says which of them it is.
pub data Spot { line: Size, tax: Size = 0 }

// An outline after a change, and where the row that was changed is now.
pub data Edited { outline: Outline, spot: Spot? }

pub type Misfit = into_itself | already_there | nothing_to_join

pub Misfit is Shown {
  fn text(self) -> Text {
    match self {
      :into_itself => "a tax can't be nested under itself"
      :already_there => "it's already there"
      :nothing_to_join =>
        "to share a base, a tax needs another tax, and nothing else, directly under it"
    }
  }
}

// Returns the line that this one is directly under. Here and below, none is the top of the outline.
pub fn parent_of(lines: [Line], at: Size) -> Size? {
  lines[..at].find_last_where(line => line.depth < lines[at].depth)
}

pub fn children_of(lines: [Line], parent: Size?) -> List<Size> {
  (first, end, depth) = inside(lines, parent)
  var children = List<Size>()
  for at in first..end {
    if lines[at].depth == depth { children.push(at) }
  }

  children
}

// Returns where the lines under `parent` begin and end, and the depth of its children.
fn inside(lines: [Line], parent: Size?) -> (Size, Size, Size) {
  at = parent else return (0, lines.size, 0)
  (at + 1, end_of(lines, at), lines[at].depth + 1)
}

fn shifted(lines: [Line], levels: Int) -> List<Line> {
  lines.map(line => Line { ..line, depth: line.depth + levels })
}

// Replaces the lines from `first` up to `end`, and selects the first of the new ones.
fn spliced(lines: [Line], first: Size, end: Size, new: [Line]) -> Edited {
  Edited { outline: Outline.of(lines[..first] + new + lines[end..]), spot: Spot { line: first } }
}

// Moves a line, with all that's under it. One that moves outward stays next to the tax that it
// left.
pub fn move(from: Outline, at: Size, parent: Size?) -> Edited {
  lines = from.lines
  end = end_of(lines, at)
  if parent is some(target) and at <= target < end { fail Misfit.into_itself }
  if parent == parent_of(lines, at) { fail Misfit.already_there }

  (_, last, depth) = inside(lines, parent)
  holder = children_of(lines, parent).first_where(child => child < at < end_of(lines, child))
  position = if holder is some(child) { end_of(lines, child) } else { last }
  new_at = if position > at { position - (end - at) } else { position }
  spliced(
    lines[..at] + lines[end..],
    new_at,
    new_at,
    shifted(lines[at..end], depth - lines[at].depth),
  )
}

// Adds a line for a charge, which may have others.
pub fn add_charge(to: Outline, name: Name, parent: Size?) -> Edited {
  if children_of(to.lines, parent).any(child => to.lines[child].is_charge(name)) {
    fail Misfit.already_there
  }

  (_, end, depth) = inside(to.lines, parent)
  spliced(to.lines, end, end, [Line { depth, entry: :charge(name) }])
}

// Adds a tax over the line at `at`, or over the whole outline.
pub fn add_tax(to: Outline, tax: Tax, at: Size?) -> Edited {
  lines = to.lines
  (first, end, depth) = if at is some(inner) {
    (inner, end_of(lines, inner), lines[inner].depth)
  } else {
    (0, lines.size, 0)
  }

  spliced(lines, first, end, [Line { depth, entry: :taxes([tax]) }] + shifted(lines[first..end], 1))
}

pub fn replace_tax(from: Outline, spot: Spot, tax: Tax) -> Edited {
  line = from.lines[spot.line]
  var taxes = copy line.taxes()
  taxes[spot.tax] = tax
  Edited {
    ..spliced(from.lines, spot.line, spot.line + 1, [Line { ..line, entry: :taxes(taxes) }]),
    spot,
  }
}

// Removes one row. What was nested under a tax stays in the outline.
pub fn remove(from: Outline, spot: Spot) -> Edited {
  (at, line) = (spot.line, from.lines[spot.line])
  if line.taxes().size > 1 {
    others = line.taxes()[..spot.tax] + line.taxes()[spot.tax + 1..]
    return spliced(from.lines, at, at + 1, [Line { ..line, entry: :taxes(others) }])
  }

  end = end_of(from.lines, at)
  spliced(from.lines, at, end, shifted(from.lines[at + 1..end], -1))
}

// Makes the taxes at `at` share one base with those that are directly under them.
pub fn join(from: Outline, at: Size) -> Edited {
  lines = from.lines
  [child] = children_of(lines, at) else fail Misfit.nothing_to_join
  :taxes(inner) = lines[child].entry else fail Misfit.nothing_to_join
  joined = Line { ..lines[at], entry: :taxes(lines[at].taxes() + inner) }
  end = end_of(lines, at)
  spliced(lines, at, end, [joined] + shifted(lines[child + 1..end], -1))
}

// Takes a tax out of the base that it shares, and nests the others under it.
pub fn split(from: Outline, spot: Spot) -> Edited {
  taxes = from.lines[spot.line].taxes()
  if taxes.size < 2 { panic("only a shared base is split") }

  add_tax(remove(from, spot).outline, taxes[spot.tax], spot.line)
}

pub fn without_charge(from: Outline, name: Str) -> Outline {
  Outline.of(from.lines.filter(line => not line.is_charge(name)))
}

pub fn rename_charge(from: Outline, name: Str, new_name: Name) -> Outline {
  Outline.of(from.lines.map(line => if line.is_charge(name) {
    Line { ..line, entry: :charge(new_name) }
  } else {
    line
  }))
}
