// Lemmas that get from the depths of an edit's lines to what's nested under what.
part of edits

// Whether a child of `parent` can be put in before the line at `position`, and take in no others.
spec fn is_gap_under(lines: [Line], position: Int, parent: Int?) -> Bool {
  0 <= position <= lines.size
    and (position == lines.size or lines[position].depth <= depth_under(lines, parent))
    and if parent is some(at) { 0 <= at < position and is_within(lines, position - 1, at) }
}

// Whether the lines from `first` up to `end` are one line and all that's under it.
spec fn is_branch(lines: [Line], first: Int, end: Int) -> Bool {
  0 <= first < end <= lines.size
    and (every at in first + 1..end { lines[at].depth > lines[first].depth })
    and (end == lines.size or lines[end].depth <= lines[first].depth)
}

// If `inner` comes after `outer` and isn't under it, this is a line that shows why.
spec fn divider(lines: [Line], inner: Int, outer: Int) -> Int {
  claim if 0 <= outer < inner < lines.size and not is_under(lines, inner, outer) {
    outer < result <= inner and lines[result].depth <= lines[outer].depth
  }

  if not 0 <= outer < inner < lines.size or lines[inner].depth <= lines[outer].depth {
    return inner
  }

  divider(lines, inner - 1, outer)
}

spec fn has_moved_depths(
  before: [Line],
  after: [Line],
  first: Int,
  end: Int,
  position: Int,
  to: Int,
  parent: Int?,
) -> Bool {
  is_branch(before, first, end)
    and is_gap_under(before, position, parent)
    and not first < position < end
    and not (parent is some(target) and first <= target < end)
    and to == (if position > first { position - (end - first) } else { position })
    and after.size == before.size
    and every at, line in before {
      levels = if first <= at < end { depth_under(before, parent) - before[first].depth } else { 0 }
      after[after_move(at, first, end, to)].depth == line.depth + levels
    }
}

proof fn move_keeps_nesting(
  before: [Line],
  after: [Line],
  first: Int,
  end: Int,
  position: Int,
  to: Int,
  parent: Int?,
) {
  require has_moved_depths(before, after, first, end, position, to, parent)
  require every at, line in before { after[after_move(at, first, end, to)].entry == line.entry }
  claim is_move(before, after, first, end, to, parent)

  prove every inner in 0..before.size {
    every outer in 0..before.size {
      is_under(after, after_move(inner, first, end, to), after_move(outer, first, end, to))
        == if first <= inner < end and not first <= outer < end {
          is_within(before, parent, outer)
        } else {
          is_under(before, inner, outer)
        }
    }
  } by {
    move_keeps_pair(before, after, first, end, position, to, parent, inner, outer)
  }
}

proof fn move_keeps_pair(
  before: [Line],
  after: [Line],
  first: Int,
  end: Int,
  position: Int,
  to: Int,
  parent: Int?,
  inner: Int,
  outer: Int,
) {
  require has_moved_depths(before, after, first, end, position, to, parent)
  require 0 <= inner < before.size and 0 <= outer < before.size
  claim is_under(after, after_move(inner, first, end, to), after_move(outer, first, end, to))
    == if first <= inner < end and not first <= outer < end {
      is_within(before, parent, outer)
    } else {
      is_under(before, inner, outer)
    }

  // A line that divides the two afterward came from somewhere in the old outline.
  new_divider = divider(after, after_move(inner, first, end, to), after_move(outer, first, end, to))
  origin = after_move(new_divider, to, to + end - first, first)
  prove after_move(origin, first, end, to) == new_divider
  if 0 <= new_divider < after.size {
    prove if first <= origin < end {
      after[new_divider].depth >= depth_under(before, parent)
    } else {
      after[new_divider].depth == before[origin].depth
    }
  }
}

// Whether `longer` is `shorter` with a new line at `first`, over the old ones up to `end`.
spec fn has_wrapped_depths(shorter: [Line], longer: [Line], first: Int, end: Int) -> Bool {
  longer.size == shorter.size + 1
    and is_branch(longer, first, end + 1)
    and (first == end or shorter[first].depth == longer[first].depth)
    and every at, line in shorter {
      longer[after_adding(at, first)].depth == line.depth + if first <= at < end { 1 } else { 0 }
    }
}

proof fn wrapping_keeps_nesting(shorter: [Line], longer: [Line], first: Int, end: Int) {
  require has_wrapped_depths(shorter, longer, first, end)
  claim nests_alike(shorter, longer, first)

  prove every inner in 0..shorter.size {
    every outer in 0..shorter.size {
      is_under(longer, after_adding(inner, first), after_adding(outer, first))
        == is_under(shorter, inner, outer)
    }
  }
}

pub proof fn adding_keeps_entries(shorter: [Line], longer: [Line], added: Int) {
  require has_one_more(shorter, longer, added)
  claim every at in 0..added { longer[at].entry == shorter[at].entry }
  claim every at in added + 1..longer.size { longer[at].entry == shorter[at - 1].entry }
}

// A deducted tax is in the outline, so there's just one way to spell it.
proof fn a_match_is_unique(before: [Line], valid: Outline, after: [Line], model: Tax) {
  require is_matched(before, valid.lines, model) and is_matched(before, after, model)
  claim valid.lines == after

  prove every at, line in before {
    every index in 0..line.taxes().size {
      valid.lines[at].taxes()[index] == after[at].taxes()[index]
    }
  } by {
    a_matched_tax_is_unique(before, valid, after, model, at, index)
  }
}

proof fn a_matched_tax_is_unique(
  before: [Line],
  valid: Outline,
  after: [Line],
  model: Tax,
  at: Int,
  index: Int,
) {
  require is_matched(before, valid.lines, model) and is_matched(before, after, model)
  require 0 <= at < before.size and 0 <= index < before[at].taxes().size
  claim valid.lines[at].taxes()[index] == after[at].taxes()[index]

  if valid.lines[at].taxes()[index].less is some(deducted) {
    prove outline.holds_tax(valid.lines, at, deducted)
    prove any line in before {
      any tax in line.taxes() { is_same_name(tax.name, deducted) }
    }
  }
}
