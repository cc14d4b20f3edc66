// The algebra behind a step. The first lemmas are about any fractions.
part of steps

proof fn cancel(a: Int, b: Int, factor: Int) {
  require a * factor == b * factor and factor > 0
  claim a == b
}

// If `x` is `top / bottom`, that can be put for it in `y = (x × a + b) ÷ c`.
proof fn substitute(x: Fraction, top: Int, bottom: Int, y: Fraction, a: Int, b: Int, c: Int) {
  require x.equals(top, bottom) and y.equals(x.top() * a + x.bottom() * b, x.bottom() * c)
  claim y.equals(top * a + bottom * b, bottom * c)
}

// If a + d is `share` of w, and e + f is `more` of it, then (a + e) + (d + f) is both. Each
// fraction is a top and a bottom.
proof fn shares_add_up(
  a: (Int, Int),
  d: (Int, Int),
  e: (Int, Int),
  f: (Int, Int),
  w: (Int, Int),
  share: Int,
  more: Int,
) {
  require (a.0 * d.1 + d.0 * a.1) * w.1 == w.0 * share * a.1 * d.1
  require (e.0 * f.1 + f.0 * e.1) * w.1 == w.0 * more * e.1 * f.1
  claim ((a.0 * e.1 + e.0 * a.1) * (d.1 * f.1) + (d.0 * f.1 + f.0 * d.1) * (a.1 * e.1)) * w.1
    == w.0 * (share + more) * (a.1 * e.1) * (d.1 * f.1)
}

// If w is (n - d) ÷ (1 - share ÷ all), and a + d is that share of w, then w is a + n.
proof fn gross_up_adds_up(
  w: (Int, Int),
  n: (Int, Int),
  a: (Int, Int),
  d: (Int, Int),
  share: Int,
  all: Int,
) {
  require w.0 * (n.1 * d.1 * (all - share)) == (n.0 * d.1 - d.0 * n.1) * all * w.1
  require (a.0 * d.1 + d.0 * a.1) * w.1 * all == w.0 * share * a.1 * d.1
  require d.1 > 0 and all > 0
  claim w.0 * (a.1 * n.1) == (a.0 * n.1 + n.0 * a.1) * w.1

  cancel(w.0 * (a.1 * n.1), (a.0 * n.1 + n.0 * a.1) * w.1, d.1 * all)
}

spec fn pair(x: Fraction) -> (Int, Int) { (x.top(), x.bottom()) }
spec fn sum_pair(parts: [Fraction]) -> (Int, Int) { (sum_top(parts), sum_bottom(parts)) }

proof fn sum_with_one_more(parts: [Fraction], last: Fraction) {
  claim sum_top(parts + [last]) == sum_top(parts) * last.bottom() + last.top() * sum_bottom(parts)
  claim sum_bottom(parts + [last]) == sum_bottom(parts) * last.bottom()
}

// Whether `a + b` is `top / bottom`.
spec fn add_up_to(a: Fraction, b: Fraction, top: Int, bottom: Int) -> Bool {
  a.equals(top * b.bottom() - b.top() * bottom, bottom * b.bottom())
}

proof fn sum_in_other_terms(a: Fraction, b: Fraction, sum: Fraction, top: Int, bottom: Int) {
  require add_up_to(a, b, sum.top(), sum.bottom()) and sum.equals(top, bottom) and bottom > 0
  claim add_up_to(a, b, top, bottom)
  claim (a.top() < 0) == (top * b.bottom() - b.top() * bottom < 0)
}

// Whether the levy is its share of `whole`, less its deduction, unless it's held at zero.
spec fn is_share_of(levy: Levy, whole: Fraction) -> Bool {
  if levy.is_held_at_zero { return levy.exact.top() == 0 }
  add_up_to(
    levy.exact,
    levy.deducted,
    whole.top() * levy.tax.share_units(),
    whole.bottom() * full_share_units(),
  )
}

proof fn levy_is_its_share(levy: Levy, whole: Fraction) {
  require is_base_of(levy.base, whole, levy.tax) and is_rate_less_deduction(levy)
  claim is_share_of(levy, whole)

  if levy.is_held_at_zero {
    cancel(levy.exact.top(), 0, levy.base.bottom() * full_rate * levy.deducted.bottom())
  } else {
    substitute(
      levy.base,
      whole.top() * levy.tax.base_units(),
      whole.bottom() * full_rate * full_rate,
      levy.exact,
      levy.tax.rate.units * levy.deducted.bottom(),
      -levy.deducted.top() * full_rate,
      full_rate * levy.deducted.bottom(),
    )
  }
}

// Whether these taxes and what they deduct come to `share` of `whole`.
spec fn make_up(amounts: [Fraction], deductions: [Fraction], share: Int, whole: Fraction) -> Bool {
  (sum_top(amounts) * sum_bottom(deductions) + sum_top(deductions) * sum_bottom(amounts))
      * whole.bottom() * full_share_units()
    == whole.top() * share * sum_bottom(amounts) * sum_bottom(deductions)
}

proof fn one_more_counts(
  amounts: [Fraction],
  deductions: [Fraction],
  share: Int,
  whole: Fraction,
  levy: Levy,
) {
  require make_up(amounts, deductions, share, whole) and is_share_of(levy, whole)
  claim if levy.is_held_at_zero {
    make_up(amounts + [levy.exact], deductions, share, whole)
  } else {
    make_up(
      amounts + [levy.exact],
      deductions + [levy.deducted],
      share + levy.tax.share_units(),
      whole,
    )
  }

  sum_with_one_more(amounts, levy.exact)
  sum_with_one_more(deductions, levy.deducted)
  if not levy.is_held_at_zero {
    shares_add_up(
      sum_pair(amounts),
      sum_pair(deductions),
      pair(levy.exact),
      pair(levy.deducted),
      (whole.top(), whole.bottom() * full_share_units()),
      share,
      levy.tax.share_units(),
    )
  }
}

spec fn counted_deductions(levies: [Levy]) -> List<Fraction> {
  levies.filter(levy => levy.is_in_whole()).map(levy => levy.deducted)
}

spec fn counted_share(levies: [Levy]) -> Int {
  inclusive_units(levies.filter(levy => levy.is_in_whole()).map(levy => levy.tax))
}

proof fn levies_are_their_share(levies: [Levy], whole: Fraction) {
  require every levy in levies { is_share_of(levy, whole) }
  claim make_up(inclusive_amounts(levies), counted_deductions(levies), counted_share(levies), whole)

  if levies.last() is some(last) {
    rest = levies[..levies.size - 1]
    levies_are_their_share(rest, whole)
    prove inclusive_amounts(levies)
      == if last.tax.is_self_inclusive {
        inclusive_amounts(rest) + [last.exact]
      } else {
        inclusive_amounts(rest)
      }

    prove counted_deductions(levies)
      == if last.is_in_whole() {
        counted_deductions(rest) + [last.deducted]
      } else {
        counted_deductions(rest)
      }

    one_more_counts(
      inclusive_amounts(rest),
      counted_deductions(rest),
      counted_share(rest),
      whole,
      last,
    )
  }
}

proof fn right_guess_includes_itself(whole: Fraction, nested: Fraction, levies: [Levy]) {
  require every levy in levies {
    is_base_of(levy.base, whole, levy.tax) and is_rate_less_deduction(levy)
  }

  require is_grossed_up(whole, nested, counted_deductions(levies), counted_share(levies))
  claim includes_itself(whole, nested, levies)

  prove every levy in levies { is_share_of(levy, whole) } by { levy_is_its_share(levy, whole) }

  levies_are_their_share(levies, whole)
  sum_with_one_more(inclusive_amounts(levies), nested)
  gross_up_adds_up(
    pair(whole),
    pair(nested),
    sum_pair(inclusive_amounts(levies)),
    sum_pair(counted_deductions(levies)),
    counted_share(levies),
    full_share_units(),
  )
}
