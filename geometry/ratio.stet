// The rational numbers of mathematics, which the package's claims are written in. None of this is
// compiled.

// It needn't be in lowest terms, so compare two of them with `equals`.
pub spec data Ratio { top: Int, bottom: Int }

pub spec fn Ratio.equals(self, other: Ratio) -> Bool { @top * other.bottom == other.top * @bottom }

pub spec fn Ratio.plus(self, other: Ratio) -> Ratio {
  Ratio { top: @top * other.bottom + other.top * @bottom, bottom: @bottom * other.bottom }
}

pub spec fn Ratio.times(self, other: Ratio) -> Ratio {
  Ratio { top: @top * other.top, bottom: @bottom * other.bottom }
}

pub spec fn Ratio.negated(self) -> Ratio { Ratio { top: -@top, bottom: @bottom } }
pub spec fn Ratio.minus(self, other: Ratio) -> Ratio { @plus(other.negated()) }
pub spec fn Ratio.halved(self) -> Ratio { Ratio { top: @top, bottom: 2 * @bottom } }

// These two are for ratios whose bottoms are positive.
pub spec fn Ratio.abs(self) -> Ratio { Ratio { top: max(@top, -@top), bottom: @bottom } }

pub spec fn Ratio.is_below(self, other: Ratio) -> Bool { @top * other.bottom < other.top * @bottom }

pub spec fn total(terms: [Ratio]) -> Ratio {
  claim if every term in terms { term.bottom > 0 } { result.bottom > 0 }

  last = terms.last() else return Ratio { top: 0, bottom: 1 }
  total(terms[..terms.size - 1]).plus(last)
}

pub proof fn equality_chains(a: Ratio, b: Ratio, c: Ratio) {
  require b.bottom != 0, a.equals(b), b.equals(c)
  claim a.equals(c)
}

pub proof fn sums_of_equals(a: Ratio, b: Ratio, other_a: Ratio, other_b: Ratio) {
  require a.equals(other_a), b.equals(other_b)
  claim a.plus(b).equals(other_a.plus(other_b))
}

pub proof fn totals_join(front: [Ratio], back: [Ratio]) {
  claim total(front + back) == total(front).plus(total(back))

  if not back.is_empty() { totals_join(front, back[..back.size - 1]) }
}
