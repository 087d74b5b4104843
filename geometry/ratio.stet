// The rational numbers of mathematics, which the package's claims are written in. None of this is
// compiled.

// It needn't be in lowest terms, so compare two of them with `equals`.
pub spec data Ratio { top: Int, bottom: Int }

pub spec fn Ratio.equals(self, other: Ratio) -> Bool { @top * other.bottom == other.top * @bottom }

pub spec fn Ratio.plus(self, other: Ratio) -> Ratio {
  Ratio { top: @top * other.bottom + other.top * @bottom, bottom: @bottom * other.bottom }
}

pub spec fn total(terms: [Ratio]) -> Ratio {
  claim if every term in terms { term.bottom > 0 } { result.bottom > 0 }

  last = terms.last() else return Ratio { top: 0, bottom: 1 }
  total(terms[..terms.size - 1]).plus(last)
}

pub proof fn equality_chains(a: Ratio, b: Ratio, c: Ratio) {
  require b.bottom != 0, a.equals(b), b.equals(c)
  claim a.equals(c)
}

pub proof fn sums_of_equals(a: Ratio, b: Ratio, other_a: Ratio, other_b: Ratio) {
  require a.equals(other_a), b.equals(other_b)
  claim a.plus(b).equals(other_a.plus(other_b))
}

pub proof fn sums_regroup(a: Ratio, b: Ratio, c: Ratio) {
  claim a.plus(b).plus(c) == a.plus(b.plus(c))
}

pub proof fn sums_commute(a: Ratio, b: Ratio) { claim a.plus(b) == b.plus(a) }

pub proof fn totals_join(front: [Ratio], back: [Ratio]) {
  claim total(front + back) == total(front).plus(total(back))

  if back.last() is some(last) {
    totals_join(front, back[..back.size - 1])
    prove (front + back)[..front.size + back.size - 1] == front + back[..back.size - 1]
    sums_regroup(total(front), total(back[..back.size - 1]), last)
  }
}
