// The rational numbers of mathematics, which the package's claims are written in. None of this is
// compiled.

// It needn't be in lowest terms, so compare two of them with `equals`.
pub spec data Ratio { top: Int, bottom: Int }

pub spec fn Ratio.equals(self, other: Ratio) -> Bool { @top * other.bottom == other.top * @bottom }

pub spec fn Ratio.plus(self, other: Ratio) -> Ratio {
  Ratio { top: @top * other.bottom + other.top * @bottom, bottom: @bottom * other.bottom }
}
