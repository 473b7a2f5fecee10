// Fractions as mathematics has them, for claims to be stated in. None of this is compiled.

// This needn't be in lowest terms, so two are compared with `equals`.
pub spec data Ratio { top: Int, bottom: Int } where bottom > 0

pub spec fn whole_ratio(whole: Int) -> Ratio { Ratio { top: whole, bottom: 1 } }

pub spec fn Ratio.equals(self, other: Ratio) -> Bool { @top * other.bottom == other.top * @bottom }
pub spec fn Ratio.is_below(self, other: Ratio) -> Bool { @top * other.bottom < other.top * @bottom }

pub spec fn Ratio.negated(self) -> Ratio { Ratio { top: -@top, bottom: @bottom } }

pub spec fn Ratio.plus(self, other: Ratio) -> Ratio {
  Ratio { top: @top * other.bottom + other.top * @bottom, bottom: @bottom * other.bottom }
}

pub spec fn Ratio.times(self, other: Ratio) -> Ratio {
  Ratio { top: @top * other.top, bottom: @bottom * other.bottom }
}

// 0 has no inverse, and is left as it is.
pub spec fn Ratio.inverse(self) -> Ratio {
  if @top == 0 { return self }
  if @top < 0 {
    Ratio { top: -@bottom, bottom: -@top }
  } else {
    Ratio { top: @bottom, bottom: @top }
  }
}

pub proof fn inverse_divides(a: Ratio, divisor: Ratio, inverse: Ratio, quotient: Ratio) {
  require inverse.times(divisor).equals(whole_ratio(1)), quotient.equals(a.times(inverse))
  claim quotient.times(divisor).equals(a)
}
