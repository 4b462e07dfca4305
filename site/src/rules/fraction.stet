// Exact fractions of any size, so that rounding never decides whether a level is within a limit.
import big { Integer }

// A fraction as claims speak of it. `below` is positive.
pub spec data Ratio { above: Int, below: Int }

pub spec fn Ratio.plus(self, other: Ratio) -> Ratio {
  Ratio { above: @above * other.below + other.above * @below, below: @below * other.below }
}

pub spec fn Ratio.minus(self, other: Ratio) -> Ratio {
  Ratio { above: @above * other.below - other.above * @below, below: @below * other.below }
}

pub spec fn Ratio.exceeds(self, other: Ratio) -> Bool {
  @above * other.below > other.above * @below
}

// It isn't kept in its lowest terms, so compare two with `exceeds`.
pub type Fraction { above: Integer, below: Integer }
  claim @below.value() > 0

pub spec fn Fraction.ratio(self) -> Ratio { Ratio { above: @above.value(), below: @below.value() } }

pub fn Fraction.new(above: Int, below: Int = 1) -> Fraction {
  require below > 0
  claim result.ratio() == Ratio { above, below }

  Fraction { above: Integer.from_int(above), below: Integer.from_int(below) }
}

pub fn Fraction.plus(self, other: Fraction) -> Fraction {
  claim result.ratio() == @ratio().plus(other.ratio())

  Fraction {
    above: @above.mul(other.below).add(other.above.mul(@below)),
    below: @below.mul(other.below),
  }
}

pub fn Fraction.minus(self, other: Fraction) -> Fraction {
  claim result.ratio() == @ratio().minus(other.ratio())

  Fraction {
    above: @above.mul(other.below).sub(other.above.mul(@below)),
    below: @below.mul(other.below),
  }
}

pub fn Fraction.times(self, above: Int, below: Int = 1) -> Fraction {
  require below > 0
  claim result.ratio() == Ratio { above: @ratio().above * above, below: @ratio().below * below }

  Fraction { above: @above.mul_int(above), below: @below.mul_int(below) }
}

pub fn Fraction.exceeds(self, other: Fraction) -> Bool {
  claim result == @ratio().exceeds(other.ratio())

  @above.mul(other.below).compare(other.above.mul(@below)) > 0
}

pub fn Fraction.is_zero(self) -> Bool { @above.is_zero() }

pub fn Fraction.is_whole(self) -> Bool { @above.div_rem_floor(@below)?.remainder.is_zero() == true }

pub fn Fraction.to_float(self) -> F64 {
  @above.divide_to_float(@below) else panic("a fraction is out of range")
}

expect Fraction(1, below: 3).plus(Fraction(1, below: 6)).to_float() == 0.5
expect Fraction(1, below: 3).minus(Fraction(2, below: 6)).is_zero()
expect Fraction(1, below: 3).times(6).is_whole() and not Fraction(1, below: 3).times(5).is_whole()
