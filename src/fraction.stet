// Exact fractions. With floats, 21 pieces at a yield of 0.7 would need 30.000000000000004 blanks,
// and the manager would be told to forge 31.
import big { Integer }

// They aren't reduced, so compare two by their difference.
pub type Fraction { pub readonly top: Integer, pub readonly bottom: Integer }
  claim @bottom.value() > 0

pub fn Fraction.new(take top: Integer, take bottom: Integer) -> Fraction {
  require bottom.sign() > 0

  Fraction { top, bottom }
}

pub fn whole(number: Int) -> Fraction {
  Fraction { top: Integer.from_int(number), bottom: Integer.from_int(1) }
}

pub spec fn Fraction.equals(self, top: Int, bottom: Int) -> Bool {
  @top.value() * bottom == top * @bottom.value()
}

pub fn Fraction.is_positive(self) -> Bool { @top.sign() > 0 }

pub fn Fraction.is_one(self) -> Bool { @top.compare(@bottom) == 0 }

pub fn Fraction.plus(self, other: Fraction) -> Fraction {
  claim result.equals(
    @top.value() * other.bottom.value() + other.top.value() * @bottom.value(),
    @bottom.value() * other.bottom.value(),
  )

  // A flow's figures share one bottom, which this keeps from growing as they're added up.
  if @bottom == other.bottom {
    return Fraction { top: @top.add(other.top), bottom: @bottom }
  }

  Fraction {
    top: @top.mul(other.bottom).add(other.top.mul(@bottom)),
    bottom: @bottom.mul(other.bottom),
  }
}

pub fn Fraction.times(self, number: Int) -> Fraction {
  Fraction { top: @top.mul_int(number), bottom: @bottom }
}

// What's left of 1.
pub fn Fraction.complement(self) -> Fraction {
  Fraction { top: @bottom.sub(@top), bottom: @bottom }
}

// The nearest float.
pub fn Fraction.to_float(self) -> F64 {
  @top.divide_to_float(@bottom) else panic("the fraction is too large for a float")
}

// Whether a number is top / bottom, rounded down.
pub spec fn is_floor(number: Int, top: Int, bottom: Int) -> Bool {
  number * bottom <= top < (number + 1) * bottom
}

// Whether a number is within a half of top / bottom.
pub spec fn is_nearest(number: Int, top: Int, bottom: Int) -> Bool {
  (2 * number - 1) * bottom <= 2 * top <= (2 * number + 1) * bottom
}

// The fraction as a count of parts, such as hundredths, or none if that doesn't fit an Int.
pub fn Fraction.in_parts(self, parts: Int, rounding: Round) -> Int? {
  spec scaled = @top.value() * parts
  claim if result is some(count) and rounding == :floor { is_floor(count, scaled, @bottom.value()) }
  claim if result is some(count) and rounding == :half_even {
    is_nearest(count, scaled, @bottom.value())
  }

  rounded = @top.mul_int(parts).div_rounded(@bottom, rounding) else panic("the bottom is positive")
  rounded.to_int()
}

test "sums are exact, and are only rounded at the end" {
  third = Fraction(Integer.from_int(1), Integer.from_int(3))
  expect third.plus(third).in_parts(100, :half_even) == 67
  expect third.plus(third).in_parts(100, :floor) == 66
  expect third.times(6).plus(whole(-2)).top.is_zero()
  expect whole(Int.max_value()).in_parts(100, :floor) is none
}
