// Exact rational numbers of any size.
import big { Integer, Nat }

// It's in its lowest terms, so `==` compares values. A whole number has no denominator, which keeps
// its arithmetic about as quick as an Integer's.
pub type Fraction { pub readonly numerator: Integer, over: Nat? = none }

pub fn Fraction.from_integer(take number: Integer) -> Fraction { Fraction { numerator: number } }

pub fn Fraction.from_int(number: Int) -> Fraction {
  Fraction.from_integer(Integer.from_int(number))
}

// Divides both by all that they have in common.
fn cancelled(first: Integer, second: Integer) -> (Integer, Integer) {
  common = first.magnitude.gcd(second.magnitude).to_integer()
  if common.to_int() == 1 { return (copy first, copy second) }
  (some(left), some(right)) = (first.div_rem_floor(common), second.div_rem_floor(common))
    else panic("a denominator isn't zero")
  (left.quotient, right.quotient)
}

// The two have no common factor.
fn from_parts(take numerator: Integer, take denominator: Integer) -> Fraction {
  Fraction {
    numerator: if denominator.negative { numerator.neg() } else { numerator },
    over: if denominator.magnitude.to_u64() == 1 { none } else { denominator.magnitude },
  }
}

fn in_lowest_terms(numerator: Integer, denominator: Integer) -> Fraction {
  (above, below) = cancelled(numerator, denominator)
  from_parts(above, below)
}

// Reads a number such as 12, 0.5 or 2.1e5. Returns none if it's outside a double's range.
pub fn Fraction.parse(text: Str) -> Fraction? {
  nearest = try text.to_float()
  lower = text.lower_ascii()
  (mantissa, exponent) = lower.cut('e')
  digits = try Nat.parse_decimal(mantissa.replace(".", ""), mantissa.size)
  if digits.is_zero() { return Fraction.from_int(0) }
  if nearest == 0.0 { return none }

  power = (try (exponent else "0").to_int()) - (mantissa.cut('.').1?.size else 0)
  scale = Integer.from_int(10).pow(power.abs())
  if power < 0 { return in_lowest_terms(digits.to_integer(), scale) }
  Fraction.from_integer(digits.to_integer().mul(scale))
}

pub fn Fraction.denominator(self) -> Integer { (copy @over else Nat.from_u64(1)).to_integer() }

pub fn Fraction.is_zero(self) -> Bool { @numerator.is_zero() }

pub fn Fraction.neg(self) -> Fraction { Fraction { numerator: @numerator.neg(), over: copy @over } }

pub fn Fraction.abs(self) -> Fraction { Fraction { numerator: @numerator.abs(), over: @over } }

pub fn Fraction.add(self, other: Fraction) -> Fraction {
  if @over is none and other.over is none {
    return Fraction.from_integer(@numerator.add(other.numerator))
  }

  if @is_zero() { return other }
  (mine, theirs) = cancelled(@denominator(), other.denominator())
  in_lowest_terms(@numerator.mul(theirs).add(other.numerator.mul(mine)), @denominator().mul(theirs))
}

pub fn Fraction.mul(self, other: Fraction) -> Fraction {
  if @over is none and other.over is none {
    return Fraction.from_integer(@numerator.mul(other.numerator))
  }

  // One of the two is usually short, which makes it far quicker to cancel first.
  (my_top, their_bottom) = cancelled(@numerator, other.denominator())
  (their_top, my_bottom) = cancelled(other.numerator, @denominator())
  from_parts(my_top.mul(their_top), my_bottom.mul(their_bottom))
}

pub fn Fraction.reciprocal(self) -> Fraction? {
  if @is_zero() { none } else { from_parts(@denominator(), @numerator) }
}

// Returns none unless it's a whole number that fits.
pub fn Fraction.to_int(self) -> Int? {
  if @over is none { @numerator.to_int() } else { none }
}

// Returns none unless it's a whole number that could be written with no point or exponent.
pub fn Fraction.to_whole(self) -> Int? {
  _ = try Size.of(try @abs().to_int())
  @to_int()
}

// The nearest double, or none if it's outside a double's range.
pub fn Fraction.to_float(self) -> F64? {
  nearest = try @numerator.divide_to_float(@denominator())
  if nearest == 0.0 and not @is_zero() { none } else { nearest }
}

// A short decimal if that's exact, such as 0.5 or 1e-30, and otherwise a ratio such as 1/3.
pub fn Fraction.spelled(self) -> Text {
  if @to_float() is some(nearest) and Fraction.parse("{nearest.abs()}") == @abs() {
    return "{nearest}"
  }

  if @over is some(below) { "{@numerator}/{below}" } else { "{@numerator}" }
}
