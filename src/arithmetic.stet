// The comparison is in exact fractions, unless those grow too long. Then it's in their remainders
// modulo a large prime. Equal values have equal remainders, so that needs no tolerance either.
import big { Integer }
import ./fraction { Fraction }

// A wrong formula of degree d has the right remainders for about d in this many values.
const prime_limit = 1 << 62

pub type Arithmetic = exact | remainders(prime: Int)

fn product(left: Int, right: Int, modulus: Int) -> Int { Int(i128(left) * right % modulus) }

fn power(base: Int, exponent: Int, modulus: Int) -> Int {
  var answer = 1
  for bit in reverse 0..63 {
    answer = product(answer, answer, modulus)
    if ((exponent >> bit) & 1) == 1 { answer = product(answer, base, modulus) }
  }

  answer
}

// What to try if this can't be used. Fermat's test is enough for the few primes that are asked for.
pub fn Arithmetic.next(self) -> Arithmetic {
  claim result != :exact

  var candidate = (if self is :remainders(prime) { prime } else { prime_limit }) - 1
  while power(2, candidate - 1, candidate) != 1 { candidate -= 1 }
  :remainders(candidate)
}

fn remainder(number: Integer, prime: Int) -> Int {
  number.div_rem_floor(Integer.from_int(prime))?.remainder.to_int() else panic("a prime isn't zero")
}

pub data PrimeDividesDenominator {}

// A fraction has no remainder if the prime divides its denominator.
pub fn Arithmetic.can_hold(self, number: Fraction) -> Bool {
  :remainders(prime) = self else return true
  remainder(number.denominator(), prime) != 0
}

// The one number that stands for all those which this arithmetic can't tell from it.
pub fn Arithmetic.reduced(self, take number: Fraction) -> Fraction {
  :remainders(prime) = self else return number
  (above, below) = (remainder(number.numerator, prime), remainder(number.denominator(), prime))
  if below == 0 { panic("the prime was chosen to divide no denominator") }
  inverse = if below == 1 { 1 } else { power(below, prime - 2, prime) }
  Fraction.from_int(product(above, inverse, prime))
}

pub fn Arithmetic.equates(self, first: Fraction, second: Fraction) -> Bool {
  claim if self == :exact { result == (first == second) }

  first == second or (self != :exact and @reduced(first) == @reduced(second))
}
