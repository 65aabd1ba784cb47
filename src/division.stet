// The one shape that a division has, from the checked formulas to the loops. T is whatever holds a
// scalar at that stage.
import ./fraction { Fraction }

// A `value` is left to run time. A `number` is positive, since its sign belongs to its term.
pub type Divisor<T> = value(T) | number(Fraction)

// With a dividend, this is a scalar's quotient, and the loops really divide. With none it's a
// reciprocal, which the factors before it are multiplied by. A checked formula has only reciprocals
// of values, until numbers.stet and quotients.stet have looked at them.
pub data Division<T> { dividend: T? = none, divisor: Divisor<T> }

pub fn Division.operands(self) -> List<read T> {
  var operands = List<read T>()
  if @dividend is some(dividend) { operands.push(dividend) }
  if @divisor is :value(divisor) { operands.push(divisor) }
  operands
}

pub fn reciprocal_of(divisor: Fraction) -> Fraction {
  divisor.reciprocal() else panic("a divisor that's zero is left to run time")
}
