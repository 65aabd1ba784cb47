// The functions of scalars that a formula can use, and their stand-ins for the comparison.
import random
import ./fraction { Fraction }

pub table Function | arity: Int | in_c: Str {
  sqrt             | 1          | "sqrt"
  exp              | 1          | "exp"
  log              | 1          | "log"
  abs              | 1          | "fabs"
  pow              | 2          | "pow"
  min              | 2          | "fmin"
  max              | 2          | "fmax"
}

// What the comparison gives a stand-in: a division that's left to run time, or a function.
pub type Callee = reciprocal | function(Function)
pub data Call { callee: Callee, arguments: List<Fraction> }

const largest_stand_in = 1_000_000_000

// A whole number that depends on the callee and on each argument in order, and has no pattern. So
// it's exact, it has a value everywhere, and a call on a wrong value almost surely changes it.
pub fn Call.stand_in(self) -> Fraction {
  var seed = if @callee is :function(function) { Int(function) + 1 } else { 0 }
  for part in @arguments.flat_map(argument => [argument.numerator, argument.denominator()]) {
    seed = mixed(seed, part.sign())
    for limb in part.magnitude.limbs { seed = mixed(seed, Int.wrap(limb)) }
  }

  var rng = random.new(seed)
  Fraction.from_int(rng.between(-largest_stand_in, largest_stand_in))
}

fn mixed(seed: Int, number: Int) -> Int {
  var rng = random.new(seed)
  rng.below(Int.max_value()) ^ number
}
