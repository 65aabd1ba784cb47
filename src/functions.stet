// The functions of scalars that a formula can use, and their stand-ins for the comparison.
import random
import ./fraction { Fraction }

// Dividing by a value is multiplying by its `reciprocal`, which has no name in a formula or in C.
pub table Function | arity: Int | in_c: Str? {
  reciprocal       | 1          | none
  sqrt             | 1          | "sqrt"
  exp              | 1          | "exp"
  log              | 1          | "log"
  abs              | 1          | "fabs"
  pow              | 2          | "pow"
  min              | 2          | "fmin"
  max              | 2          | "fmax"
}

pub fn Function.called(name: Str) -> Function? {
  function = try Function.from_name(name)
  if function == :reciprocal { none } else { function }
}

// How a call is written in the report.
pub fn Function.spelled(self, arguments: [Text]) -> Text {
  if self == :reciprocal { "1 / {arguments[0]}" } else { "{@name}({arguments.join(", ")})" }
}

pub data Call { function: Function, arguments: List<Fraction> }

const largest_stand_in = 1_000_000_000

// A whole number that depends on the function and on each argument in order, and has no pattern. So
// it's exact, it has a value everywhere, and a call on a wrong value almost surely changes it.
pub fn Call.stand_in(self) -> Fraction {
  var seed = Int(@function)
  for part in @arguments.flat_map(argument => [argument.numerator, argument.denominator()]) {
    seed = mixed(seed, part.sign())
    for limb in part.magnitude.limbs { seed = mixed(seed, Int.wrap(limb)) }
  }

  var rng = random.new(seed)
  Fraction.from_int(rng.between(-largest_stand_in, largest_stand_in))
}

fn mixed(seed: Int, number: Int) -> Int {
  var rng = random.new(seed)
  rng.below(Int.max_value()) ^ number
}
