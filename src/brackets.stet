// A run-time division is done where it's written, so it puts brackets into its product: a b / g c
// is ((a b) 1/g) c. The factors in a bracket are all multiplied before they meet any other. Numbers
// and deltas are in no bracket, and can go anywhere.
import ./algebra { Operand }
import ./group

// The positions of some factors among a product's operands.
pub type Bracket = List<Int>

pub fn keeps_its_place(operand: Operand) -> Bool {
  operand.source is :array(_) and not operand.is_fraction
}

// Each bracket of two or more factors, after those that are inside it.
pub fn of(operands: [Operand]) -> List<Bracket> {
  factors = group.identity(operands.size).filter(at => keeps_its_place(operands[at]))
  var found = List<Bracket>()
  for end in 1..factors.size {
    start = end - operands[factors[end]].divides
    for bracket in [factors[start..end], factors[start..end + 1]] {
      if bracket.size > 1 { found.push_unique(bracket) }
    }
  }

  found
}

// Whether this is a reciprocal that has yet to meet its dividend, with at most some numbers.
pub fn awaits_dividend(operands: [Operand]) -> Bool {
  operands.any(operand => operand.divides > 0) and operands.count(keeps_its_place) == 1
}

// What a part of a product has to be multiplied by next. `inside` has the smallest bracket that it
// has begun and not filled.
pub type Scope = anywhere | inside(bracket: Int) | outside

pub fn scope_of(positions: [Int], operands: [Operand], brackets: [Bracket]) -> Scope {
  factors = positions.filter(at => keeps_its_place(operands[at]))
  first = factors.first() else return :anywhere
  unfilled = brackets.find_where(bracket => bracket.size > factors.size and bracket.has(first))
  if unfilled is some(bracket) { :inside(bracket) } else { :outside }
}

pub fn Scope.may_meet(self, other: Scope) -> Bool {
  self == other or self == :anywhere or other == :anywhere
}
