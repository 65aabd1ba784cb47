// A run-time division is done where it's written, so it puts brackets into its product: a b / g c
// is ((a b) 1/g) c. The factors in a bracket are all multiplied before they meet any other. The
// numbers and deltas of a product are in no bracket. A scalar's quotient, along with any number
// that's part of it, is a single factor by now (quotients.stet).
import ./algebra { Expression, Operand, Product }
import ./group { Group }
import ./model { Index }
import ./symmetry

// The positions of some factors among a product's operands.
pub type Bracket = List<Int>

pub fn keeps_its_place(operand: Operand) -> Bool {
  operand.source is :array(_) and operand.origin != :fraction
}

fn dividend_size(operand: Operand) -> Int {
  if operand.origin is :reciprocal(size) { size } else { 0 }
}

// Each bracket of two or more factors, after those that are inside it.
pub fn of(operands: [Operand]) -> List<Bracket> {
  factors = group.identity(operands.size).filter(at => keeps_its_place(operands[at]))
  var found = List<Bracket>()
  for end in 1..factors.size {
    start = end - dividend_size(operands[factors[end]])
    for bracket in [factors[start..end], factors[start..end + 1]] {
      if bracket.size > 1 { found.push_unique(bracket) }
    }
  }

  found
}

// Whether this is a reciprocal that has yet to meet its dividend, with at most some numbers.
pub fn awaits_dividend(operands: [Operand]) -> Bool {
  operands.any(operand => dividend_size(operand) > 0) and operands.count(keeps_its_place) == 1
}

// What a part of a product has to be multiplied by next. `inside` has the smallest bracket that it
// has begun and not filled.
pub type Scope = anywhere | inside(bracket: Int) | outside

pub fn scope_of(positions: [Int], operands: [Operand], brackets: [Bracket]) -> Scope {
  factors = positions.filter(at => keeps_its_place(operands[at]))
  first = factors.first() else return :anywhere
  unfilled = brackets.find_where(bracket => bracket.size > factors.size and bracket.has(first))
  if unfilled is some(bracket) { :inside(bracket) } else { :outside }
}

pub fn Scope.may_meet(self, other: Scope) -> Bool {
  self == other or self == :anywhere or other == :anywhere
}

// Rewrites products with one operand for each bracket, so that they only match if their brackets
// do. The arrays are numbered afresh, and brackets that are alike get the same one.
type Packer {
  symmetries: List<Group> = [],
  ids: Map<Int, Int> = Map(),
  // Each bracket's array and value, by the arrays that it reads.
  contents: Map<List<Int>, List<(Int, Expression)>> = Map(),
}

fn Packer.add_array(edit self, take symmetric_under: Group) -> Int {
  @symmetries.push(symmetric_under)
  @symmetries.size - 1
}

fn Packer.renumbered(edit self, operand: Operand, arrays: [Group]) -> Operand {
  :array(id) = operand.source else return operand
  if not @ids.has(id) { @ids[id] = @add_array(arrays[id]) }
  Operand { source: :array(@ids[id]), indices: operand.indices }
}

fn Packer.operand_for(edit self, factors: [Operand]) -> Operand {
  product = algebra.expression_of(factors)
  for (id, known) in @contents.get(product.arrays_read()) else [] {
    order = symmetry.search_renaming(known, product, @symmetries) else continue
    return Operand { source: :array(id), indices: group.rearranged(product.free, order) }
  }

  id = @add_array(symmetry.search(product, @symmetries))
  @contents.get_or_insert(product.arrays_read(), []).push((id, product))
  Operand { source: :array(id), indices: product.free }
}

fn Packer.pack(edit self, take sum: Expression, arrays: [Group]) -> Expression {
  for edit product in sum.products {
    var left: List<Operand?> = product.operands.map(operand => some(@renumbered(operand, arrays)))
    for bracket in inner_brackets(product) {
      factors = bracket.filter_map(at => left[at].take())
      left[bracket[0]] = @operand_for(factors)
    }

    product.operands = left.filter_map(operand => operand)
  }

  sum
}

// A bracket around all of a product's factors rules out no order.
fn inner_brackets(product: Product) -> List<Bracket> {
  factors = product.operands.count(keeps_its_place)
  of(product.operands).filter(bracket => bracket.size < factors)
}

// Returns both sums packed, and their arrays' symmetries, or none if any order will do for
// `wanted`.
pub fn packed(
  known: Expression,
  wanted: Expression,
  arrays: [Group],
) -> (Expression, Expression, List<Group>)? {
  if wanted.products.all(product => inner_brackets(product).is_empty()) { return none }
  var packer = Packer {}
  (first, second) = (packer.pack(known, arrays), packer.pack(wanted, arrays))
  (first, second, packer.symmetries)
}

// Given two equal products, whether `known` divides wherever `wanted` does.
pub fn divides_like(known: Product, wanted: Product, free: [Index], arrays: [Group]) -> Bool {
  (first, second, symmetries) = packed(
    Expression { free, products: [known] },
    Expression { free, products: [wanted] },
    arrays,
  ) else return true
  symmetry.are_like_terms(first.products[0], second.products[0], free, symmetries)
}
