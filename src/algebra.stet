// Sums of products with no parentheses, which is the form that the planner works on.
part proofs/algebra

import ./meaning {
  Point, Quantity, Values, are_distinct, are_equal, depends_on, summed_over, value,
}
import ./model { Index }

pub type Source = array(Int) | delta(size: Int) | number(Int)

// What the formula has in an operand's place.
pub type Origin =
  | other
  | parentheses  // a sum in parentheses
  | fraction     // a term's numbers
  | quotient     // a scalar that's really divided
  // It divides this many of the operands just before it, not counting numbers and deltas.
  | reciprocal(dividend_size: Int)

pub data Operand { source: Source, indices: List<Index> = [], origin: Origin = :other }

// A coefficient can always be negated, and written as a C long long.
pub type Coefficient = Int where it != Int.min_value()
pub data Product { coefficient: Coefficient, operands: List<Operand> }

// Each free index appears once in each product, and any other appears twice and is summed.
pub data Expression { free: List<Index>, products: List<Product> }

pub spec fn Operand.meaning(self) -> Quantity { :lookup(@source, @indices) }

pub spec fn multiplied(operands: [Operand]) -> Quantity {
  last = operands.last() else return :number(1)
  :times(multiplied(operands[..operands.size - 1]), last.meaning())
}

pub spec fn uses_of(operands: [Operand]) -> [Index] {
  operands.flat_map(operand => operand.indices)
}

// Each of these indices that isn't free, once.
pub spec fn summed_in(uses: [Index], free: [Index]) -> [Index] {
  opaque

  claim are_distinct(result)
  claim every index: Index {
    result.has(index) == (uses.has(index) and not free.has(index))
  }

  last = uses.last() else return []
  earlier = summed_in(uses[..uses.size - 1], free)
  if free.has(last) or earlier.has(last) { earlier } else { earlier + [last] }
}

// The operands' product, summed over each of their indices that isn't free.
pub spec fn contraction(operands: [Operand], free: [Index]) -> Quantity {
  summed_over(summed_in(uses_of(operands), free), multiplied(operands))
}

pub spec fn Product.meaning(self, free: [Index]) -> Quantity {
  :times(:number(@coefficient), contraction(@operands, free))
}

pub spec fn added(products: [Product], free: [Index]) -> Quantity {
  last = products.last() else return :number(0)
  :plus(added(products[..products.size - 1], free), last.meaning(free))
}

pub spec fn Expression.meaning(self) -> Quantity { added(@products, @free) }

pub spec fn open_in(operands: [Operand]) -> [Index] {
  opaque

  claim are_distinct(result)
  claim every index: Index {
    result.has(index) == (uses_of(operands).count_of(index) == 1)
  }

  uses = uses_of(operands)
  proof singles_are_distinct(uses, use => uses.count_of(use) == 1)
  uses.filter(use => uses.count_of(use) == 1)
}

// The operands' product, summed over each index that's repeated.
pub spec fn product_of(operands: [Operand]) -> Quantity { contraction(operands, open_in(operands)) }

pub spec fn pair_up(operands: [Operand]) -> Bool {
  every index: Index { uses_of(operands).count_of(index) <= 2 }
}

pub type TooLarge = coefficient | intermediate

pub fn coefficient_of(number: Int?) -> Coefficient {
  if number is some(fits) and Coefficient.of(fits) is some(coefficient) { return coefficient }
  fail TooLarge.coefficient
}

pub fn Product.multiply_by(edit self, other: Product, free: [Index]) {
  claim every values: Values {
    if succeeds {
      are_equal(@meaning(free), :times((old self).meaning(free), other.meaning(free)), values)
    }
  }

  for operand in other.operands {
    if operand.indices.any(index => not free.has(index) and uses_index(@operands, index)) {
      panic("two factors sum over indices of their own")
    }
  }

  prove every values: Values {
    are_equal(
      contraction(@operands + other.operands, free),
      :times(contraction(@operands, free), contraction(other.operands, free)),
      values,
    )
  } by {
    contractions_multiply(@operands, other.operands, free, values)
  }

  @coefficient = coefficient_of(@coefficient.checked_mul(other.coefficient))
  @operands.extend(other.operands)
}

// A product doesn't list the indices that it sums over. These were made with those in `held` free,
// and this checks that they sum over just `summed` as well, once only those in `free` are.
pub fn confirm_sums(products: [Product], held: [Index], summed: [Index], free: [Index]) {
  claim every values: Values {
    are_equal(summed_over(summed, added(products, held)), added(products, free), values)
  }

  if not products.all(product => sums_over(product.operands, held, summed, free)) {
    panic("a product sums over the indices that it was meant to")
  }

  prove every values: Values {
    are_equal(summed_over(summed, added(products, held)), added(products, free), values)
  } by {
    sum_takes_in_sums(products, held, summed, free, values)
  }
}

fn sums_over(operands: [Operand], held: [Index], summed: [Index], free: [Index]) -> Bool {
  claim result == is_held_apart(uses_of(operands), held, summed, free)

  has_no_repeats(summed)
    and summed.all(index => uses_index(operands, index) and not free.has(index))
    and operands.all(
      operand => operand.indices.all(
        index => held.has(index) == (free.has(index) or summed.has(index))
      )
    )
}

fn uses_index(operands: [Operand], index: Index) -> Bool {
  claim result == uses_of(operands).has(index)

  operands.any(operand => operand.indices.has(index))
}

fn rename(edit operands: [Operand], from: Index, to: Index) {
  claim is_renamed(old operands, operands, from, to)

  for edit operand in operands {
    operand.indices = operand.indices.map(index => if index == from { to } else { index })
  }
}

// Carries out the sum over an index of one delta, by renaming that index.
fn Product.contract_delta(edit self, at: Int, free: [Index]) {
  require @operands.get(at) is some(delta) and delta.is_summed_delta(free)
  claim every values: Values {
    if succeeds { are_equal((old self).meaning(free), @meaning(free), values) }
  }

  [first, second] = @operands.remove(at).indices else panic("delta has two indices")
  (kept, summed) = if free.has(second) { (second, first) } else { (first, second) }
  if kept == summed {
    @coefficient = coefficient_of(@coefficient.checked_mul(summed.size))
  }

  rename(edit @operands, summed, kept)

  if kept.size != summed.size or kept.size < 1 { panic("delta is square") }
  if uses_index(@operands, summed)
      or not (kept == summed or free.has(kept) or uses_index(@operands, kept)) {
    panic("a summed index appears twice")
  }

  prove every values: Values { are_equal((old self).meaning(free), @meaning(free), values) } by {
    a_delta_contracts(old self, at, self, kept, summed, free, values)
  }
}

fn Operand.is_summed_delta(self, free: [Index]) -> Bool {
  @source is :delta(_) and not @indices.all(index => free.has(index))
}

// The deltas that are left join two free indices.
pub fn contract_deltas(take product: Product, free: [Index]) -> Product {
  claim every values: Values {
    if succeeds {
      are_equal(product.meaning(free), result.meaning(free), values)
    }
  }

  while product.operands.find_where(operand => operand.is_summed_delta(free)) is some(at) {
    product.contract_delta(at, free)
  }

  product
}

pub fn has_no_repeats(indices: [Index]) -> Bool {
  claim result == are_distinct(indices)

  every at, index in indices { not indices[..at].has(index) }
}

pub fn summed_indices(operands: [Operand], free: [Index]) -> List<Index> {
  claim result == summed_in(uses_of(operands), free)

  uses = operands.flat_map(operand => operand.indices)
  var summed = List<Index>()
  for use in uses {
    if not free.has(use) { summed.push_unique(use) }
  }

  summed
}

// The indices that appear just once among these operands, in order.
pub fn open_indices(operands: [Operand]) -> List<Index> {
  claim result == open_in(operands)

  uses = operands.flat_map(operand => operand.indices)
  uses.filter(use => uses.count(other => other == use) == 1)
}

pub fn are_paired_up(operands: [Operand]) -> Bool {
  claim result == pair_up(operands)

  uses = operands.flat_map(operand => operand.indices)
  uses.all(use => uses.count(other => other == use) <= 2)
}

// Returns the product's deltas, and all else that has to be multiplied, apart from its sign.
pub fn Product.split(self, free: [Index]) -> (List<Operand>, List<Operand>) {
  spec sign = Quantity.number(if @coefficient < 0 { -1 } else { 1 })
  claim every values: Values {
    are_equal(
      @meaning(free),
      :times(sign, :times(multiplied(result.0), product_of(result.1))),
      values,
    )
  } by {
    a_product_is_split(self, free, result.0, result.1, values)
  }

  deltas = @operands.filter(operand => operand.source is :delta(_))
  var operands = @operands.filter(operand => operand.source is not :delta(_))
  if @coefficient.abs() != 1 or operands.is_empty() {
    operands.insert(0, Operand { source: :number(@coefficient.abs()) })
  }

  if not deltas.all(delta => delta.indices.all(index => free.has(index))) {
    panic("deltas are contracted first")
  }

  if not sums_over(operands, free, [], open_indices(operands)) {
    panic("just the free indices appear once")
  }

  (deltas, operands)
}

pub fn expression_of(operands: [Operand]) -> Expression {
  claim result.free == open_in(operands)
  claim every values: Values { are_equal(result.meaning(), product_of(operands), values) }

  Expression { free: open_indices(operands), products: [Product { coefficient: 1, operands }] }
}

// The arrays that it reads, in order, with repeats. Expressions can only match if these do.
pub fn Expression.arrays_read(self) -> List<Int> {
  arrays_in(@products.flat_map(product => product.operands)).sorted()
}

pub fn arrays_in(operands: [Operand]) -> List<Int> {
  operands.filter_map(operand => if operand.source is :array(id) { some(id) } else { none })
}
