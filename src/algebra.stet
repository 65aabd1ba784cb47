// Sums of products with no parentheses, which is the form that the planner works on.
import ./model { Index }

pub type Source = array(Int) | delta(size: Int) | number(Int)
pub data Operand { source: Source, indices: List<Index> = [] }

// A coefficient can always be negated, and written as a C long long.
pub type Coefficient = Int where it != Int.min_value()
pub data Product { coefficient: Coefficient, operands: List<Operand> }

// Each free index appears once in each product, and any other appears twice and is summed.
pub data Expression { free: List<Index>, products: List<Product> }

pub type TooLarge = coefficient | intermediate

pub fn coefficient_of(number: Int?) -> Coefficient {
  if number is some(fits) and Coefficient.of(fits) is some(coefficient) { return coefficient }
  fail TooLarge.coefficient
}

pub fn Product.multiply_by(edit self, other: Product) {
  @coefficient = coefficient_of(@coefficient.checked_mul(other.coefficient))
  @operands.extend(other.operands)
}

// Carries out each sum over an index of a delta, by renaming that index. The deltas that are left
// join two free indices.
pub fn contract_deltas(take product: Product, free: [Index]) -> Product {
  while product.operands.find_where(operand => {
    operand.source is :delta(_) and not operand.indices.all(index => free.has(index))
  }) is some(at) {
    [first, second] = product.operands.remove(at).indices else panic("delta has two indices")
    (kept, summed) = if free.has(second) { (second, first) } else { (first, second) }
    if kept == summed {
      product.coefficient = coefficient_of(product.coefficient.checked_mul(summed.size))
    }

    for edit operand in product.operands {
      for edit index in operand.indices {
        if index == summed { index = kept }
      }
    }
  }

  product
}

// The indices that appear just once among these operands, in order.
pub fn open_indices(operands: [Operand]) -> List<Index> {
  uses = operands.flat_map(operand => operand.indices)
  uses.filter(use => uses.count(other => other == use) == 1)
}

pub fn expression_of(operands: [Operand]) -> Expression {
  Expression { free: open_indices(operands), products: [Product { coefficient: 1, operands }] }
}

// The arrays that it reads, in order, with repeats. Expressions can only match if these do.
pub fn Expression.arrays_read(self) -> List<Int> {
  arrays_in(@products.flat_map(product => product.operands)).sorted()
}

pub fn arrays_in(operands: [Operand]) -> List<Int> {
  operands.filter_map(operand => if operand.source is :array(id) { some(id) } else { none })
}
