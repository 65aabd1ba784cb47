// Sums that are equal in exact numbers can differ in floating point, where just one of them may
// overflow, or round a guard away. So there are two ways to read a sum, and this says what each of
// them keeps apart.
import ./algebra { Expression, Product }
import ./brackets
import ./group { Group }
import ./model { Index, Model, Permutation }
import ./symmetry

pub type Reading =
  | by_value    // Only the value counts, which is all that symmetry depends on.
  | as_written  // It also counts where a product divides, and in what order a scalar sum is added.

// The reading that a file's loops follow. With no division or call, it has nothing to guard. This
// takes the model as it was checked, since combining the numbers can leave no trace of a division.
pub fn for_loops(checked: Model) -> Reading {
  if checked.divides_or_calls() { :as_written } else { :by_value }
}

// Adding from `left_to_right` also means that each term is worked out whole before it's added.
pub type TermOrder = left_to_right | any_order

// This alone decides which sums are added as they're written.
pub fn Reading.term_order(self, free: [Index], products: [Product]) -> TermOrder {
  if self == :as_written and free.is_empty() and products.size > 1 {
    :left_to_right
  } else {
    :any_order
  }
}

// A sum rounds the same whichever of its first two terms it starts with.
pub fn TermOrder.may_start_at(self, position: Int) -> Bool { self == :any_order or position < 2 }

// Given two sums with the same terms, whether `known` adds them in an order that `wanted` allows.
fn Reading.adds_like(self, known: Expression, wanted: Expression, arrays: [Group]) -> Bool {
  order = @term_order(wanted.free, wanted.products)
  every at, product in wanted.products {
    order.may_start_at(at)
      or (known.products[at].coefficient == product.coefficient
        and symmetry.are_like_terms(known.products[at], product, [], arrays)
        and brackets.divides_like(known.products[at], product, [], arrays))
  }
}

// Like `symmetry.search_renaming`, but as written `known` also has to add and divide where `wanted`
// does.
pub fn Reading.search_renaming(
  self,
  known: Expression,
  wanted: Expression,
  arrays: [Group],
) -> Permutation? {
  order = try symmetry.search_renaming(known, wanted, arrays)
  if self == :by_value { return order }
  if not @adds_like(known, wanted, arrays) { return none }

  (first, second, symmetries) = brackets.packed(known, wanted, arrays) else return order
  symmetry.search_renaming(first, second, symmetries)
}
