// Works out a product two operands at a time, up to the last step, which its sum adds up.
part of plan

// Returns an operand that holds the tree's value.
fn Planner.evaluate(edit self, tree: Tree) -> Operand {
  proved require pair_up(tree.leaves())
  claim @draft.equates(result.meaning(), product_of(tree.leaves()))

  product = algebra.expression_of(tree.operands())
  if tree is :operand(operand) and operand.indices == product.free {
    proof algebra.an_operand_without_a_trace(operand)
    return operand
  }

  if @recall(product, :as_written) is some(known) { return known }

  part = @last_part(tree)
  found = symmetry.infer(product, @draft.symmetries)
  array = @draft.add_array(@draft.temporary_name(), :intermediate, sizes_of(product.free), found)
  @draft.add_sum(array, product, [part], :any_order)
  @memory.remember(array, product, :as_written)
  @draft.read_back(array, product)
}

fn trace_of(operand: Operand) -> Part {
  claim is_bare(result) and every values: Values { comes_to(result, product_of([operand]), values) }

  traced = algebra.summed_indices([operand], algebra.open_indices([operand]))
  Part { operands: [operand], summed: Summation { indices: traced } }
}

fn part_of(operand: Operand) -> Part {
  claim is_bare(result) and every values: Values { comes_to(result, operand.meaning(), values) }

  Part { operands: [operand] }
}

// Works out the tree's branches, and returns the part that joins them.
fn Planner.last_part(edit self, tree: Tree) -> Part {
  proved require pair_up(tree.leaves())
  claim is_bare(result) and @draft.gets_from(result, product_of(tree.leaves()))

  match tree {
    :operand(operand) => trace_of(operand)
    :pair(left, right) => {
      part = Part {
        operands: [@evaluate(left), @evaluate(right)],
        summed: folding.summation(left.operands(), right.operands(), @draft.symmetries),
      }

      proof a_pair_is_joined(part, left.leaves(), right.leaves())
      part
    }
  }
}

// Returns one operand in place of several, if an earlier step worked out their product.
fn Planner.shortened(self, operands: [Operand]) -> List<Operand> {
  claim @draft.equates(product_of(result), product_of(operands))

  if operands.size > 1 and @recall(algebra.expression_of(operands), :as_written) is some(known) {
    if not algebra.has_no_repeats(known.indices) { panic("a product's free indices all differ") }
    proof algebra.an_operand_without_a_trace(known)
    return [known]
  }

  operands
}

// Plans a product for a sum that stores `target_size` values.
fn Planner.multiply(
  edit self,
  operands: [Operand],
  target_size: Int,
  term_order: TermOrder,
) -> Part {
  claim if succeeds {
    is_bare(result) and @draft.gets_from(result, product_of(operands))
  }

  // A term with fewer values than its sum is cheaper to work out first, and then read.
  own_size = order.stored_size(operands, @draft.symmetries) else fail TooLarge.intermediate
  tree = order.choose(operands, min(own_size, target_size), @draft.symmetries)
  if not algebra.are_paired_up(tree.operands()) { panic("no index appears more than twice") }
  proof algebra.any_order_has_the_same_value(tree.leaves(), operands)
  is_stored = own_size < target_size or (term_order == :left_to_right and tree.ends_with_sum())
  if is_stored { part_of(@evaluate(tree)) } else { @last_part(tree) }
}

fn Planner.part_for(
  edit self,
  product: Product,
  free: [Index],
  target_size: Int,
  term_order: TermOrder,
) -> Part {
  claim if succeeds { @draft.gets_from(result, product.meaning(free)) }

  (deltas, operands) = product.split(free)
  bare = @multiply(@shortened(operands), target_size, term_order)
  spec before = bare
  part = Part { ..bare, deltas, is_negative: product.coefficient < 0 }
  proof a_part_takes_its_deltas(before, part, product_of(operands))
  part
}
