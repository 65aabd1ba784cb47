// Multiplies out the earlier results in an expression. That can show a symmetry which one of them
// hides, as T = Q S does in T[i,k] * Q[j,k]. The loops never use this form.
import ./algebra { Expression, Operand, Product, TooLarge, added, multiplied }
import ./evidence
import ./group { Group }
import ./meaning { Values, are_equal }
import ./model { Index }
import ./symmetry

// Multiplying out can take exponential time. Past these sizes it's given up, which can only mean
// that a symmetry is missed.
const max_products = 200
const max_operands = 24

// A formula can use an array by its name, or by spelling out its sum in parentheses.
pub data Use { array: Int, is_spelled_out: Bool }

pub fn use_of(operand: Operand) -> Use? {
  :array(array) = operand.source else return none
  Use { array, is_spelled_out: operand.origin == :parentheses }
}

// The products of `definition`, read at these indices. `tag` keeps their summed indices apart from
// any others.
fn instance(definition: Expression, indices: [Index], tag: Int) -> List<Product> {
  var products = copy definition.products
  for edit product in products {
    for edit operand in product.operands {
      for edit index in operand.indices {
        if definition.free.find(index) is some(at) {
          index = indices[at]
        } else {
          index.name += ".{tag}"
        }
      }
    }
  }

  products
}

// Each of these arrays holds its expression's values.
pub spec fn all_hold(values: Values, expansions: Map<Use, Expression>) -> Bool {
  every use, sum in expansions { meaning.holds(values, use.array, sum.meaning(), sum.free) }
}

// Returns `instance`, once it's checked to be the definition with its indices renamed.
fn checked_instance(definition: Expression, indices: [Index], tag: Int) -> List<Product> {
  claim meaning.sizes_in(definition.free) == meaning.sizes_in(indices)
  claim every values: Values {
    meaning.are_alike(
      definition.meaning(),
      definition.free,
      added(result, indices),
      indices,
      values,
    )
  } by {
    algebra.alike_products_add_up_alike(
      definition.products, definition.free, result, indices, values,
    )
  }

  products = instance(definition, indices, tag)
  is_instance = model.sizes_of(definition.free) == model.sizes_of(indices)
    and products.size == definition.products.size
    and every at, product in definition.products {
      product.coefficient == products[at].coefficient
        and evidence.differ_in_names(
          product.operands,
          definition.free,
          products[at].operands,
          indices,
        )
    }

  if not is_instance {
    panic("an instance only differs from its definition in its names")
  }

  products
}

// `held` has the indices of the whole product that the operand is in.
fn expand_operand(
  operand: Operand,
  tag: Int,
  held: [Index],
  expansions: Map<Use, Expression>,
) -> List<Product> {
  proved require every index in operand.indices { held.has(index) }
  claim every values: Values {
    if all_hold(values, expansions) { are_equal(operand.meaning(), added(result, held), values) }
  }

  if use_of(operand) is some(use) and expansions.get(use) is some(definition) {
    products = checked_instance(definition, operand.indices, tag)
    algebra.confirm_sums(products, operand.indices, [], held)
    spec sum = added(products, operand.indices)
    prove every values: Values {
      if all_hold(values, expansions) { are_equal(operand.meaning(), sum, values) }
    } by {
      meaning.an_array_stands_in(
        use.array,
        definition.meaning(),
        definition.free,
        sum,
        operand.indices,
        values,
      )
    }

    return products
  }

  [Product { coefficient: 1, operands: [operand] }]
}

fn multiply_each(start: Product, choices: [Product], held: [Index]) -> List<Product>? {
  claim every values: Values {
    if succeeds and result is some(products) {
      are_equal(added(products, held), :times(start.meaning(held), added(choices, held)), values)
    }
  }

  var longer = List<Product>()
  for choice in choices {
    var next = copy start
    next.multiply_by(choice, held)
    if next.operands.size > max_operands { return none }
    longer.push(next)
  }

  proof algebra.products_distribute(longer, start, choices, held)
  longer
}

// Returns none if there would be too many products, or one that's too long.
fn multiply_out(starts: [Product], choices: [Product], held: [Index]) -> List<Product>? {
  claim every values: Values {
    if succeeds and result is some(products) {
      are_equal(added(products, held), :times(added(starts, held), added(choices, held)), values)
    }
  }

  if starts.size * choices.size > max_products { return none }
  var longer = List<Product>()
  for row, start in starts {
    invariant every values: Values {
      are_equal(
        added(longer, held),
        :times(added(starts[..row], held), added(choices, held)),
        values,
      )
    }

    more = try multiply_each(start, choices, held)
    proof algebra.sums_join(longer, more, held)
    longer += more
  }

  longer
}

fn expand_product(
  product: Product,
  free: [Index],
  expansions: Map<Use, Expression>,
) -> List<Product>? {
  claim every values: Values {
    if succeeds and result is some(terms) and all_hold(values, expansions) {
      are_equal(added(terms, free), product.meaning(free), values)
    }
  }

  summed = algebra.summed_indices(product.operands, free)
  held = free + summed
  var products: List<Product> = [Product { coefficient: product.coefficient, operands: [] }]
  for position, operand in product.operands {
    invariant every values: Values {
      if all_hold(values, expansions) {
        are_equal(
          added(products, held),
          :times(:number(product.coefficient), multiplied(product.operands[..position])),
          values,
        )
      }
    }

    choices = expand_operand(operand, position, held, expansions)
    products = try multiply_out(products, choices, held)
  }

  algebra.confirm_sums(products, held, summed, free)
  proof algebra.a_coefficient_leaves_the_sums(product, free, added(products, held))
  products
}

// `expansions` has what this returned for the arrays to multiply out. Returns none if it gives up.
pub fn expand(value: Expression, expansions: Map<Use, Expression>, arrays: [Group]) -> Expression? {
  claim if result is some(expanded) { expanded.free == value.free }
  claim every values: Values {
    if result is some(expanded)
        and all_hold(values, expansions)
        and evidence.have_symmetries(values, arrays) {
      are_equal(expanded.meaning(), value.meaning(), values)
    }
  }

  {
    var products = List<Product>()
    for done, product in value.products {
      invariant every values: Values {
        if all_hold(values, expansions) {
          are_equal(added(products, value.free), added(value.products[..done], value.free), values)
        }
      }

      more = try expand_product(product, value.free, expansions)
      proof algebra.sums_join(products, more, value.free)
      products += more
      if products.size > max_products { return none }
    }

    some(symmetry.collect(value.free, products, arrays))
  } catch TooLarge(_) {
    none
  }
}
