// Multiplies an expression out in terms of the inputs. That can show a symmetry which an earlier
// result hides, as T = Q S does in T[i,k] * Q[j,k]. The loops never use this form.
import ./algebra { Expression, Operand, Product, TooLarge }
import ./group { Group }
import ./model { Index }
import ./symmetry

// Multiplying out can take exponential time. Past these sizes it's given up, which can only mean
// that a symmetry is missed.
const max_products = 200
const max_operands = 24

// The products of `definition`, read at these indices. `tag` keeps their summed indices apart from
// any others.
fn instance(definition: Expression, indices: [Index], tag: Int) -> List<Product> {
  var products = copy definition.products
  for edit product in products {
    for edit operand in product.operands {
      for edit index in operand.indices {
        if definition.free.find(index) is some(at) {
          index = indices[at]
        } else {
          index.name += ".{tag}"
        }
      }
    }
  }

  products
}

fn expand_product(product: Product, expansions: Map<Int, Expression>) -> List<Product>? {
  var products: List<Product> = [Product { coefficient: product.coefficient, operands: [] }]
  for position, operand in product.operands {
    var choices: List<Product> = [Product { coefficient: 1, operands: [operand] }]
    if operand.source is :array(id) and expansions.get(id) is some(definition) {
      choices = instance(definition, operand.indices, position)
    }

    if products.size * choices.size > max_products { return none }
    var longer = List<Product>()
    for start in products {
      for choice in choices {
        var next = copy start
        next.multiply_by(choice)
        if next.operands.size > max_operands { return none }
        longer.push(next)
      }
    }

    products = longer
  }

  products
}

// `expansions` has what this returned for earlier arrays, by their ids. Returns none if it gives
// up.
pub fn expand(value: Expression, expansions: Map<Int, Expression>, arrays: [Group]) -> Expression? {
  {
    var products = List<Product>()
    for product in value.products {
      products += try expand_product(product, expansions)
      if products.size > max_products { return none }
    }

    some(symmetry.collect(value.free, products, arrays))
  } catch TooLarge(_) {
    none
  }
}
