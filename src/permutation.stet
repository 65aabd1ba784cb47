// The terms in which claims speak of symmetries. None of this is compiled.
import ./model { Permutation }

pub spec fn is_order(order: [Int], rank: Int) -> Bool {
  order.size == rank and (every at in 0..rank { 0 <= order[at] < rank }) and every a in 0..rank {
    every b in 0..rank { a == b or order[a] != order[b] }
  }
}

// Position n takes the item at position `order[n]`.
pub spec fn moved(items: [Int], order: [Int]) -> [Int] { order.map(from => items.get(from) else 0) }

// The order that puts the items back.
pub spec fn undone(order: [Int]) -> [Int] {
  range_list(0, order.size).map(from => order.find(from) else 0)
}

// A way to get one symmetry from some given ones.
spec type Derivation = nothing | given(Int) | both(Derivation, Derivation) | backward(Derivation)

spec fn derived(derivation: Derivation, given: [Permutation], rank: Int) -> [Int] {
  match derivation {
    :nothing => range_list(0, rank)
    :given(number) => if 0 <= number < given.size { given[number] } else { range_list(0, rank) }
    :both(first, second) => moved(derived(first, given, rank), derived(second, given, rank))
    :backward(inner) => undone(derived(inner, given, rank))
  }
}

// Whether `order` is some of the given orders, one after another, each forward or backward.
pub spec fn follows(order: [Int], given: [Permutation], rank: Int) -> Bool {
  opaque
  any derivation: Derivation { derived(derivation, given, rank) == order }
}

proof fn follows_by(derivation: Derivation, order: [Int], given: [Permutation], rank: Int) {
  require derived(derivation, given, rank) == order
  claim follows(order, given, rank)
}

pub proof fn given_orders_follow(given: [Permutation], rank: Int) {
  claim follows(range_list(0, rank), given, rank)
  claim every order in given { follows(order, given, rank) }

  follows_by(:nothing, range_list(0, rank), given, rank)
  prove every number in 0..given.size { follows(given[number], given, rank) } by {
    follows_by(:given(number), given[number], given, rank)
  }
}

pub proof fn product_follows(first: [Int], second: [Int], given: [Permutation], rank: Int) {
  require follows(first, given, rank), follows(second, given, rank)
  claim follows(moved(first, second), given, rank)

  prove every a: Derivation {
    every b: Derivation {
      if derived(a, given, rank) == first and derived(b, given, rank) == second {
        follows(moved(first, second), given, rank)
      }
    }
  } by {
    follows_by(:both(a, b), moved(first, second), given, rank)
  }
}

pub proof fn inverse_follows(order: [Int], given: [Permutation], rank: Int) {
  require follows(order, given, rank)
  claim follows(undone(order), given, rank)

  prove every derivation: Derivation {
    if derived(derivation, given, rank) == order { follows(undone(order), given, rank) }
  } by {
    follows_by(:backward(derivation), undone(order), given, rank)
  }
}

proof fn derived_follows(
  derivation: Derivation,
  given: [Permutation],
  others: [Permutation],
  rank: Int,
) {
  require every order in given { follows(order, others, rank) }
  claim follows(derived(derivation, given, rank), others, rank)

  match derivation {
    :nothing | :given(_) => given_orders_follow(others, rank)
    :both(first, second) => {
      derived_follows(first, given, others, rank)
      derived_follows(second, given, others, rank)
      product_follows(derived(first, given, rank), derived(second, given, rank), others, rank)
    }
    :backward(inner) => {
      derived_follows(inner, given, others, rank)
      inverse_follows(derived(inner, given, rank), others, rank)
    }
  }
}

pub proof fn follows_in_turn(order: [Int], given: [Permutation], others: [Permutation], rank: Int) {
  require follows(order, given, rank), every each in given { follows(each, others, rank) }
  claim follows(order, others, rank)

  prove every derivation: Derivation {
    follows(derived(derivation, given, rank), others, rank)
  } by {
    derived_follows(derivation, given, others, rank)
  }
}

pub proof fn product_is_order(first: [Int], second: [Int], rank: Int) {
  require is_order(first, rank), is_order(second, rank)
  claim is_order(moved(first, second), rank)
}

pub proof fn inverse_is_order(order: [Int], rank: Int) {
  require is_order(order, rank)
  claim is_order(undone(order), rank)
  claim every at in 0..rank {
    undone(order)[order[at]] == at and order[undone(order)[at]] == at
  }

  pigeonhole_in_range(order, from => from, 0, rank)
}
