// The terms in which claims speak of symmetries. None of this is compiled.
part proofs/permutation

import ./model { Permutation }

pub spec fn is_order(order: [Int], rank: Int) -> Bool {
  order.size == rank and (every at in 0..rank { 0 <= order[at] < rank }) and every a in 0..rank {
    every b in 0..rank { a == b or order[a] != order[b] }
  }
}

// Position n takes the item at position `order[n]`.
pub spec fn moved(items: [Int], order: [Int]) -> [Int] { order.map(from => items.get(from) else 0) }

// The order that puts the items back.
pub spec fn undone(order: [Int]) -> [Int] {
  range_list(0, order.size).map(from => order.find(from) else 0)
}

// A way to get one symmetry from some given ones.
spec type Derivation = nothing | given(Int) | both(Derivation, Derivation) | backward(Derivation)

spec fn derived(derivation: Derivation, given: [Permutation], rank: Int) -> [Int] {
  match derivation {
    :nothing => range_list(0, rank)
    :given(number) => if 0 <= number < given.size { given[number] } else { range_list(0, rank) }
    :both(first, second) => moved(derived(first, given, rank), derived(second, given, rank))
    :backward(inner) => undone(derived(inner, given, rank))
  }
}

// Whether `order` is some of the given orders, one after another, each forward or backward.
pub spec fn follows(order: [Int], given: [Permutation], rank: Int) -> Bool {
  opaque
  any derivation: Derivation { derived(derivation, given, rank) == order }
}

pub spec fn are_orders(orders: [Permutation], rank: Int) -> Bool {
  every order in orders { is_order(order, rank) }
}

// This lets a claim range over lists of any integers.
pub spec data Entry { values: List<Int> }

// None of these orders changes the tensor, which gives a value for each entry.
pub spec fn is_symmetric(tensor: fn([Int]) -> Int, orders: [Permutation], rank: Int) -> Bool {
  every entry: Entry {
    entry.values.size != rank
      or every order in orders { tensor(moved(entry.values, order)) == tensor(entry.values) }
  }
}
