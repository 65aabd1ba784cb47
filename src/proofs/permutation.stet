// How orders combine, and why what follows from true symmetries is true.
part of permutation

proof fn follows_by(derivation: Derivation, order: [Int], given: [Permutation], rank: Int) {
  require derived(derivation, given, rank) == order
  claim follows(order, given, rank)
}

pub proof fn given_orders_follow(given: [Permutation], rank: Int) {
  claim follows(range_list(0, rank), given, rank)
  claim every order in given { follows(order, given, rank) }

  follows_by(:nothing, range_list(0, rank), given, rank)
  prove every number in 0..given.size { follows(given[number], given, rank) } by {
    follows_by(:given(number), given[number], given, rank)
  }
}

pub proof fn product_follows(first: [Int], second: [Int], given: [Permutation], rank: Int) {
  require follows(first, given, rank), follows(second, given, rank)
  claim follows(moved(first, second), given, rank)

  prove every a: Derivation {
    every b: Derivation {
      if derived(a, given, rank) == first and derived(b, given, rank) == second {
        follows(moved(first, second), given, rank)
      }
    }
  } by {
    follows_by(:both(a, b), moved(first, second), given, rank)
  }
}

pub proof fn inverse_follows(order: [Int], given: [Permutation], rank: Int) {
  require follows(order, given, rank)
  claim follows(undone(order), given, rank)

  prove every derivation: Derivation {
    if derived(derivation, given, rank) == order { follows(undone(order), given, rank) }
  } by {
    follows_by(:backward(derivation), undone(order), given, rank)
  }
}

proof fn derived_follows(
  derivation: Derivation,
  given: [Permutation],
  others: [Permutation],
  rank: Int,
) {
  require every order in given { follows(order, others, rank) }
  claim follows(derived(derivation, given, rank), others, rank)

  match derivation {
    :nothing | :given(_) => given_orders_follow(others, rank)
    :both(first, second) => {
      derived_follows(first, given, others, rank)
      derived_follows(second, given, others, rank)
      product_follows(derived(first, given, rank), derived(second, given, rank), others, rank)
    }
    :backward(inner) => {
      derived_follows(inner, given, others, rank)
      inverse_follows(derived(inner, given, rank), others, rank)
    }
  }
}

pub proof fn follows_in_turn(order: [Int], given: [Permutation], others: [Permutation], rank: Int) {
  require follows(order, given, rank), every each in given { follows(each, others, rank) }
  claim follows(order, others, rank)

  prove every derivation: Derivation {
    follows(derived(derivation, given, rank), others, rank)
  } by {
    derived_follows(derivation, given, others, rank)
  }
}

pub proof fn inverse_is_order(order: [Int], rank: Int) {
  require is_order(order, rank)
  claim is_order(undone(order), rank)
  claim every at in 0..rank {
    undone(order)[order[at]] == at and order[undone(order)[at]] == at
  }

  pigeonhole_in_range(order, from => from, 0, rank)
}

pub proof fn rearranging_loses_nothing<T: Exact>(items: [T], order: [Int], rearranged: [T]) {
  require is_order(order, items.size), rearranged.size == items.size
  require every at, from in order { identical(rearranged[at], items[from]) }
  claim is_permutation(rearranged, items)

  positions = range_list(0, items.size)
  inverse_is_order(order, items.size)
  prove every from in positions {
    order[undone(order)[from]] == from and order.count_of(from) == 1
  }

  prove is_permutation(order, positions)
  if not items.is_empty() {
    prove identical(positions.map(from => items.get(from) else items[0]), items)
    prove identical(order.map(from => items.get(from) else items[0]), rearranged)
  }
}

pub proof fn moves_combine(items: [Int], first: [Int], second: [Int]) {
  require is_order(first, items.size), is_order(second, items.size)
  claim moved(moved(items, first), second) == moved(items, moved(first, second))
}

pub proof fn moves_undo(items: [Int], order: [Int]) {
  require is_order(order, items.size)
  claim moved(moved(items, order), undone(order)) == items
  claim moved(moved(items, undone(order)), order) == items

  inverse_is_order(order, items.size)
}

proof fn derived_is_order(derivation: Derivation, given: [Permutation], rank: Int) {
  require rank >= 0, are_orders(given, rank)
  claim is_order(derived(derivation, given, rank), rank)

  match derivation {
    :nothing | :given(_) => {}
    :both(first, second) => {
      derived_is_order(first, given, rank)
      derived_is_order(second, given, rank)
    }
    :backward(inner) => {
      derived_is_order(inner, given, rank)
      inverse_is_order(derived(inner, given, rank), rank)
    }
  }
}

proof fn derived_holds(
  tensor: fn([Int]) -> Int,
  derivation: Derivation,
  given: [Permutation],
  entry: Entry,
) {
  require are_orders(given, entry.values.size), is_symmetric(tensor, given, entry.values.size)
  claim tensor(moved(entry.values, derived(derivation, given, entry.values.size)))
    == tensor(entry.values)

  rank = entry.values.size
  match derivation {
    :nothing | :given(_) => {}
    :both(first, second) => {
      derived_is_order(first, given, rank)
      moves_combine(entry.values, derived(first, given, rank), derived(second, given, rank))
      derived_holds(tensor, first, given, entry)
      derived_holds(tensor, second, given, Entry {
        values: moved(entry.values, derived(first, given, rank)),
      })
    }
    :backward(inner) => {
      order = derived(inner, given, rank)
      moves_undo(entry.values, order)
      derived_holds(tensor, inner, given, Entry { values: moved(entry.values, undone(order)) })
    }
  }
}

pub proof fn what_follows_is_order(order: [Int], given: [Permutation], rank: Int) {
  require rank >= 0, are_orders(given, rank), follows(order, given, rank)
  claim is_order(order, rank)

  prove every derivation: Derivation { is_order(derived(derivation, given, rank), rank) } by {
    derived_is_order(derivation, given, rank)
  }
}

// A tensor that has some symmetries has all those that follow from them.
pub proof fn what_follows_holds(
  tensor: fn([Int]) -> Int,
  order: [Int],
  given: [Permutation],
  entry: [Int],
) {
  require are_orders(given, entry.size), is_symmetric(tensor, given, entry.size)
  require follows(order, given, entry.size)
  claim tensor(moved(entry, order)) == tensor(entry)

  prove every derivation: Derivation {
    tensor(moved(entry, derived(derivation, given, entry.size))) == tensor(entry)
  } by {
    derived_holds(tensor, derivation, given, Entry { values: entry })
  }
}
