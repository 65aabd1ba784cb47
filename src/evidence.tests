import ./samples { arrays, indices, products }

// Whether pairing the operands in this way shows that a product is symmetric in i and j.
fn shows_symmetry(product: Str, pairings: [(Int, List<Int>)]) -> Bool {
  sum = Expression { free: indices("ij"), products: products(product) }
  found = Match { other: 0, pairings: pairings.map(((other, order)) => Pairing { other, order }) }
  shows_alike(sum, sum, indices("ji"), [found], arrays)
}

test "a true match between two products passes its check" {
  expect shows_symmetry("Aki Akj", [(1, [0, 1]), (0, [0, 1])])
  expect shows_symmetry("Sik Skj", [(1, [1, 0]), (0, [1, 0])])
}

test "a match can't turn a plain array, exchange two arrays, or skip or repeat an operand" {
  expect not shows_symmetry("Aik Akj", [(1, [1, 0]), (0, [1, 0])])
  expect not shows_symmetry("Sik Tkj", [(1, [1, 0]), (0, [1, 0])])
  expect not shows_symmetry("Aki Akj", [(1, [0, 1])])
  expect not shows_symmetry("Aki Akj", [(1, [0, 1]), (1, [0, 1])])
  expect not shows_symmetry("Aki Akj", [(0, [0, 1]), (1, [0, 1])])
}
