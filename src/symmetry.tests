import ./samples { arrays, indices, products }

fn collected(free: Str, sum: Str) -> Expression { collect(indices(free), products(sum), arrays) }

// How many rearrangements were found, counting the one that moves nothing.
fn found(free: Str, sum: Str) -> Int? { infer(collected(free, sum), arrays).size() }

test "a product is symmetric when its operands make it so" {
  expect found("ij", "Aki Akj") == 2
  expect found("ij", "Qia Sab Qjb") == 2
  expect found("ij", "Sik Skj") == 2
  expect found("ij", "Sik Tkl Slj") == 2
  expect found("ij", "Cijkl Akl") == 2
  expect found("ijk", "ui uj uk") == 6
  expect found("ijkl", "Sij Skl") == 8
  expect found("ijkl", "Sij Tkl") == 4
  expect found("ijkl", "Qia Qjb Qkc Qld Cabcd") == 8
  expect found("ijkl", "Cijab Cabkl") == 8
  expect found("ijk", "Qia Qjb Qkc Yabc") == 3
}

test "a product that only looks symmetric isn't taken for it" {
  expect found("ij", "Sik Tkj") == 1
  expect found("ij", "Aik Akj") == 1
  expect found("ij", "Aki Qkj") == 1
  expect found("ij", "Qia Aab Qjb") == 1
  expect found("ij", "Qia Sab Qbj") == 1
  expect found("ij", "Yijk uk") == 1
  expect found("ik", "Mijkl Sjl") == 1
  expect found("ijkl", "Mijab Mabkl") == 4
  expect found("ijxy", "dij dxy") == 4
}

test "a sum can be symmetric though its terms aren't" {
  expect found("ij", "Aij + Aji") == 2
  expect found("ij", "Sik Tkj + Tik Skj") == 2
  expect found("ijkl", "dik djl + dil djk") == 8
  expect found("ij", "Aij + -Aji") == 1
  expect found("ij", "Aij + Aji + Aij") == 1
  expect found("ij", "Sij + Aij + -Aij") == 2
}

test "like terms are added up, and deltas are contracted" {
  expect collected("i", "Sij uj + uk Ski").products.map(product => product.coefficient) == [2]
  expect collected("i", "Aij uj + uk Aki").products.size == 2
  expect collected("ij", "dik Akl djl").products == products("Aij")
  expect collected("ij", "dik dkj").products == products("dij")
  expect collected("", "dij dji dxx").products == [Product { coefficient: 6, operands: [] }]
}

test "a held index stays where it is" {
  pair = Expression { free: indices("kl"), products: products("Cijkl Skl") }
  expect infer(pair, arrays, indices("ij")).size() == 2
  crossed = Expression { free: indices("kl"), products: products("Aik Ajl Skl") }
  expect infer(crossed, arrays, indices("ij")).size() == 1
}
