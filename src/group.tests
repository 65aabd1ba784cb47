import random

test "a stiffness tensor's symmetries make a group of eight" {
  stiffness = Group(4, [[1, 0, 2, 3], [2, 3, 0, 1]])
  expect stiffness.size() == 8
  expect stiffness.has([0, 1, 3, 2]) and not stiffness.has([0, 2, 1, 3])
  expect Group(0, [[]]).is_trivial() and Group(2, [[0, 1]]).is_trivial()
}

test "a group has what its generators reach, and nothing else" (seed: Int) {
  var rng = random.new(seed)
  rank = rng.between(1, 5)
  shuffles = List.filled_by(20, _ => {
    var order = identity(rank)
    rng.shuffle(edit order)
    order
  })

  generators = shuffles[..rng.below(4)]
  var reached = Set<Permutation>(), waiting: List<Permutation> = [identity(rank)]
  while waiting.pop() is some(order) {
    if reached.has(order) { continue }
    reached.add(order)
    for generator in generators { waiting.push(generator.map(from => order[from])) }
  }

  group = Group(rank, generators)
  expect Set.of(group.members()) == reached and group.size() == reached.size
  for order in shuffles { expect group.has(order) == reached.has(order) }
}
