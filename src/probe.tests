import ./samples { arrays, indices, products }
import ./symmetry

fn sum_of(free: Str, sum: Str) -> Expression {
  Expression { free: indices(free), products: products(sum) }
}

// How many rearrangements aren't ruled out, counting the one that moves nothing.
fn Probe.left_for(self, free: Str, sum: Str) -> Int? {
  possible = @possible_symmetries(sum_of(free, sum), Group(free.size, []), arrays)
  Group(free.size, possible).size()
}

test "the probe leaves just the symmetries that a sum has" {
  (free, sum) = each(
    ("ij", "Qia Sab Qjb"),
    ("ij", "Qia Sab Qbj"),
    ("ij", "Sik Tkj + Tik Skj"),
    ("ij", "Aij + -Aji"),
    ("ij", "Aij + -Aij"),
    ("ij", "Akk Sij + dij"),
    ("ijk", "Qia Qjb Qkc Yabc"),
    ("ijkl", "Qia Qjb Qkc Qld Cabcd"),
    ("ijkl", "Mijab Mabkl"),
    ("ijkl", "dik djl + dil djk"),
    ("ijxy", "dij dxy"),
  )

  probe = Probe { delta_sizes: Set.of([2, 3]) }
  found = symmetry.infer(symmetry.collect(indices(free), products(sum), arrays), arrays)
  expect probe.left_for(free, sum) == found.size()
}

test "a result has the values of its sum, and nothing is ruled out after one that's too large" {
  var probe = Probe([])
  probe.add(0, sum_of("ij", "Qik Skj"), arrays)
  expect probe.left_for("ij", "Aik Qjk") == 2 and probe.left_for("ij", "Aik Qkj") == 1

  probe.results[0] = none
  expect probe.left_for("ij", "Aik Qkj") == 2
}
