import ./check
import ./helpers { planned }
import ./shape

const declarations = "input a, b, u[3], A[3,3], Q[3,3], S[3,3] symmetric, T[3,3] symmetric\n"

// Each step, with how many values it stores.
fn steps_for(lines: Str) -> List<Text> {
  program = planned(check.check(declarations + lines))
  program.steps.map(step => "{step.formula} ({program.arrays[step.target].layout.slot_count()})")
}

test "a product is split in its cheapest order" {
  expect steps_for("output x[3]\nx[i] = (A[i,j] * Q[j,k]) * u[k]")
    == ["t1[j] = Q[j,k] * u[k] (3)", "x[i] = A[i,j] * t1[j] (3)"]
  expect steps_for("output x[3]\nx[i] = a * u[i] * 2") == ["t1 = 2 * a (1)", "x[i] = t1 * u[i] (3)"]
}

test "an intermediate is packed only if it's symmetric" {
  expect steps_for("output x[3]\nC[i,j] = A[k,i] * A[k,j]\nx[i] = C[i,j] * u[j]")[0]
    == "C[i,j] = A[k,i] * A[k,j] (6)"
  expect steps_for("output x[3]\nC[i,j] = S[k,i] * T[k,j]\nx[i] = C[i,j] * u[j]")[0]
    == "C[i,j] = S[k,i] * T[k,j] (9)"
  expect steps_for("output x[3]\nx[i] = (A[i,j] + A[j,i]) * u[j]")[0]
    == "t1[i,j] = A[i,j] + A[j,i] (6)"
}

test "a delta becomes a condition, and its multiple is worked out once" {
  expect steps_for("output x[3,3] symmetric\nx[i,j] = S[i,j] - a * S[k,k] * delta[i,j]")
    == ["t1 = S[k,k] (1)", "t2 = a * t1 (1)", "x[i,j] = S[i,j] - t2 * delta[i,j] (6)"]
}

test "an output is stored as it's declared" {
  expect steps_for("output x[3,3]\nx[i,j] = u[i] * u[j]")
    == ["t1[i,j] = u[i] * u[j] (6)", "x[i,j] = t1[i,j] (9)"]
}

test "an output's symmetry has to follow from the declarations" {
  expect steps_for("output x[3,3] symmetric\nx[i,j] = S[i,k] * T[k,j]") fails Problem {
    message: "x is declared symmetric, but x[i,j] = x[j,i] can't be shown from the declarations",
    ..,
  }
}

test "what C can't hold is refused" {
  expect steps_for("output x\nx = 4000000000 * 4000000000 * a") fails Problem {
    message: "a coefficient in this formula doesn't fit in 64 bits",
    ..,
  }

  expect steps_for(
    "input v[50000]\noutput x\nx = (v[i] * v[j] + a * v[i] * v[j]) * v[i] * v[j]"
  ) fails Problem {
    message: "this formula needs an intermediate with more entries than a C int can count",
    ..,
  }
}

test "Hooke's law takes a 6 by 6 product and a doubling for each row" {
  hooke = "input C[3,3,3,3] symmetric(ijkl = jikl = klij)\noutput x[3,3] symmetric\n"
    + "x[i,j] = C[i,j,k,l] * S[k,l]"
  expect planned(check.check(declarations + hooke)).operations().multiplications == 36 + 6
}

test "what was worked out once is read again" {
  expect steps_for("output x[3,3] symmetric\nx[i,j] = A[i,k] * Q[k,l] * Q[m,l] * A[j,m]")
    == ["t1[i,l] = A[i,k] * Q[k,l] (9)", "x[i,j] = t1[i,l] * t1[j,l] (6)"]
  expect steps_for("output x[3,3]\nP[j,i] = A[i,k] * Q[k,j]\nx[i,j] = Q[m,j] * A[i,m] + P[i,j]")[1]
    == "t1[i,j] = P[j,i] + P[i,j] (6)"
}

test "two equal sums in parentheses are one array, so their product can be symmetric" {
  expect steps_for("output x[3,3] symmetric\nx[i,j] = (A[k,i] + Q[k,i]) * (Q[k,j] + A[k,j])")
    == ["t1[k,i] = A[k,i] + Q[k,i] (9)", "x[i,j] = t1[k,i] * t1[k,j] (6)"]
}

test "a symmetry is seen through earlier results and parentheses" {
  output = "output x[3,3] symmetric\n"
  expect steps_for("{output}P[i,k] = Q[i,j] * S[j,k]\nx[i,j] = P[i,k] * Q[j,k]").size == 2
  expect steps_for("{output}P[i,k] = Q[i,j] * A[j,k]\nx[i,j] = P[i,k] * Q[j,k]") fails Problem {
    ..,
  }

  _ = steps_for("{output}x[i,j] = S[i,k] * (S[k,j] + a * delta[k,j])")

  // The Jaumann rate is symmetric because the spin W is antisymmetric.
  _ = steps_for("{output}W[i,j] = A[i,j] - A[j,i]\nx[i,j] = W[i,k] * S[k,j] - S[i,k] * W[k,j]")
}

test "a model that's too large to multiply out keeps the symmetry of each formula as written" {
  var lines = "output x[3,3] symmetric\nP0[i,j] = A[i,j] + Q[i,j]\n"
  for n in 0..40 { lines += "P{n + 1}[i,j] = P{n}[i,k] * P{n}[k,j] + A[i,j]\n" }
  expect steps_for("{lines}x[i,j] = P40[k,i] * P40[k,j]").size == 42
}

// The slot of each entry, for an input with this declaration.
fn slots_for(declaration: Str) -> List<Int> {
  storage = planned(check.check("input T{declaration}\noutput x\nx = 1")).arrays[0].layout
  List.filled_by(shape.entry_count(storage.sizes), offset => storage.slot_at(offset))
}

test "a declaration's words say which entries share a slot" {
  expect slots_for("[2,2,2]") == [0, 1, 2, 3, 4, 5, 6, 7]
  expect slots_for("[2,2,2] symmetric(ijk = ijk)") == [0, 1, 2, 3, 4, 5, 6, 7]
  expect slots_for("[2,2,2] symmetric") == [0, 1, 1, 2, 1, 2, 2, 3]
  expect slots_for("[2,2,2] symmetric(ijk = jik)") == [0, 1, 2, 3, 2, 3, 4, 5]
  expect slots_for("[2,2,2] symmetric(cab = cba)") == [0, 1, 1, 2, 3, 4, 4, 5]
  expect slots_for("[2,3,2] symmetric(ijk = kji)") == [0, 1, 2, 3, 4, 5, 1, 6, 3, 7, 5, 8]
  expect slots_for("[3,3,3] symmetric(ijk = jki)").max() == 10
}
