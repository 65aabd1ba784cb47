import ./random_models

const declarations = "input a, u[3], w[2], A[3,3], R[3,2]\noutput done\ndone = a\n"

fn verdict(lines: Str) -> Text {
  _ = check(declarations + lines) catch problem { return problem.message }
  "accepted"
}

test "a repeated index is summed, and the left side orders the free ones" {
  formula = check(declarations + "x[j,i] = A[i,k] * R[k,j]").formulas[1]
  expect formula.value.free == [Index { name: "j", size: 2 }, Index { name: "i", size: 3 }]
  expect formula.value.terms[0].summed == [Index { name: "k", size: 3 }]
}

test "terms with different free indices are rejected" {
  differ = "free indices differ: this term has"
  expect verdict("x[i] = u[i] + u[j]") == "{differ} j, but the first term has i"
  expect verdict("x[i,j] = A[i,j] + A[i,i]") == "{differ} none, but the first term has i, j"
  expect verdict("x[i] = u[i] + A[i,j]") == "{differ} i, j, but the first term has i"
  expect verdict("x[i] = a * (u[i] + 1)") == "{differ} none, but the first term has i"
  expect verdict("x[i] = A[i,j]") == "{differ} i, j, but the left side has i"
  expect verdict("x[i,j] = u[i]") == "{differ} i, but the left side has i, j"
  expect verdict("x[i,j] = A[i,j] - A[j,i]") == "accepted"
}

test "an index appears at most twice in a term, counting its parentheses" {
  thrice = "index k appears more than twice in one term"
  expect verdict("x[k] = A[k,k] * u[k]") == thrice
  expect verdict("x[k] = u[k] * (A[k,k] + a)") == thrice
  expect verdict("x = (a + (A[k,k])) * (a + u[k] * u[k])") == thrice
  expect verdict("x = a * (A[k,k] + u[k] * u[k])") == "accepted"
  expect verdict("x[i,i] = A[i,i]") == "index i is repeated on the left side"
}

test "a divisor has no free index, and keeps its summed ones to itself" {
  free = "index i is free in a divisor, which has to be a scalar"
  expect verdict("x = u[i] / u[i]") == free and verdict("x[i] = a / (u[i] + a * u[i])") == free
  thrice = "index k appears more than twice in one term"
  expect verdict("x[k] = u[k] / A[k,k]") == thrice
    and verdict("x = A[k,k] / (1 + A[k,k])") == thrice
  expect verdict("x[i] = u[i] / A[k,k] / (w[m] * w[m])") == "accepted"
  expect verdict("x = 1 / (u[k] * w[k])").starts_with("dimensions differ")
}

test "an argument has no free index, and only shares its summed ones with another argument" {
  expect verdict("x[i] = sqrt(u[i])")
    == "index i is free in an argument of sqrt, which has to be a scalar"
  expect verdict("x = u[i] * max(a, u[i])").starts_with("index i is free in an argument of max")
  expect verdict("x = min(u[k] * u[k], w[k] * w[k])") == "accepted"
  thrice = "index k appears more than twice in one term"
  expect verdict("x[k] = u[k] * pow(a, exp(A[k,k]))") == thrice
  expect verdict("x = log(A[k,k]) * log(A[k,k])") == thrice
}

test "det takes the bare name of a 2 by 2 or 3 by 3 input or earlier result" {
  expect verdict("P[i,j] = w[i] * w[j]\nx[i] = det(P) * u[i] / det(A)") == "accepted"
  expect verdict("input det[2,2]\nx = det(det) * det[k,k]") == "accepted"
  name = each("a", "u", "R", "delta", "One", "Four", "Cube")
  expect verdict("input One[1,1], Four[4,4], Cube[2,2,2]\nx = det({name})")
    == "det takes a 2 by 2 or 3 by 3 input or result, and {name} isn't one"
  expect verdict("x = det(P)") == "P isn't declared or defined above"
  expect verdict("output P[3,3]\nP[i,j] = det(P) * A[i,j]") == "P is used before it has a value"
  for inside in ["", "A[i,j]", "A[k,k]", "2 * A", "A * 2", "-A", "(A)", "A, A", "A + A", "det(A)"] {
    expect verdict("x = det({inside})").ends_with("the bare name of one matrix, as in det(F)")
  }
}

test "mismatched dimensions are rejected" {
  differ = "dimensions differ: index i gets size 3 from"
  expect verdict("x = u[i] * w[i]") == "{differ} u, but size 2 from w"
  expect verdict("x[i] = u[i] + w[i]") == "{differ} u, but size 2 from w"
  expect verdict("x = R[i,i]") == "{differ} R, but size 2 from R"
  expect verdict("x = u[i] * (a * w[i] + w[i])") == "{differ} u, but size 2 from w"
  expect verdict("output x[3]\nx[i] = w[i]") == "{differ} x, but size 2 from w"
  expect verdict("x[i] = u[i]\ny = x[i] * w[i]") == "{differ} x, but size 2 from w"
  expect verdict("x = u[j] * delta[j,k] * delta[k,i] * w[i]")
    == "dimensions differ: index k gets size 3 from u, but size 2 from w"
  expect verdict("x[i,j] = R[i,j] + delta[i,j]").starts_with("dimensions differ")
}

test "a summed index's size belongs to its own term" {
  expect verdict("x = u[k] * u[k] + w[k] * w[k]") == "accepted"
  expect verdict("x = a * (u[k] * u[k] + w[k] * w[k])") == "accepted"
}

test "delta takes its size from its surroundings" {
  expect verdict("x[i,j] = (delta[i,k] + a * delta[k,i]) * R[k,j]") == "accepted"
  expect verdict("output x[2,2]\nx[i,j] = delta[i,j]") == "accepted"
  expect verdict("x = delta[k,k]") == "nothing gives index k a size"
  expect verdict("x[i] = delta[i]") == "delta takes 2 indices, not 1"
}

test "every name is defined once, before it's used" {
  expect verdict("x = b") == "b isn't declared or defined above"
  expect verdict("x = x") == "x isn't declared or defined above"
  expect verdict("output x\nx = x") == "x is used before it has a value"
  expect verdict("a = 1") == "a is already defined"
  expect verdict("done = 1") == "done is already defined"
  expect verdict("input delta") == "delta is the built-in Kronecker delta"
  expect verdict("output x, y") == "output x has no formula"
  expect verdict("x = u") == "u takes 1 index, not 0"
  expect check("input a") fails Problem { message: "nothing is declared as an output", .. }
}

test "a declaration's sizes and symmetry have to fit" {
  expect verdict("input T[3,0]") == "T has a dimension of size 0"
  expect verdict("input T[65536,32768]") == "T has more entries than a C int can count"
  expect verdict("input T[3] symmetric") == "T needs two indices to be symmetric"
  expect verdict("input T[3,3] symmetric(ii = ii)") == "expected 2 letters, all different"
  expect verdict("input T[3,3] symmetric(ij = jik)") == "expected 2 letters, all different"
  expect verdict("input T[3,3] symmetric(ij = jk)") == "jk doesn't have the same letters as ij"
  expect verdict("input T[3,2,3] symmetric(ijk = kji)") == "accepted"
  expect verdict("input T[3,2] symmetric")
    == "dimensions differ: T's symmetry exchanges indices of different sizes"
}

test "a valid model is rejected if any one use of an index is renamed" {
  source = random_models.source(each(0..100))
  for at, byte in source.bytes {
    if byte != '_' { continue }  // Every index's name ends with this, and nothing else has it.
    expect check("{source[..at]}z{source[at + 1..]}") fails Problem { .. }
  }
}

test "a valid model is rejected if any one size of an output is changed" {
  source = random_models.source(each(0..300))
  for line in source.lines().filter(line => line.starts_with("output") and line.has('[')) {
    for at in (line.find('[') else panic("it has one")) + 1..line.size by 2 {
      changed = source.replace(line, "{line[..at]}4{line[at + 1..]}")
      _ = check(changed) catch problem {
        expect problem.message.starts_with("dimensions differ")
        continue
      }

      panic("a wrong size was accepted")
    }
  }
}
