import ./samples { arrays, operands }

fn cost(left: Str, right: Str) -> Int {
  summation(operands(left), operands(right), arrays).multiplications()
}

test "terms are folded only if the whole term is symmetric" {
  expect summation(operands("Cijkl"), operands("Skl"), arrays).batches == [
    Batch { weight: 1, rows: [[0, 0], [1, 1], [2, 2]] },
    Batch { weight: 2, rows: [[0, 1], [0, 2], [1, 2]] },
  ]
  expect cost("Cijkl", "Skl") == 7 and cost("Aij", "Aji") == 7 and cost("Cijkl", "Cijkl") == 21 + 3
  expect cost("Cijkl", "Akl") == 9 and cost("Aij", "Aij") == 9 and cost("Cikjl", "Skl") == 9
}

test "a fold that saves nothing isn't made" {
  expect summation(operands("Sxy"), operands("Txy"), arrays).batches is none
}
