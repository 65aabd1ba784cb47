import ./group { Group }
import ./layout { Layout }
import ./loops { Array, Step }
import ./samples { indices }

test "loops read a packed array, and do what they're counted to do" {
  [i, j] = indices("xy") else panic("two letters")
  matrix: Value = :stored(:entry(0, [i, j]))
  scalar: Place = :entry(1, [])

  // Adds up the squares of all entries, and takes off the diagonal and three times one row.
  body: List<Statement> = [
    :assign(scalar, :set, [:number(0)]),
    :count(i, [
      :count(j, [
        :assign(scalar, :add, [matrix, matrix]),
        :if_equal(i, j, [:assign(scalar, :subtract, [matrix])]),
      ]),
    ]),
    :list([i, j], [[1, 0], [1, 1]], [:assign(scalar, :subtract, [:number(3), matrix])]),
  ]

  program = Program {
    arrays: [
      Array { name: "S", role: :input, layout: Layout([2, 2], Group(2, [[1, 0]])) },
      Array { name: "x", role: :output, layout: Layout([], Group(0, [])) },
    ],
    parameters: [],
    steps: [Step { target: 1, reads: [0], formula: "", body }],
  }

  var machine = Machine(program)
  machine.slots[0] = [1, 5, 7].map(n => some(Fraction.from_int(n)))
  machine.run()
  expect machine.slots[1][0] == Fraction.from_int(100 - 8 - 36)
  expect machine.performed == Count { multiplications: 6, additions: 8 }
  expect program.operations() == machine.performed
}
