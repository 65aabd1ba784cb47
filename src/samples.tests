// Operands for tests, written as in "Qia Sab Qjb".
import ./algebra { Operand, Product }
import ./group { Group }
import ./model { Index }

// A and Q are plain matrices, S and T are symmetric ones, and u is a vector. C has a stiffness
// tensor's symmetry, M has just its minor symmetries, and Y has ijk = jki. d is delta.
const names = "AQSTuCMY"

pub const arrays: List<Group> = [
  Group(2, []),
  Group(2, []),
  Group(2, [[1, 0]]),
  Group(2, [[1, 0]]),
  Group(1, []),
  Group(4, [[1, 0, 2, 3], [2, 3, 0, 1]]),
  Group(4, [[1, 0, 2, 3], [0, 1, 3, 2]]),
  Group(3, [[1, 2, 0]]),
]

// Indices have size 3, apart from x, y and z, which have size 2.
pub fn indices(letters: Str) -> List<Index> {
  letters.char_list()
    .map(letter => Index { name: "{letter}", size: if letter >= 'x' { 2 } else { 3 } })
}

pub fn operands(words: Str) -> List<Operand> {
  words.words().map(word => {
    used = indices(word[1..])
    if word[0] == 'd' {
      return Operand { source: :delta(used[0].size), indices: used }
    }

    Operand { source: :array(names.bytes.find(word[0]) else panic("no such array")), indices: used }
  })
}

// Reads a sum such as "Aij + -Aji".
pub fn products(sum: Str) -> List<Product> {
  sum.split('+').map(term => {
    coefficient = if term.contains("-") { -1 } else { 1 }
    Product { coefficient, operands: operands(term.replace("-", "")) }
  })
}
