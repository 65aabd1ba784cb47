// The proofs say that what's accepted obeys the rules. This also tests the converse, by judging
// every small formula in a way of its own.
import ./check
import ./helpers { bracketed }

// `sizes` is empty for a delta.
type Piece =
  | tensor(name: Text, letters: Text, sizes: List<Int>)
  | times(Piece, Piece)
  | plus(Piece, Piece)

const tensors: List<Piece> = [
  :tensor("a", "", []),
  :tensor("u", "i", [3]),
  :tensor("w", "i", [2]),
  :tensor("w", "j", [2]),
  :tensor("R", "ij", [3, 2]),
  :tensor("R", "ji", [3, 2]),
  :tensor("A", "jj", [3, 3]),
  :tensor("delta", "ij", []),
]

// Each character is an index or a size.
fn with_brackets(name: Str, characters: Str) -> Text {
  name + bracketed(characters.char_list().map(character => "{character}"))
}

fn Piece.spelled(self) -> Text {
  match self {
    :tensor(name, letters, _) => with_brackets(name, letters)
    :times(left, right) => "{left.spelled()} * {right.spelled()}"
    :plus(left, right) => "({left.spelled()} + {right.spelled()})"
  }
}

// The letters in each term, once the parentheses are multiplied out.
fn Piece.terms(self) -> List<Text> {
  match self {
    :tensor(_, letters, _) => [letters]
    :times(left, right) =>
      left.terms().flat_map(first => right.terms().map(second => first + second))
    :plus(left, right) => left.terms() + right.terms()
  }
}

// In how many ways the summed indices can each be given size 2 or 3, if the free ones have these.
fn Piece.sizings(self, i: Int, j: Int) -> Int {
  (left, right) = match self {
    :tensor("delta", _, _) => return Int(i == j)
    :tensor("A", _, _) => return 1
    :tensor(_, letters, sizes) =>
      return Int(letters.bytes.map(letter => if letter == 'i' { i } else { j }) == sizes)
    :plus(first, second) => return first.sizings(i, j) * second.sizings(i, j)
    :times(first, second) => (first, second)
  }

  var count = 0
  for own_i in choices("i", i, left, right) {
    for own_j in choices("j", j, left, right) {
      count += left.sizings(own_i, own_j) * right.sizings(own_i, own_j)
    }
  }

  count
}

fn choices(letter: Str, outside: Int, left: Piece, right: Piece) -> List<Int> {
  is_summed = left.terms()[0].count(letter) == 1 and right.terms()[0].count(letter) == 1
  if is_summed { [2, 3] } else { [outside] }
}

// A formula is valid if its terms have the left side's indices, and its sizes can be chosen in just
// one way. `sizes` has the digits of a declared output's.
fn is_valid(left: Str, sizes: Str, right: Piece) -> Bool {
  for term in right.terms() {
    for letter in ["i", "j"] {
      if term.count(letter) > 2 or term.count(letter) % 2 != left.count(letter) { return false }
    }
  }

  var count = 0
  for i in 2..=if left.has('i') { 3 } else { 2 } {
    for j in 2..=if left.has('j') { 3 } else { 2 } {
      if sizes.is_empty() or sizes == left.replace("i", "{i}").replace("j", "{j}") {
        count += right.sizings(i, j)
      }
    }
  }

  count == 1
}

test "a small formula is accepted exactly when it's valid" {
  (left, sizes) =
    each(("", ""), ("i", ""), ("ji", ""), ("ii", ""), ("i", "2"), ("ji", "23"), ("ij", "33"))
  output = if sizes.is_empty() { "" } else { ", {with_brackets("x", sizes)}" }
  heading =
    "input a, u[3], w[2], R[3,2], A[3,3]\noutput y{output}\ny = a\n{with_brackets("x", left)}"
  (f, g) = (each(tensors), each(tensors))
  for h in tensors {
    var formulas: List<Piece> = [
      :times(:times(f, g), h),
      :plus(:plus(f, g), h),
      :plus(f, :times(g, h)),
    ]
    for k in tensors { formulas.push(:times(:plus(f, :times(g, h)), k)) }
    for right in formulas {
      source = "{heading} = {right.spelled()}"
      if is_valid(left, sizes, right) {
        expect check.check(source) succeeds
      } else {
        expect check.check(source) fails _
      }
    }
  }
}
