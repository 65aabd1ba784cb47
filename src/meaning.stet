// What index notation means, in integers of any size. Claims about values are written in these
// terms. None of this is compiled.
part proofs/meaning

import ./algebra { Source }
import ./fraction { Fraction }
import ./functions { Callee }
import ./model { Index, Permutation }
import ./orbits
import ./permutation { Entry, moved }
import ./shape { is_entry }

// The contents of any number of arrays. An entry that isn't listed is 0.
pub spec data Values { cells: List<Cell>, laws: Laws }
pub spec data Cell { array: Int, entry: List<Int>, value: Int }

pub spec fn Values.at(self, array: Int, entry: [Int]) -> Int {
  opaque
  @cells.sum(cell => if cell.array == array and cell.entry == entry { cell.value } else { 0 })
}

// The determinant of a 2 by 2 array, or else of a 3 by 3 one.
pub spec fn Values.determinant(self, array: Int, size: Int) -> Int {
  (a, b, c) = (@at(array, [0, 0]), @at(array, [0, 1]), @at(array, [0, 2]))
  (d, e, f) = (@at(array, [1, 0]), @at(array, [1, 1]), @at(array, [1, 2]))
  (g, h, i) = (@at(array, [2, 0]), @at(array, [2, 1]), @at(array, [2, 2]))
  if size == 2 {
    a * e - b * d
  } else {
    a * e * i + b * f * g + c * d * h - c * e * g - b * d * i - a * f * h
  }
}

// An integer to stand for each fraction, and for each function or reciprocal on each list of
// arguments. A claim about all values covers every choice of these, so nothing that's proved rests
// on a fraction's value or a function's laws.
pub spec data Laws { constants: List<Constant>, results: List<Result> }
pub spec data Constant { number: Fraction, value: Int }
pub spec data Result { callee: Callee, arguments: List<Int>, value: Int }

pub spec fn Laws.constant(self, number: Fraction) -> Int {
  opaque
  @constants.sum(each => if each.number == number { each.value } else { 0 })
}

pub spec fn Laws.result(self, callee: Callee, arguments: [Int]) -> Int {
  opaque
  @results.sum(each => if each.callee == callee and each.arguments == arguments {
    each.value
  } else {
    0
  })
}

// A value for every index, which is always within the index's size.
pub spec type Point = origin | setting(Index, Int, Point)

pub spec fn Point.at(self, index: Index) -> Int {
  claim result == 0 or 0 <= result < index.size

  match self {
    :origin => 0
    :setting(which, number, rest) => if which == index and 0 <= number < index.size {
      number
    } else {
      rest.at(index)
    }
  }
}

pub spec fn Point.entry(self, indices: [Index]) -> [Int] { indices.map(index => @at(index)) }

pub spec fn Point.set(self, index: Index, number: Int) -> Point { :setting(index, number, self) }

pub spec fn Point.set_all(self, indices: [Index], entry: [Int]) -> Point {
  if indices.is_empty() or entry.is_empty() { return self }
  @set(indices[0], entry[0]).set_all(indices[1..], entry[1..])
}

pub spec type Quantity =
  | number(Int)
  | constant(Fraction)
  | call(Callee, List<Quantity>)
  | determinant(array: Int, size: Int)
  | lookup(Source, List<Index>)
  | plus(Quantity, Quantity)
  | times(Quantity, Quantity)
  | sum(Index, Quantity)

pub spec fn value(quantity: Quantity, point: Point, values: Values) -> Int {
  match quantity {
    :number(number) => number
    :constant(number) => values.laws.constant(number)
    :call(callee, arguments) => values.laws.result(callee, argument_values(arguments, values))
    :determinant(array, size) => values.determinant(array, size)
    :lookup(source, indices) => looked_up(source, point.entry(indices), values)
    :plus(left, right) => value(left, point, values) + value(right, point, values)
    :times(left, right) => value(left, point, values) * value(right, point, values)
    :sum(index, body) =>
      range_list(0, index.size).sum(number => value(body, point.set(index, number), values))
  }
}

// What dividing by a number multiplies by. Like any other number, that's whole or else a fraction.
pub spec fn reciprocal_of_number(divisor: Fraction) -> Quantity {
  reciprocal = divisor.reciprocal() else return :number(0)
  if reciprocal.to_whole() is some(whole) { :number(whole) } else { :constant(reciprocal) }
}

// An argument has no free index, so any point will do.
pub spec fn argument_values(arguments: [Quantity], values: Values) -> [Int] {
  last = arguments.last() else return []
  argument_values(arguments[..arguments.size - 1], values) + [value(last, :origin, values)]
}

pub spec fn looked_up(source: Source, entry: [Int], values: Values) -> Int {
  match source {
    :array(id) => values.at(id, entry)
    :delta(_) => Int(entry.size == 2 and entry[0] == entry[1])
    :number(number) => number
  }
}

pub spec fn summed_over(indices: [Index], body: Quantity) -> Quantity {
  if indices.is_empty() { body } else { :sum(indices[0], summed_over(indices[1..], body)) }
}

// The first quantity, on `mine`, always has the value that the second has on `theirs`.
pub spec fn agree(first: Quantity, mine: Values, second: Quantity, theirs: Values) -> Bool {
  every point: Point { value(first, point, mine) == value(second, point, theirs) }
}

pub spec fn are_equal(first: Quantity, second: Quantity, values: Values) -> Bool {
  agree(first, values, second, values)
}

// The two are equal whenever each index in `free` has the value of its partner in `aligned`.
pub spec fn are_alike(
  left: Quantity,
  free: [Index],
  right: Quantity,
  aligned: [Index],
  values: Values,
) -> Bool {
  every a: Point {
    every b: Point {
      if a.entry(free) == b.entry(aligned) { value(left, a, values) == value(right, b, values) }
    }
  }
}

pub spec fn depends_on(quantity: Quantity, index: Index) -> Bool {
  match quantity {
    :number(_) | :constant(_) | :call(_, _) | :determinant(_, _) => false
    :lookup(_, indices) => indices.has(index)
    :plus(left, right) | :times(left, right) => depends_on(left, index) or depends_on(right, index)
    :sum(own, body) => own != index and depends_on(body, index)
  }
}

pub spec fn are_distinct(indices: [Index]) -> Bool { indices.all_distinct(index => index) }

pub spec fn sizes_in(indices: [Index]) -> [Int] { indices.map(index => index.size) }

// A quantity, seen as a tensor in these indices, and 0 outside their sizes. `base` sets any others.
pub spec fn entry_of(
  quantity: Quantity,
  indices: [Index],
  entry: [Int],
  base: Point,
  values: Values,
) -> Int {
  if is_entry(entry, sizes_in(indices)) {
    value(quantity, base.set_all(indices, entry), values)
  } else {
    0
  }
}

pub spec fn is_unchanged(
  quantity: Quantity,
  indices: [Index],
  order: [Int],
  values: Values,
) -> Bool {
  opaque
  every base: Point {
    every entry: Entry {
      entry.values.size != indices.size
        or entry_of(quantity, indices, moved(entry.values, order), base, values)
          == entry_of(quantity, indices, entry.values, base, values)
    }
  }
}

pub spec fn is_symmetric(
  quantity: Quantity,
  indices: [Index],
  orders: [Permutation],
  values: Values,
) -> Bool {
  every order in orders { is_unchanged(quantity, indices, order, values) }
}

// The array has the quantity's value at each entry of these indices.
pub spec fn holds(values: Values, array: Int, quantity: Quantity, free: [Index]) -> Bool {
  opaque
  are_distinct(free) and shape.are_sizes(sizes_in(free)) and every entry: Entry {
    values.at(array, entry.values) == entry_of(quantity, free, entry.values, :origin, values)
  }
}
