// What the planner has worked out so far, so that it's read again and not worked out twice.
import ./algebra { Expression, Operand }
import ./evidence { have_symmetries }
import ./group { Group }
import ./meaning { Values, are_equal, holds }
import ./readings { Reading }
import ./scalars { Scalar }
import ./symmetry

type Known { array: Int, value: Expression }

pub type Memory {
  // Sums and products, by their reading and the arrays that they read.
  sums: Map<(Reading, List<Int>), List<Known>> = Map(),
  // The array that holds each fraction, call, division and determinant.
  scalars: Map<Scalar, Int> = Map(),
}

// Each array holds what it's remembered for.
pub spec fn Memory.is_true_of(self, values: Values) -> Bool {
  (every _, list in @sums {
    every each in list {
      holds(values, each.array, each.value.meaning(), each.value.free)
    }
  }) and every scalar, array in @scalars { values.at(array, []) == scalar.value(values) }
}

pub fn Memory.new() -> Memory {
  claim every values: Values { result.is_true_of(values) }

  Memory {}
}

pub fn Memory.remember(edit self, array: Int, sum: Expression, reading: Reading) {
  claim every values: Values {
    if (old self).is_true_of(values) and holds(values, array, sum.meaning(), sum.free) {
      @is_true_of(values)
    }
  }

  @sums.get_or_insert((reading, sum.arrays_read()), []).push(Known { array, value: sum })
}

// Returns an operand that already holds this value, if one was remembered in this reading.
pub fn Memory.recall(self, wanted: Expression, reading: Reading, arrays: [Group]) -> Operand? {
  claim every values: Values {
    if result is some(operand) and @is_true_of(values) and have_symmetries(values, arrays) {
      are_equal(operand.meaning(), wanted.meaning(), values)
    }
  }

  for known in try @sums.get((reading, wanted.arrays_read())) {
    indices = symmetry.find_renaming(known.value, wanted, reading, arrays) else continue
    prove every values: Values {
      if @is_true_of(values) and have_symmetries(values, arrays) {
        are_equal(:lookup(:array(known.array), indices), wanted.meaning(), values)
      }
    } by {
      meaning.an_array_stands_in(
        known.array,
        known.value.meaning(),
        known.value.free,
        wanted.meaning(),
        indices,
        values,
      )
    }

    return Operand { source: :array(known.array), indices }
  }

  none
}

pub fn Memory.remember_scalar(edit self, array: Int, scalar: Scalar) {
  claim every values: Values {
    if (old self).is_true_of(values) and values.at(array, []) == scalar.value(values) {
      @is_true_of(values)
    }
  }

  @scalars[scalar] = array
}

pub fn Memory.recall_scalar(self, scalar: Scalar) -> Int? {
  claim every values: Values {
    if result is some(array) and @is_true_of(values) {
      values.at(array, []) == scalar.value(values)
    }
  }

  @scalars.get(scalar)
}
