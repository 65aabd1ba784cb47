// What the loops' statements do. This is only for claims, and isn't compiled.
//
// Each slot is written once, before it's read, so a run can be described by what the arrays hold at
// its end: every read sees those values, and every store writes them.
import ./division { Division }
import ./layout { Layout, slot_number }
import ./loops { Array, Operator, Place, Statement, Step, Value }
import ./meaning { Point, Values }
import ./model { volume }
import ./permutation { Entry }
import ./shape { is_entry, nth_entry }

// `stores_match` says that each value stored so far is the one that its array is said to hold.
pub spec data State { total: Int, subtotal: Int, stores_match: Bool }

// The arrays' slots can hold these values, and the steps store them.
pub spec fn are_left_by(values: Values, arrays: [Array], steps: [Step]) -> Bool {
  (every id, array in arrays { fit_slots(values, id, array.layout) })
    and every step in steps { is_result_of(values, step) }
}

// The array has no entries outside its sizes, and those that share a slot are equal.
pub spec fn fit_slots(values: Values, array: Int, storage: Layout) -> Bool {
  opaque
  sizes = storage.sizes
  (every entry: Entry {
    is_entry(entry.values, sizes) or values.at(array, entry.values) == 0
  })
    and every a in 0..volume(sizes) {
      every b in 0..volume(sizes) {
        slot_number(storage, a) != slot_number(storage, b)
          or values.at(array, nth_entry(a, sizes)) == values.at(array, nth_entry(b, sizes))
      }
    }
}

// The step stores just what `values` has, for some first contents of the registers.
pub spec fn is_result_of(values: Values, step: Step) -> Bool {
  opaque
  any start: State { after_all(step.body, :origin, values, start).stores_match }
}

pub spec fn after_all(body: [Statement], point: Point, values: Values, state: State) -> State {
  last = body.last() else return state
  after_one(last, point, values, after_all(body[..body.size - 1], point, values, state))
}

pub spec fn after_one(statement: Statement, point: Point, values: Values, state: State) -> State {
  match statement {
    :count(index, body) =>
      after_turns(body, range_list(0, index.size).map(n => point.set(index, n)), values, state)
    :list(indices, rows, body) =>
      after_turns(body, rows.map(row => point.set_all(indices, row)), values, state)
    :if_equal(first, second, body) => if point.at(first) == point.at(second) {
      after_all(body, point, values, state)
    } else {
      state
    }
    :assign(place, operator, factors) =>
      after_assignment(place, operator, factors, point, values, state)
    :constant(array, number) => after_store(array, values.laws.constant(number), values, state)
    :call(array, function, arguments) => {
      given = arguments.map(argument => product([argument], point, values, state))
      after_store(array, values.laws.result(:function(function), given), values, state)
    }
    :divide(array, Division { dividend, divisor }) => {
      reciprocal = match divisor {
        :value(own) => values.laws.result(:reciprocal, [product([own], point, values, state)])
        :number(number) => meaning.value(meaning.reciprocal_of_number(number), :origin, values)
      }

      above = if dividend is some(own) { product([own], point, values, state) } else { 1 }
      after_store(array, above * reciprocal, values, state)
    }
  }
}

pub spec fn after_store(scalar: Int, number: Int, values: Values, state: State) -> State {
  State { ..state, stores_match: state.stores_match and number == values.at(scalar, []) }
}

pub spec fn after_turns(body: [Statement], turns: [Point], values: Values, state: State) -> State {
  last = turns.last() else return state
  after_all(body, last, values, after_turns(body, turns[..turns.size - 1], values, state))
}

pub spec fn after_assignment(
  place: Place,
  operator: Operator,
  factors: [Value],
  point: Point,
  values: Values,
  state: State,
) -> State {
  amount = product(factors, point, values, state)
  number = match operator {
    :set => amount
    :add => held_in(place, point, values, state) + amount
    :subtract => held_in(place, point, values, state) - amount
  }

  match place {
    :register(:total) => State { ..state, total: number }
    :register(:subtotal) => State { ..state, subtotal: number }
    :entry(_, _) => State {
      ..state,
      stores_match: state.stores_match and number == held_in(place, point, values, state),
    }
  }
}

pub spec fn held_in(place: Place, point: Point, values: Values, state: State) -> Int {
  match place {
    :register(:total) => state.total
    :register(:subtotal) => state.subtotal
    :entry(array, indices) => values.at(array, point.entry(indices))
  }
}

pub spec fn product(factors: [Value], point: Point, values: Values, state: State) -> Int {
  last = factors.last() else return 1
  product(factors[..factors.size - 1], point, values, state) * match last {
    :number(number) => number
    :stored(place) => held_in(place, point, values, state)
  }
}
