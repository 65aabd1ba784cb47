// Runs the loops and the direct formulas on the same test arrays, and compares every output entry.
import random
import ./arithmetic { Arithmetic }
import ./direct { Dense, Evaluation }
import ./fraction { Fraction }
import ./functions { Call }
import ./layout { Layout }
import ./loops { Count, Parameter, Program }
import ./machine { Machine }
import ./model { Model }

// Each of these means that the compiler has a bug.
pub type Disagreement = values(tensor: Text) | operation_count | stray_call

// What the loops left in each array's slots, and the operations and calls that they did.
data Outcome { slots: List<List<Fraction?>>, performed: Count, calls: List<Call> }

// Every entry counts, so two that share a slot have to be equal.
spec fn has_entries(
  slots: [Fraction?],
  storage: Layout,
  entries: [Fraction],
  arithmetic: Arithmetic,
) -> Bool {
  every offset, entry in entries {
    slot = if storage.packing is some(packing) {
      packing.slot_at.get(offset) else -1
    } else {
      offset
    }

    is_doubled = storage.doubles_shears and offset is not 0 | 4 | 8
    slots.get(slot) is some(some(value))
      and arithmetic.equates(value, if is_doubled { entry.add(entry) } else { entry })
  }
}

// Each of the model's inputs and outputs is a parameter, and holds all its expected entries. The
// loops only divide by values, and call functions on values, that the formulas do.
spec fn agrees(model: Model, program: Program, outcome: Outcome, expected: Evaluation) -> Bool {
  (every id, tensor in model.tensors {
    tensor.role == :intermediate or any parameter in program.parameters { parameter.tensor == id }
  })
    and (every call in outcome.calls { expected.calls.has(call) })
    and every parameter in program.parameters {
      model.tensors.get(parameter.tensor) is some(tensor)
        and expected.tensors.get(parameter.tensor) is some(entries)
        and program.arrays.get(parameter.array) is some(array)
        and outcome.slots.get(parameter.array) is some(slots)
        and array.layout.sizes == tensor.sizes
        and has_entries(slots, array.layout, entries, expected.arithmetic)
    }
}

fn as_passed(entry: Fraction, offset: Int, storage: Layout) -> Fraction {
  if storage.is_doubled(offset) { entry.add(entry) } else { entry }
}

fn holds(slots: [Fraction?], storage: Layout, entries: [Fraction], arithmetic: Arithmetic) -> Bool {
  claim result == has_entries(slots, storage, entries, arithmetic)

  for offset, value in entries {
    stored = slots[storage.slot_at(offset)] else return false
    if not arithmetic.equates(stored, as_passed(value, offset, storage)) { return false }
  }

  true
}

fn packed(entries: Dense, storage: Layout) -> List<Fraction?> {
  var slots = List<Fraction?>.filled(storage.slot_count(), none)
  for offset, value in entries {
    slots[storage.slot_at(offset)] = as_passed(value, offset, storage)
  }

  slots
}

// This isn't given the expected results, so an output can only get its values from the loops.
fn run_loops(program: Program, inputs: [Dense], arithmetic: Arithmetic) -> Outcome {
  var machine = Machine(program, arithmetic)
  for parameter in program.parameters {
    storage = program.arrays[parameter.array].layout
    machine.slots[parameter.array] = packed(inputs[parameter.tensor], storage)
  }

  machine.run()
  Outcome { slots: machine.slots, performed: machine.performed, calls: machine.calls }
}

fn judge(model: Model, program: Program, outcome: Outcome, expected: Evaluation, counted: Count) {
  claim succeeds == (agrees(model, program, outcome, expected) and outcome.performed == counted)

  for id, tensor in model.tensors {
    if tensor.role != :intermediate and not program.parameters.any(each => each.tensor == id) {
      fail Disagreement.values(tensor.name)
    }
  }

  for parameter in program.parameters {
    tensor = model.tensors[parameter.tensor]
    storage = program.arrays[parameter.array].layout
    entries = expected.tensors[parameter.tensor]
    if storage.sizes != tensor.sizes
        or not holds(outcome.slots[parameter.array], storage, entries, expected.arithmetic) {
      fail Disagreement.values(tensor.name)
    }
  }

  if not outcome.calls.all(call => expected.calls.has(call)) { fail Disagreement.stray_call }
  if outcome.performed != counted { fail Disagreement.operation_count }
}

// `inputs` has an array for each tensor, and only the inputs' have entries. Returns the arithmetic
// that was used, which is `first` if that will do.
fn compare_with(model: Model, program: Program, inputs: [Dense], first: Arithmetic) -> Arithmetic {
  // A trial passes exactly when the loops give every entry that direct evaluation does, from the
  // same inputs, make no call that it doesn't, and do the operations that were counted.
  claim any direct.evaluate(formulas, given, _) returned expected {
    any run_loops(loops, loaded, _) returned outcome {
      any Program.operations(whole) returned counted {
        formulas == model
          and loops == program
          and whole == program
          and given == inputs
          and loaded == inputs
          and (fails or result == expected.arithmetic)
          and succeeds
            == (agrees(model, program, outcome, expected) and outcome.performed == counted)
      }
    }
  }

  claim if succeeds and result == :exact { first == :exact }

  expected = direct.evaluate(model, inputs, first)
  outcome = run_loops(program, inputs, expected.arithmetic)
  judge(model, program, outcome, expected, program.operations())
  expected.arithmetic
}

// Returns the arithmetic of the last trial. Once one has needed remainders, the rest use them too.
pub fn compare(model: Model, program: Program, trials: Int, seed: Int) -> Arithmetic {
  claim if succeeds and trials >= 0 { compare_with.calls.size == trials }
  claim if succeeds { compare_with never failed }
  claim if succeeds and result == :exact { compare_with never returned :remainders(_) }

  // Each trial is of this model and these loops, on arrays that were drawn for it.
  claim before compare_with(formulas, loops, inputs, _) {
    identical(formulas, model)
      and identical(loops, program)
      and direct.test_inputs.calls.size == compare_with.calls.size + 1
      and last direct.test_inputs returned drawn
      and drawn == inputs
  }

  var rng = random.new(seed), arithmetic = Arithmetic.exact
  for _ in 0..trials {
    arithmetic = compare_with(model, program, direct.test_inputs(model, edit rng), arithmetic)
  }

  arithmetic
}
