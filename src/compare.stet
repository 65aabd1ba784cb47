// Runs the loops and the direct formulas on the same test arrays, and compares every output entry.
import big { Integer }
import random
import ./direct { Dense }
import ./layout { Layout }
import ./loops { Program }
import ./machine { Machine }
import ./model { Model }

// Each of these means that the compiler has a bug.
pub type Disagreement = values(tensor: Text) | operation_count

// Every entry counts, so two that share a slot have to be equal.
fn holds(slots: [Integer?], storage: Layout, entries: [Integer]) -> Bool {
  claim result == every offset in 0..entries.size {
    slots.get(storage.slot_at(offset)) is some(some(value)) and value == entries[offset]
  }

  for offset, value in entries {
    if slots[storage.slot_at(offset)] != value { return false }
  }

  true
}

fn packed(entries: Dense, storage: Layout) -> List<Integer?> {
  var slots = List<Integer?>.filled(storage.slot_count(), none)
  for offset, value in entries { slots[storage.slot_at(offset)] = value }
  slots
}

// `expected` has every tensor's entries, by direct evaluation.
fn compare_with(model: Model, program: Program, expected: [Dense]) {
  var machine = Machine(program)
  for parameter in program.parameters {
    if model.tensors[parameter.tensor].role != :input { continue }
    storage = program.arrays[parameter.array].layout
    machine.slots[parameter.array] = packed(expected[parameter.tensor], storage)
  }

  machine.run()
  for parameter in program.parameters {
    storage = program.arrays[parameter.array].layout
    if not holds(machine.slots[parameter.array], storage, expected[parameter.tensor]) {
      fail Disagreement.values(model.tensors[parameter.tensor].name)
    }
  }

  if machine.performed != program.operations() { fail Disagreement.operation_count }
}

pub fn compare(model: Model, program: Program, trials: Int, seed: Int) {
  claim if succeeds and trials >= 0 { compare_with.calls.size == trials }

  var rng = random.new(seed)
  for _ in 0..trials {
    compare_with(model, program, direct.evaluate(model, direct.test_inputs(model, edit rng)))
  }
}
