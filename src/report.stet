// Says what the loops cost, how they were compared, and how to lay out their arrays.
import ./arithmetic { Arithmetic }
import ./c_code
import ./effort
import ./loops { Array, Program }
import ./model { Model }
import ./shape

fn operations(source: Model, program: Program) -> Text {
  direct = effort.direct_multiplications(source)
  count = program.operations()
  "Multiplications: {count.multiplications} (direct evaluation takes {direct})\n"
    + "Additions:       {count.additions}\n"
    + if count.divisions + count.calls == 0 {
      ""
    } else {
      "Divisions:       {count.divisions}\nFunction calls:  {count.calls}\n"
    }
}

fn comparison(trials: Int, seed: Int, has_stand_ins: Bool, arithmetic: Arithmetic) -> Text {
  if trials == 0 { return "Comparison:      skipped\n" }
  sets = trials.with_noun("set", "sets")
  var line = "equal to direct evaluation on {sets} of whole-number arrays (seed {seed})"
  if has_stand_ins { line += ", with exact stand-ins for divisions and functions" }
  if arithmetic is :remainders(prime) {
    line += ", in remainders modulo {prime}, since the exact values grow too long"
  }

  "Comparison:      {line}\n"
}

fn joined(numbers: [Int]) -> Text { numbers.map(number => "{number}").join(",") }

fn storage(array: Array) -> Text {
  sizes = array.layout.sizes
  heading = "{array.role.name.pad_end(6)} {array.name}"
  if sizes.is_empty() { return "{heading}\n" }

  values = array.layout.slot_count().with_noun("value", "values")
  packing =
    array.layout.packing else return "{heading}[{joined(sizes)}]: {values}, last index fastest\n"
  entries = packing.slots.map(slot => {
    is_doubled = array.layout.is_doubled(shape.offset_of(slot.first, sizes))
    "{if is_doubled { "2*" } else { "" }}({joined(slot.first)})"
  })

  "{heading}[{joined(sizes)}]: {values}, in this order\n{c_code.wrapped(entries, " ".repeat(9))}"
}

pub fn summary(
  source: Model,
  program: Program,
  trials: Int,
  seed: Int,
  has_stand_ins: Bool,
  arithmetic: Arithmetic,
) -> Text {
  stored = program.steps.map(step => program.arrays[step.target])
  on_stack =
    stored.filter(array => array.role == :intermediate).sum(array => array.layout.slot_count())
  operations(source, program)
    + "Intermediates:   {on_stack.with_noun("value", "values")}\n"
    + comparison(trials, seed, has_stand_ins, arithmetic)
    + "\n"
    + program.parameters.map(parameter => storage(program.arrays[parameter.array])).join("")
}

pub fn step_table(program: Program) -> Text {
  var text = "  stored multiply      add  step\n"
  for step in program.steps {
    count = step.operations()
    numbers = [
      program.arrays[step.target].layout.slot_count(),
      count.multiplications,
      count.additions,
    ]
    text += "{numbers.map(number => "{number}".pad_start(8)).join(" ")}  {step.formula}\n"
  }

  text
}
