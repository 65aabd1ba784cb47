// Runs the loops in exact fractions or their remainders, and counts what they do. A call, or a
// division that's left to run time, gets its stand-in.
import ./arithmetic { Arithmetic }
import ./division { Division }
import ./fraction { Fraction }
import ./functions { Call, Callee }
import ./loops { Count, Counters, Place, Program, Statement, Value, value_of }
import ./model { Index, sizes_of }
import ./shape

// `slots` has the stored values of each array. A slot is none until it's written.
pub type Machine {
  program: read Program,
  arithmetic: Arithmetic,
  pub slots: List<List<Fraction?>>,
  pub readonly performed: Count = Count {},
  pub readonly calls: List<Call> = [],
  registers: List<Fraction?>,
  counters: Counters = Map(),
}

pub fn Machine.new(program: Program, arithmetic: Arithmetic = :exact) -> Machine {
  Machine {
    program,
    arithmetic,
    slots: program.arrays.map(array => List<Fraction?>.filled(array.layout.slot_count(), none)),
    registers: List.filled(loops.Register.all.size, none),
  }
}

fn Machine.slot_of(self, array: Int, indices: [Index]) -> Int {
  entry = indices.map(index => value_of(index, @counters))
  @program.arrays[array].layout.slot_at(shape.offset_of(entry, sizes_of(indices)))
}

fn Machine.load(self, value: Value) -> Fraction {
  found: Fraction? = match value {
    :number(number) => Fraction.from_int(number)
    :stored(:register(register)) => @registers[Int(register)]
    :stored(:entry(array, indices)) => @slots[array][@slot_of(array, indices)]
  }

  found else panic("the loops read a value before they wrote it")
}

fn Machine.assign(edit self, place: Place, operator: loops.Operator, factors: [Value]) {
  var value = @load(factors[0])
  for factor in factors[1..] {
    value = value.mul(@load(factor))
    @performed.multiplications += 1
  }

  if operator != :set {
    before = @load(:stored(place))
    value = if operator == :add { before.add(value) } else { before.add(value.neg()) }
    @performed.additions += 1
  }

  match place {
    :register(register) => @registers[Int(register)] = value
    :entry(array, indices) => @slots[array][@slot_of(array, indices)] = @arithmetic.reduced(value)
  }
}

fn Machine.stand_in(edit self, callee: Callee, arguments: [Value]) -> Fraction {
  given = arguments.map(argument => @arithmetic.reduced(@load(argument)))
  call = Call { callee, arguments: given }
  @calls.push(call)
  call.stand_in()
}

fn Machine.quotient(edit self, parts: Division<Value>) -> Fraction {
  reciprocal = match parts.divisor {
    :value(value) => @stand_in(:reciprocal, [value])
    :number(number) => division.reciprocal_of(number)
  }

  @arithmetic.reduced(@load(parts.dividend else :number(1)).mul(reciprocal))
}

fn Machine.execute(edit self, body: [Statement]) {
  for statement in body {
    match statement {
      :count(index, inner) => for value in 0..index.size {
        @counters[index.name] = value
        @execute(inner)
      }
      :list(indices, rows, inner) => for row in rows {
        for at, index in indices { @counters[index.name] = row[at] }
        @execute(inner)
      }
      :if_equal(first, second, inner) => {
        if value_of(first, @counters) == value_of(second, @counters) { @execute(inner) }
      }
      :assign(place, operator, factors) => @assign(place, operator, factors)
      :constant(array, number) => @slots[array][0] = number
      :call(array, function, arguments) => {
        @slots[array][0] = @stand_in(:function(function), arguments)
        @performed.calls += 1
      }
      :divide(array, parts) => {
        @slots[array][0] = @quotient(parts)
        @performed.divisions += 1
      }
    }
  }
}

pub fn Machine.run(edit self) {
  program = @program
  for step in program.steps { @execute(step.body) }
}
