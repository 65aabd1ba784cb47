// Checks what the proofs take for granted about the loops: that each array is filled by one step
// before it's read, and that each index is in scope and in range. It doesn't run them, so its time
// doesn't depend on how long they take.
import ./loops { Array, Program, Statement, Value }
import ./model { Index, sizes_of }

type Audit { arrays: [Array], is_filled: [Bool], target: Int }

fn Audit.is_in_range(self, array: Int, indices: [Index], scope: [Index]) -> Bool {
  sizes_of(indices) == @arrays[array].layout.sizes and indices.all(index => scope.has(index))
}

fn Audit.may_read(self, values: [Value], scope: [Index]) -> Bool {
  values.all(value => {
    :stored(:entry(array, indices)) = value else return true
    @is_filled[array] and @is_in_range(array, indices, scope)
  })
}

fn Audit.may_write(self, array: Int, indices: [Index], scope: [Index]) -> Bool {
  array == @target and @is_in_range(array, indices, scope)
}

fn Audit.passes_loop(self, indices: [Index], body: [Statement], scope: [Index]) -> Bool {
  inner = scope + indices
  Set.of(inner.map(index => index.name)).size == inner.size and @passes(body, inner)
}

fn is_entry(row: [Int], indices: [Index]) -> Bool {
  row.size == indices.size and every at, index in indices { 0 <= row[at] < index.size }
}

fn Audit.passes(self, body: [Statement], scope: [Index]) -> Bool {
  body.all(statement => match statement {
    :count(index, inner) => @passes_loop([index], inner, scope)
    :list(indices, rows, inner) =>
      rows.all(row => is_entry(row, indices)) and @passes_loop(indices, inner, scope)
    :if_equal(first, second, inner) =>
      scope.has(first) and scope.has(second) and @passes(inner, scope)
    :assign(:register(_), _, factors) => @may_read(factors, scope)
    :assign(:entry(array, indices), operator, factors) =>
      operator == :set and @may_write(array, indices, scope) and @may_read(factors, scope)
    :constant(array, _) => @may_write(array, [], scope)
    :call(array, _, arguments) => @may_write(array, [], scope) and @may_read(arguments, scope)
    :divide(array, division) => @may_write(array, [], scope)
      and division.operands().all(operand => @may_read([operand], scope))
  })
}

pub fn passes(program: Program) -> Bool {
  var is_filled = program.arrays.map(array => array.role == :input)
  for step in program.steps {
    if is_filled[step.target] { return false }
    audit = Audit { arrays: program.arrays, is_filled, target: step.target }
    if not audit.passes(step.body, []) { return false }
    is_filled[step.target] = true
  }

  program.parameters.all(parameter => is_filled[parameter.array])
}
