// A `voigt(engineering)` tensor is passed with its shears doubled, so formulas work on a copy.
part of plan

// Returns the array that formulas should read an input from, with its shears halved if they're
// passed doubled.
fn Planner.read_input(edit self, input: Parameter) -> Int {
  proved require @tensors.get(input.tensor)?.role == Role.input
  claim every run: Run {
    if @draft.allows(run.arrays) and run.passes(input, @tensors) {
      run.agrees_on(input.tensor, result)
    }
  }

  if @tensors[input.tensor].notation != :engineering { return input.array }
  half = @work_out(:constant(shears.half), proof_only(:fraction(shears.half)))
  plain =
    @draft.add_array(@draft.temporary_name(), :intermediate, [3, 3], @draft.symmetries[input.array])
  @draft.scale_shears(plain, input.array, half.source)
  plain
}

// Like `fill_output`, for a `voigt(engineering)` one.
fn Planner.fill_doubled_output(edit self, output: Int, sum: Expression, found: Group) -> Int {
  proved require @bears_out(sum, found)
  claim if succeeds { @draft.has_stored(result, sum) }
  claim every values: Values {
    if succeeds and @draft.allows(values) { are_scaled(values, output, values, result, 2) }
  }

  name = @draft.temporary_name()
  plain = @store(name, sum, found)
  @draft.scale_shears(output, plain, :number(2))
  plain
}
