// Works out each formula's result, and stores it as it's declared.
part of plan

fn unshown_symmetry(name: Str, formula: Formula, order: [Int]) -> Problem {
  names = formula.value.free.map(index => index.name)
  equation = "{name}[{names.join(",")}] = {name}[{group.rearranged(names, order).join(",")}]"
  message = "{name} is declared symmetric, but {equation} can't be shown from the declarations"
  Problem { at: formula.at, message }
}

// Works a sum out into an output, and returns the array that later formulas should read it from.
fn Planner.fill_output(edit self, output: Int, sum: Expression, found: Group) -> Int {
  proved require @bears_out(sum, found) and @draft.may_store(output, sum)
  claim if succeeds {
    @draft.has_stored(output, sum) and @draft.has_stored(result, sum)
  }

  if found.generators.all(generator => @draft.symmetries[output].has(generator)) {
    @fill(output, sum)
    return output
  }

  // The caller expects the declared layout, so an output with more symmetry is copied into that.
  name = @draft.temporary_name()
  packed = @store(name, sum, found)
  operand = @draft.read_back(packed, sum)
  @draft.add_sum(output, sum, [part_of(operand)], :any_order)
  packed
}

// Refuses an output whose declared symmetry isn't among those that its formula was found to have.
fn Planner.demand_symmetry(self, formula: Formula, output: Int, sum: Expression, found: Group) {
  proved require @bears_out(sum, found)
  claim if succeeds { @draft.may_store(output, sum) }

  declared = @draft.symmetries[output].generators
  if declared.first_where(order => not found.has(order)) is some(unshown) {
    fail unshown_symmetry(@draft.arrays[output].name, formula, unshown)
  }

  proof meaning.what_follows_changes_nothing(sum.meaning(), sum.free, found.generators, declared)
}

// `output` is the array that the caller passes for the result, unless that's an intermediate.
fn Planner.define(edit self, formula: Formula, output: Int?) {
  require @tensors[formula.target].role != :input
  claim if succeeds {
    every id: Int {
      @homes.has(id) == (id == formula.target or (old @homes).has(id))
    }
  }

  claim every run: Run {
    if succeeds
        and @draft.allows(run.arrays)
        and are_at_home(run, old @homes)
        and exactness.obey_formula(run.tensors, formula) {
      are_at_home(run, @homes)
        and if output is some(array) {
          run.passes(Parameter { tensor: formula.target, array }, @tensors)
        } else {
          true
        }
    }
  }

  // Its symmetry is sought by value, whichever reading the loops follow.
  by_value = @expression_for(formula.value, :by_value)
  sum = match @loops_reading {
    :by_value => copy by_value
    :as_written => @expression_for(formula.value, :as_written)
  }

  found = @history.symmetry_of(by_value, @draft.symmetries)
  proof readings_share_symmetry(self, formula.value, by_value, sum, found)
  home = if output is some(array) {
    @demand_symmetry(formula, array, sum, found)
    is_doubled = @tensors[formula.target].notation == :engineering
    if is_doubled {
      @fill_doubled_output(array, sum, found)
    } else {
      @fill_output(array, sum, found)
    }
  } else {
    @store(@tensors[formula.target].name, sum, found)
  }

  @list_by_value(home, by_value)
  proof a_result_agrees(formula, sum.meaning(), home)
  proof a_result_agrees(formula, sum.meaning(), output else home)
  @homes[formula.target] = home
}
