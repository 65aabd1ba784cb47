// Turns a model's formulas into steps that each multiply at most two operands at a time.
//
// Each part of this module has one job, and they're listed from the whole formula down. They write
// their steps to a Draft, and look in a Memory for what's already been worked out.
part plan/results, plan/engineering, plan/terms, plan/scalars, plan/sums, plan/products
part proofs/plan

import ./algebra {
  Expression, Operand, Product, Source, TooLarge, added, multiplied, pair_up, product_of,
}
import ./audit
import ./brackets
import ./division { Division, Divisor }
import ./draft { Draft, comes_to }
import ./exactness {
  Run, factor_meaning, factors_meaning, reciprocal_meaning, term_meaning, terms_meaning,
}
import ./execution { fit_slots }
import ./folding { Summation }
import ./fraction { Fraction }
import ./functions { Function }
import ./group { Group }
import ./history { History }
import ./layout { Layout }
import ./loops { Parameter, Program, Step }
import ./meaning { Point, Quantity, Values, agree, are_equal, holds, value }
import ./memory { Memory }
import ./model { Factor, Formula, Index, Model, Role, Tensor, Term, sizes_of }
import ./order { Tree }
import ./permutation { Entry }
import ./problem { Problem }
import ./readings { Reading, TermOrder }
import ./scalars { Scalar }
import ./shape
import ./shears { are_scaled }
import ./signature { are_as_declared }
import ./steps { Part }
import ./symmetry

type Planner {
  tensors: [Tensor],
  // The reading that the outputs are worked out in.
  loops_reading: Reading,
  draft: Draft,
  memory: Memory = Memory(),
  // The results so far, for finding a symmetry that they hide.
  history: History,
  // The array that each input and each result so far is read from, by the tensor's id.
  homes: Map<Int, Int> = Map(),
}
  // All that the planner believes about its arrays is true.
  claim every values: Values {
    if @draft.allows(values) { @memory.is_true_of(values) and @history.is_true_of(values) }
  }
  claim every method { @draft.extends(old @draft) }
  claim every method except [define] { identical(@homes, old @homes) }

fn Planner.recall(self, wanted: Expression, reading: Reading) -> Operand? {
  claim if result is some(operand) { @draft.equates(operand.meaning(), wanted.meaning()) }

  @memory.recall(wanted, reading, @draft.symmetries)
}

// Leaves out the steps that no output depends on.
fn needed_steps(whole: Program) -> List<Step> {
  claim every step in result { whole.steps.has(step) }

  var is_needed = whole.arrays.map(array => array.role == :output)
  for step in reverse whole.steps {
    if is_needed[step.target] {
      for id in step.reads { is_needed[id] = true }
    }
  }

  whole.steps.filter(step => is_needed[step.target])
}

fn too_large(what: TooLarge, formula: Formula) -> Problem {
  message = match what {
    :coefficient => "a coefficient in this formula doesn't fit in 64 bits"
    :intermediate => "this formula needs an intermediate with more entries than a C int can count"
  }

  Problem { at: formula.at, message }
}

fn plan_every_formula(source: Model, loops_reading: Reading) -> Program fails Problem {
  claim if succeeds {
    are_as_declared(result.parameters, source.tensors, result.arrays)
  }

  // The loops give the formulas' integers, for all inputs that have their declared symmetries.
  claim if succeeds { exactness.is_exact(result, source) }

  var draft = Draft(source.tensors)
  parameters = signature.add_parameters(edit draft, source.tensors)
  var planner = Planner {
    tensors: source.tensors,
    loops_reading,
    draft,
    history: History(source.formulas),
  }

  var array_of = Map<Int, Int>()
  var homes = Map<Int, Int>()
  for at, parameter in parameters {
    invariant every done in parameters[..at] { array_of.get(done.tensor) == done.array }

    // So far just the inputs have homes, and each home has its input's entries.
    invariant every id, _ in homes { source.tensors.get(id)?.role == Role.input }
    invariant every run: Run {
      if planner.draft.allows(run.arrays) and run.has_same_inputs(parameters, source) {
        are_at_home(run, homes)
      }
    }

    array_of[parameter.tensor] = parameter.array
    if source.tensors[parameter.tensor].role == :input {
      homes[parameter.tensor] = planner.read_input(parameter)
    }
  }

  planner.homes = homes
  for formula in source.formulas {
    invariant every run: Run {
      if planner.draft.allows(run.arrays)
          and exactness.obey(run.tensors, source.formulas)
          and run.has_same_inputs(parameters, source) {
        are_at_home(run, planner.homes) and every each in parameters {
          not planner.homes.has(each.tensor) or run.passes(each, source.tensors)
        }
      }
    }

    planner.define(formula, array_of.get(formula.target)) catch TooLarge(what) {
      fail too_large(what, formula)
    }
  }

  if not parameters.all(parameter => planner.homes.has(parameter.tensor)) {
    panic("each output has a formula")
  }

  Program { arrays: planner.draft.arrays, parameters, steps: planner.draft.steps }
}

pub fn plan(source: Model, loops_reading: Reading) -> Program fails Problem {
  claim if succeeds {
    are_as_declared(result.parameters, source.tensors, result.arrays)
  }

  claim never uses steps.build except [Draft.add_sum]
  claim never uses scalars.build except [Planner.work_out]
  claim never uses shears.build except [Draft.scale_shears]

  // This is an exact program, less some steps whose results the others never read.
  claim if succeeds {
    any plan_every_formula returned whole {
      exactness.is_exact(whole, source)
        and audit.passes(whole)
        and audit.passes(result)
        and result.arrays == whole.arrays
        and result.parameters == whole.parameters
        and every step in result.steps { whole.steps.has(step) }
    }
  }

  var program = plan_every_formula(source, loops_reading)
  if not audit.passes(program) { panic("the loops failed their audit") }
  program.steps = needed_steps(program)
  if not audit.passes(program) { panic("a step that's needed was left out") }
  program
}
