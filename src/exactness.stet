// What it means for loops to give a model's integers. This is only for claims, and isn't compiled.
import ./division { Division, Divisor }
import ./execution { are_left_by }
import ./loops { Parameter, Program }
import ./meaning { Quantity, Values, entry_of, summed_over }
import ./model { Factor, Formula, Model, Sum, Tensor, Term }
import ./permutation { Entry }
import ./shears { are_scaled }

// The entries of the model's tensors and those of the program's arrays, each by their own ids.
pub spec data Run { tensors: Values, arrays: Values }

// Whenever the formulas and the loops start from the same inputs, they end with the same outputs.
pub spec fn is_exact(program: Program, source: Model) -> Bool {
  every run: Run {
    if obey(run.tensors, source.formulas)
        and are_left_by(run.arrays, program.arrays, program.steps)
        and run.has_same_inputs(program.parameters, source) {
      every parameter in program.parameters { run.passes(parameter, source.tensors) }
    }
  }
}

pub spec fn Run.has_same_inputs(self, parameters: [Parameter], source: Model) -> Bool {
  @tensors.laws == @arrays.laws and every parameter in parameters {
    if source.tensors.get(parameter.tensor) is some(tensor) and tensor.role == :input {
      @passes(parameter, source.tensors)
    }
  }
}

// The array holds the tensor as it's declared. With `voigt(engineering)`, an input's shears are
// half of what's passed in, and twice an output's are passed back.
pub spec fn Run.passes(self, parameter: Parameter, declared: [Tensor]) -> Bool {
  Parameter { tensor, array } = parameter
  match declared.get(tensor) {
    some(Tensor { notation: :engineering, role: :input, .. }) =>
      are_scaled(@tensors, tensor, @arrays, array, @arrays.laws.constant(shears.half))
    some(Tensor { notation: :engineering, .. }) => are_scaled(@arrays, array, @tensors, tensor, 2)
    else => @agrees_on(tensor, array)
  }
}

pub spec fn Run.agrees_on(self, tensor: Int, array: Int) -> Bool {
  opaque
  every entry: Entry {
    @tensors.at(tensor, entry.values) == @arrays.at(array, entry.values)
  }
}

pub spec fn obey(tensors: Values, formulas: [Formula]) -> Bool {
  every formula in formulas { obey_formula(tensors, formula) }
}

pub spec fn obey_formula(tensors: Values, formula: Formula) -> Bool {
  opaque
  right = terms_meaning(formula.value.terms)
  every entry: Entry {
    tensors.at(formula.target, entry.values)
      == entry_of(right, formula.value.free, entry.values, :origin, tensors)
  }
}

pub spec fn terms_meaning(terms: [Term]) -> Quantity {
  last = terms.last() else return :number(0)
  :plus(terms_meaning(terms[..terms.size - 1]), term_meaning(last))
}

pub spec fn term_meaning(term: Term) -> Quantity {
  summed_over(term.summed, factors_meaning(term.factors, term.is_negative))
}

pub spec fn factors_meaning(factors: [Factor], is_negative: Bool) -> Quantity {
  last = factors.last() else return :number(if is_negative { -1 } else { 1 })
  :times(factors_meaning(factors[..factors.size - 1], is_negative), factor_meaning(last))
}

pub spec fn factor_meaning(factor: Factor) -> Quantity {
  match factor {
    :number(number) => :number(number)
    :fraction(number) => :constant(number)
    :tensor(id, indices) => :lookup(:array(id), indices)
    :delta(first, second) => :lookup(:delta(first.size), [first, second])
    :group(sum) => terms_meaning(sum.terms)
    :determinant(id, size) => :determinant(id, size)
    :call(function, arguments) => :call(:function(function), arguments_meaning(arguments))
    :division(Division { dividend: none, divisor }) => reciprocal_meaning(divisor)
    :division(Division { dividend: some(dividend), divisor }) =>
      :times(terms_meaning(dividend.terms), reciprocal_meaning(divisor))
  }
}

pub spec fn reciprocal_meaning(divisor: Divisor<Sum>) -> Quantity {
  match divisor {
    :value(sum) => :call(:reciprocal, [terms_meaning(sum.terms)])
    :number(number) => meaning.reciprocal_of_number(number)
  }
}

pub spec fn arguments_meaning(arguments: [Sum]) -> [Quantity] {
  last = arguments.last() else return []
  arguments_meaning(arguments[..arguments.size - 1]) + [terms_meaning(last.terms)]
}
