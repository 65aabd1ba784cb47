// Resolves a file's names, applies the index rules, and builds its Model.
part proofs/check

import ./division { Division }
import ./functions { Function }
import ./indices { Extent, Extents, Link, keeps_sizes, links_agree, once_in, times_used }
import ./model { Factor, Formula, Index, Model, Permutation, Sum, Tensor, Term }
import ./problem { Problem }
import ./syntax { Name }
import ./well_formed { has_declared_sizes, model_obeys_rules, term_obeys_rules }

const delta = "delta"

type Checker {
  model: Model = Model {},
  ids: Map<Text, Int> = Map(),
  // The outputs that are declared and have no formula yet, with where each was declared.
  pending: Map<Text, Size> = Map(),
  // These two are about the formula that's being checked.
  extents: Extents = Map(),
  links: List<Link> = [],
}

// Whether these sizes meet all that the formula has asked of them so far.
spec fn Checker.allows(self, sizes: Extents) -> Bool {
  links_agree(@links, sizes) and keeps_sizes(sizes, @extents)
}

// Nothing has changed, except that more may be asked of the sizes.
spec fn Checker.narrows(self, before: Checker) -> Bool {
  identical(self, Checker { ..before, extents: @extents, links: @links }) and every sizes: Extents {
    if @allows(sizes) { before.allows(sizes) }
  }
}

// The indices of a part of a formula. `summed` has one use of each index that's summed inside it.
data Usage { free: List<Name>, summed: List<Name> = [] }

fn Usage.add_summed(edit self, uses: [Name]) {
  for index in uses {
    if not indices.is_among(index, @summed) { @summed.push(index) }
  }
}

fn refusal(name: Name, message: Str) -> Problem { Problem { at: name.at, message } }

fn permutation_between(first: Name, other: Name, rank: Int) -> Permutation {
  letters = other.text.bytes
  if letters.size != rank or letters.any(letter => letters.count(each => each == letter) > 1) {
    fail refusal(other, "expected {rank.with_noun("letter", "letters")}, all different")
  }

  letters.map(letter => {
    first.text.bytes.find(letter)
      else fail refusal(other, "{other.text} doesn't have the same letters as {first.text}")
  })
}

fn declared_symmetries(declaration: syntax.Declaration) -> List<Permutation> {
  rank = declaration.sizes.size
  name = declaration.name
  symmetries: List<Permutation> = match declaration.symmetry {
    :plain => []
    :spellings(words) => words.map(word => permutation_between(words[0], word, rank))
    :voigt | :engineering => {
      if declaration.sizes is not [3, 3] {
        fail refusal(name, "{name.text} has to be 3 by 3 to be declared voigt")
      }

      [[1, 0]]
    }
    :full => {
      if rank < 2 {
        fail refusal(name, "{name.text} needs two indices to be symmetric")
      }

      // Swaps of neighbors generate every rearrangement.
      List.filled_by(rank - 1, first => {
        List.filled_by(rank, at => if at == first {
          at + 1
        } else if at == first + 1 {
          first
        } else {
          at
        })
      })
    }
  }

  if symmetries.any(order => order.map(from => declaration.sizes[from]) != declaration.sizes) {
    fail refusal(
      name,
      "dimensions differ: {name.text}'s symmetry exchanges indices of different sizes",
    )
  }

  symmetries
}

fn Checker.add_tensor(edit self, name: Name, take tensor: Tensor) -> Int {
  proved require model_obeys_rules(@model)
  claim if succeeds {
    model_obeys_rules(@model) and @model.formulas == old @model.formulas
  }

  claim if succeeds {
    result == old @model.tensors.size and @model.tensors == old @model.tensors + [tensor]
  }

  if name.text == delta { fail refusal(name, "delta is the built-in Kronecker delta") }
  if @ids.has(name.text) { fail refusal(name, "{name.text} is already defined") }
  if tensor.sizes.has(0) { fail refusal(name, "{name.text} has a dimension of size 0") }
  if model.checked_entry_count(tensor.sizes) is none {
    fail refusal(name, "{name.text} has more entries than a C int can count")
  }

  id = @model.tensors.size
  @ids[name.text] = id
  @model.tensors.push(tensor)
  prove every formula in @model.formulas {
    well_formed.formula_obeys_rules(formula, @model.tensors)
  } by {
    well_formed.formula_still_obeys(formula, old @model.tensors, @model.tensors)
  }

  id
}

fn Checker.declare(edit self, declaration: syntax.Declaration) {
  proved require model_obeys_rules(@model)
  claim if succeeds {
    model_obeys_rules(@model) and @model.formulas == old @model.formulas
  }

  name = declaration.name
  _ = @add_tensor(name, Tensor {
    name: name.text,
    role: match declaration.direction {
      :input => :input
      :output => :output
    },
    sizes: declaration.sizes.map(size => Int(size)),
    symmetries: declared_symmetries(declaration),
    notation: match declaration.symmetry {
      :plain | :full | :spellings(_) => :by_rows
      :voigt => :voigt
      :engineering => :engineering
    },
  })

  if declaration.direction == :output { @pending[name.text] = name.at }
}

fn demand_rank(reference: syntax.Reference, rank: Int) {
  if reference.indices.size == rank { return }
  expected = rank.with_noun("index", "indices")
  fail refusal(
    reference.name,
    "{reference.name.text} takes {expected}, not {reference.indices.size}",
  )
}

fn Checker.id_of(self, name: Name) -> Int {
  @ids.get(name.text) else fail refusal(name, "{name.text} isn't declared or defined above")
}

fn Checker.demand_value(self, name: Name) {
  if @pending.has(name.text) {
    fail refusal(name, "{name.text} is used before it has a value")
  }
}

// Records the sizes that a known tensor gives its indices, and returns its id.
fn Checker.size_indices(edit self, reference: syntax.Reference) -> Int {
  claim if succeeds {
    @narrows(old self) and @ids.get(reference.name.text) == result
  }

  claim every sizes: Extents {
    if succeeds and @allows(sizes) {
      has_declared_sizes(all_sized(reference.indices, sizes), result, @model.tensors)
    }
  }

  name = reference.name
  id = @id_of(name)
  declared = @model.tensors[id].sizes
  demand_rank(reference, declared.size)
  for at, index in reference.indices {
    invariant every done in 0..at {
      @extents.get(reference.indices[done].at)?.size == declared[done]
    }

    if @extents.has(index.at) { panic("each use of an index has an offset of its own") }
    @extents[index.at] = Extent { size: declared[at], tensor: name.text }
  }

  id
}

fn Checker.link_namesakes(edit self, firsts: [Name], seconds: [Name]) {
  claim @narrows(old self)
  claim every sizes: Extents {
    if @allows(sizes) { namesakes_agree(firsts, seconds, sizes) }
  }

  for first in firsts { @link_to_namesakes(first, seconds) }
}

fn Checker.link_to_namesakes(edit self, first: Name, others: [Name]) {
  claim @narrows(old self)
  claim every sizes: Extents {
    if @allows(sizes) { namesakes_agree([first], others, sizes) }
  }

  for second in others {
    if first.text == second.text { @links.push(Link { first, second }) }
  }
}

fn Checker.link_repeats(edit self, uses: [Name]) {
  claim @narrows(old self)
  claim every sizes: Extents {
    if @allows(sizes) { namesakes_agree(uses, uses, sizes) }
  }

  for at, use in uses {
    invariant every sizes: Extents {
      if @allows(sizes) { namesakes_agree(uses[..at], uses, sizes) }
    }

    @link_to_namesakes(use, uses[at + 1..])
  }
}

// `owner` says whose free indices `expected` are, and `at` is where the other term starts.
fn Checker.equate(edit self, expected: [Name], found: [Name], owner: Str, at: Size) {
  claim if succeeds { @narrows(old self) }
  claim every sizes: Extents {
    if succeeds and @allows(sizes) { are_the_same(expected, found, sizes) }
  }

  indices.demand_same_free(expected, found, owner, at)
  @link_namesakes(expected, found)
}

fn Checker.check_reference(edit self, reference: syntax.Reference) {
  claim if succeeds { @narrows(old self) }
  claim every sizes: Extents {
    if succeeds and @allows(sizes) { reference_fits(reference, sizes, @ids, @model.tensors) }
  }

  name = reference.name
  if name.text == delta {
    demand_rank(reference, 2)
    @links.push(Link { first: reference.indices[0], second: reference.indices[1] })
  } else {
    @demand_value(name)
    _ = @size_indices(reference)
  }
}

fn Checker.check_factor(edit self, factor: syntax.Factor) -> Usage {
  claim if succeeds { @narrows(old self) and result.free == shown_by(factor) }
  claim every sizes: Extents {
    if succeeds and @allows(sizes) { factor_fits(factor, sizes, @ids, @model.tensors) }
  }

  match factor {
    :number(_) | :fraction(_) | :determinant(_) => Usage { free: [] }
    :group(terms) => @check_sum(terms)
    :call(function, arguments) => @check_arguments(function, arguments)
    :divisor(terms) => @check_scalar(terms, "a divisor")
    :reference(reference) => {
      @check_reference(reference)
      Usage { free: reference.indices }
    }
  }
}

// `role` says what the sum is, for a message.
fn Checker.check_scalar(edit self, terms: [syntax.Term], role: Str) -> Usage {
  claim if succeeds { @narrows(old self) and result.free.is_empty() }
  claim every sizes: Extents {
    if succeeds and @allows(sizes) { scalar_fits(terms, sizes, @ids, @model.tensors) }
  }

  usage = @check_sum(terms)
  if usage.free.first() is some(index) {
    fail refusal(index, "index {index.text} is free in {role}, which has to be a scalar")
  }

  usage
}

// Like the terms of a sum, the arguments of a call may sum over the same indices.
fn Checker.check_arguments(edit self, function: Function, arguments: [List<syntax.Term>]) -> Usage {
  claim if succeeds { @narrows(old self) and result.free.is_empty() }
  claim every sizes: Extents {
    if succeeds and @allows(sizes) {
      every terms in arguments { scalar_fits(terms, sizes, @ids, @model.tensors) }
    }
  }

  var usage = Usage { free: [] }
  for terms in arguments {
    own = @check_scalar(terms, "an argument of {function.name}")
    usage.add_summed(own.summed)
  }

  usage
}

fn Checker.check_term(edit self, term: syntax.Term) -> Usage {
  claim if succeeds {
    @narrows(old self) and result.free == once_in(shown_in(term))
  }

  claim every sizes: Extents {
    if succeeds and @allows(sizes) { term_fits(term, sizes, @ids, @model.tensors) }
  }

  var shown = List<Name>(), uses = List<Name>()
  for at, factor in term.factors {
    invariant @narrows(old self) and shown == term.factors[..at].flat_map(done => shown_by(done))
    invariant every sizes: Extents {
      if @allows(sizes) {
        every done in term.factors[..at] { factor_fits(done, sizes, @ids, @model.tensors) }
      }
    }

    inner = @check_factor(factor)
    shown += inner.free

    // A summed index counts twice, as it would if the parentheses were multiplied out.
    uses += inner.free + inner.summed + inner.summed
  }

  _ = indices.free_indices(uses)
  free = indices.free_indices(shown)
  @link_repeats(shown)
  Usage { free, summed: uses.filter(use => not indices.is_among(use, free)) }
}

fn Checker.check_sum(edit self, terms: [syntax.Term]) -> Usage {
  claim if succeeds { @narrows(old self) and result.free == free_in(terms) }
  claim every sizes: Extents {
    if succeeds and @allows(sizes) { sum_fits(terms, sizes, @ids, @model.tensors) }
  }

  var usage = Usage { free: [] }
  for at, term in terms {
    invariant @narrows(old self) and usage.free == if at == 0 { [] } else { free_in(terms) }

    own = @check_term(term)
    if at == 0 { usage.free = own.free }
    @equate(usage.free, own.free, "the first term", term.at)
    usage.add_summed(own.summed)
  }

  usage
}

fn Checker.index(self, name: Name) -> Index {
  claim if succeeds { result == sized(name, @extents) }

  extent = @extents.get(name.at) else fail refusal(name, "nothing gives index {name.text} a size")
  Index { name: name.text, size: extent.size }
}

fn Checker.build_determinant(self, matrix: Name) -> Factor {
  @demand_value(matrix)
  if matrix.text != delta {
    id = @id_of(matrix)
    if @model.tensors[id].sizes is [rows, columns] and rows == columns and 2 <= rows <= 3 {
      return :determinant(id, rows)
    }
  }

  fail refusal(matrix, "det takes a 2 by 2 or 3 by 3 input or result, and {matrix.text} isn't one")
}

fn Checker.build_factor(self, factor: syntax.Factor) -> Factor {
  proved require factor_fits(factor, @extents, @ids, @model.tensors)
  claim if succeeds { well_formed.factor_obeys_rules(result, @model.tensors) }
  claim if succeeds {
    well_formed.indices_of(result) == all_sized(shown_by(factor), @extents)
  }

  match factor {
    :number(number) => :number(number)
    :fraction(number) => :fraction(number)
    :determinant(matrix) => @build_determinant(matrix)
    :group(terms) => :group(@build_sum(terms))
    :call(function, arguments) => :call(function, arguments.map(terms => @build_sum(terms)))
    :divisor(terms) => :division(Division { divisor: :value(@build_sum(terms)) })
    :reference(reference) => {
      used = reference.indices.map(name => @index(name))
      if reference.name.text == delta { return :delta(used[0], used[1]) }
      :tensor(@ids.get(reference.name.text) else panic("the name was checked"), used)
    }
  }
}

// Returns the term and its free indices.
fn Checker.build_term(self, term: syntax.Term) -> (Term, List<Index>) {
  proved require term_fits(term, @extents, @ids, @model.tensors)
  claim if succeeds { term_obeys_rules(result.0, result.1, @model.tensors) }
  claim if succeeds { result.1 == all_sized(once_in(shown_in(term)), @extents) }
  claim if succeeds {
    result.0.factors.size == term.factors.size and result.0.is_negative == term.is_negative
  }

  var factors = List<Factor>(), uses = List<Index>()
  for at, written in term.factors {
    invariant factors.size == at and uses == factors.flat_map(done => well_formed.indices_of(done))
    invariant uses == all_sized(term.factors[..at].flat_map(done => shown_by(done)), @extents)
    invariant every done in factors { well_formed.factor_obeys_rules(done, @model.tensors) }

    factor = @build_factor(written)
    uses += factor.indices()
    factors.push(factor)
  }

  proof names_count_as_indices(shown_in(term), @extents)
  (free, summed) = free_and_summed(uses)
  (Term { is_negative: term.is_negative, factors, summed }, free)
}

fn free_and_summed(uses: [Index]) -> (List<Index>, List<Index>) {
  claim result.0 == uses.filter(use => uses.count_of(use) == 1)
  claim well_formed.sums_the_rest(uses, result.0, result.1)

  free = uses.filter(use => uses.count(other => other == use) == 1)
  (free, Set.of(uses.filter(use => not free.has(use))).keys())
}

fn Checker.build_sum(self, terms: [syntax.Term]) -> Sum {
  proved require sum_fits(terms, @extents, @ids, @model.tensors)
  claim if succeeds {
    result.terms.size == terms.size and result.free == all_sized(free_in(terms), @extents)
  }

  claim if succeeds {
    every term in result.terms { term_obeys_rules(term, result.free, @model.tensors) }
  }

  var sum = Sum { free: [], terms: [] }
  for at, written in terms {
    invariant sum.terms.size == at and sum.free == all_sized(free_in(terms[..at]), @extents)

    (term, free) = @build_term(written)
    if at == 0 { sum.free = copy free }
    proof well_formed.term_still_obeys(term, free, sum.free, @model.tensors, @model.tensors)
    sum.terms.push(term)
  }

  sum
}

// Checks both sides and settles the sizes. Returns the target's id if it's a declared output.
fn Checker.check_formula(edit self, formula: syntax.Formula) -> Int? {
  spec written = formula.target.indices
  claim if succeeds {
    @model == old @model and written.all_distinct(index => index.text)
  }

  claim if succeeds { sum_fits(formula.terms, @extents, @ids, @model.tensors) }
  claim if succeeds { are_the_same(written, free_in(formula.terms), @extents) }
  claim if succeeds and result is some(id) {
    has_declared_sizes(all_sized(written, @extents), id, @model.tensors)
  }

  left = formula.target.indices
  for at, index in left {
    if indices.is_among(index, left[..at]) {
      fail refusal(index, "index {index.text} is repeated on the left side")
    }
  }

  @extents = Map()
  @links = []
  is_output = @pending.has(formula.target.name.text)
  output = if is_output { some(@size_indices(formula.target)) } else { none }
  usage = @check_sum(formula.terms)
  @equate(left, usage.free, "the left side", formula.terms[0].at)
  sizes = indices.spread_sizes(@extents, @links)
  prove @allows(sizes)
  @extents = sizes
  output
}

fn Checker.define(edit self, formula: syntax.Formula) {
  proved require model_obeys_rules(@model)
  claim if succeeds {
    model_obeys_rules(@model) and @model.formulas.size == old @model.formulas.size + 1
  }

  name = formula.target.name
  output = @check_formula(formula)
  right = @build_sum(formula.terms)
  free = formula.target.indices.map(index => @index(index))
  prove free == all_sized(formula.target.indices, @extents)
  sizes = model.sizes_of(free)
  target = output else @add_tensor(name, Tensor { name: name.text, role: :intermediate, sizes })
  prove every term in right.terms { term_obeys_rules(term, free, @model.tensors) } by {
    well_formed.term_still_obeys(term, right.free, free, old @model.tensors, @model.tensors)
  }

  _ = @pending.swap_remove(name.text)
  @model.formulas.push(Formula { target, value: Sum { ..right, free }, at: name.at })
}

pub fn check(source: Str) -> Model fails Problem {
  claim if succeeds { model_obeys_rules(result) }

  // No formula gets round the rules by being left out.
  claim if succeeds {
    any syntax.parse(text) returned statements {
      text == source and result.formulas.size == statements.count(each => each is :formula(_))
    }
  }

  var checker = Checker {}
  parsed = syntax.parse(source)
  for at, statement in parsed {
    invariant checker.model.formulas.size == parsed[..at].count(each => each is :formula(_))

    match statement {
      :declaration(declaration) => checker.declare(declaration)
      :formula(formula) => checker.define(formula)
    }
  }

  if checker.pending.entry_list().min_by(entry => entry.value) is some(entry) {
    fail Problem { at: entry.value, message: "output {entry.key} has no formula" }
  }

  if not checker.model.tensors.any(tensor => tensor.role == :output) {
    fail Problem { at: 0, message: "nothing is declared as an output" }
  }

  checker.model
}
