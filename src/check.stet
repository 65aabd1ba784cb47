// Resolves a file's names, applies the index rules, and builds its Model.
import ./indices { Extent, Link }
import ./model { Factor, Formula, Index, Model, Permutation, Sum, Tensor, Term }
import ./problem { Problem }
import ./syntax { Name }

const delta = "delta"

type Checker {
  model: Model = Model {},
  ids: Map<Text, Int> = Map(),
  // The outputs that are declared and have no formula yet, with where each was declared.
  pending: Map<Text, Size> = Map(),
  // These two are about the formula that's being checked.
  extents: Map<Size, Extent> = Map(),
  links: List<Link> = [],
}

// The indices of a part of a formula. `summed` has one use of each index that's summed inside it.
data Usage { free: List<Name>, summed: List<Name> = [] }

fn refusal(name: Name, message: Str) -> Problem { Problem { at: name.at, message } }

fn permutation_between(first: Name, other: Name, rank: Int) -> Permutation {
  letters = other.text.bytes
  if letters.size != rank or letters.any(letter => letters.count(each => each == letter) > 1) {
    fail refusal(other, "expected {rank.with_noun("letter", "letters")}, all different")
  }

  letters.map(letter => {
    first.text.bytes.find(letter)
      else fail refusal(other, "{other.text} doesn't have the same letters as {first.text}")
  })
}

fn declared_symmetries(declaration: syntax.Declaration) -> List<Permutation> {
  rank = declaration.sizes.size
  name = declaration.name
  symmetries: List<Permutation> = match declaration.symmetry {
    :plain => []
    :spellings(words) => words.map(word => permutation_between(words[0], word, rank))
    :full => {
      if rank < 2 {
        fail refusal(name, "{name.text} needs two indices to be symmetric")
      }

      // Swaps of neighbors generate every rearrangement.
      List.filled_by(rank - 1, first => {
        List.filled_by(rank, at => if at == first {
          at + 1
        } else if at == first + 1 {
          first
        } else {
          at
        })
      })
    }
  }

  if symmetries.any(order => order.map(from => declaration.sizes[from]) != declaration.sizes) {
    fail refusal(
      name,
      "dimensions differ: {name.text}'s symmetry exchanges indices of different sizes",
    )
  }

  symmetries
}

fn Checker.add_tensor(edit self, name: Name, take tensor: Tensor) -> Int {
  if name.text == delta { fail refusal(name, "delta is the built-in Kronecker delta") }
  if @ids.has(name.text) { fail refusal(name, "{name.text} is already defined") }
  if tensor.sizes.has(0) { fail refusal(name, "{name.text} has a dimension of size 0") }
  if model.checked_entry_count(tensor.sizes) is none {
    fail refusal(name, "{name.text} has more entries than a C int can count")
  }

  id = @model.tensors.size
  @ids[name.text] = id
  @model.tensors.push(tensor)
  id
}

fn Checker.declare(edit self, declaration: syntax.Declaration) {
  name = declaration.name
  _ = @add_tensor(name, Tensor {
    name: name.text,
    role: match declaration.direction {
      :input => :input
      :output => :output
    },
    sizes: declaration.sizes.map(size => Int(size)),
    symmetries: declared_symmetries(declaration),
  })

  if declaration.direction == :output { @pending[name.text] = name.at }
}

fn demand_rank(reference: syntax.Reference, rank: Int) {
  if reference.indices.size == rank { return }
  expected = rank.with_noun("index", "indices")
  fail refusal(
    reference.name,
    "{reference.name.text} takes {expected}, not {reference.indices.size}",
  )
}

// Records the sizes that a known tensor gives its indices, and returns its id.
fn Checker.size_indices(edit self, reference: syntax.Reference) -> Int {
  name = reference.name
  id = @ids.get(name.text) else fail refusal(name, "{name.text} isn't declared or defined above")
  sizes = @model.tensors[id].sizes
  demand_rank(reference, sizes.size)
  for at, index in reference.indices {
    @extents[index.at] = Extent { size: sizes[at], tensor: name.text }
  }

  id
}

fn Checker.link_namesakes(edit self, firsts: [Name], seconds: [Name]) {
  for first in firsts {
    for second in seconds {
      if first.text == second.text and first.at < second.at { @links.push(Link { first, second }) }
    }
  }
}

fn Checker.check_reference(edit self, reference: syntax.Reference) {
  name = reference.name
  if name.text == delta {
    demand_rank(reference, 2)
    @links.push(Link { first: reference.indices[0], second: reference.indices[1] })
  } else if @pending.has(name.text) {
    fail refusal(name, "{name.text} is used before it has a value")
  } else {
    _ = @size_indices(reference)
  }
}

fn Checker.check_term(edit self, term: syntax.Term) -> Usage {
  var uses = List<Name>()
  for factor in term.factors {
    match factor {
      :number(_) => {}
      :reference(reference) => {
        @check_reference(reference)
        uses.extend(reference.indices)
      }
      :group(terms) => {
        // A summed index counts twice, as it would if the parentheses were multiplied out.
        inner = @check_sum(terms)
        uses += inner.free + inner.summed + inner.summed
      }
    }
  }

  free = indices.free_indices(uses)
  @link_namesakes(uses, uses)
  Usage { free, summed: uses.filter(use => not indices.is_among(use, free)) }
}

fn Checker.check_sum(edit self, terms: [syntax.Term]) -> Usage {
  var usage = Usage { free: [] }
  for at, term in terms {
    own = @check_term(term)
    if at == 0 { usage.free = own.free }
    indices.demand_same_free(usage.free, own.free, "the first term", term.at)
    @link_namesakes(usage.free, own.free)
    for index in own.summed {
      if not indices.is_among(index, usage.summed) { usage.summed.push(index) }
    }
  }

  usage
}

fn Checker.index(self, name: Name) -> Index {
  extent = @extents.get(name.at) else fail refusal(name, "nothing gives index {name.text} a size")
  Index { name: name.text, size: extent.size }
}

fn Checker.build_factor(self, factor: syntax.Factor) -> Factor {
  match factor {
    :number(number) => :number(number)
    :group(terms) => :group(@build_sum(terms))
    :reference(reference) => {
      used = reference.indices.map(name => @index(name))
      if reference.name.text == delta { return :delta(used[0], used[1]) }
      :tensor(@ids.get(reference.name.text) else panic("the name was checked"), used)
    }
  }
}

fn Checker.build_sum(self, terms: [syntax.Term]) -> Sum {
  var sum = Sum { free: [], terms: [] }
  for term in terms {
    factors = term.factors.map(factor => @build_factor(factor))
    uses = factors.flat_map(factor => factor.indices())
    if sum.terms.is_empty() {
      sum.free = uses.filter(use => uses.count(other => other == use) == 1)
    }

    summed = Set.of(uses.filter(use => not sum.free.has(use))).keys()
    sum.terms.push(Term { is_negative: term.is_negative, factors, summed })
  }

  sum
}

fn Checker.define(edit self, formula: syntax.Formula) {
  name = formula.target.name
  left = formula.target.indices
  for at, index in left {
    if indices.is_among(index, left[..at]) {
      fail refusal(index, "index {index.text} is repeated on the left side")
    }
  }

  @extents = Map()
  @links = []
  output = if @pending.has(name.text) { some(@size_indices(formula.target)) } else { none }
  usage = @check_sum(formula.terms)
  indices.demand_same_free(left, usage.free, "the left side", formula.terms[0].at)
  @link_namesakes(left, usage.free)
  @extents = indices.spread_sizes(replace(edit @extents, Map()), @links)

  value = Sum { ..@build_sum(formula.terms), free: left.map(index => @index(index)) }
  sizes = model.sizes_of(value.free)
  target = output else @add_tensor(name, Tensor { name: name.text, role: :intermediate, sizes })
  _ = @pending.swap_remove(name.text)
  @model.formulas.push(Formula { target, value, at: name.at })
}

pub fn check(source: Str) -> Model fails Problem {
  var checker = Checker {}
  for statement in syntax.parse(source) {
    match statement {
      :declaration(declaration) => checker.declare(declaration)
      :formula(formula) => checker.define(formula)
    }
  }

  if checker.pending.entry_list().min_by(entry => entry.value) is some(entry) {
    fail Problem { at: entry.value, message: "output {entry.key} has no formula" }
  }

  if not checker.model.tensors.any(tensor => tensor.role == :output) {
    fail Problem { at: 0, message: "nothing is declared as an output" }
  }

  checker.model
}
