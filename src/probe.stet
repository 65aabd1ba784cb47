// Works out each result for one small set of random inputs, to see which symmetries it can't have.
// That only guides the search. Nothing is taken to be symmetric because of these numbers.
import random
import ./algebra { Expression, Operand, Product }
import ./group { Group }
import ./layout { Layout }
import ./matching
import ./model { Formula, Index, Permutation, Sum, sizes_of }
import ./shape

// Values are kept modulo this prime, so that a long model's don't grow.
const modulus = 2_147_483_647
type Residue = Int where 0 <= it < modulus

// Index algebra holds at any size, so an index has this one here, whatever was declared.
const usual_size = 3

// Past these, the probe would take too long, and rules nothing out.
const max_points = 100_000
const max_rank = 6

// A tensor's values, with the last index fastest.
type Table { indices: List<Index>, values: List<Residue> }

pub type Probe {
  // A delta's trace is its size, which a symmetry can depend on. So these sizes are left as they
  // are.
  delta_sizes: Set<Int>,
  // The values of each result, by its array, or none if they were too much work.
  results: Map<Int, List<Residue>?> = Map(),
}

fn delta_sizes_in(sum: Sum) -> List<Int> {
  sum.terms.flat_map(term => term.factors.flat_map(factor => {
    if factor is :delta(index, _) { [index.size] } else { factor.sums().flat_map(delta_sizes_in) }
  }))
}

pub fn Probe.new(formulas: [Formula]) -> Probe {
  Probe { delta_sizes: Set.of(formulas.flat_map(formula => delta_sizes_in(formula.value))) }
}

// Returns none if these indices have too many combinations.
fn Probe.sizes(self, indices: [Index]) -> List<Int>? {
  sizes = indices.map(index => if @delta_sizes.has(index.size) { index.size } else { usual_size })
  if (try model.checked_entry_count(sizes)) > max_points { return none }
  sizes
}

fn scalar(number: Int) -> Table { Table { indices: [], values: [number.floor_mod(modulus)] } }

// The same array always gets the same values.
fn drawn(array: Int, sizes: [Int], symmetry: Group) -> List<Residue> {
  var rng = random.new(array)
  storage = Layout(sizes, symmetry)
  slots: List<Residue> = List.filled_by(storage.slot_count(), _ => rng.below(modulus))
  List.filled_by(shape.entry_count(sizes), offset => slots[storage.slot_at(offset)])
}

fn Probe.table_of(self, operand: Operand, arrays: [Group]) -> Table? {
  sizes = try @sizes(operand.indices)
  values: List<Residue> = match operand.source {
    :number(number) => return scalar(number)
    :delta(size) => List.filled_by(size * size, at => if at / size == at % size { 1 } else { 0 })
    :array(id) if @results.get(id) is some(result) => try result
    :array(id) => drawn(id, sizes, arrays[id])
  }

  Table { indices: operand.indices, values }
}

// Multiplies two tables, and sums over each index that isn't kept.
fn Probe.join(self, left: Table, right: Table, kept: [Index]) -> Table? {
  indices = Set.of(kept + left.indices + right.indices).keys()
  sizes = try @sizes(indices)
  places = [left.indices, right.indices, kept].map(own => own.map(index => {
    indices.find(index) else panic("every index was listed")
  }))

  var values = List<Residue>.filled(shape.entry_count(sizes[..kept.size]), 0)
  var point = List.filled(indices.size, 0)
  loop {
    product = left.values[offset_at(point, sizes, places[0])]
      * right.values[offset_at(point, sizes, places[1])]
    edit total = values[offset_at(point, sizes, places[2])]
    total = (total + product) % modulus
    if not shape.advance(edit point, sizes) { return Table { indices: kept, values } }
  }
}

// The offset of a point in a table whose indices are at these places among the point's.
fn offset_at(point: [Int], sizes: [Int], places: [Int]) -> Int {
  var offset = 0
  for place in places { offset = offset * sizes[place] + point[place] }
  offset
}

fn Probe.product(self, product: Product, free: [Index], arrays: [Group]) -> Table? {
  var table = scalar(1)

  // In this order each operand shares an index with an earlier one, which keeps the tables small.
  for piece in matching.pieces(product.operands) {
    for operand in piece {
      uses = copy table.indices + operand.indices
      open = uses.filter(use => uses.count(other => other == use) == 1)
      table = try @join(table, try @table_of(operand, arrays), open)
    }
  }

  @join(table, scalar(product.coefficient), free)
}

fn Probe.values_of(self, sum: Expression, arrays: [Group]) -> List<Residue>? {
  var totals = List<Residue>.filled(shape.entry_count(try @sizes(sum.free)), 0)
  for product in sum.products {
    term = try @product(product, sum.free, arrays)
    for offset, value in term.values { totals[offset] = (totals[offset] + value) % modulus }
  }

  totals
}

// Any array that isn't added is taken to be an input.
pub fn Probe.add(edit self, array: Int, sum: Expression, arrays: [Group]) {
  @results[array] = @values_of(sum, arrays)
}

// Returns a probe that takes every result but these for an input.
pub fn Probe.with_only(self, results: [Int]) -> Probe {
  Probe { delta_sizes: @delta_sizes, results: Map.of(results, id => (id, @results[id])) }
}

// The rearrangements that leave the sum's values as they are, or none if that's too much work.
pub fn Probe.allowed(
  self,
  orders: [Permutation],
  sum: Expression,
  arrays: [Group],
) -> List<Permutation>? {
  sizes = try @sizes(sum.free)
  values = try @values_of(sum, arrays)
  entries = List.filled_by(values.size, offset => shape.entry_at(offset, sizes))
  orders.filter(order => every offset, entry in entries {
    values[offset_at(entry, sizes, order)] == values[offset]
  })
}

// Any symmetry that index algebra could show for the sum follows from `known` and these.
pub fn Probe.possible_symmetries(
  self,
  sum: Expression,
  known: Group,
  arrays: [Group],
) -> List<Permutation> {
  rank = sum.free.size
  swaps = group.swaps(sizes_of(sum.free))
  if swaps.all(order => known.has(order)) { return [] }
  if rank > max_rank { return swaps }
  unknown = Group(rank, swaps).members().filter(order => not known.has(order))
  @allowed(unknown, sum, arrays) else swaps
}
