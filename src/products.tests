// Random products, and the fewest multiplications that each can take. The costs come from counting
// formulas, and use nothing of the compiler's. No tensor appears twice in a product, so its only
// symmetries are those within a factor that's declared symmetric.
import random
import ./helpers { bracketed }

// An index, and the one or two factors that use it, in order.
data Edge { size: Int, ends: List<Int> }

// The factor at `divisor` divides those from `start` up to it.
data Division { start: Int, divisor: Int }

pub data Network { is_symmetric: List<Bool>, edges: List<Edge>, divisions: List<Division> = [] }

pub fn network(factors: Int, seed: Int) -> Network {
  var rng = random.new(seed), edges = List<Edge>()
  usual_size = rng.between(2, 4)
  is_symmetric = List.filled_by(factors, _ => seed % 2 == 0 and rng.chance(0.6))
  free = rng.below(5)
  for number in 0..rng.between(factors, factors + 3) {
    var ends =
      rng.sample(List.filled_by(factors, at => at), if number < free { 1 } else { min(factors, 2) })
    if edges.last() is some(last) and rng.chance(0.3) { ends = copy last.ends }
    if ends.any(end => edges.count(edge => edge.ends.has(end)) == 4) { continue }
    size = if ends.any(end => is_symmetric[end]) { usual_size } else { rng.between(2, 5) }
    edges.push(Edge { size, ends: ends.sorted() })
  }

  Network { is_symmetric, edges }
}

// Up to three of the factors are divisors.
pub fn divided_network(factors: Int, seed: Int) -> Network {
  var rng = random.new(seed)
  places = List.filled_by(factors - 1, at => at + 1)
  divisors = rng.sample(places, rng.between(1, min(places.size, 3))).sorted()
  var product = network(factors - divisors.size, seed)
  for divisor in divisors {
    product.is_symmetric.insert(divisor, false)
    for edit edge in product.edges { edge.ends = edge.ends.map(end => end + Int(end >= divisor)) }
    var start = if rng.chance(0.5) { 0 } else { rng.below(divisor) }
    for inner in product.divisions {
      if inner.start < start <= inner.divisor { start = inner.start }
    }

    product.divisions.push(Division { start, divisor })
  }

  product
}

fn Network.is_divisor(self, factor: Int) -> Bool { @divisions.any(each => each.divisor == factor) }

// The first factor that has no indices and isn't a divisor is written as a number.
fn Network.coefficient(self) -> Int? {
  List
    .filled_by(@is_symmetric.size, at => at)
    .find_where(factor => not @is_divisor(factor) and not @edges.any(edge => edge.ends.has(factor)))
}

// A tensor's declaration, and how a formula refers to it.
fn Network.tensor(self, name: Str, is_its: fn(Edge) -> Bool) -> (Text, Text) {
  own = List.filled_by(@edges.size, at => at).filter(at => is_its(@edges[at]))
  (name + bracketed(own.map(at => "{@edges[at].size}")), name + bracketed(own.map(at => "i{at}")))
}

pub fn Network.source(self) -> Text {
  var inputs = "", value = ""
  for factor, is_symmetric in @is_symmetric {
    (declared, used) = @tensor("T{factor}", edge => edge.ends.has(factor))
    inputs += "input {declared}{if is_symmetric and used.has(',') { " symmetric" } else { "" }}\n"
    if @is_divisor(factor) {
      value += " / {used})"
    } else {
      if factor > 0 { value += " * " }
      value += "(".repeat(@divisions.count(each => each.start == factor))
      value += if factor == @coefficient() { "7" } else { used }
    }
  }

  (declared, used) = @tensor("x", edge => edge.ends.size == 1)
  "{inputs}output {declared}\n{used} = {value}"
}

// For each way to choose `count` of `size` values, with repeats, how many orders it has.
fn orders_of_choices(size: Int, count: Int) -> List<Int> {
  if size == 1 { return [1] }
  var weights = List<Int>(), places = 1
  for firsts in 0..=count {
    weights += orders_of_choices(size - 1, count - firsts).map(rest => places * rest)
    places = places * (count - firsts) / (firsts + 1)
  }

  weights
}

// Splits the edges into sets that can be exchanged, and gives `orders_of_choices` for each set.
fn Network.choices(self, edges: [Edge]) -> List<List<Int>> {
  var all = List<List<Int>>()
  for ends, alike in edges.group_by(edge => copy edge.ends) {
    if ends.all(end => @is_symmetric[end]) {
      all.push(orders_of_choices(alike[0].size, alike.size))
    } else {
      all += alike.map(edge => orders_of_choices(edge.size, 1))
    }
  }

  all
}

// A set of factors is a bit mask.
fn Edge.within(self, set: Int) -> Edge {
  Edge { size: @size, ends: @ends.filter(end => ((set >> end) & 1) == 1) }
}

fn Network.stored_indices(self, set: Int) -> List<Edge> {
  @edges.map(edge => edge.within(set)).filter(edge => edge.ends.size == 1)
}

fn Network.stored_values(self, set: Int) -> Int {
  var count = 1
  for weights in @choices(@stored_indices(set)) { count *= weights.size }

  count
}

// A sum takes a multiplication for each term, or else one for each different term and one for each
// number of repeats above 1.
fn Network.sum_cost(self, left: Int, right: Int) -> Int {
  joining =
    @edges.filter(edge => edge.within(left).ends.size == 1 and edge.within(right).ends.size == 1)
  var repeats: List<Int> = [1]
  for weights in @choices(joining) { repeats = repeats.flat_map(a => weights.map(b => a * b)) }
  min(repeats.sum(), repeats.size + Set.of(repeats.filter(count => count > 1)).size)
}

fn Network.divides_a_scalar(self, division: Division) -> Bool {
  @stored_indices((1 << division.divisor) - (1 << division.start)).is_empty()
}

// Whether the set has just part of a dividend or a quotient, along with a factor from outside it.
// The coefficient may cross a tensor's division, but not a scalar's.
fn Network.breaks_a_division(self, set: Int) -> Bool {
  but_coefficient = if @coefficient() is some(factor) { ~(Int(1) << factor) } else { -1 }
  @divisions.any(each => [each.divisor, each.divisor + 1].any(end => {
    counted = if @divides_a_scalar(each) { -1 } else { but_coefficient }
    (own, span) = (set & counted, ((1 << end) - (1 << each.start)) & counted)
    not [0, own, span].has(own & span)
  }))
}

// Tries every way to split the set in two, and each of those parts in turn.
fn Network.fewest_for(self, set: Int, edit known: Map<Int, Int>) -> Int {
  if known.get(set) is some(cost) { return cost }
  values = @stored_values(set)
  var fewest: Int? = none, left = set
  loop {
    left = (left - 1) & set
    if left <= set - left { break }
    if @breaks_a_division(left) or @breaks_a_division(set - left) { continue }
    parts = @fewest_for(left, edit known) + @fewest_for(set - left, edit known)
    if fewest is none or fewest is some(best) and parts < best {
      cost = parts + values * @sum_cost(left, set - left)
      fewest = min(fewest else cost, cost)
    }
  }

  known[set] = fewest else 0
  known[set]
}

pub fn Network.fewest_multiplications(self) -> Int {
  var known = Map<Int, Int>()

  // A scalar isn't multiplied by its divisor's reciprocal.
  @fewest_for((1 << @is_symmetric.size) - 1, edit known)
    - @divisions.count(each => @divides_a_scalar(each))
}
