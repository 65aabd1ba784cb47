// Random products, and the fewest multiplications that each can take. The costs come from counting
// formulas, and use nothing of the compiler's. No tensor appears twice in a product, so its only
// symmetries are those within a factor that's declared symmetric.
import random

// An index, and the one or two factors that use it, in order.
data Edge { size: Int, ends: List<Int> }

pub data Network { is_symmetric: List<Bool>, edges: List<Edge> }

pub fn network(factors: Int, seed: Int) -> Network {
  var rng = random.new(seed), edges = List<Edge>()
  usual_size = rng.between(2, 4)
  is_symmetric = List.filled_by(factors, _ => seed % 2 == 0 and rng.chance(0.6))
  free = rng.below(5)
  for number in 0..rng.between(factors, factors + 3) {
    var ends =
      rng.sample(List.filled_by(factors, at => at), if number < free { 1 } else { min(factors, 2) })
    if edges.last() is some(last) and rng.chance(0.3) { ends = copy last.ends }
    if ends.any(end => edges.count(edge => edge.ends.has(end)) == 4) { continue }
    size = if ends.any(end => is_symmetric[end]) { usual_size } else { rng.between(2, 5) }
    edges.push(Edge { size, ends: ends.sorted() })
  }

  Network { is_symmetric, edges }
}

fn bracketed(items: [Text]) -> Text {
  if items.is_empty() { "" } else { "[{items.join(",")}]" }
}

// A tensor's declaration, and how a formula refers to it.
fn Network.tensor(self, name: Str, is_its: fn(Edge) -> Bool) -> (Text, Text) {
  own = List.filled_by(@edges.size, at => at).filter(at => is_its(@edges[at]))
  (name + bracketed(own.map(at => "{@edges[at].size}")), name + bracketed(own.map(at => "i{at}")))
}

// The first factor that has no indices is written as a coefficient.
pub fn Network.source(self) -> Text {
  var inputs = "", factors = List<Text>()
  for factor, is_symmetric in @is_symmetric {
    (declared, used) = @tensor("T{factor}", edge => edge.ends.has(factor))
    inputs += "input {declared}{if is_symmetric and used.has(',') { " symmetric" } else { "" }}\n"
    factors.push(if used.has('[') or factors.has("7") { used } else { "7" })
  }

  (declared, used) = @tensor("x", edge => edge.ends.size == 1)
  "{inputs}output {declared}\n{used} = {factors.join(" * ")}"
}

// For each way to choose `count` of `size` values, with repeats, how many orders it has.
fn orders_of_choices(size: Int, count: Int) -> List<Int> {
  if size == 1 { return [1] }
  var weights = List<Int>(), places = 1
  for firsts in 0..=count {
    weights += orders_of_choices(size - 1, count - firsts).map(rest => places * rest)
    places = places * (count - firsts) / (firsts + 1)
  }

  weights
}

// Splits the edges into sets that can be exchanged, and gives `orders_of_choices` for each set.
fn Network.choices(self, edges: [Edge]) -> List<List<Int>> {
  var all = List<List<Int>>()
  for ends, alike in edges.group_by(edge => copy edge.ends) {
    if ends.all(end => @is_symmetric[end]) {
      all.push(orders_of_choices(alike[0].size, alike.size))
    } else {
      all += alike.map(edge => orders_of_choices(edge.size, 1))
    }
  }

  all
}

// A set of factors is a bit mask.
fn Edge.within(self, set: Int) -> Edge {
  Edge { size: @size, ends: @ends.filter(end => ((set >> end) & 1) == 1) }
}

fn Network.stored_values(self, set: Int) -> Int {
  var count = 1
  for weights in @choices(
    @edges.map(edge => edge.within(set)).filter(edge => edge.ends.size == 1)
  ) {
    count *= weights.size
  }

  count
}

// A sum takes a multiplication for each term, or else one for each different term and one for each
// number of repeats above 1.
fn Network.sum_cost(self, left: Int, right: Int) -> Int {
  joining =
    @edges.filter(edge => edge.within(left).ends.size == 1 and edge.within(right).ends.size == 1)
  var repeats: List<Int> = [1]
  for weights in @choices(joining) { repeats = repeats.flat_map(a => weights.map(b => a * b)) }
  min(repeats.sum(), repeats.size + Set.of(repeats.filter(count => count > 1)).size)
}

// Tries every way to split the set in two, and each of those parts in turn.
fn Network.fewest_for(self, set: Int, edit known: Map<Int, Int>) -> Int {
  if known.get(set) is some(cost) { return cost }
  values = @stored_values(set)
  var fewest: Int? = none, left = (set - 1) & set
  while left > set - left {
    parts = @fewest_for(left, edit known) + @fewest_for(set - left, edit known)
    if fewest is none or fewest is some(best) and parts < best {
      cost = parts + values * @sum_cost(left, set - left)
      fewest = min(fewest else cost, cost)
    }

    left = (left - 1) & set
  }

  known[set] = fewest else 0
  known[set]
}

pub fn Network.fewest_multiplications(self) -> Int {
  var known = Map<Int, Int>()
  @fewest_for((1 << @is_symmetric.size) - 1, edit known)
}
