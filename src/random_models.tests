// Writes valid formula files at random. They draw on few tensors, and often repeat a term with its
// indices exchanged, so that real and near symmetries are both common.
import random
import ./helpers { bracketed }
import ./model { Index }

type Writer {
  rng: random.Rng,
  // The declaration of each input that has been used.
  inputs: Map<Text, Text> = Map(),
  results: List<(Text, List<Int>)> = [],
  index_count: Int = 0,
  is_mixed: Bool,
  largest_size: Int,
  has_calls: Bool,
}

fn Writer.new_index(edit self) -> Index {
  @index_count += 1
  Index {
    name: "i{@index_count}_",
    size: if @is_mixed { @rng.between(1, @largest_size) } else { 2 },
  }
}

fn spelled(name: Str, indices: [Index]) -> Text {
  "{name}{bracketed(indices.map(index => index.name))}"
}

fn Writer.declaration(edit self, name: Str, sizes: [Int]) -> Text {
  letters = "ijkl"[..sizes.size]
  var spellings: List<Text> = [letters]
  for _ in 0..@rng.below(4) {
    var order = List.filled_by(sizes.size, at => at)
    @rng.shuffle(edit order)
    if order.map(from => sizes[from]) == sizes {
      spellings.push(order.map(from => "{Char(letters[from])}").join(""))
    }
  }

  symmetry = if sizes.size > 1 and spellings.size > 1 {
    " symmetric({spellings.join(" = ")})"
  } else {
    ""
  }

  "{name}{bracketed(sizes.map(size => "{size}"))}{symmetry}"
}

// A fraction, a division, a call or a determinant.
fn Writer.scalar(edit self, depth: Int) -> Text {
  if depth == 0 or @rng.chance(0.3) {
    return ["0.5", "1 / 2", "2 / 3", "1.5", "2e-3", "4.0", "(1 - 1 / 3)", "1 / (2 - 2)"][@rng.below(
      8
    )]
  }

  form = ["1 / (@)", "1 / (@)", "sqrt(@)", "abs(@)", "pow(@, #)", "max(@, #)", "det"][@rng.below(7)]
  if form == "det" {
    size = @rng.between(2, 3)
    return "det({@tensor([size, size])})"
  }

  var text = form.replace("@", @sum([], depth - 1))
  if text.has('#') { text = text.replace("#", @sum([], depth - 1)) }
  text
}

fn Writer.factor(edit self, indices: [Index], depth: Int, may_be_delta: Bool) -> Text {
  sizes = model.sizes_of(indices)
  if may_be_delta and sizes is [first, second] and first == second {
    return spelled("delta", indices)
  }

  if @has_calls and indices.is_empty() and @rng.chance(0.7) { return @scalar(depth) }
  if indices.is_empty() and @rng.chance(0.5) { return "{@rng.below(4)}" }
  if depth > 0 and Set.of(indices).size == indices.size and @rng.chance(0.2) {
    return "({@sum(indices, depth - 1)})"
  }

  spelled(@tensor(sizes), indices)
}

// The name of an earlier result or an input that has these sizes.
fn Writer.tensor(edit self, sizes: [Int]) -> Text {
  earlier = @results.filter(result => result.1 == sizes)
  if @rng.chance(0.4) and @rng.choice(earlier) is some((name, _)) { return name }
  name = "{if @rng.chance(0.7) { "A" } else { "B" }}{sizes.map(size => "{size}").join("")}"
  if not @inputs.has(name) { @inputs[name] = @declaration(name, sizes) }
  name
}

// `sized` has the indices whose size is known so far. A delta needs one of those.
fn Writer.term(edit self, free: [Index], take sized: List<Index>, depth: Int) -> Text {
  summed = List.filled_by(@rng.below(4), _ => @new_index())
  var uses = free + summed + summed, factors = List<Text>()
  @rng.shuffle(edit uses)
  while factors.is_empty() or not uses.is_empty() {
    rank = min([0, 1, 2, 2, 2, 2, 3, 4][@rng.below(8)], uses.size)
    indices = uses.split_off(uses.size - rank)
    may_be_delta = indices.any(index => sized.has(index)) and @rng.chance(0.4)
    factors.push(@factor(indices, depth, may_be_delta))
    sized += indices
  }

  if @has_calls and @rng.chance(0.5) { factors.push(@scalar(depth)) }
  factors.join(" * ")
}

fn Writer.sum(edit self, free: [Index], depth: Int) -> Text {
  var text = if @rng.chance(0.2) { "-" } else { "" }, term = @term(free, [], depth)
  text += term
  for _ in 0..@rng.below(3) {
    if @rng.sample(free, min(free.size, 2)) is [first, second]
        and first.size == second.size
        and @rng.chance(0.6) {
      term =
        term.replace(first.name, "?").replace(second.name, first.name).replace("?", second.name)
    } else if @rng.chance(0.8) {
      term = @term(free, free, depth)
    }

    text += "{if @rng.chance(0.3) { " - " } else { " + " }}{term}"
  }

  text
}

// Each formula fills an output, so that all its entries can be compared. With `guesses_symmetry`,
// the outputs are declared with symmetries that they may not have.
pub fn source(
  seed: Int,
  guesses_symmetry: Bool = false,
  largest_size: Int = 3,
  has_calls: Bool = false,
) -> Text {
  var writer = Writer { rng: random.new(seed), is_mixed: seed % 2 == 0, largest_size, has_calls }
  var formulas = ""
  for number in 0..writer.rng.between(1, 3) {
    free = List.filled_by([0, 1, 2, 2, 2, 3, 4][writer.rng.below(7)], _ => writer.new_index())
    sizes = model.sizes_of(free)
    output = "out{number}"
    plain = "{output}{bracketed(sizes.map(size => "{size}"))}"
    formulas += "output {if guesses_symmetry { writer.declaration(output, sizes) } else { plain }}\n"
    var value = writer.sum(free, if has_calls { 2 } else { 1 })
    if writer.rng.chance(0.5) {
      intermediate = spelled("r{number}", free)
      formulas += "{intermediate} = {value}\n"
      value = intermediate
      writer.results.push(("r{number}", sizes))
    }

    formulas += "{spelled(output, free)} = {value}\n"
    writer.results.push((output, sizes))
  }

  writer.inputs.map((_, declaration) => "input {declaration}\n").join("") + formulas
}
