// Runs the text of a printed C function in exact integers, so that it's tested with no C compiler.
// It shares no code with the compiler. It panics at C that it doesn't know, an index out of bounds,
// a value that was never set, a write to a constant, and a name that's out of scope or hides one.
import big { Integer }
import scan { Scanner }

type Atom = number(Int) | variable(name: Text, subscripts: List<Sum>)
data Sum { products: List<List<Atom>> }

data Declaration { name: Text, is_int: Bool, is_const: Bool, dimensions: List<Int> }

type Statement =
  | declare(Declaration, start: List<Sum>)
  | repeat(name: Text, from: Int, to: Int, body: List<Statement>)
  | if_equal(Sum, Sum, body: List<Statement>)
  | assign(Atom, operator: Text, Sum)

const word_bytes = ascii_set_where(c => c is 'a'..='z' | 'A'..='Z' | '0'..='9' | '_')

type Parser { input: Scanner }

fn Parser.accept(edit self, token: Str) -> Bool {
  if word_bytes.has(token[0]) {
    @input.eat_keyword(token, word_bytes)
  } else {
    @input.eat_token(token)
  }
}

fn Parser.demand(edit self, tokens: Str) {
  for token in tokens.words() {
    if not @accept(token) { panic("expected {token} at offset {@input.offset()}") }
  }
}

fn Parser.word(edit self) -> Text { @input.eat_word(word_bytes) }

fn Parser.number(edit self) -> Int { @word().to_int() else panic("expected a number") }

fn Parser.atom(edit self) -> Atom {
  if @accept("*") {
    return :variable(@word(), [Sum { products: [[:number(0)]] }])
  }

  name = @word()
  if name.to_int() is some(number) { return :number(number) }

  var subscripts = List<Sum>()
  while @accept("[") {
    subscripts.push(@sum())
    @demand("]")
  }

  :variable(name, subscripts)
}

fn Parser.sum(edit self) -> Sum {
  var products = List<List<Atom>>()
  while products.is_empty() or @accept("+") {
    var atoms: List<Atom> = [@atom()]
    while @accept("*") { atoms.push(@atom()) }
    products.push(atoms)
  }

  Sum { products }
}

fn Parser.declarator(edit self, is_int: Bool, is_const: Bool) -> Declaration {
  var dimensions: List<Int> = if @accept("*") { [1] } else { [] }
  name = @word()
  while @accept("[") {
    dimensions.push(@number())
    @demand("]")
  }

  Declaration { name, is_int, is_const, dimensions }
}

fn Parser.initializer(edit self, dimensions: [Int]) -> List<Sum> {
  size = dimensions.first() else return [@sum()]
  var values = List<Sum>()
  for at in 0..size {
    @demand(if at == 0 { "\{" } else { "," })
    values += @initializer(dimensions[1..])
  }

  _ = @accept(",")
  @demand("}")
  values
}

fn Parser.declarations(edit self, is_int: Bool, is_const: Bool) -> List<Statement> {
  var all = List<Statement>()
  while all.is_empty() or @accept(",") {
    declared = @declarator(is_int, is_const)
    start: List<Sum> = if @accept("=") { @initializer(declared.dimensions) } else { [] }
    all.push(:declare(declared, start))
  }

  @demand(";")
  all
}

fn Parser.statement(edit self) -> Statement {
  if @accept("for") {
    @demand("( int")
    name = @word()
    @demand("=")
    from = @number()
    @demand("; {name} <")
    to = @number()
    @demand("; {name} ++ )")
    return :repeat(name, from, to, @block())
  }

  if @accept("if") {
    @demand("(")
    left = @sum()
    @demand("==")
    right = @sum()
    @demand(")")
    return :if_equal(left, right, @block())
  }

  target = @atom()
  operator =
    ["=", "+=", "-="].first_where(each => @accept(each)) else panic("expected an assignment")
  value = @sum()
  @demand(";")
  :assign(target, operator, value)
}

fn Parser.block(edit self) -> List<Statement> {
  @demand("\{")
  var body = List<Statement>()
  while not @accept("}") {
    if @accept("(void)") {
      _ = @word()
      @demand(";")
    } else if @accept("static const int") or @accept("const int") {
      body += @declarations(is_int: true, is_const: true)
    } else if @accept("SCALAR") {
      body += @declarations(is_int: false, is_const: false)
    } else {
      body.push(@statement())
    }
  }

  body
}

data Variable { declared: Declaration, values: List<Integer?> }

pub type Run {
  variables: Map<Text, Variable> = Map(),
  pub readonly multiplications: Int = 0,
  pub readonly additions: Int = 0,
}

fn Run.declare(edit self, declared: Declaration, start: [Integer?]) {
  if @variables.has(declared.name) { panic("{declared.name} is declared twice") }
  var size = 1
  for dimension in declared.dimensions { size *= dimension }
  values: List<Integer?> = if start.is_empty() { List.filled(size, none) } else { start }
  if values.size != size { panic("{declared.name} has the wrong size") }
  @variables[declared.name] = Variable { declared, values }
}

fn Run.offset(edit self, name: Str, subscripts: [Sum], is_int: Bool) -> Int {
  positions = subscripts.map(subscript => @value(subscript, is_int: true).to_int() else -1)
  declared = @variables[name].declared
  if declared.is_int != is_int or declared.dimensions.size != positions.size {
    panic("{name} has the wrong type")
  }

  var offset = 0
  for at, size in declared.dimensions {
    if not (0 <= positions[at] < size) { panic("an index of {name} is out of bounds") }
    offset = offset * size + positions[at]
  }

  offset
}

fn Run.load(edit self, atom: Atom, is_int: Bool) -> Integer {
  match atom {
    :number(number) => Integer.from_int(number)
    :variable(name, subscripts) => {
      offset = @offset(name, subscripts, is_int)
      @variables[name].values[offset] else panic("{name} is read before it's set")
    }
  }
}

fn Run.value(edit self, sum: Sum, is_int: Bool) -> Integer {
  var total = Integer.from_int(0)
  for atoms in sum.products {
    var product = @load(atoms[0], is_int)
    for atom in atoms[1..] { product = product.mul(@load(atom, is_int)) }
    total = total.add(product)
  }

  if not is_int {
    @multiplications += sum.products.sum(atoms => atoms.size - 1)
    @additions += sum.products.size - 1
  }

  total
}

fn Run.assign(edit self, target: Atom, operator: Str, sum: Sum) {
  :variable(name, subscripts) = target else panic("a number is assigned to")
  if @variables[name].declared.is_const { panic("{name} is a constant") }
  var value = @value(sum, is_int: false)
  if operator != "=" {
    before = @load(target, is_int: false)
    value = if operator == "+=" { before.add(value) } else { before.sub(value) }
    @additions += 1
  }

  offset = @offset(name, subscripts, is_int: false)
  @variables[name].values[offset] = value
}

fn Run.execute(edit self, body: [Statement]) {
  for statement in body {
    match statement {
      :declare(declared, start) =>
        @declare(declared, start.map(sum => some(@value(sum, declared.is_int))))
      :repeat(name, from, to, inner) => for turn in from..to {
        counter = Declaration { name, is_int: true, is_const: true, dimensions: [] }
        @declare(counter, [Integer.from_int(turn)])
        @execute(inner)
        _ = @variables.swap_remove(name)
      }
      :if_equal(left, right, inner) => {
        if @value(left, is_int: true) == @value(right, is_int: true) { @execute(inner) }
      }
      :assign(target, operator, sum) => @assign(target, operator, sum)
    }
  }

  for statement in body {
    if statement is :declare(declared, _) { _ = @variables.swap_remove(declared.name) }
  }
}

// Calls the function `f` in this text. An output's argument has a none for each value.
pub fn call(text: Str, edit arguments: [List<Integer?>]) -> Run {
  (_, some(code)) = text.cut_text("#endif\n") else panic("SCALAR has no default")
  var parser = Parser { input: scan.new(code, scan.Comments { line: "//" }) }, run = Run {}
  parser.demand("void f")
  for at, argument in arguments {
    parser.demand(if at == 0 { "(" } else { "," })
    is_const = parser.accept("const")
    parser.demand("SCALAR")
    run.declare(parser.declarator(is_int: false, is_const), argument)
  }

  parser.demand(")")
  run.execute(parser.block())
  if parser.input.skip_to_token() is not none { panic("there's more after the function") }
  for at, variable in run.variables.values() { arguments[at] = variable.values }
  run
}
