// Reads a formula file into a tree, without asking what its names mean.
import scan { Scanner }
import ./fraction { Fraction }
import ./functions { Function }
import ./problem { Problem }

// `at` is the byte offset of a word, which also tells one use of a name from another.
pub data Name { text: Text, at: Size }
pub data Reference { name: Name, indices: List<Name> }

// A `fraction` is any number that's written with a point or an exponent.
pub type Factor =
  | number(Size)
  | fraction(Fraction)
  | reference(Reference)
  | group(List<Term>)
  | call(Function, arguments: List<List<Term>>)
  | divisor(List<Term>)
  | determinant(Name)

pub data Term { at: Size, is_negative: Bool, factors: List<Factor> }
pub data Formula { target: Reference, terms: List<Term> }

pub type Direction = input | output

// `spellings` holds the words of `symmetric(ijkl = jikl = klij)`.
pub type Symmetry = plain | full | spellings(List<Name>) | voigt | engineering
pub data Declaration { direction: Direction, name: Name, sizes: List<Size>, symmetry: Symmetry }
pub type Statement = declaration(Declaration) | formula(Formula)

const digits = ascii_set("0123456789")
const word_bytes = ascii_set_where(c => c is 'a'..='z' | 'A'..='Z' | '0'..='9' | '_')
const keywords = ["input", "output", "symmetric"]

pub fn is_name(word: Str) -> Bool {
  word.get(0) is some(first) and first.is_letter() and word.bytes.all(byte => word_bytes.has(byte))
}

fn next_offset(edit input: Scanner) -> Size {
  _ = input.skip_to_token()
  input.offset()
}

// Like `eat_token`, but stays on this line if the token isn't next.
fn accept(edit input: Scanner, token: Str) -> Bool {
  var ahead = input
  is_next = if is_name(token) {
    ahead.eat_keyword(token, word_bytes)
  } else {
    ahead.eat_token(token)
  }

  if is_next { input = ahead }
  is_next
}

fn demand(edit input: Scanner, token: Str) {
  if not accept(edit input, token) {
    fail Problem { at: input.offset(), message: "expected `{token}`" }
  }
}

fn parse_name(edit input: Scanner, expected: Str) -> Name {
  at = next_offset(edit input)
  text = input.eat_word(word_bytes)
  if not is_name(text) or keywords.has(text) { fail Problem { at, message: "expected {expected}" } }
  Name { text, at }
}

fn parse_number(edit input: Scanner) -> Size {
  at = next_offset(edit input)
  word = input.eat_word(digits)
  if word.is_empty() or input.peek_byte() == '.' {
    fail Problem { at, message: "expected a whole number" }
  }

  if word.to_int() is some(number) and Size.of(number) is some(size) { return size }
  fail Problem { at, message: "this number is too large" }
}

// Returns none, and stays where it is, unless a number with a point or an exponent is next.
fn parse_decimal(edit input: Scanner) -> Fraction? {
  at = next_offset(edit input)
  var ahead = input
  whole = ahead.eat_while(digits)
  decimals = if ahead.eat(".") { ahead.eat_while(digits) } else { "" }
  if whole.is_empty() and decimals.is_empty() { return none }

  var exponent = ahead
  if exponent.eat("e") or exponent.eat("E") {
    _ = exponent.eat("-") or exponent.eat("+")
    if not exponent.eat_while(digits).is_empty() { ahead = exponent }
  }

  text = ahead.text_since(at)
  if text == whole { return none }
  input = ahead
  Fraction.parse(text) else fail Problem { at, message: "this number is outside a double's range" }
}

fn parse_reference(edit input: Scanner, expected: Str) -> Reference {
  name = parse_name(edit input, expected)
  var indices = List<Name>()
  if accept(edit input, "[") {
    loop {
      indices.push(parse_name(edit input, "an index, such as i"))
      if not accept(edit input, ",") { break }
    }

    demand(edit input, "]")
  }

  Reference { name, indices }
}

fn parse_factor(edit input: Scanner) -> Factor {
  if accept(edit input, "(") {
    terms = parse_sum(edit input)
    demand(edit input, ")")
    return :group(terms)
  }

  if parse_decimal(edit input) is some(number) { return :fraction(number) }
  if input.skip_to_token() is some(byte) and byte.is_digit() {
    return :number(parse_number(edit input))
  }

  reference = parse_reference(edit input, "a tensor, a number or `(`")
  if reference.indices.is_empty() and accept(edit input, "(") {
    return parse_call(edit input, reference.name)
  }

  :reference(reference)
}

fn parse_determinant(edit input: Scanner) -> Factor {
  expected = "the bare name of one matrix, as in det(F)"
  matrix = parse_name(edit input, expected)
  if not accept(edit input, ")") {
    fail Problem { at: input.offset(), message: "expected `)` after {expected}" }
  }

  :determinant(matrix)
}

// Reads what follows a name and its `(`.
fn parse_call(edit input: Scanner, name: Name) -> Factor {
  if name.text == "det" { return parse_determinant(edit input) }
  function = Function.from_name(name.text) else {
    message =
      "{name.text} isn't a function: the calls are sqrt, exp, log, abs, pow, min, max and det"
    fail Problem { at: name.at, message }
  }

  var arguments = List<List<Term>>()
  if not accept(edit input, ")") {
    arguments.push(parse_sum(edit input))
    while accept(edit input, ",") { arguments.push(parse_sum(edit input)) }
    demand(edit input, ")")
  }

  if arguments.size != function.arity {
    expected = function.arity.with_noun("argument", "arguments")
    fail Problem { at: name.at, message: "{name.text} takes {expected}, not {arguments.size}" }
  }

  :call(function, arguments)
}

fn parse_divisor(edit input: Scanner) -> Factor {
  at = next_offset(edit input)
  terms: List<Term> = match parse_factor(edit input) {
    :number(0) => fail Problem { at, message: "this divides by zero" }
    :fraction(number) if number.is_zero() => fail Problem { at, message: "this divides by zero" }
    :group(inner) => inner
    factor => [Term { at, is_negative: false, factors: [factor] }]
  }

  :divisor(terms)
}

fn parse_term(edit input: Scanner, is_negative: Bool) -> Term {
  at = next_offset(edit input)
  var factors: List<Factor> = [parse_factor(edit input)]
  loop {
    if accept(edit input, "*") {
      factors.push(parse_factor(edit input))
    } else if accept(edit input, "/") {
      factors.push(parse_divisor(edit input))
    } else {
      return Term { at, is_negative, factors }
    }
  }
}

fn parse_sum(edit input: Scanner) -> List<Term> {
  max_depth 200  // This keeps every later walk of the tree within the stack.

  var terms = List<Term>(), is_negative = accept(edit input, "-")
  loop {
    terms.push(parse_term(edit input, is_negative))
    is_negative = accept(edit input, "-")
    if not is_negative and not accept(edit input, "+") { return terms }
  }
}

// `voigt` isn't a keyword, so after a declaration it may also be the name that starts a formula.
fn accept_voigt(edit input: Scanner) -> Bool {
  var ahead = input
  if not accept(edit ahead, "voigt") or accept(edit ahead, "=") or accept(edit ahead, "[") {
    return false
  }

  input = ahead
  true
}

// Reads what follows `voigt`.
fn parse_voigt(edit input: Scanner) -> Symmetry {
  if not accept(edit input, "(") { return :voigt }
  demand(edit input, "engineering")
  if not accept(edit input, ")") {
    fail Problem { at: input.offset(), message: "expected `)` after `engineering`" }
  }

  :engineering
}

fn parse_symmetry(edit input: Scanner) -> Symmetry {
  if accept_voigt(edit input) { return parse_voigt(edit input) }
  if not accept(edit input, "symmetric") { return :plain }
  if not accept(edit input, "(") { return :full }

  expected = "an order of indices, such as ijkl"
  var spellings: List<Name> = [parse_name(edit input, expected)]
  demand(edit input, "=")
  loop {
    spellings.push(parse_name(edit input, expected))
    if not accept(edit input, "=") { break }
  }

  demand(edit input, ")")
  :spellings(spellings)
}

fn parse_declaration(edit input: Scanner, direction: Direction) -> Declaration {
  name = parse_name(edit input, "a tensor's name")
  var sizes = List<Size>()
  if accept(edit input, "[") {
    loop {
      sizes.push(parse_number(edit input))
      if not accept(edit input, ",") { break }
    }

    demand(edit input, "]")
  }

  Declaration { direction, name, sizes, symmetry: parse_symmetry(edit input) }
}

fn parse_formula(edit input: Scanner) -> Formula {
  target = parse_reference(edit input, "a declaration or a formula")
  demand(edit input, "=")
  terms = parse_sum(edit input) catch TooDeep(_) {
    fail Problem { at: target.name.at, message: "this formula's parentheses nest too deeply" }
  }

  Formula { target, terms }
}

// A statement may take several lines, but the next one has to start on a new line. Otherwise a
// missing `*` could be read as the start of another formula.
fn end_statement(edit input: Scanner) {
  end = input.offset()
  if input.skip_to_token() is none or input.text_since(end).has('\n') { return }
  fail Problem { at: input.offset(), message: "expected an operator or the end of the line" }
}

pub fn parse(source: Str) -> List<Statement> fails Problem {
  var input = scan.new(source, scan.Comments { line: "#" }), statements = List<Statement>()
  _ = input.eat("\u{feff}")
  while input.skip_to_token() is not none {
    if Direction.all.first_where(each => accept(edit input, each.name)) is some(direction) {
      loop {
        statements.push(:declaration(parse_declaration(edit input, direction)))
        if not accept(edit input, ",") { break }
      }
    } else {
      statements.push(:formula(parse_formula(edit input)))
    }

    end_statement(edit input)
  }

  statements
}
