fn complaint(source: Str) -> Text {
  _ = parse(source) catch problem { return "{problem.at}: {problem.message}" }
  "accepted"
}

test "declarations keep their sizes and symmetry" {
  source = "input a, C[3,2] symmetric(ij = ji)\noutput s[3,3] symmetric # note\n"
  [:declaration(a), :declaration(c), :declaration(s)] = parse(source) else panic("expected three")
  expect a.direction == :input and a.sizes.is_empty() and a.symmetry == :plain
  expect c.sizes == [3, 2]
  expect c.symmetry is :spellings(words) and words.map(word => word.text) == ["ij", "ji"]
  expect s.direction == :output and s.symmetry == :full
}

test "a formula may take several lines" {
  source = "x[i] = -2 * a[i]  # first\r\n  + (b[i] - c[i]) *\n  d\ninputs = 1"
  [:formula(x), :formula(second)] = parse(source) else panic("expected two")
  expect x.terms.map(term => (term.is_negative, term.factors.size)) == [(true, 2), (false, 2)]
  expect x.terms[0].factors[0] == :number(2)
  expect x.terms[1].factors[0] is :group(inner) and inner[1].is_negative
  expect second.target.name.text == "inputs"
}

test "a number may have a point or an exponent, with no space inside it" {
  text = each("0.5", "2.1e5", "1e-30", "1E+2", ".5", "5.")
  [:formula(x), _] = parse("x = {text} - 2\ne5 = 1") else panic("expected two")
  expect x.terms[0].factors is [:fraction(number)] and number.to_float() == text.to_float()
  expect x.terms[1].factors == [:number(2)]
}

test "a name is only a call before a parenthesis" {
  [:formula(x)] = parse("x = exp(exp) * max (min[i], -log(2))") else panic("expected one")
  [:call(:exp, [[inner]]), :call(:max, [[first], [second]])] =
    x.terms[0].factors else panic("expected two calls")
  expect inner.factors is [:reference(_)] and first.factors is [:reference(_)]
  expect second.is_negative and second.factors is [:call(:log, _)]
}

test "a call has to be known, and have as many arguments as it takes" {
  name = each("sin", "reciprocal", "delta", "Sqrt")
  expect complaint("x = {name}(a)").starts_with("4: {name} isn't a function")
  expect complaint("x = sqrt()") == "4: sqrt takes 1 argument, not 0"
  expect complaint("x = abs(a, b)") == "4: abs takes 1 argument, not 2"
  expect complaint("x = pow(a)") == "4: pow takes 2 arguments, not 1"
  expect complaint("x = min(a, b, c)") == "4: min takes 2 arguments, not 3"
  expect complaint("x = max(a, )") == "11: expected a tensor, a number or `(`"
  expect complaint("x = " + "1 / exp(".repeat(5000))
    == "0: this formula's parentheses nest too deeply"
}

test "a mistake is reported where it is" {
  expect complaint("x = a b") == "6: expected an operator or the end of the line"
  expect complaint("x = a / {each("0", "0.0", "0e5")}") == "8: this divides by zero"
  expect complaint("x = a / -b") == "8: expected a tensor, a number or `(`"
  expect complaint("input A[0.5]") == "8: expected a whole number"
  expect complaint("x = a * {each("1e309", "1e-400")}")
    == "8: this number is outside a double's range"
  expect complaint("x = {each("2.5e", "2.5e+", "2.5.1", "2e5e1")}")
    == "7: expected an operator or the end of the line"
  expect complaint("x = . * a") == "4: expected a tensor, a number or `(`"
  expect complaint("x = a[1]") == "6: expected an index, such as i"
  expect complaint("x = a[i\ny = 1") == "7: expected `]`"
  expect complaint("x = a +\ninput b") == "8: expected a tensor, a number or `(`"
  expect complaint("x = 99999999999999999999") == "4: this number is too large"
  expect complaint("input A[3,3] symmetric(ij)") == "25: expected `=`"
  expect complaint("x = " + "(".repeat(5000)) == "0: this formula's parentheses nest too deeply"
}

test "any text is read or refused at a place inside it" (source: Text) {
  _ = parse(source) catch problem {
    expect problem.at <= source.size
    expect problem.describe("f", source).starts_with("f:")
  }
}
