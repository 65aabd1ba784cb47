// Whole laws with fractions, divisions and calls, drawn at random.
import ./helpers { attempt, compiled, multiplications_in }
import ./random_models

test "a random law passes the comparison, unless a symmetry that it was guessed to have is refused" {
  set_time_limit(120s)
  seed = each(0..500)
  guesses_symmetry = seed % 3 == 0
  count = attempt(random_models.source(seed, guesses_symmetry, has_calls: true)).multiplications()
  expect guesses_symmetry or count is not none
}

// Multiplies each formula by one scalar, and each term that's taken off by the other.
fn scaled(model: Str, first: Str, second: Str) -> Text {
  lines = model.lines().map(line => {
    if line.starts_with("input") or line.starts_with("output") { return Text(line) }
    (left, some(right)) = line.cut_text(" = ") else panic("it's a formula")
    "{left} = ({right.replace(" - ", " - {second} * ")}) * {first}"
  })

  "input p, q\n{lines.join("\n")}"
}

test "fractions, reciprocals and calls do as well as scalar inputs in their places" {
  set_time_limit(120s)
  seed = each(0..300)
  model = random_models.source(seed, guesses_symmetry: true)
  (first, second) = [("1 / 7", "(1 / q)"), ("sqrt(p)", "0.1"), ("(1 / p)", "max(p, q)")][seed % 3]

  // A call anywhere in a file keeps the like terms of its scalar sums apart, so both files have
  // one.
  usual = attempt("{scaled(model, "p", "q")}\nspare = abs(p)").multiplications() else return
  expect multiplications_in(compiled(scaled(model, first, second))) <= usual

  // Dividing the factors before it can cost more, but loses no symmetry.
  expect compiled(scaled(model, "1 / p", second)) succeeds
}
