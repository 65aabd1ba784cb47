// What the tests share: ways to compile a file and read what's printed, and to write a formula.
import ./compiler { Form, Request }
import ./loops { Program }
import ./model { Model }
import ./numbers
import ./plan
import ./problem { Problem }
import ./readings

pub fn compiled(source: Str, form: Form = :report, trials: Int = 3, seed: Int = 1) -> Text {
  compiler.compile(source, Request { form, function_name: "f", trials, seed })
}

// The loops for a checked model, with no comparison.
pub fn planned(checked: Model) -> Program {
  plan.plan(numbers.combine(checked), readings.for_loops(checked))
}

pub type Attempt = printed(Text) | unshown_symmetry(message: Text)

// Compiles a file whose outputs may not have their declared symmetry. Any other refusal fails the
// test.
pub fn attempt(source: Str, form: Form = :report, trials: Int = 3, seed: Int = 1) -> Attempt {
  :printed(compiled(source, form, trials, seed) catch Problem(problem) {
    expect problem.message.ends_with("can't be shown from the declarations")
    return :unshown_symmetry(problem.message)
  })
}

// Reads one of the counts at the top of a report or of the code.
pub fn count_in(printed: Str, label: Str) -> Int {
  rest = printed.cut_text("{label}:").1 else panic("the count is printed")
  rest.words().first()?.to_int() else panic("a number follows its label")
}

pub fn multiplications_in(printed: Str) -> Int { count_in(printed, "Multiplications") }

// Returns none if a symmetry was refused.
pub fn Attempt.multiplications(self) -> Int? {
  :printed(text) = self else return none
  multiplications_in(text)
}

// A tensor's sizes or indices, as they follow its name.
pub fn bracketed(items: [Text]) -> Text {
  if items.is_empty() { "" } else { "[{items.join(",")}]" }
}
