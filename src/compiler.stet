// The whole compiler, from a formula file's text to what's printed.
import ./c_code
import ./check
import ./compare
import ./effort
import ./plan
import ./report

pub type Form = code | report

pub data Request { form: Form, function_name: Text, trials: Int, seed: Int }

fn as_comment(text: Str) -> Text {
  text.lines().map(line => if line.is_empty() { "//\n" } else { "// {line}\n" }).join("")
}

pub fn compile(source: Str, request: Request) -> Text {
  // No loops are printed unless those same loops have passed the comparison that was asked for.
  claim before c_code.function(printed, _) {
    compare.compare(_, printed, request.trials, request.seed) returned _
  }

  model = check.check(source)
  program = plan.plan(model)
  if effort.is_slow_to_compare(model, request.trials) {
    Log.line("tensorloops: comparing with direct evaluation will be slow. --trials 0 skips it.")
  }

  compare.compare(model, program, request.trials, request.seed)

  summary = report.summary(model, program, request.trials, request.seed)
  if request.form == :report { return "{summary}\n{report.step_table(program)}" }

  heading = "Generated by tensorloops. An output must not overlap another argument.\n\n{summary}"
  "{as_comment(heading)}\n{c_code.function(program, request.function_name)}"
}
