// The whole compiler, from a formula file's text to what's printed.
import ./c_code
import ./check
import ./compare
import ./effort
import ./loops { Program }
import ./numbers
import ./plan
import ./problem { Problem }
import ./readings
import ./report

pub type Form = code | report

pub data Request { form: Form, function_name: Text, trials: Int, seed: Int }

fn as_comment(text: Str) -> Text {
  text.lines().map(line => if line.is_empty() { "//\n" } else { "// {line}\n" }).join("")
}

spec fn is_vouched_for(program: Program, source: Str, request: Request) -> Bool {
  any check.check(text) returned model {
    text == source
      and (any numbers.combine(written) returned combined {
        written == model
          and any plan.plan(planned, _) returned loops { planned == combined and loops == program }
      })
      and compare.compare(model, program, request.trials, request.seed) returned _
  }
}

pub fn compile(source: Str, request: Request) -> Text {
  // The only loops that are printed or counted are those that were planned for this source, once
  // they've passed the comparison that was asked for.
  claim before c_code.function(printed, _) { is_vouched_for(printed, source, request) }
  claim before report.summary(_, counted, trials, seed, _, said) {
    is_vouched_for(counted, source, request)
      and trials == request.trials
      and seed == request.seed
      and last compare.compare returned used
      and used == said
  }

  model = check.check(source)
  combined = numbers.combine(model)
  program = plan.plan(combined, readings.for_loops(model))
  for formula in model.formulas {
    if request.trials > 0 and effort.is_too_large_to_compare(formula.value) {
      message = "this formula is too large to evaluate directly. --trials 0 skips the comparison"
      fail Problem { at: formula.at, message }
    }
  }

  if effort.is_slow_to_compare(combined, request.trials) {
    Log.line("tensorloops: comparing with direct evaluation will be slow. --trials 0 skips it.")
  }

  arithmetic = compare.compare(model, program, request.trials, request.seed)
  has_stand_ins = combined.divides_or_calls()
  summary = report.summary(model, program, request.trials, request.seed, has_stand_ins, arithmetic)
  if request.form == :report { return "{summary}\n{report.step_table(program)}" }

  heading = "Generated by tensorloops. An output must not overlap another argument.\n\n{summary}"
  "{as_comment(heading)}\n{c_code.function(program, request.function_name)}"
}
