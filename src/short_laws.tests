// Compiles a few lines that use the inputs below. Each law is also compared with direct evaluation.
import ./helpers { attempt, compiled }

pub const declarations = "input a, b, c, u[3], A[3,3], Q[3,3], R[2,2], S[3,3] symmetric\n"

pub fn steps_for(lines: Str) -> List<Text> {
  table = compiled(declarations + lines).cut_text("add  step\n").1 else panic("a report has steps")
  table.lines().map(line => Text(line[28..]))
}

pub fn scalar_steps(value: Str) -> List<Text> { steps_for("output x\nx = {value}") }

pub fn vector_steps(value: Str) -> List<Text> {
  steps_for("input v[3]\noutput x[3]\nx[i] = {value}")
}

pub fn is_shown_symmetric(lines: Str) -> Bool {
  attempt("{declarations}output x[3,3] symmetric\n{lines}") is :printed(_)
}

pub fn code_for(value: Str) -> Text { compiled("{declarations}output x\nx = {value}", :code) }

pub fn insists_on_floating_point(value: Str) -> Bool { code_for(value).contains("has to be float") }
