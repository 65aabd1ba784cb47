import ./problem { Problem }

const sample = """
  input a, F[2,2], C[2,2,2,2] symmetric(ijkl = jikl = klij)  # note
  output x[2,2] symmetric
  E[i,j] = F[k,i] * F[k,j] - delta[i,j]
  x[i,j] = -2 * C[i,j,k,l] * (E[k,l] + a * delta[k,l])
  """

test "a file with any one character changed is rejected, or compiles to loops that agree" {
  at = each(0..sample.size)
  for other in ["", "i", "k", "0", "1", "3", "-", "*", "(", ",", "\n", "E", "é"] {
    source = "{sample[..at]}{other}{sample[at + 1..]}"
    request = Request { form: :code, function_name: "f", trials: 1, seed: at }
    printed = compile(source, request) catch Problem(problem) { problem.describe("f", source) }
    expect printed.starts_with("f:") or printed.contains("equal to direct evaluation on 1 set")
  }
}
