import ./check
import ./plan

fn multiplications(source: Str) -> Int {
  plan.plan(check.check(source)).operations().multiplications
}

test "two results that took twelve steps each are told apart in time" {
  var source = """
    input H[3,3,3,3,3,3] symmetric(ijklmn = jiklmn = ikjlmn = lmnijk)
    input e0[3,3,3] symmetric, f0[3,3,3] symmetric
    output x[3,3,3]

    """
  for n in 0..12 {
    for name in ["e", "f"] {
      source += "{name}{n + 1}[i,j,k] = H[i,j,k,l,m,n] * {name}{n}[l,m,n]\n"
    }
  }

  expect multiplications("{source}x[i,j,k] = e12[i,j,k] + f12[i,j,k]") == 24 * 10 * 12
}
