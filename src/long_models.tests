// The work that comes before a formula mustn't hide its symmetry.
import ./helpers { compiled, multiplications_in }
import ./problem { Problem }

fn unshown(name: Str) -> Text {
  "{name} is declared symmetric, but {name}[i,j] = {name}[j,i] can't be shown from the declarations"
}

// The report for a model that takes s0 to this stress, and has these other inputs and steps.
fn stress_report(counts: Str, inputs: Str, stress: Str, steps: Str) -> Text {
  """
    {counts}
    Comparison:      equal to direct evaluation on 3 sets of whole-number arrays (seed 1)

    {inputs}[3,3]: 9 values, last index fastest
    input  s0[3,3]: 6 values, in this order
             (0,0) (0,1) (0,2) (1,1) (1,2) (2,2)
    output {stress}[3,3]: 6 values, in this order
             (0,0) (0,1) (0,2) (1,1) (1,2) (2,2)

      stored multiply      add  step
    {steps}
    """
}

fn substep(n: Int) -> Text {
  "s{n}[i,j] = s{n - 1}[i,j] + W[i,k] * s{n - 1}[k,j] - s{n - 1}[i,k] * W[k,j]\n"
}

fn jaumann(substeps: Int) -> Text {
  "input half, L[3,3]\ninput s0[3,3] symmetric\noutput s{substeps}[3,3] symmetric\n"
    + "W[i,j] = half * (L[i,j] - L[j,i])\n"
    + List.filled_by(substeps, n => substep(n + 1)).join("")
}

test "four Jaumann substeps are each stored packed" {
  counts = """
    Multiplications: 153 (direct evaluation takes 225)
    Additions:       153
    Intermediates:   36 values
    """
  var steps = "       9        0        9  t1[i,j] = L[i,j] - L[j,i]\n"
    + "       9        9        0  W[i,j] = half * t1[i,j]\n"
  for n in 1..=4 { steps += "       6       36       36  {substep(n)}" }
  expect compiled(jaumann(4)) == stress_report(counts, "input  half\ninput  L", "s4", steps)
}

test "a slip in any substep is refused" {
  n = each(1..=4)
  slipped = jaumann(4).replace(substep(n), substep(n).replace(" - ", " + "))
  expect compiled(slipped) fails Problem { message: unshown("s4"), .. }
}

test "twelve rotations in two lines each are stored packed" {
  var source = "input Q[3,3]\ninput s0[3,3] symmetric\noutput s12[3,3] symmetric\n", steps = ""
  for n in 1..=12 {
    first = "T{n}[i,j] = Q[i,k] * s{n - 1}[k,j]\n"
    second = "s{n}[i,j] = T{n}[i,k] * Q[j,k]\n"
    source += first + second
    steps += "       9       27       27  {first}       6       18       18  {second}"
  }

  counts = """
    Multiplications: 540 (direct evaluation takes 648)
    Additions:       540
    Intermediates:   174 values
    """
  expect compiled(source) == stress_report(counts, "input  Q", "s12", steps)
}

const element = """
  input lambda, mu, half, dt
  input v[8,3], dN[8,3], Jinv[3,3]
  input s0[3,3] symmetric
  output s2[3,3] symmetric
  G[a,j] = dN[a,k] * Jinv[k,j]
  L[i,j] = v[a,i] * G[a,j]
  D[i,j] = half * (L[i,j] + L[j,i])
  W[i,j] = half * (L[i,j] - L[j,i])
  R[i,j] = delta[i,j] + dt * W[i,j] + half * dt * dt * W[i,k] * W[k,j]
  s1[i,j] = s0[i,j] + dt * (lambda * D[k,k] * delta[i,j] + 2 * mu * D[i,j])
  T[i,j] = R[i,k] * s1[k,j]
  s2[i,j] = T[i,k] * R[j,k]
  """

test "an element update may work out its rotation and its stress" {
  expect multiplications_in(compiled(element)) <= 265

  third_order = "\n + sixth * dt * dt * dt * W[i,k] * W[k,l] * W[l,j]\ns1[i,j] ="
  _ = compiled(element.replace("half, dt", "half, sixth, dt").replace("\ns1[i,j] =", third_order))
}

test "an element update that doesn't transpose its rotation is refused" {
  expect compiled(element.replace("R[j,k]", "R[k,j]")) fails Problem { message: unshown("s2"), .. }
}

test "a symmetry that depends on a delta's trace is found at every size" {
  size = each(1, 2, 3, 4, 400)
  source = """
    input A[2,2], u[{size}]
    output x[2,2] symmetric
    P[i,j] = delta[i,j] + u[i] * u[j]
    x[i,j] = P[k,k] * A[i,j] - u[k] * u[k] * A[i,j] + {size} * A[j,i]
    """
  _ = compiled(source, trials: 0)
  off_by_one = source.replace("+ {size} *", "+ {size + 1} *")
  expect compiled(off_by_one, trials: 0) fails Problem { message: unshown("x"), .. }
}

fn spin(i: Str, j: Str) -> Text { "A[{i},{j}] - A[{j},{i}] + B[{i},{j}] - B[{j},{i}]" }

// The planner reads the parentheses from W. Multiplying out W's name too would take 256 terms.
test "a formula may both name a result and spell it out in parentheses" {
  _ = compiled("""
    input A[3,3], B[3,3]
    output x[3,3] symmetric
    W[i,j] = {spin("i", "j")}
    x[i,j] = W[i,k] * ({spin("k", "l")}) * ({spin("l", "m")}) * W[j,m]
    """)
}

// Knowing that t is symmetric makes R just small enough to multiply out, and then x is too large.
test "a symmetry isn't lost because more is known about an earlier result" {
  _ = compiled("""
    input a, G[3,3], K[3,3], E[3,3] symmetric
    output x[3,3] symmetric
    W[i,j] = a * G[i,j] - a * G[j,i]
    e[i,j] = E[i,j] + K[i,j] + K[j,i]
    s[i,j] = K[i,k] * W[k,l] * W[l,m] * K[j,m]
    P[i,j] = K[i,k] * e[k,j] + e[j,i] + a * K[i,j]
    Q[i,j] = P[i,k] * s[k,j] + P[i,k] * s[j,k] + s[i,j] + s[j,i] * a + s[i,j] * a + G[i,j]
    T[i,j] = Q[i,k] * s[k,j]
    u[i,j] = T[i,k] * Q[j,k]
    t[i,j] = u[i,j] + G[i,j] + G[j,i]
    R[i,j] = Q[i,k] * t[k,j] + Q[i,k] * t[j,k] + t[i,j] + t[j,i] * a + t[i,j] * a + Q[i,j]
    x[i,j] = R[i,k] * W[k,l] * W[l,m] * R[j,m]
    """)
}

test "a large result may come between a spin and the formula that looks into it" {
  source = element.replace("R[i,k] * s1[k,j]", "R[i,k] * (W[k,l] * s1[l,j] - s1[k,l] * W[l,j])")
  _ = compiled(source.replace("dt * W[i,j] +", "dt * W[i,j] + L[i,k] * W[k,l] * W[l,m] * D[m,j] +"))
}

// With a delta of this size the probe gives up, so only shortening the file can find these.
test "each way of shortening a file works without the probe's help" {
  lines = each(
    // This needs the symmetric results kept whole.
    "s[i,j] = R[i,k] * R[j,k]\nx[i,j] = V[i,k] * s[k,j] - s[i,k] * V[k,j]",
    // This needs a cut, and the symmetric result below it multiplied out.
    "s[i,j] = R[i,k] * R[j,k]\nU[i,j] = s[i,k] * R[k,j]\nx[i,j] = U[i,k] * R[j,k]",
    // This needs both.
    "P[i,j] = R[i,k] * R[k,j]\nW[i,j] = P[i,j] - P[j,i]\n"
      + "U[i,j] = {spin("i", "j")}\n"
      + "  + A[i,k] * B[k,j] + B[i,k] * A[k,j] + A[i,k] * A[k,j] + B[i,k] * B[k,j]\n"
      + "s[i,j] = U[i,k] * U[j,k]\n"
      + "x[i,j] = W[i,k] * s[k,j] - s[i,k] * W[k,j]",
    // The planner reads these parentheses from a result above the cut.
    "x[i,j] = V[i,k] * ({spin("k", "l")}) * ({spin("l", "m")}) * V[j,m]",
  )

  source = """
    input A[50,50], B[50,50]
    output x[50,50] symmetric
    V[i,j] = {spin("i", "j")}
    R[i,j] = delta[i,j] + V[i,j] + V[i,k] * A[k,j] + B[i,k] * V[k,j] + B[i,j]
    {lines}
    """
  _ = compiled(source, trials: 0)
}
