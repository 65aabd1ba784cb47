// These tests run the real main on a simulated machine.
import server/scenarios { CommandResult, read_file, run_command }

const square = """
  input s, F[2,2]
  output C[2,2] symmetric
  C[i,j] = s * F[k,i] * F[k,j]
  """

fn with_tool(scene: fn()) {
  files = [("square.tensor", square[..]), ("bad.tensor", "input a\nx = a a\n")]
  scenarios.run(
    main,
    autostart: false,
    files: files.map(((name, text)) => (name, text.bytes)),
    scene,
  )
}

test "the report has the counts, the comparison, the layout and the steps" with scenarios {
  stdout = """
    Multiplications: 9 (direct evaluation takes 16)
    Additions:       6
    Intermediates:   3 values
    Comparison:      equal to direct evaluation on 3 sets of whole-number arrays (seed 1)

    input  s
    input  F[2,2]: 4 values, last index fastest
    output C[2,2]: 3 values, in this order
             (0,0) (0,1) (1,1)

      stored multiply      add  step
           3        6        6  t1[i,j] = F[k,i] * F[k,j]
           3        3        0  C[i,j] = s * t1[i,j]

    """
  with_tool(() => {
    expect run_command("--report", input: square) == CommandResult { stdout }
  })
}

test "the code goes to standard output or to a file, and says how it was compared" with scenarios {
  with_tool(() => {
    code = run_command("square.tensor --name metric").stdout
    expect code.contains("// Multiplications: 9 ") and code.contains("void metric(")
    expect run_command("square.tensor --name metric -o out.c") == CommandResult {}
    expect read_file("out.c") == code
    expect run_command("square.tensor --trials 0").stdout.contains("Comparison:      skipped")
  })
}

test "a mistake is shown in its line, exits with 1 and writes nothing" with scenarios {
  with_tool(() => {
    stderr = "bad.tensor:2:7: expected an operator or the end of the line\n  x = a a\n        ^\n"
    expect run_command("bad.tensor -o out.c") == CommandResult { exit_code: 1, stderr }
    expect read_file("out.c") is none
  })
}

test "a file that can't be read exits with 2" with scenarios {
  with_tool(() => {
    expect run_command("x")
      == CommandResult { exit_code: 2, stderr: "tensorloops: \"x\": no such file or folder\n" }
  })
}

test "a bad option exits with 2, and the formulas are never overwritten" with scenarios {
  with_tool(() => {
    option = each("--name for", "--trials -1", "-o ./square.tensor")
    expect run_command("square.tensor {option}").exit_code == 2
    expect read_file("square.tensor") == square
  })
}

test "formulas that come through a pipe aren't overwritten either" with scenarios {
  dot = "input a[3]\noutput p\np = a[i] * a[i]\n"
  scenarios.run(main, autostart: false, files: [("dot.tensor", dot.bytes)], () => {
    refusal = run_command("-o dot.tensor", input: dot)
    expect refusal.exit_code == 2 and refusal.stdout == "" and refusal.stderr.contains("-o/--out")
    expect read_file("dot.tensor") == dot
    expect run_command("dot.tensor --report").stdout.starts_with("Multiplications: 3 ")
  })
}

const exp_law = "input exp, u[3]\noutput w[3]\nw[i] = exp * u[i]\n"

test "the function can't take the name of one in C's library" with scenarios {
  with_tool(() => {
    name = each("exp", "expf", "expl", "sin", "abs", "exit", "printf")
    refusal = run_command("--name {name} {each("", "-o out.c")}", input: exp_law)
    expect refusal.exit_code == 2 and refusal.stdout == "" and refusal.stderr.contains("--name")
    expect read_file("out.c") is none
  })
}

test "a longer name is accepted, and a tensor or an index keeps such a name" with scenarios {
  stdout = """
    Multiplications: 3 (direct evaluation takes 3)
    Additions:       0
    Intermediates:   0 values
    Comparison:      equal to direct evaluation on 3 sets of whole-number arrays (seed 1)

    input  exp
    input  u[3]: 3 values, last index fastest
    output w[3]: 3 values, last index fastest

      stored multiply      add  step
           3        3        0  w[i] = exp * u[i]

    """
  with_tool(() => {
    expect run_command("--name exp_law --report", input: exp_law) == CommandResult { stdout }
    code = run_command("--name exp_law", input: exp_law.replace("[i]", "[sin]")).stdout
    expect code.contains("void exp_law(") and code.contains("w[sin] = exp * u[sin];")
  })
}

test "math.h's constants only clash with a name if the code includes that header" with scenarios {
  with_tool(() => {
    plain = "input NAN, M_PI[2]\noutput x\nx = NAN * M_PI[i] * M_PI[i]"
    code = run_command("--name INFINITY", input: plain).stdout
    expect code.contains("void INFINITY(\n  SCALAR NAN,\n  const SCALAR M_PI[2],")

    calling = "{plain} * sqrt(NAN)"
    expect run_command("", input: calling).stdout.contains("SCALAR NAN_,\n  const SCALAR M_PI_[2],")
    refusal = run_command("--name INFINITY", input: calling)
    expect refusal.exit_code == 2 and refusal.stdout == "" and refusal.stderr.contains("--name")
  })
}

test "output that can't be written exits with 3" with scenarios {
  with_tool(() => {
    expect run_command("square.tensor -o missing/out.c").exit_code == 3
    refusal = run_command("-o missing/x.c", input: "input a\noutput x\nx = a\n")
    expect refusal.exit_code == 3 and refusal.stdout == ""
    expect refusal.stderr.contains("missing/x.c")
  })
}

const radial: Str = embed "../examples/laws/radial.tensor"
const rubber: Str = embed "../examples/laws/rubber.tensor"
const flow = """
  # A Johnson-Cook flow stress, and a measure of damage.
  input B, n, C, exp, eps, rate0
  input D[2,2] symmetric, v[3]
  output sy, damage
  rate = sqrt(2/3 * D[i,j] * D[i,j])
  sy = (2.1e2 + B * pow(max(eps, 1e-30), n)) * (1 + C * log(max(rate / rate0, 1.0)))
  damage = abs(det(D)) * exp(exp) / max(0, eps - rate0) + min(v[i] * v[i], D[i,i]) / D[k,k]
  """
const parts = """
  input L[3,3], B[3,3], v[3]
  output D[3,3] symmetric, N[3,3] symmetric
  D[i,j] = L[i,j] / 2 + 0.5 * L[j,i]
  X[i,j] = B[i,j] / sqrt(v[k] * v[k])
  N[i,j] = X[i,j] + B[j,i] / sqrt(v[m] * v[m])
  """

test "a law compiles from one file, with each divisor and call worked out once" with scenarios {
  (source, options, divisions, calls) =
    each((radial, "", 4, 3), (rubber, "", 4, 2), (flow, "--trials 50", 3, 9), (parts, "", 1, 1))
  scenarios.run(main, autostart: false, files: [("law.tensor", source.bytes)], () => {
    expect run_command("law.tensor -o law.c {options}") == CommandResult {}
    code = read_file("law.c") else panic("no code was saved")
    expect code.contains("// Divisions:       {divisions}\n// Function calls:  {calls}\n")
    expect code.contains("with exact stand-ins")
  })
}

test "the example laws take what their divisions allow" with scenarios {
  (source, count) = each((radial, 26), (rubber, 50))
  scenarios.run(main, autostart: false, () => {
    expect run_command("--report", input: source).stdout.starts_with("Multiplications: {count} ")
  })
}

test "halves that add and divide differently are still symmetric" with scenarios {
  halves = """
    input mu, a, b, c, A[3,3], B[3,3]
    output S[3,3] symmetric
    S[i,j] = mu/3*A[i,j] + A[j,i]*mu/3 + mu/(a - b + c)*B[i,j] + B[j,i]*mu/(c + a - b)
    """
  scenarios.run(main, autostart: false, files: [("halves.tensor", halves.bytes)], () => {
    expect run_command("halves.tensor -o halves.c") == CommandResult {}
  })
}

test "a mistake exits with 1, and says what and where it is" with scenarios {
  (source, place, word) = each(
    (
      "input a, b, A[3,3]\noutput S[3,3] symmetric\nS[i,j] = A[i,j] / pow(a, b) + A[j,i] / pow(b, a)\n",
      "3:1",
      "symmetric",
    ),
    ("input a[3], b[3]\noutput c\nc = a[i] / b[i]\n", "3:14", "divisor"),
    ("input a[3]\noutput c[3]\nc[i] = sqrt(a[i])\n", "3:15", "argument"),
    ("input a[3]\noutput c[3]\nc[i] = a[i] / 0.0\n", "3:15", "zero"),
    ("input A[3,3], u[3]\noutput x[3,3]\nx[i,j] = A[i,j] + u[i]\n", "3:19", "free indices differ"),
    ("input R[3,2], u[3]\noutput x[3]\nx[i] = R[i,j] * u[j]\n", "3:19", "dimensions differ"),
  )

  scenarios.run(main, autostart: false, () => {
    refusal = run_command("--report", input: source)
    expect refusal.exit_code == 1 and refusal.stdout == ""
    expect refusal.stderr.starts_with("<stdin>:{place}: ") and refusal.stderr.contains(word)
  })
}

fn expect_output(options: Str, source: Str, stdout: Str) {
  scenarios.run(main, autostart: false, () => {
    expect run_command(options, input: source) == CommandResult { stdout }
  })
}

test "a report lists a stiffness tensor's 21 values, and says that the comparison was skipped"
    with scenarios {
  source = """
    input C[3,3,3,3] symmetric(ijkl = jikl = ijlk = klij), e[3,3] symmetric
    output s[3,3] symmetric
    s[i,j] = C[i,j,k,l] * e[k,l]
    """
  expect_output("--report --trials 0", source, """
    Multiplications: 42 (direct evaluation takes 81)
    Additions:       42
    Intermediates:   0 values
    Comparison:      skipped

    input  C[3,3,3,3]: 21 values, in this order
             (0,0,0,0) (0,0,0,1) (0,0,0,2) (0,0,1,1) (0,0,1,2) (0,0,2,2) (0,1,0,1) (0,1,0,2) (0,1,1,1)
             (0,1,1,2) (0,1,2,2) (0,2,0,2) (0,2,1,1) (0,2,1,2) (0,2,2,2) (1,1,1,1) (1,1,1,2) (1,1,2,2)
             (1,2,1,2) (1,2,2,2) (2,2,2,2)
    input  e[3,3]: 6 values, in this order
             (0,0) (0,1) (0,2) (1,1) (1,2) (2,2)
    output s[3,3]: 6 values, in this order
             (0,0) (0,1) (0,2) (1,1) (1,2) (2,2)

      stored multiply      add  step
           6       42       42  s[i,j] = C[i,j,k,l] * e[k,l]

    """)
}

test "the code for a guarded law shows its divisions, its call and the SCALAR that it needs"
    with scenarios {
  source = """
    input sy, q, dev[2]
    output over, n[2]
    over = max(q, 425) / 425 - 1
    n[i] = sy * dev[i] / (q + 1e-40)
    """
  expect_output("--name flow", source, """
    // Generated by tensorloops. An output must not overlap another argument.
    //
    // Multiplications: 4 (direct evaluation takes 5)
    // Additions:       2
    // Divisions:       2
    // Function calls:  1
    // Intermediates:   7 values
    // Comparison:      equal to direct evaluation on 3 sets of whole-number arrays (seed 1), with exact stand-ins for divisions and functions
    //
    // input  sy
    // input  q
    // input  dev[2]: 2 values, last index fastest
    // output over
    // output n[2]: 2 values, last index fastest

    #include <math.h>

    #ifndef SCALAR
    #define SCALAR double
    #endif

    void flow(
      SCALAR sy,
      SCALAR q,
      const SCALAR dev[2],
      SCALAR *over,
      SCALAR n[2]
    ) \{
      SCALAR total;
      (void)sizeof(char[sizeof((SCALAR)0 + 0LL) == sizeof((SCALAR)0 + 0.0f)
        ? 1 : -1]);  // SCALAR has to be float or double, and not an integer type.
      (void)sizeof(char[sizeof(SCALAR) > sizeof(float) ? 1 : -1]);  // SCALAR has to be double: 1e-40 is outside a float's normal range.

      // t1 = max(q, 425)
      SCALAR t1;
      t1 = fmax(q, (SCALAR)425);

      // t3 = t1 / 425
      SCALAR t3;
      t3 = t1 / (SCALAR)425;

      // over = t3 - 1
      total = t3;
      total -= 1;
      *over = total;

      // t4 = 1e-40
      SCALAR t4;
      t4 = 1e-40;

      // t5 = q + t4
      SCALAR t5;
      total = q;
      total += t4;
      t5 = total;

      // t6 = 1 / t5
      SCALAR t6;
      t6 = 1 / t5;

      // t7[i] = sy * dev[i]
      SCALAR t7[2];
      for (int i = 0; i < 2; i++) \{
        t7[i] = sy * dev[i];
      }

      // n[i] = t7[i] * t6
      for (int i = 0; i < 2; i++) \{
        n[i] = t7[i] * t6;
      }
    }

    """)
}

test "a report shows scalars divided, a reciprocal shared and numbers combined" with scenarios {
  source = """
    input a, b, c, u[3], v[3]
    output y, z, w[3], zero
    y = a / (u[k] * v[k] - b + 1e-30)
    z = 2 * (a / 3) + c / (2/3)
    w[i] = u[i] / c + v[i] / c
    zero = 0.1 + 0.2 - 0.3
    """
  expect_output("--report --trials 1 --seed 7", source, """
    Multiplications: 10 (direct evaluation takes 14)
    Additions:       9
    Divisions:       3
    Function calls:  0
    Intermediates:   7 values
    Comparison:      equal to direct evaluation on 1 set of whole-number arrays (seed 7), with exact stand-ins for divisions and functions

    input  a
    input  b
    input  c
    input  u[3]: 3 values, last index fastest
    input  v[3]: 3 values, last index fastest
    output y
    output z
    output w[3]: 3 values, last index fastest
    output zero

      stored multiply      add  step
           1        0        0  t1 = 1e-30
           1        3        3  t3 = u[k] * v[k]
           1        0        2  t2 = t3 - b + t1
           1        0        0  t5 = a / t2
           1        0        0  y = t5
           1        0        0  t6 = 2/3
           1        0        0  t8 = c / (2/3)
           1        1        1  z = t6 * a + t8
           1        0        0  t9 = 1 / c
           3        6        3  w[i] = u[i] * t9 + v[i] * t9
           1        0        0  zero = 0

    """)
}

test "a report shows a determinant between halving and doubling the shears" with scenarios {
  source = """
    input F[3,3], e[3,3] voigt(engineering)
    output E[3,3] voigt(engineering)
    E[i,j] = det(F) * F[a,i] * e[a,b] * F[b,j]
    """
  expect_output("--report", source, """
    Multiplications: 66 (direct evaluation takes 255)
    Additions:       50
    Intermediates:   29 values
    Comparison:      equal to direct evaluation on 3 sets of whole-number arrays (seed 1)

    input  F[3,3]: 9 values, last index fastest
    input  e[3,3]: 6 values, in this order
             (0,0) (1,1) (2,2) 2*(0,1) 2*(1,2) 2*(0,2)
    output E[3,3]: 6 values, in this order
             (0,0) (1,1) (2,2) 2*(0,1) 2*(1,2) 2*(0,2)

      stored multiply      add  step
           1        0        0  t1 = 0.5
           6        3        0  t2[i,j] = e[i,j], times t1 off the diagonal
           1        9        5  t3 = det(F)
           9       27       27  t5[a,j] = t2[a,b] * F[b,j]
           6       18       18  t6[i,j] = F[a,i] * t5[a,j]
           6        6        0  t4[i,j] = t3 * t6[i,j]
           6        3        0  E[i,j] = t4[i,j], times 2 off the diagonal

    """)
}

test "a report on twenty squarings names the prime that they were compared with" with scenarios {
  squares = List.filled_by(20, at => "x{at + 1} = x{at} * x{at}\n")
  steps = squares.map(line => "       1        1        0  {line}").join("")
  expect_output(
    "--report",
    "input x0\noutput x20\n{squares.join("")}",
    """
      Multiplications: 20 (direct evaluation takes 20)
      Additions:       0
      Intermediates:   19 values
      Comparison:      equal to direct evaluation on 3 sets of whole-number arrays (seed 1), in remainders modulo 4611686018427387847, since the exact values grow too long

      input  x0
      output x20

        stored multiply      add  step
      {steps}
      """,
  )
}
