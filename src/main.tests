// These tests run the real main on a simulated machine.
import server/scenarios { CommandResult, read_file, run_command }

const square = """
  input s, F[2,2]
  output C[2,2] symmetric
  C[i,j] = s * F[k,i] * F[k,j]
  """

fn with_tool(scene: fn()) {
  files = [("square.tensor", square[..]), ("bad.tensor", "input a\nx = a a\n")]
  scenarios.run(
    main,
    autostart: false,
    files: files.map(((name, text)) => (name, text.bytes)),
    scene,
  )
}

test "the report has the counts, the comparison, the layout and the steps" with scenarios {
  stdout = """
    Multiplications: 9 (direct evaluation takes 16)
    Additions:       6
    Intermediates:   3 values
    Comparison:      equal to direct evaluation on 3 sets of whole-number arrays (seed 1)

    input  s
    input  F[2,2]: 4 values, last index fastest
    output C[2,2]: 3 values, in this order
             (0,0) (0,1) (1,1)

      stored multiply      add  step
           3        6        6  t1[i,j] = F[k,i] * F[k,j]
           3        3        0  C[i,j] = s * t1[i,j]

    """
  with_tool(() => {
    expect run_command("--report", input: square) == CommandResult { stdout }
  })
}

test "the code goes to standard output or to a file, and says how it was compared" with scenarios {
  with_tool(() => {
    code = run_command("square.tensor --name metric").stdout
    expect code.contains("// Multiplications: 9 ") and code.contains("void metric(")
    expect run_command("square.tensor --name metric -o out.c") == CommandResult {}
    expect read_file("out.c") == code
    expect run_command("square.tensor --trials 0").stdout.contains("Comparison:      skipped")
  })
}

test "a mistake is shown in its line, exits with 1 and writes nothing" with scenarios {
  with_tool(() => {
    stderr = "bad.tensor:2:7: expected an operator or the end of the line\n  x = a a\n        ^\n"
    expect run_command("bad.tensor -o out.c") == CommandResult { exit_code: 1, stderr }
    expect read_file("out.c") is none
  })
}

test "a file that can't be read exits with 2" with scenarios {
  with_tool(() => {
    expect run_command("x")
      == CommandResult { exit_code: 2, stderr: "tensorloops: \"x\": no such file or folder\n" }
  })
}

test "a bad option exits with 2, and the formulas are never overwritten" with scenarios {
  with_tool(() => {
    option = each("--name for", "--trials -1", "-o ./square.tensor")
    expect run_command("square.tensor {option}").exit_code == 2
    expect read_file("square.tensor") == square
  })
}

test "formulas that come through a pipe aren't overwritten either" with scenarios {
  dot = "input a[3]\noutput p\np = a[i] * a[i]\n"
  scenarios.run(main, autostart: false, files: [("dot.tensor", dot.bytes)], () => {
    refusal = run_command("-o dot.tensor", input: dot)
    expect refusal.exit_code == 2 and refusal.stdout == "" and refusal.stderr.contains("-o/--out")
    expect read_file("dot.tensor") == dot
    expect run_command("dot.tensor --report").stdout.starts_with("Multiplications: 3 ")
  })
}

const exp_law = "input exp, u[3]\noutput w[3]\nw[i] = exp * u[i]\n"

test "the function can't take the name of one in C's library" with scenarios {
  with_tool(() => {
    name = each("exp", "expf", "expl", "sin", "abs", "exit", "printf")
    refusal = run_command("--name {name} {each("", "-o out.c")}", input: exp_law)
    expect refusal.exit_code == 2 and refusal.stdout == "" and refusal.stderr.contains("--name")
    expect read_file("out.c") is none
  })
}

test "a longer name is accepted, and a tensor or an index keeps such a name" with scenarios {
  stdout = """
    Multiplications: 3 (direct evaluation takes 3)
    Additions:       0
    Intermediates:   0 values
    Comparison:      equal to direct evaluation on 3 sets of whole-number arrays (seed 1)

    input  exp
    input  u[3]: 3 values, last index fastest
    output w[3]: 3 values, last index fastest

      stored multiply      add  step
           3        3        0  w[i] = exp * u[i]

    """
  with_tool(() => {
    expect run_command("--name exp_law --report", input: exp_law) == CommandResult { stdout }
    code = run_command("--name exp_law", input: exp_law.replace("[i]", "[sin]")).stdout
    expect code.contains("void exp_law(") and code.contains("w[sin] = exp * u[sin];")
  })
}

test "math.h's constants only clash with a name if the code includes that header" with scenarios {
  with_tool(() => {
    plain = "input NAN, M_PI[2]\noutput x\nx = NAN * M_PI[i] * M_PI[i]"
    code = run_command("--name INFINITY", input: plain).stdout
    expect code.contains("void INFINITY(\n  SCALAR NAN,\n  const SCALAR M_PI[2],")

    calling = "{plain} * sqrt(NAN)"
    expect run_command("", input: calling).stdout.contains("SCALAR NAN_,\n  const SCALAR M_PI_[2],")
    refusal = run_command("--name INFINITY", input: calling)
    expect refusal.exit_code == 2 and refusal.stdout == "" and refusal.stderr.contains("--name")
  })
}

test "output that can't be written exits with 3" with scenarios {
  with_tool(() => {
    expect run_command("square.tensor -o missing/out.c").exit_code == 3
  })
}

const radial: Str = embed "../examples/laws/radial.tensor"
const rubber: Str = embed "../examples/laws/rubber.tensor"
const flow = """
  # A Johnson-Cook flow stress, and a measure of damage.
  input B, n, C, exp, eps, rate0
  input D[2,2] symmetric, v[3]
  output sy, damage
  rate = sqrt(2/3 * D[i,j] * D[i,j])
  sy = (2.1e2 + B * pow(max(eps, 1e-30), n)) * (1 + C * log(max(rate / rate0, 1.0)))
  damage = abs(det(D)) * exp(exp) / max(0, eps - rate0) + min(v[i] * v[i], D[i,i]) / D[k,k]
  """
const parts = """
  input L[3,3], B[3,3], v[3]
  output D[3,3] symmetric, N[3,3] symmetric
  D[i,j] = L[i,j] / 2 + 0.5 * L[j,i]
  X[i,j] = B[i,j] / sqrt(v[k] * v[k])
  N[i,j] = X[i,j] + B[j,i] / sqrt(v[m] * v[m])
  """

test "a law compiles from one file, with each divisor and call worked out once" with scenarios {
  (source, options, divisions, calls) =
    each((radial, "", 4, 3), (rubber, "", 4, 2), (flow, "--trials 50", 3, 9), (parts, "", 1, 1))
  scenarios.run(main, autostart: false, files: [("law.tensor", source.bytes)], () => {
    expect run_command("law.tensor -o law.c {options}") == CommandResult {}
    code = read_file("law.c") else panic("no code was saved")
    expect code.contains("// Divisions:       {divisions}\n// Function calls:  {calls}\n")
    expect code.contains("with exact stand-ins")
  })
}

test "the example laws take what their divisions allow" with scenarios {
  (source, count) = each((radial, 26), (rubber, 50))
  scenarios.run(main, autostart: false, () => {
    expect run_command("--report", input: source).stdout.starts_with("Multiplications: {count} ")
  })
}

test "halves that add and divide differently are still symmetric" with scenarios {
  halves = """
    input mu, a, b, c, A[3,3], B[3,3]
    output S[3,3] symmetric
    S[i,j] = mu/3*A[i,j] + A[j,i]*mu/3 + mu/(a - b + c)*B[i,j] + B[j,i]*mu/(c + a - b)
    """
  scenarios.run(main, autostart: false, files: [("halves.tensor", halves.bytes)], () => {
    expect run_command("halves.tensor -o halves.c") == CommandResult {}
  })
}

test "a mistake exits with 1, and says what and where it is" with scenarios {
  (source, place, word) = each(
    (
      "input a, b, A[3,3]\noutput S[3,3] symmetric\nS[i,j] = A[i,j] / pow(a, b) + A[j,i] / pow(b, a)\n",
      "3:1",
      "symmetric",
    ),
    ("input a[3], b[3]\noutput c\nc = a[i] / b[i]\n", "3:14", "divisor"),
    ("input a[3]\noutput c[3]\nc[i] = sqrt(a[i])\n", "3:15", "argument"),
    ("input a[3]\noutput c[3]\nc[i] = a[i] / 0.0\n", "3:15", "zero"),
  )

  scenarios.run(main, autostart: false, () => {
    refusal = run_command("--report", input: source)
    expect refusal.exit_code == 1 and refusal.stdout == ""
    expect refusal.stderr.starts_with("<stdin>:{place}: ") and refusal.stderr.contains(word)
  })
}
