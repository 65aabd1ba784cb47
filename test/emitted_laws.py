#!/usr/bin/env python3
"""Runs the C that $PROGRAM emits for laws with fractions, divisions and calls, and compares it with
an evaluator of its own, which uses the real functions and none of the compiler's stand-ins.

Each function runs as C on doubles and on floats, and as C++ on a number type that counts the
operations and prints each divisor and argument.
"""
import ast
import math
import random
import re
import subprocess
from fractions import Fraction

from harness import C99, C_PRELUDE, EXAMPLES, Call, compiles, emitted, results, run_calls, skip_without
from indexed import SYMMETRIC_KINDS, USUAL_SIZES, Indexed, points, random_tensor

LAWS = EXAMPLES / "laws"
LARGEST_FLOAT = 3.4e38
FUNCTIONS = {"sqrt": math.sqrt, "exp": math.exp, "log": math.log, "abs": abs, "pow": math.pow,
             "min": min, "max": max, "divide": lambda divisor: 1 / Fraction(divisor)}

# The indices x, y and z have size 2, and the others have size 3.
FLOW = """input B, n, C, exp, eps, rate0, D[2,2] symmetric, v[3]
output sy, damage
rate = sqrt(2/3 * D[x,y] * D[x,y])
sy = (2.1e2 + B * pow(max(eps, 1e-30), n)) * (1 + C * log(max(rate / rate0, 1.0)))
damage = abs(det(D)) * exp(exp) / max(0, eps - rate0) + min(v[i] * v[i], D[x,x]) / D[z,z]
"""
DIRECTION = """input sy, dev[3,3] symmetric
output s[3,3] symmetric
q = sqrt(3/2 * dev[i,j] * dev[i,j])
s[i,j] = sy * dev[i,j] / max(q, 1e-30)
"""
# Guarded laws on an unstressed element: the SCALAR, the law, and the inputs that aren't zero.
UNSTRESSED = [
    ("float", DIRECTION, {"sy": 4e8}),
    ("double", DIRECTION.replace("1e-30", "1e-300"), {"sy": 4e8}),
    ("float", "input mu, dg, q\noutput f\nf = 1 - 3 * dg * mu / (q + 1e-30)", {"mu": 8e10}),
    ("float", "input h, g, dev[3,3] symmetric\noutput C[3,3,3,3] symmetric(ijkl = jikl = ijlk = klij)\n"
              "C[i,j,k,l] = h * dev[i,j] / g * dev[k,l] / g", {"h": 2, "g": 1e-30}),
    ("float", "input sy, g, dev[3,3] symmetric\noutput s[3,3] symmetric\ns[i,j] = sy * (dev[i,j] / g)",
     {"sy": 4e8, "g": 1e-30}),
    ("float", "input g, dev[3,3] symmetric\noutput lode\nlode = 27/2 * det(dev) / g / g / g", {"g": 1e-20}),
    ("float", "input dg, q\noutput f\nf = 3 / max(q, 1e-30) * dg * 8e10", {}),
]
DECLARATIONS = "input a, log, NAN, u[3], A[3,3], S[3,3] symmetric, R[2,2]\noutput pow, out[3,3]\n"
ATOMS = ["a", "log", "NAN", "2", "7", "0.5", "2.5e-1", "det(A)", "det(S)", "det(R)", "S[@,@]", "(u[@] * u[@])"]
FORMS = ["(? + ?)", "(? - ?)", "(-? * ?)", "(? / ?)", "(? / ? * ?)", "(? / 3)", "abs(?)", "sqrt(abs(?))",
         "log(max(?, 1e-3))", "exp(min(?, 2))", "pow(?, 1/3 * 6)", "pow(max(1, ?), -2/3)", "max(?, ?)"]

COUNTING_PRELUDE = """#include <math.h>
#include <stdio.h>
static long multiplications, additions, divisions, calls;
struct Counted {
  double value;
  constexpr Counted(double value = NAN) : value(value) {}
  void operator+=(Counted other) { additions++; value += other.value; }
  void operator-=(Counted other) { additions++; value -= other.value; }
};
Counted operator+(Counted, Counted);  // Only the check of SCALAR's type names this.
Counted operator*(Counted a, Counted b) { multiplications++; return a.value * b.value; }
Counted operator/(Counted a, Counted b) { divisions++; printf("divide %.17g\\n", b.value); return a.value / b.value; }
#define ONE(f, name) Counted f(Counted a) { calls++; printf(name " %.17g\\n", a.value); return f(a.value); }
#define TWO(f, name) Counted f(Counted a, Counted b) { \\
  calls++; printf(name " %.17g %.17g\\n", a.value, b.value); return f(a.value, b.value); }
ONE(sqrt, "sqrt") ONE(exp, "exp") ONE(log, "log") ONE(fabs, "abs") TWO(pow, "pow") TWO(fmin, "min") TWO(fmax, "max")
#define SCALAR Counted
#define SHOW(x) printf("value %.17g\\n", (x).value)
#define END printf("did %ld %ld %ld %ld\\nend\\n", multiplications, additions, divisions, calls); \\
  multiplications = additions = divisions = calls = 0
"""


def determinant(rows):
    if not rows:
        return 1
    return sum((-1) ** at * first * determinant([row[:at] + row[at + 1:] for row in rows[1:]])
               for at, first in enumerate(rows[0]))


class Evaluation:
    """Every tensor's entries, and each division and call. All but the functions are exact."""

    def __init__(self, source, draw):
        self.tensors = {"delta": {(i, j): int(i == j) for i in range(3) for j in range(3)}}
        self.calls = []
        for line in re.sub(r"\n +", " ", re.sub("#.*", "", source)).splitlines():
            if line.startswith("input"):
                for declaration in line[5:].strip().split(", "):
                    self.tensors[re.match(r"\w+", declaration)[0]] = draw(declaration)
            elif line and not line.startswith("output"):
                left, right = (ast.parse(side, mode="eval").body for side in line.split(" = "))
                (name, indices), value = self.reference(left), self.value(right)
                self.tensors[name] = {tuple(p[i] for i in indices): value.at(p) for p in points(indices, USUAL_SIZES)}

    def largest(self):
        return max(abs(value) for entries in self.tensors.values() for value in entries.values())

    def reference(self, node):
        name, *indices = re.findall(r"\w+", ast.unparse(node))
        return name, indices

    def scalar(self, number):
        return Indexed([], USUAL_SIZES, lambda _: number)

    def call(self, name, nodes):
        arguments = [self.value(node).at({}) for node in nodes]
        self.calls.append([name, *arguments])
        return self.scalar(FUNCTIONS[name](*arguments))

    def value(self, node):
        if isinstance(node, ast.Constant):
            return self.scalar(Fraction(repr(node.value)))
        if isinstance(node, ast.UnaryOp):
            return -self.value(node.operand)
        if isinstance(node, ast.Call) and node.func.id == "det":
            entries = self.tensors[node.args[0].id]
            size = range(math.isqrt(len(entries)))
            return self.scalar(determinant([[entries[i, j] for j in size] for i in size]))
        if isinstance(node, ast.Call):
            return self.call(node.func.id, node.args)
        if isinstance(node, ast.BinOp):
            left = self.value(node.left)
            if isinstance(node.op, ast.Div):
                return left * self.call("divide", [node.right])
            right = self.value(node.right)
            return left * right if isinstance(node.op, ast.Mult) else left + (right if isinstance(node.op, ast.Add) else -right)
        name, indices = self.reference(node)
        return Indexed(indices, USUAL_SIZES, lambda point: self.tensors[name][tuple(point[i] for i in indices)])


def random_law(rng):
    names = (f"k{number}" for number in range(1000))

    def scalar(depth):
        if depth == 0:
            return rng.choice(ATOMS).replace("@", next(names))
        return re.sub(r"\?", lambda _: scalar(rng.randrange(depth)), rng.choice(FORMS))

    return (f"{DECLARATIONS}pow = {scalar(3)}\n"
            f"out[i,j] = A[i,m] / {scalar(2)} * S[m,j] - {scalar(2)} * delta[i,j] / (1 + abs(pow))\n")


def with_mixed_kinds(source, rng):
    return re.sub(r"(?<=\[3,3\] )symmetric", lambda _: rng.choice(SYMMETRIC_KINDS), source)


def evaluations(source, rng):
    """Runs on random inputs, and on ones that are mostly 0, wherever the formulas have a value."""
    for largest in (50, 50, 50, 1, 1, 0):
        try:
            yield Evaluation(source, lambda declaration: {
                entry: Fraction(value, 16) for entry, value in random_tensor(declaration, rng, largest).items()})
        except (ZeroDivisionError, ValueError):
            pass


def zero_but_for(given, source):
    return Evaluation(source, lambda declaration: random_tensor(declaration, random.Random(), 0)
                      | given.get(re.match(r"\w+", declaration)[0], {}))


def radial_return(source, strain, stress, plastic_strain):
    given = {"K": {(): 100}, "mu": {(): 50}, "H": {(): 50}, "sy": {(): 1}, "de": {(0, 0): strain}}
    run = zero_but_for(given, source)
    assert math.isclose(run.tensors["eps"][()], plastic_strain)
    assert all(math.isclose(value, stress[i] * (i == j)) for (i, j), value in run.tensors["s"].items())
    return run


def are_close(got, wanted, tolerance):
    margin = tolerance * max(1e-3, *map(abs, wanted))
    return len(got) == len(wanted) and all(abs(float(a) - b) <= margin for a, b in zip(got, wanted))


def check_cases(compiler, definitions, cases, tolerance):
    calls = [Call(name, code, run.tensors, float) for name, code, run in cases]
    for (name, _, run), call, lines in zip(cases, calls, run_calls(compiler, definitions, calls)):
        values = [rest[0] for word, *rest in lines if word == "value"]
        assert are_close(values, call.expected, tolerance), f"{name}: expected {call.expected}, but got {values}"
        for word, *rest in lines:
            if word == "did":
                assert rest == call.counts, f"{name} did {rest}, but its heading has {call.counts}"
            elif word != "value":
                assert any(word == own and are_close(rest, arguments, tolerance) for own, *arguments in run.calls), \
                    f"{name} did {word} {rest}, which its formulas don't"


def check_unstressed():
    for scalar, source, given in UNSTRESSED:
        code = emitted(source)
        run = zero_but_for({name: {(): Fraction(value)} for name, value in given.items()}, source)
        check_cases([*C99, f"-DSCALAR={scalar}"], C_PRELUDE + code, [("model", code, run)], 0)


def check_solver_order():
    rotation = ("input Q[3,3], s0[3,3] voigt, back[3,3] symmetric\noutput s[3,3] voigt\n"
                "s[i,j] = Q[i,a] * s0[a,b] * Q[j,b] - back[i,j]")
    given = "IN{0, -1, 0, 1, 0, 0, 0, 0, 1}, IN{10, 20, 30, 40, 50, 60}, IN{1, 2, 3, 4, 5, 6}, out"
    for scalar in ("double", "long"):
        assert results(rotation, scalar, given, 6) == [19, 6, 24, -42, 55, -53]

    elastic = (LAWS / "elastic.tensor").read_text()
    assert results(elastic, "double", "4, 3, IN{1, 2, 3, 4, 6, 8}, out, out + 6", 7) == [18, 24, 30, 12, 18, 24, 252]

    rate = "input L[3,3]\noutput rate[3,3] voigt(engineering)\nrate[i,j] = (L[i,j] + L[j,i])"
    given = "IN{1, 2, 3, 4, 5, 6, 7, 8, 9}, out"
    assert results(f"{rate} / 2", "double", given, 6) == [1, 5, 9, 6, 14, 10]
    assert results(rate, "long", given, 6) == [2, 10, 18, 12, 28, 20]

    # An integer couldn't hold half of an odd shear.
    halved = "input e[3,3] voigt(engineering)\noutput x[3,3]\nx[i,j] = e[i,j]"
    assert results(halved, "float", "IN{1, 2, 3, 5, 7, -9}, out", 9) == [1, 2.5, -4.5, 2.5, 2, 3.5, -4.5, 3.5, 3]
    assert not compiles(["gcc", "-w", "-DSCALAR=long"], emitted(halved))


def check_scalar_types():
    for value, needs_floating_point in [("a / 2", True), ("1e300 * a", True), ("1e-300 * a", True), ("1 / a", True),
                                        ("a / (1 - 1)", True), ("abs(a)", True), ("max(a, 0)", True),
                                        ("4 / 2 * a", False), ("2.1e5 * det(A)", False)]:
        code = emitted(f"input a, A[3,3]\noutput x\nx = {value}\n")
        for scalar in ("float", "double"):
            fits = scalar == "double" or "300" not in value
            assert compiles([*C99, f"-DSCALAR={scalar}"], code) == fits, f"{value} with {scalar}"
        for scalar in ("int", "long", "long long", "unsigned", "short"):
            assert compiles(["gcc", "-w", f"-DSCALAR={scalar}"], code) != needs_floating_point, f"{value} with {scalar}"


def check_names():
    """Any word in this machine's math.h may name a tensor, even in gcc's default mode."""
    header = subprocess.check_output(["gcc", "-E", "-dD", "-P", "-xc", "-"], input="#include <math.h>", text=True)
    names = sorted(set(re.findall(r"\b[A-Za-z]\w*", header)) - {"out", "delta", "input", "output", "symmetric"})
    assert {"NAN", "M_PI", "fmax", "float_t", "y1"} <= set(names)
    calls = "sqrt(exp(log(abs(pow(min(max(1, 2), 3), 4)))))"
    assert compiles(["gcc", "-Werror"], emitted(f"input {', '.join(names)}\noutput out\nout = {calls} + {' + '.join(names)}"))


def main():
    skip_without("gcc", "g++")
    rng = random.Random(1)
    radial = (LAWS / "radial.tensor").read_text()
    sources = [radial, (LAWS / "rubber.tensor").read_text(), FLOW] * 4 + [random_law(rng) for _ in range(100)]
    sources += [with_mixed_kinds(source, random.Random(seed)) for seed, source in enumerate(sources[:40])]
    functions, cases = "", []
    for number, source in enumerate(sources):
        name = f"model{number}"
        code = emitted(source, name)
        functions += code
        runs = list(evaluations(source, rng))
        if number == 0:
            runs += [radial_return(source, Fraction(3, 100), [4, 2.5, 2.5], 0.01), radial_return(source, 0, [0, 0, 0], 0)]
        cases += [(name, code, run) for run in runs]

    assert len(cases) > 3 * len(sources) and {"model0", "model1", "model2"} <= {name for name, _, _ in cases}
    check_cases(C99, C_PRELUDE + functions, cases, 1e-11)
    in_range = [case for case in cases if case[2].largest() < LARGEST_FLOAT]
    check_cases([*C99, "-DSCALAR=float"], C_PRELUDE + functions, in_range, 1e-3)
    check_cases(["g++"], COUNTING_PRELUDE + functions, cases, 1e-11)
    check_unstressed()
    check_solver_order()
    check_scalar_types()
    check_names()


main()
