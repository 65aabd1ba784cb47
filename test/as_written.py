#!/usr/bin/env python3
"""Checks that the C which $PROGRAM emits rounds as the formulas do, so that clamps and guards work.

Everything is run as float and as double, and compared with no tolerance.
"""
import ctypes
import itertools
import math
import random
import re

from harness import C99, compiler_errors, emitted, output_of, results, skip_without

SCALARS = ("float", "double")

CLAMPS = """input q, sy, n, e, ef
output over, damage, root, soft, kept
over = pow(max(q,sy)/sy - 1, n)
damage = pow(1 - min(e,ef)/ef, 0.1)
root = sqrt(max(q,425)/425 - 1)
soft = sqrt(1 - min(e,0.85)/0.85)
scale = 425/max(q,425)
kept = pow(1 - scale, 0.1)
"""
GUARDS = """input p, a, b, u[3], v[3], e[3,3] voigt, s[3,3] voigt
output K, y, z, w, n[3,3] voigt
K = p/(e[k,k] + 1e-30)
y = log(u[i]*v[i] + 1e-30)
g = -a - b + 1e-30
z = p/g
first = max(1e-30 + a + b, 1)
w = first * p/(a + b + 1e-30)
q = sqrt(s[i,j]*s[i,j] - s[k,k]*s[l,l]/3 + 1e-30)
n[i,j] = (s[i,j] - s[k,k]*delta[i,j]/3) / q
"""
CUBED = """input s[3,3] voigt
output y
y = (s[i,j]*s[i,j]/1.6e17) * (s[k,l]*s[k,l]/1.6e17) * (s[m,n]*s[m,n]/1.6e17)
"""
TINY_GUARD = "input q, dev[3,3] voigt\noutput n[3,3] voigt\nn[i,j] = dev[i,j]/max(q,1e-40)\n"


INPUTS = "input a, b, c, u[3], v[3], A[3,3]\n"
NUMBERS = ["3", "7", "425", "0.1", "0.85", "2.1e5", "1e-6"]

# Runs each law beside the same law by hand, and names those that differ where they have a value.
PRELUDE = """#include <math.h>
#include <stdio.h>
static unsigned long long state = 1;
static int has_value;
static SCALAR over(SCALAR dividend, SCALAR divisor) {
  if (divisor == 0) has_value = 0;
  return dividend / divisor;
}
// With few choices, values are often equal or cancel.
static SCALAR drawn(int choices) {
  state = state * 6364136223846793005ULL + 1442695040888963407ULL;
  return (SCALAR)(((int)(state >> 33) % choices - choices / 2) * 0.85);
}
#define DOT (u[0]*v[0] + u[1]*v[1] + u[2]*v[2])
#define TRACE (A[0] + A[4] + A[8])
#define CHECK(law, by_hand) for (int run = 0; run < 200; run++) { \\
  const int choices = run % 2 ? 5 : 2001; \\
  SCALAR a = drawn(choices), b = drawn(choices), c = drawn(choices), u[3], v[3], A[9], got[10], want[10]; \\
  for (int n = 0; n < 9; n++) A[n] = drawn(choices), u[n % 3] = drawn(choices), v[n % 3] = drawn(choices); \\
  has_value = 1; \\
  law(a, b, c, u, v, A, got, got + 1); \\
  by_hand \\
  for (int n = 0; n < 10; n++) if (has_value && isfinite(want[n])) puts(got[n] == want[n] ? "same" : #law); \\
}
"""


class Law:
    """A random law, as formulas and as C. Each part of it is a pair of those two spellings.

    The compiler may reorder a product and combine its numbers. So a term here has at most one number,
    and multiplies just two values at a time, with a division before it multiplies again.
    """

    def __init__(self, rng):
        self.rng, self.formulas, self.statements, self.sums = rng, [], [], []
        x = self.sum(2) if rng.random() < 0.5 else self.term(2)
        tensor = self.tensor()
        source = f"{INPUTS}output x, T[3,3]\n{''.join(self.formulas)}x = {x[0]}\nT[i,j] = {tensor[0]}\n"
        indices = itertools.count()
        self.source = re.sub(r"u\[@\] \* v\[@\]|A\[@,@\]", lambda use: use[0].replace("@", f"k{next(indices)}"), source)
        self.by_hand = f"{''.join(self.statements)}want[0] = {x[1]}; for (int n = 0; n < 9; n++) want[n + 1] = {tensor[1]};"

    def tensor(self):
        """Its C is for the entry at offset n."""
        numbers = [self.rng.choice(NUMBERS)]
        if self.rng.random() < 0.3:
            dividend, divisor = self.variable(1), self.operand(1, numbers)
            return f"A[i,j] - {dividend[0]} * delta[i,j] / {divisor[0]}", f"A[n] - over({dividend[1]} * (n % 4 == 0), {divisor[1]})"
        text, c = self.quotient(1, numbers)
        return self.rng.choice([f"{text} * A[i,j]", f"A[i,j] * ({text})"]), f"A[n] * {c}"

    def named(self, value):
        name = f"r{len(self.formulas)}"
        self.formulas.append(f"{name} = {value[0]}\n")
        self.statements.append(f"const SCALAR {name} = {value[1]}; ")
        return name, name

    def variable(self, depth):
        kind = self.rng.randrange(5) if depth else None
        if kind == 0:
            return self.named(self.term(depth - 1))
        if kind == 1:
            name, first, second = self.rng.choice(["min", "max"]), self.term(depth - 1), self.operand(0, NUMBERS[:])
            return f"{name}({first[0]}, {second[0]})", f"(SCALAR)f{name}({first[1]}, {second[1]})"
        if kind == 2:
            return self.named(self.sum(depth - 1))
        if kind == 3:
            text, c = self.sum(depth - 1)
            return f"({text})", c
        return self.rng.choice([("a", "a"), ("b", "b"), ("c", "c"), ("A[@,@]", "TRACE"), ("(u[@] * v[@])", "DOT")])

    def operand(self, depth, numbers):
        """A variable, or else one of the numbers that the term may still use."""
        if numbers and self.rng.random() < 0.4:
            number = numbers.pop(self.rng.randrange(len(numbers)))
            return number, f"(SCALAR){number}"
        return self.variable(depth)

    def product(self, depth, numbers, first):
        if self.rng.random() < 0.5:
            return first
        if depth and self.rng.random() < 0.3:
            text, c = self.quotient(depth - 1, numbers)
            return f"{first[0]} * ({text})", f"({first[1]} * {c})"
        text, c = self.operand(depth, numbers)
        return f"{first[0]} * {text}", f"({first[1]} * {c})"

    def quotient(self, depth, numbers):
        value = ("u[@] * v[@]", "DOT") if self.rng.random() < 0.1 else self.operand(depth, numbers)
        for _ in range(self.rng.choice([1, 1, 2])):
            dividend, divisor = self.product(depth, numbers, value), self.operand(depth, numbers)
            value = f"{dividend[0]} / {divisor[0]}", f"over({dividend[1]}, {divisor[1]})"
        return value

    def term(self, depth):
        numbers = [self.rng.choice(NUMBERS)]
        first = self.quotient(depth, numbers) if self.rng.random() < 0.7 else self.variable(depth)
        return self.product(depth, numbers, first)

    def sum(self, depth):
        """It often repeats a term, or has the terms of an earlier sum in another order."""
        if self.sums and self.rng.random() < 0.5:
            terms = self.rng.choice(self.sums)
        else:
            values = [self.term(depth) for _ in range(self.rng.randint(1, 3))]
            numbers = [(number, f"(SCALAR){number}") for number in ("1e-30", self.rng.choice(NUMBERS))]
            values += self.rng.sample(values + numbers, self.rng.randint(1, 3))
            terms = [(self.rng.choice("+-"), value) for value in values]
            self.sums.append(terms)
        self.rng.shuffle(terms)
        text, c = (" ".join(f"{sign} {value[at]}" for sign, value in terms).removeprefix("+ ") for at in (0, 1))
        return text, f"({c})"


def check_clamps():
    for scalar in SCALARS:
        got = results(CLAMPS, scalar, "0, 425, 1.5, 1, 0.21, out, out + 1, out + 2, out + 3, out + 4", 5)
        assert got == [0] * 5, f"as {scalar}, the clamps give {got}"


def check_guards():
    inputs = "0, 1, -1, IN{1, 1, 0}, IN{1, -1, 0}, IN{0.001, -0.001, 0, 0, 0, 0}, IN{2, 2, 2, 0, 0, 0}"
    for scalar in SCALARS:
        got = results(GUARDS, scalar, f"{inputs}, out, out + 1, out + 2, out + 3, out + 4", 10)
        assert [got[0], round(got[1], 2), *got[2:]] == [0, -69.08] + [0] * 8, f"as {scalar}, the guards give {got}"


def is_refused_as_float(source):
    """If it is, the line that fails has to say why."""
    code = emitted(source)
    errors = compiler_errors([*C99, "-DSCALAR=float"], code)
    for line in re.findall(r"<stdin>:(\d+):\d+: error", errors or "")[:1]:
        assert "outside a float's normal range" in code.splitlines()[int(line) - 1], errors
    return errors is not None


def check_numbers_that_need_doubles():
    assert is_refused_as_float(CUBED) and is_refused_as_float(TINY_GUARD)
    assert math.isclose(results(CUBED, "double", "IN{4e8, 0, 0, 0, 0, 0}, out", 1)[0], 1, rel_tol=1e-15)
    assert results(TINY_GUARD, "double", "0, IN{0, 0, 0, 0, 0, 0}, out", 6) == [0] * 6


def check_every_place_for_a_number():
    """As float, code is refused just if one of its constants would be 0, subnormal or infinite."""
    forms = ["@ * u[i]", "u[i] / @", "a / @ * u[i]", "@ / a * u[i]", "u[i] * max(a, -@)", "u[i] * (a + @)",
             "u[i] * @ * 1e-20", "1e20 * (a * @) * u[i]", "u[i] * @ / @", "u[i] * (@ - @ + 0.5)", "u[i]\nspare = @"]
    numbers = ["1e-60", "1e-40", "1.1754942e-38", "1.17549435e-38", "1e-30", "1e30", "3.4028235e38", "3.4028236e38", "1e60"]
    for form, number in itertools.product(forms, numbers):
        source = f"input a, u[3]\noutput x[3]\nx[i] = {form.replace('@', number)}\n"
        constants = re.findall(r"\b\d+(?:\.\d+)?(?:e[-+]?\d+)?", re.sub("//.*", "", emitted(source)))
        fits = all(size == 0 or 2**-126 <= ctypes.c_float(size).value < math.inf for size in map(float, constants))
        assert is_refused_as_float(source) != fits, source


def check_random_laws():
    laws = {f"law{seed}": Law(random.Random(seed)) for seed in range(300)}
    functions = "".join(emitted(law.source, name) for name, law in laws.items())
    checks = "".join(f"CHECK({name}, {law.by_hand})\n" for name, law in laws.items())
    for scalar in SCALARS:
        verdicts = output_of([*C99, f"-DSCALAR={scalar}"], functions + PRELUDE, checks).split()
        wrong = [laws[name].source for name in set(verdicts) - {"same"}]
        assert not wrong, f"as {scalar}, {len(wrong)} laws differ from C, such as\n{min(wrong, key=len)}"
        assert len(verdicts) > 1000 * len(laws)


def main():
    skip_without("gcc")
    check_random_laws()
    check_clamps()
    check_guards()
    check_every_place_for_a_number()
    check_numbers_that_need_doubles()


main()
