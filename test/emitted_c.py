#!/usr/bin/env python3
"""Compiles the C that $PROGRAM emits, runs it, and compares it with an evaluator of its own.

The arrays are laid out as the C's heading says. Each function runs as C on doubles, and as C++ on a
number type that counts the operations. src/compiler.tests runs the C without needing a compiler.
"""
import random
import re

from harness import C99, C_PRELUDE, EXAMPLES, Call, emitted, run_calls, skip_without
from indexed import USUAL_SIZES, Indexed, kind_of, points, random_tensor

MODULUS = 2**64
DECLARATIONS = """input a, int, total, u[{n}], w[{m}], R[{n},{m}], A[{n},{n}], S[{n},{n}] symmetric
input Y[{n},{n},{n}] symmetric(ijk = jki), M[{n},{m},{n}] symmetric(ijk = kji)
input C[{n},{n},{n},{n}] symmetric(ijkl = jikl = klij)
"""
BY_SHAPE = {"": ["a", "int", "total", "2"], "n": ["u"], "m": ["w"], "nm": ["R"], "nnn": ["Y"],
            "nn": ["A", "S", "S"], "nmn": ["M"], "nnnn": ["C"]}
OTHER_SIZES = [{"n": n, "m": m} for n, m in [(1, 4), (2, 11), (3, 1), (4, 5), (5, 3)]]
COUNTING_PRELUDE = """#include <cstdio>
static long multiplications, additions;
struct Counted {
  unsigned long long value;
  constexpr Counted(long long value = 0xdeadbeef) : value(value) {}
  void operator+=(Counted other) { additions++; value += other.value; }
  void operator-=(Counted other) { additions++; value -= other.value; }
};
Counted operator*(Counted a, Counted b) { multiplications++; return a.value * b.value; }
#define SCALAR Counted
#define SHOW(x) printf("value %llu\\n", (x).value)
#define END printf("did %ld %ld 0 0\\nend\\n", multiplications, additions); multiplications = additions = 0
"""


def evaluate(source, sizes, rng, largest):
    """Returns every tensor's entries, with random ones for the inputs."""
    tensors = {"delta": {(i, j): int(i == j) for i in range(sizes["n"]) for j in range(sizes["n"])}}

    def read(name, letters):
        values = {(): int(name)} if name.isdigit() else tensors[name]
        return Indexed(list(letters), sizes, lambda point: values[tuple(point[i] for i in letters)])

    reference = r"(\w+)(?:\[(.*?)\])?"
    for line in re.sub(r"\n +", " ", re.sub("#.*", "", source)).splitlines():
        if line.startswith("input"):
            for declaration in line[5:].strip().split(", "):
                tensors[re.match(r"\w+", declaration)[0]] = random_tensor(declaration, rng, largest)
        elif line and not line.startswith("output"):
            left, right = line.split(" = ")
            calls = re.sub(reference, r"read('\1', '\2')", right).replace(",", "").replace("' '", "','")
            value = eval(calls, {"read": read})
            name, letters = re.match(reference, left.replace(",", "")).groups("")
            tensors[name] = {tuple(p[i] for i in letters): value.at(p) for p in points(letters, sizes)}
    return tensors


def random_term(free, rng):
    while True:
        uses = list(free) + 2 * rng.sample("mnpz", rng.randint(0, 3))
        rng.shuffle(uses)
        factors = []
        while uses or not factors:
            rank = rng.choice([0, 1, 2, 2, 2, 3, 4])
            indices, uses = uses[:rank], uses[rank:]
            names = BY_SHAPE.get("".join(map(kind_of, indices)), ["?"])
            if len(indices) == 2 and "i" in indices and "A" in names:
                names = names + ["delta"]
            factors.append(rng.choice(names) + (f"[{','.join(indices)}]" if indices else ""))
        if not any("?" in factor for factor in factors):
            return " * ".join(factors)


def random_model(sizes, rng):
    free = rng.choice(["", "i", "ij", "ij", "ix", "ijx", "ijkl"])
    shape = f"[{','.join(str(sizes[kind_of(index)]) for index in free)}]" if free else ""
    indices = f"[{','.join(free)}]" if free else ""
    first = random_term(free, rng)
    second = first.replace("int", "a").translate(str.maketrans("ij", "ji")) if "j" in free else first
    formula = f"{first} + {second}" + rng.choice(["", f" - a * ({random_term(free, rng)} - {first})"])
    return f"{DECLARATIONS.format(**sizes)}output out{shape}\nout{indices} = {formula}\n"


def check_as_doubles(functions, calls):
    for call, lines in zip(calls, run_calls(C99, C_PRELUDE + functions, calls)):
        values = [float(value) for _, value in lines]
        assert values == call.expected, f"{call.name}: expected {call.expected}, but got {values}"


def check_counted(functions, calls):
    for call, lines in zip(calls, run_calls(["g++"], COUNTING_PRELUDE + functions, calls)):
        expected = [["value", str(value % MODULUS)] for value in call.expected] + [["did", *call.counts]]
        assert lines == expected, f"{call.name}: expected {expected}, but got {lines}"


def main():
    skip_without("gcc", "g++")
    rng = random.Random(1)
    examples = sorted(EXAMPLES.glob("*.tensor"))
    assert examples
    models = [(path.read_text(), USUAL_SIZES) for path in examples]
    models += [(random_model(sizes, rng), sizes) for sizes in [USUAL_SIZES] * 150 + OTHER_SIZES * 15]
    functions, counted_calls, plain_calls = "", [], []
    for number, (source, sizes) in enumerate(models):
        name = f"model{number}"
        code = emitted(source, name)
        functions += code
        for largest in (999, 2**62):
            counted_calls.append(Call(name, code, evaluate(source, sizes, rng, largest), int))

        # These values are small enough for doubles to be exact, and many of them are 0.
        plain_calls.append(Call(name, code, evaluate(source, sizes, rng, 3), int))

    assert all(call.expected for call in plain_calls)
    check_as_doubles(functions, plain_calls)
    check_counted(functions, counted_calls)


main()
