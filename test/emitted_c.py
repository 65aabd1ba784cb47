#!/usr/bin/env python3
"""Compiles the C that $PROGRAM emits, runs it, and compares it with an evaluator of its own.

The arrays are laid out as the C's heading says. Each function runs as C on doubles, and as C++ on a
number type that counts the operations. src/compiler.tests runs the C without needing a compiler.
"""
import itertools
import os
import random
import re
import shutil
import subprocess
from pathlib import Path

MODULUS = 2**64
# In a model, the indices x, y and z have size m, and the others have size n.
DECLARATIONS = """input a, int, total, u[{n}], w[{m}], R[{n},{m}], A[{n},{n}], S[{n},{n}] symmetric
input Y[{n},{n},{n}] symmetric(ijk = jki), M[{n},{m},{n}] symmetric(ijk = kji)
input C[{n},{n},{n},{n}] symmetric(ijkl = jikl = klij)
"""
BY_SHAPE = {"": ["a", "int", "total", "2"], "n": ["u"], "m": ["w"], "nm": ["R"], "nnn": ["Y"],
            "nn": ["A", "S", "S"], "nmn": ["M"], "nnnn": ["C"]}
SYMMETRIC_KINDS = ("symmetric", "voigt", "voigt(engineering)")
USUAL_SIZES = {"n": 3, "m": 2}
OTHER_SIZES = [{"n": n, "m": m} for n, m in [(1, 4), (2, 11), (3, 1), (4, 5), (5, 3)]]
HARNESS = """#include <cstdio>
static long multiplications, additions;
struct Counted {
  unsigned long long value;
  constexpr Counted(long long value = 0xdeadbeef) : value(value) {}
  void operator+=(Counted other) { additions++; value += other.value; }
  void operator-=(Counted other) { additions++; value -= other.value; }
};
Counted operator*(Counted a, Counted b) { multiplications++; return a.value * b.value; }
static void show(const char *name, const Counted *values, int count) {
  for (int n = 0; n < count; n++) printf("%s %llu\\n", name, values[n].value);
}
#define SCALAR Counted
"""
C_HARNESS = """#include <stdio.h>
static void show(const char *name, const double *values, int count) {
  for (int n = 0; n < count; n++) printf("%s %.17g\\n", name, values[n] + 0.0);  // -0 prints as 0
}
"""


def kind_of(index):
    return "m" if index in "xyz" else "n"


def points(indices, sizes):
    for values in itertools.product(*(range(sizes[kind_of(index)]) for index in indices)):
        yield dict(zip(indices, values))


class Indexed:
    """A value for each choice of the indices. An index that's given twice is summed."""

    def __init__(self, indices, sizes, value_at):
        self.free = sorted(index for index in indices if indices.count(index) == 1)
        self.sizes = sizes
        self.values = {}
        for point in points(sorted(set(indices)), sizes):
            self.values[self.key(point)] = self.values.get(self.key(point), 0) + value_at(point)

    def key(self, point):
        return tuple(point[index] for index in self.free)

    def at(self, point):
        return self.values[self.key(point)]

    def __mul__(self, other):
        return Indexed(self.free + other.free, self.sizes, lambda point: self.at(point) * other.at(point))

    def __add__(self, other):
        return Indexed(self.free, self.sizes, lambda point: self.at(point) + other.at(point))

    def __neg__(self):
        return Indexed(self.free, self.sizes, lambda point: -self.at(point))

    def __sub__(self, other):
        return self + -other


def random_tensor(declaration, rng, largest):
    sizes = [int(size) for size in re.findall(r"\d+", declaration.partition("[")[2])]
    words = re.findall(r"\w+", declaration.partition("(")[2])
    orders = [[words[0].index(letter) for letter in word] for word in words]
    if declaration.endswith(SYMMETRIC_KINDS):
        orders = list(itertools.permutations(range(len(sizes))))
    values = {}
    for start in itertools.product(*map(range, sizes)):
        value, waiting = rng.randint(-largest, largest), [start]
        while waiting:
            entry = waiting.pop()
            if entry not in values:
                values[entry] = value
                waiting += [tuple(entry[at] for at in order) for order in orders]
    return values


def evaluate(source, sizes, rng, largest):
    """Returns every tensor's entries, with random ones for the inputs."""
    tensors = {"delta": {(i, j): int(i == j) for i in range(sizes["n"]) for j in range(sizes["n"])}}

    def read(name, letters):
        values = {(): int(name)} if name.isdigit() else tensors[name]
        return Indexed(list(letters), sizes, lambda point: values[tuple(point[i] for i in letters)])

    reference = r"(\w+)(?:\[(.*?)\])?"
    for line in re.sub(r"\n +", " ", re.sub("#.*", "", source)).splitlines():
        if line.startswith("input"):
            for declaration in line[5:].strip().split(", "):
                tensors[re.match(r"\w+", declaration)[0]] = random_tensor(declaration, rng, largest)
        elif line and not line.startswith("output"):
            left, right = line.split(" = ")
            calls = re.sub(reference, r"read('\1', '\2')", right).replace(",", "").replace("' '", "','")
            value = eval(calls, {"read": read})
            name, letters = re.match(reference, left.replace(",", "")).groups("")
            tensors[name] = {tuple(p[i] for i in letters): value.at(p) for p in points(letters, sizes)}
    return tensors


def random_term(free, rng):
    while True:
        uses = list(free) + 2 * rng.sample("mnpz", rng.randint(0, 3))
        rng.shuffle(uses)
        factors = []
        while uses or not factors:
            rank = rng.choice([0, 1, 2, 2, 2, 3, 4])
            indices, uses = uses[:rank], uses[rank:]
            names = BY_SHAPE.get("".join(map(kind_of, indices)), ["?"])
            if len(indices) == 2 and "i" in indices and "A" in names:
                names = names + ["delta"]
            factors.append(rng.choice(names) + (f"[{','.join(indices)}]" if indices else ""))
        if not any("?" in factor for factor in factors):
            return " * ".join(factors)


def random_model(sizes, rng):
    free = rng.choice(["", "i", "ij", "ij", "ix", "ijx", "ijkl"])
    shape = f"[{','.join(str(sizes[kind_of(index)]) for index in free)}]" if free else ""
    indices = f"[{','.join(free)}]" if free else ""
    first = random_term(free, rng)
    second = first.replace("int", "a").translate(str.maketrans("ij", "ji")) if "j" in free else first
    formula = f"{first} + {second}" + rng.choice(["", f" - a * ({random_term(free, rng)} - {first})"])
    return f"{DECLARATIONS.format(**sizes)}output out{shape}\nout{indices} = {formula}\n"


def call_for(name, code, tensors, is_counted):
    """Returns code that calls the function, and the lines that it should print."""
    heading = re.sub(r"\n// +\(", " (", code.partition("#ifndef")[0])
    lines, arguments, prints, expected = [], [], [], []
    for role, tensor, rest in re.findall(r"// (input|output) +(\w+)(.*)", heading):
        listed = [tuple(map(int, entry.split(","))) for entry in re.findall(r"\((.*?)\)", rest)]
        values = [tensors[tensor][entry] for entry in listed or sorted(tensors[tensor])]
        variable = f"v_{tensor}"
        start = values if role == "input" else [0xdeadbeef] * len(values)
        lines.append(f"static SCALAR {variable}[] = {{{', '.join(map(str, start))}}};")
        arguments.append(f"*{variable}" if role == "input" and not rest else variable)
        if role == "output":
            prints.append(f'show("{name}", {variable}, {len(values)});')
            expected += [f"{name} {value % MODULUS if is_counted else value}" for value in values]
    if is_counted:
        counts = [re.search(rf"{label}: +(\d+)", heading)[1] for label in ("Multiplications", "Additions")]
        lines.append("multiplications = additions = 0;")
        prints.append(f'printf("{name} did %ld %ld\\n", multiplications, additions);')
        expected.append(f"{name} did {' '.join(counts)}")
    return "{" + "\n".join(lines + [f"{name}({', '.join(arguments)});"] + prints) + "}\n", expected


def compile_and_run(compiler, file, functions, calls):
    Path(file).write_text(f"{functions}int main(void) {{\n{''.join(call for call, _ in calls)}}}\n")
    subprocess.run([*compiler, file, "-o", "harness"], check=True)
    printed = subprocess.check_output(["./harness"], text=True).splitlines()
    expected = [line for _, lines in calls for line in lines]
    assert len(printed) == len(expected) >= len(calls)
    for got, wanted in zip(printed, expected):
        assert got == wanted, f"{file}: expected {wanted}, but got {got}"


def main():
    if not (shutil.which("gcc") and shutil.which("g++")):
        Path(os.environ["SKIP_FILE"]).write_text("needs gcc and g++")
        return

    rng = random.Random(1)
    examples = sorted((Path(__file__).parent.parent / "examples").glob("*.tensor"))
    assert examples
    models = [(path.read_text(), USUAL_SIZES) for path in examples]
    models += [(random_model(sizes, rng), sizes) for sizes in [USUAL_SIZES] * 150 + OTHER_SIZES * 15]
    functions, counted_calls, plain_calls = "", [], []
    for number, (source, sizes) in enumerate(models):
        name = f"model{number}"
        Path(f"{name}.tensor").write_text(source)
        code = subprocess.check_output([os.environ["PROGRAM"], f"{name}.tensor", "--name", name], text=True)
        functions += code
        for largest in (999, 2**62):
            counted_calls.append(call_for(name, code, evaluate(source, sizes, rng, largest), is_counted=True))

        # These values are small enough for doubles to be exact, and many of them are 0.
        plain_calls.append(call_for(name, code, evaluate(source, sizes, rng, 3), is_counted=False))

    warnings = ["-Wall", "-Wextra", "-Wshadow", "-pedantic", "-Werror"]
    compile_and_run(["gcc", "-std=c99", *warnings], "harness.c", C_HARNESS + functions, plain_calls)
    compile_and_run(["g++"], "harness.cpp", HARNESS + functions, counted_calls)


if __name__ == "__main__":
    main()
