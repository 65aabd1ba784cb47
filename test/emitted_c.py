#!/usr/bin/env python3
"""Compiles the C that $PROGRAM emits, runs it, and compares it with an evaluator of its own.

The arrays are laid out as the C's heading says, and a C++ number type counts the operations.
"""
import itertools
import os
import random
import re
import shutil
import subprocess
from pathlib import Path

MODULUS = 2**64
DECLARATIONS = """input a, int, total, u[3], w[2], R[3,2], A[3,3], S[3,3] symmetric
input Y[3,3,3] symmetric(ijk = jki), M[3,2,3] symmetric(ijk = kji)
input C[3,3,3,3] symmetric(ijkl = jikl = klij)
"""
BY_SHAPE = {"": ["a", "int", "total", "2"], "3": ["u"], "2": ["w"], "32": ["R"], "333": ["Y"],
            "33": ["A", "S", "S"], "323": ["M"], "3333": ["C"]}
HARNESS = """#include <cstdio>
static long multiplications, additions;
struct Counted {
  unsigned long long value;
  Counted(unsigned long long value = 0xdeadbeef) : value(value) {}
  void operator+=(Counted other) { additions++; value += other.value; }
  void operator-=(Counted other) { additions++; value -= other.value; }
};
Counted operator*(Counted a, Counted b) { multiplications++; return a.value * b.value; }
#define SCALAR Counted
"""


def size_of(index):
    return 2 if index in "xyz" else 3


def points(indices):
    for values in itertools.product(*(range(size_of(index)) for index in indices)):
        yield dict(zip(indices, values))


class Indexed:
    """A value for each choice of the indices. An index that's given twice is summed."""

    def __init__(self, indices, value_at):
        self.free = sorted(index for index in indices if indices.count(index) == 1)
        self.values = {}
        for point in points(sorted(set(indices))):
            self.values[self.key(point)] = self.values.get(self.key(point), 0) + value_at(point)

    def key(self, point):
        return tuple(point[index] for index in self.free)

    def at(self, point):
        return self.values[self.key(point)]

    def __mul__(self, other):
        return Indexed(self.free + other.free, lambda point: self.at(point) * other.at(point))

    def __add__(self, other):
        return Indexed(self.free, lambda point: self.at(point) + other.at(point))

    def __neg__(self):
        return Indexed(self.free, lambda point: -self.at(point))

    def __sub__(self, other):
        return self + -other


def random_tensor(declaration, rng):
    sizes = [int(size) for size in re.findall(r"\d+", declaration.partition("[")[2])]
    words = re.findall(r"\w+", declaration.partition("(")[2])
    orders = [[words[0].index(letter) for letter in word] for word in words]
    if declaration.endswith("symmetric"):
        orders = list(itertools.permutations(range(len(sizes))))
    values = {}
    for start in itertools.product(*map(range, sizes)):
        value, waiting = rng.randint(-999, 999), [start]
        while waiting:
            entry = waiting.pop()
            if entry not in values:
                values[entry] = value
                waiting += [tuple(entry[at] for at in order) for order in orders]
    return values


def evaluate(source, rng):
    """Returns every tensor's entries, with random ones for the inputs."""
    tensors = {"delta": {(i, j): int(i == j) for i in range(3) for j in range(3)}}

    def read(name, letters):
        values = {(): int(name)} if name.isdigit() else tensors[name]
        return Indexed(list(letters), lambda point: values[tuple(point[i] for i in letters)])

    reference = r"(\w+)(?:\[(.*?)\])?"
    for line in re.sub(r"\n +", " ", re.sub("#.*", "", source)).splitlines():
        if line.startswith("input"):
            for declaration in line[5:].strip().split(", "):
                tensors[re.match(r"\w+", declaration)[0]] = random_tensor(declaration, rng)
        elif line and not line.startswith("output"):
            left, right = line.split(" = ")
            calls = re.sub(reference, r"read('\1', '\2')", right).replace(",", "").replace("' '", "','")
            value = eval(calls, {"read": read})
            name, letters = re.match(reference, left.replace(",", "")).groups("")
            tensors[name] = {tuple(p[i] for i in letters): value.at(p) for p in points(letters)}
    return tensors


def random_term(free, rng):
    while True:
        uses = list(free) + 2 * rng.sample("mnpz", rng.randint(0, 3))
        rng.shuffle(uses)
        factors = []
        while uses or not factors:
            rank = rng.choice([0, 1, 2, 2, 2, 3, 4])
            indices, uses = uses[:rank], uses[rank:]
            names = BY_SHAPE.get("".join(str(size_of(index)) for index in indices), ["?"])
            if len(indices) == 2 and "i" in indices and "A" in names:
                names = names + ["delta"]
            factors.append(rng.choice(names) + (f"[{','.join(indices)}]" if indices else ""))
        if not any("?" in factor for factor in factors):
            return " * ".join(factors)


def random_model(rng):
    free = rng.choice(["", "i", "ij", "ij", "ix", "ijx", "ijkl"])
    sizes = f"[{','.join(str(size_of(index)) for index in free)}]" if free else ""
    indices = f"[{','.join(free)}]" if free else ""
    first = random_term(free, rng)
    second = first.replace("int", "a").translate(str.maketrans("ij", "ji")) if "j" in free else first
    formula = f"{first} + {second}" + rng.choice(["", f" - a * ({random_term(free, rng)} - {first})"])
    return f"{DECLARATIONS}output out{sizes}\nout{indices} = {formula}\n"


def call_for(name, code, tensors):
    """Returns C++ that calls the function, and the lines that it should print."""
    heading = re.sub(r"\n// +\(", " (", code.partition("#ifndef")[0])
    lines, arguments, prints, expected = ["multiplications = additions = 0;"], [], [], []
    for role, tensor, rest in re.findall(r"// (input|output) +(\w+)(.*)", heading):
        listed = [tuple(map(int, entry.split(","))) for entry in re.findall(r"\((.*?)\)", rest)]
        values = [tensors[tensor][entry] % MODULUS for entry in listed or sorted(tensors[tensor])]
        variable = f"v_{tensor}"
        start = ", ".join(f"{value}ULL" for value in values) if role == "input" else ""
        lines.append(f"Counted {variable}[{len(values)}] = {{{start}}};")
        arguments.append(f"*{variable}" if role == "input" and not rest else variable)
        if role == "output":
            prints.append(f'for (Counted each : {variable}) printf("{name} %llu\\n", each.value);')
            expected += [f"{name} {value}" for value in values]
    counts = [re.search(rf"{label}: +(\d+)", heading)[1] for label in ("Multiplications", "Additions")]
    prints.append(f'printf("{name} did %ld %ld\\n", multiplications, additions);')
    expected.append(f"{name} did {' '.join(counts)}")
    return "{" + "\n".join(lines + [f"{name}({', '.join(arguments)});"] + prints) + "}\n", expected


def main():
    if not (shutil.which("gcc") and shutil.which("g++")):
        Path(os.environ["SKIP_FILE"]).write_text("needs gcc and g++")
        return

    rng = random.Random(1)
    examples = sorted((Path(__file__).parent.parent / "examples").glob("*.tensor"))
    assert examples
    sources = [path.read_text() for path in examples] + [random_model(rng) for _ in range(150)]
    functions, calls, expected = "", "", []
    for number, source in enumerate(sources):
        name = f"model{number}"
        Path(f"{name}.tensor").write_text(source)
        code = subprocess.check_output([os.environ["PROGRAM"], f"{name}.tensor", "--name", name], text=True)
        call, lines = call_for(name, code, evaluate(source, rng))
        functions, calls, expected = functions + code, calls + call, expected + lines

    Path("models.c").write_text(functions)
    warnings = ["-Wall", "-Wextra", "-Wshadow", "-pedantic", "-Werror"]
    subprocess.run(["gcc", "-std=c99", *warnings, "-c", "models.c"], check=True)
    Path("harness.cpp").write_text(f"{HARNESS}{functions}int main() {{\n{calls}}}\n")
    subprocess.run(["g++", "harness.cpp", "-o", "harness"], check=True)
    printed = subprocess.check_output(["./harness"], text=True).splitlines()
    assert len(printed) == len(expected)
    for got, wanted in zip(printed, expected):
        assert got == wanted, f"expected {wanted}, but got {got}"


main()
