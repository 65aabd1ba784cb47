"""What the scripts share to get C from $PROGRAM, compile it and run it."""
import os
import re
import shutil
import subprocess
import sys
from pathlib import Path

EXAMPLES = Path(__file__).parent.parent / "examples"
C99 = ["gcc", "-std=c99", "-Wall", "-Wextra", "-Wshadow", "-pedantic", "-Werror"]

# A prelude says how to SHOW an output's value, and what to do at the END of a call.
C_PRELUDE = """#include <stdio.h>
#define SHOW(x) printf("value %.17g\\n", (double)(x))
#define END puts("end")
"""
# An output holds this until the function writes it.
UNWRITTEN = 0xdeadbeef


def skip_without(*programs):
    if not all(map(shutil.which, programs)):
        Path(os.environ["SKIP_FILE"]).write_text(f"needs {' and '.join(programs)}")
        sys.exit()


def emitted(source, name="model"):
    return subprocess.check_output([os.environ["PROGRAM"], "--name", name], input=source, text=True)


def compiler_errors(compiler, code):
    """Returns None if the C compiles."""
    run = subprocess.run([*compiler, "-fsyntax-only", "-xc", "-"], input=code, text=True, capture_output=True)
    return run.stderr if run.returncode else None


def compiles(compiler, code):
    return compiler_errors(compiler, code) is None


def output_of(compiler, definitions, main):
    """Builds and runs a program with this body for its main. g++ reads it as C++."""
    Path("harness.c").write_text(f"{definitions}int main(void) {{\n{main}}}\n")
    libraries = ["-lm"] if "<math.h>" in definitions else []
    subprocess.run([*compiler, "harness.c", "-o", "harness", *libraries], check=True)
    return subprocess.check_output(["./harness"], text=True)


def results(source, scalar, arguments, count):
    """Calls the function without reading its heading. The outputs go in the array `out`."""
    definitions = f"{C_PRELUDE}{emitted(source)}#define IN (const SCALAR[])\n"
    main = f"SCALAR out[{count}];\nmodel({arguments});\nfor (int n = 0; n < {count}; n++) SHOW(out[n]);\n"
    return [float(line.split()[1]) for line in output_of([*C99, f"-DSCALAR={scalar}"], definitions, main).splitlines()]


class Call:
    """A call of an emitted function, with its arrays laid out as its heading says.

    `tensors` has every entry of each input and output, and `number` is int or float. `expected` has
    the outputs' values in the order that they're shown, and `counts` has the heading's four counts.
    """

    def __init__(self, name, code, tensors, number):
        heading = re.sub(r"\n// +\(", " (", code.partition("\n#")[0])
        labels = ("Multiplications", "Additions", "Divisions", "Function calls")
        self.name, self.expected = name, []
        self.counts = [(re.findall(rf"{label}: +(\d+)", heading) or ["0"])[0] for label in labels]
        arrays, arguments, shows = [], [], []
        for role, tensor, layout in re.findall(r"// (input|output) +(\w+)(.*)", heading):
            values = [number(value) for value in laid_out(tensors[tensor], layout)]
            start = values if role == "input" else [number(UNWRITTEN)] * len(values)
            arrays.append(f"static SCALAR v_{tensor}[] = {{{', '.join(map(repr, start))}}};")
            arguments.append(f"{'*' if role == 'input' and not layout else ''}v_{tensor}")
            if role == "output":
                shows.append(f"for (int n = 0; n < {len(values)}; n++) SHOW(v_{tensor}[n]);")
                self.expected += values
        self.block = "\n".join(["{", *arrays, f"{name}({', '.join(arguments)});", *shows, "END;", "}\n"])


def laid_out(entries, layout):
    """The values that are passed for a tensor, given the rest of its line in the heading."""
    listed = [int(factor or 1) * entries[tuple(map(int, entry.split(",")))]
              for factor, entry in re.findall(r"(?:(\d+)\*)?\((.*?)\)", layout)]
    return listed or [entries[entry] for entry in sorted(entries)]


def run_calls(compiler, definitions, calls):
    """Returns what each call printed, as a list of lines that are each a list of words."""
    printed = output_of(compiler, definitions, "".join(call.block for call in calls)).split("end\n")[:-1]
    assert len(printed) == len(calls)
    return [[line.split() for line in text.splitlines()] for text in printed]
