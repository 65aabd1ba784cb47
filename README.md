# tensorloops

tensorloops turns a material model that's written in index notation into a C function that a solver
can call, so that nobody has to translate the formulas by hand. It checks the indices, chooses the
order of each product, stores symmetric entries once and counts the operations. Before it prints the
code, it tests the loops against a direct evaluation of the formulas. This page is enough to use it, and
NOTES.md has the finer rules and two known faults.

## From a formula to a result
The file examples/laws/elastic.tensor holds this law. An index that's repeated in a term is summed.

```tensor
# Isotropic elasticity, with stress and strain as the solver holds them.
input K, mu, e[3,3] voigt(engineering)
output s[3,3] voigt, energy
s[i,j] = K * e[k,k] * delta[i,j] + 2 * mu * (e[i,j] - e[k,k] * delta[i,j] / 3)
energy = s[i,j] * e[i,j] / 2
```

Save this program as demo.c, in the project's top folder. It calls the law for a piece of steel.

```c
#include <stdio.h>
#include "elastic.c"

int main(void) {
  const double strain[6] = {0.003, 0, 0, 0.002, 0, 0};  // xx, yy, zz, xy, yz, zx
  double stress[6], energy;
  elastic(160e3, 80e3, strain, stress, &energy);
  printf("xx %g, xy %g, energy %g\n", stress[0], stress[3], energy);
}
```

These commands build the compiler, turn the law into C and run the program.

```sh
stet build -o tensorloops
./tensorloops examples/laws/elastic.tensor --name elastic -o elastic.c
cc demo.c -o demo -lm
./demo
```

The last one prints this line.

```text
xx 800, xy 160, energy 1.36
```

## Running it
The formulas come from the file that you name, or else from standard input. The program is meant for
the small sizes and ranks of material models, and far larger ones can take minutes or gigabytes.

| Option | What it does |
|-|-|
| `-o FILE` | It writes to FILE, and not to standard output. It never replaces your formulas. |
| `--name NAME` | It names the C function, which is otherwise `model`. |
| `--report` | It prints each step and its cost in place of the code. |
| `--trials N`, `--seed N` | They choose the test arrays. `--trials 0` skips the comparison, which is slow for large models. |

The exit code is 1 if the formulas are rejected, 2 for a bad option or an unreadable file, and 3 if the
output can't be written. It's 102 if memory runs out, and 4 or 101 means a bug in the compiler.

## Writing formulas
| Write | For |
|-|-|
| `input mu, F[3,3]` | a scalar and a matrix that the caller supplies |
| `output s[3,3] symmetric` | a result that's the same in every order of its indices |
| `symmetric(ijkl = jikl = klij)` | just these symmetries, and those that they imply |
| `voigt`, `voigt(engineering)` | a symmetric 3 by 3 input or output that's passed as the solver holds it |
| `E[i,j] = F[k,i] * F[k,j] - delta[i,j]` | an output's formula, or an intermediate if E isn't declared |
| `2`, `0.5`, `1e-30`, `+`, `-`, `*`, `/`, `( )` | arithmetic, where `a / b * c` is `(a / b) * c` and `/` never truncates |
| `sqrt`, `exp`, `log`, `abs`, `pow`, `min`, `max` | functions of scalars, where `log` is natural |
| `det(F)` | the determinant of a 2 by 2 or 3 by 3 input or earlier result |
| `# text` | a comment |

An index that appears once in a term is free. Every term needs the same free indices as the left side,
and an index needs the same size wherever it's used in a term. A divisor or an argument has no free
index. A formula may take several lines, and examples/ has more models.

Nothing stops a divisor from being zero at run time, or a function from getting a value that it can't
take. Guard those yourself, as in `log(max(x, 1e-30))`.

It's cheapest to divide a term's scalars first. For a symmetric b, `mu / J * b[i,j]` takes 6
multiplications, and `mu * b[i,j] / J` takes 12.

## Calling the C function
The function is C99. It takes the inputs and outputs in the order that they were declared, and a scalar
output by pointer. An output must not overlap another argument. Intermediates are on the stack, so a
very large one can overflow it. Link with `-lm` if a formula calls a function.

Numbers are `double` unless you compile with, say, `-DSCALAR=float` or `-DSCALAR=long`. The code refuses
to compile with an integer type if it needs fractions, or with `float` if one of its constants doesn't
fit. The comment at the top of the code lists how each array is laid out, with indices from 0.

| Declared | The six values that are passed |
|-|-|
| `b[3,3] symmetric` | xx, xy, xz, yy, yz, zz |
| `s[3,3] voigt` | xx, yy, zz, xy, yz, zx |
| `e[3,3] voigt(engineering)` | xx, yy, zz, 2 xy, 2 yz, 2 zx |

Inside a formula, all three are ordinary symmetric tensors with nothing doubled.

## What to watch for
### Shear order
Textbooks put the shears in the order yz, zx, xy, which isn't the one above. A tensor that's declared
`symmetric` isn't in Voigt order at all. Check which order your caller uses.

### Rounding
Two things round just as they would in C. A scalar is really divided where you wrote it, so
`max(q, sy) / sy` is exactly 1 for a small q. And in a file with a division or a call other than `det`,
a scalar sum is added from left to right, so the guard in `p / (e[k,k] + 1e-30)` is added last.

Anything else can round differently from the same formula in C:
- Between its divisions, a product is multiplied in any order, and a sum over a repeated index is added
  in any order. Two products that cancel in C may not quite cancel here.
- A sum with a free index is added in any order, with its like terms combined, so it can lose a guard.
  So can any sum in a file with no division or call.
- A tensor is multiplied by its divisor's reciprocal, so `A[i,j] * max(q,sy) / sy` needn't be exactly A.
  Write `max(q,sy) / sy * A[i,j]`.
- Several numbers in a term are combined, so `2 * (max(q,425) / 425)` needn't be exactly 2. Give the
  quotient a name first.
- Your C compiler may reorder or fuse operations, as it does with `-ffast-math` or `-ffp-contract=fast`.

### Overflow
The factors before a division are multiplied and divided before they meet any other. So
`sy * dev[i,j] / max(q, 1e-30)` is 0 for a zero dev, however large sy is. These can still overflow:
- `a / g * dev[i,j] * h` multiplies `a / g` by h before it meets dev. `pow(g, -1)` isn't a division, so
  it may meet any factor first.
- A number may meet a tensor's reciprocal first, so `4e8 * dev[i,j] / max(q, 1e-30)` overflows a float.
  Give a large number a name, as in `sy = 4e8`, and it stays where you put it.
- The reciprocal of a tiny divisor can be infinite. As a float, that of 1e-40 is.
- Combined numbers move, so `(x / 1e15) * (y / 1e15)` is `1e-30 * x * y`, in any order.

### Missed symmetry
The compiler has to show a symmetry from your declarations. If it can't, it refuses an output with
"can't be shown", and stores an intermediate in full. It can miss a true symmetry in three ways:
- The symmetry depends on something that isn't declared, such as that Q is orthogonal, that an input is
  antisymmetric or that `half` is 1/2, or it holds at only one size. Work a spin out in the file, as
  `(L[i,j] - L[j,i]) / 2`, and write a whole number in place of a scalar whose value matters.
- It rests on a fraction's value or a function's laws, since each is treated like an unknown scalar. So
  `A[i,j]/2 + 0.5*A[j,i]` is accepted, but `A[i,j]/2 + A[i,j]/2 + A[j,i]` isn't. Write a scalar the
  same way each time, or give it a name.
- Showing it takes more than 200 terms, or 24 factors in a term, once earlier results are multiplied
  out. Give each symmetric part a line of its own, and name a long sum before you use it twice.

If you're sure of a symmetry, call the result X and end with `s[i,j] = (X[i,j] + X[j,i]) / 2`. That's
always accepted, so it would also hide a real slip.

## What's proved and what's tested
The proofs are about exact arithmetic, so they say nothing of rounding or overflow. They start from the
formulas once those are checked, and end at the loops inside the compiler, before those are printed as C.
They say what's true if the compiler gives an answer, and not that it always gives one.

**These are proved.**
- In an accepted file, every term has just the free indices of its sum, any other index appears twice,
  and each index has the size that its tensors were declared with. No formula is skipped. A divisor or an
  argument has no free index, and `det` is of a 2 by 2 or 3 by 3 tensor.
- Dimensions are only refused as mismatched if no choice of sizes would fit. That the compiler asks no
  more indices to match than it should is only tested.
- Two entries share a place exactly when their tensor's symmetries turn one into the other, and a Voigt
  tensor is stored in the solver's order.
- No loops are printed until they've passed as many trials of the comparison as you asked for. A trial
  passes exactly when the loops give every output entry that direct evaluation does, do no division or
  call that it doesn't, and do the operations that were counted.

The comparison uses random whole numbers and has no tolerance. It replaces each call and each run-time
division with the same made-up value on both sides. If exact values grow too long, it compares their
remainders modulo a large prime, and the output says so.

**These are checked on every run,** even with `--trials 0`. The searches for an order and for equal terms
aren't proved, so the compiler checks what they find, and stops if a check fails. It's proved that passing
those checks gives these rules, for all whole-number inputs that have their declared symmetries, and
whichever whole numbers stand for the fractions, divisions and calls.
- The loops give exactly the formulas' integers, in every entry of every output.
- A symmetry is only used, to store fewer entries or to skip equal terms, if it holds.
- Each division or call in the loops stands for one that you wrote, and gets the same values.
- An engineering output's shears are doubled, and an engineering input's are all multiplied by one
  fraction. That it's a half is left to the comparison and the tests.

That proof has two gaps. It starts after a term's numbers are combined and its scalar quotients are picked
out, which only the comparison and the tests cover. It also takes for granted that an array never changes
once it's read, and that dropping unused steps changes no output. Each run checks the arrays and indices,
but that this is enough is only tested.

**These are only tested.**
- A file is read as it's written, and a valid one is accepted. The proofs and the comparison both start
  from what was read, so neither would notice a slip there.
- The comparison's own parts draw the arrays, evaluate the formulas and run the loops correctly.
- The printed C gives the formulas' values, with the layout and the counts that its heading lists. Where
  gcc and g++ are installed, scripts compile it and compare it with separate evaluators.
- The loops divide where the formulas do, and work out each divisor and call once. Scalars are divided
  and added as they are in C, with no tolerance, and a `SCALAR` that won't do is refused.
- A product of up to 10 factors gets its cheapest order, and a true symmetry is found, apart from the
  three ways above.
- Long models compile quickly, `--name` refuses the functions of C's library, `-o` spares your formulas,
  and the example on this page runs as it's shown.

To check all of this, run `stet prove --thorough` and then `stet test --thorough --scripts`.
