# tensorloops

Compiles tensor formulas in index notation to scalar loops in C. It checks the indices, chooses the
order of each product, stores symmetric entries once and counts the operations. Before it prints
anything, it runs the loops on whole-number test arrays and compares them with direct evaluation.

    stet build -o tensorloops
    ./tensorloops examples/rotate.tensor --report
    ./tensorloops examples/hooke.tensor --name hooke -o hooke.c

examples/rotate.tensor rotates a stiffness tensor:

    input  Q[3,3]
    input  C[3,3,3,3] symmetric(ijkl = jikl = ijlk = klij)
    output rotated[3,3,3,3] symmetric(ijkl = jikl = ijlk = klij)

    rotated[i,j,k,l] = Q[i,a] * Q[j,b] * Q[k,c] * Q[l,d] * C[a,b,c,d]

Its report begins and ends like this:

    Multiplications: 495 (direct evaluation takes 26244)
    Additions:       495
    Intermediates:   144 values
    Comparison:      equal to direct evaluation on 3 sets of whole-number arrays (seed 1)
    ...
      stored multiply      add  step
          54      162      162  t1[l,a,b,c] = Q[l,d] * C[a,b,c,d]
          36      108      108  t2[k,l,a,b] = Q[k,c] * t1[l,a,b,c]
          54      162      162  t3[j,k,l,a] = Q[j,b] * t2[k,l,a,b]
          21       63       63  rotated[i,j,k,l] = Q[i,a] * t3[j,k,l,a]

`--trials N` and `--seed N` choose the test arrays. Direct evaluation is slow for a very long product
or large dimensions, and `--trials 0` skips it, which the output then says. With no file, the
formulas come from standard input.

The exit code is 1 if the formulas are rejected, 2 for a bad option or an unreadable file, 3 if the
output can't be written, and 4 if the comparison fails, which would be a bug in the compiler.

## Formulas
| Write | For |
|-|-|
| `input mu, F[3,3]` | a scalar and a matrix that the caller supplies |
| `input e[3,3] symmetric` | a tensor that's the same in every order of its indices |
| `symmetric(ijkl = jikl = klij)` | just these symmetries, and those that they imply |
| `output s[3,3] symmetric` | a result. It's rejected unless its symmetry can be shown to follow |
| `E[i,j] = F[k,i] * F[k,j] - delta[i,j]` | an output's formula, or an intermediate if E isn't declared |
| `# text` | a comment |

A formula has `+`, `-`, `*`, parentheses, whole numbers and the Kronecker `delta`, and may take
several lines. An index that appears twice in a term is summed, and one that appears once is free.
Every term needs the same free indices as the left side, and an index needs the same size wherever
it's used in a term. Pass a fraction in as a scalar, as examples/kirchhoff.tensor does with `half`.

## The C function
It takes the inputs and outputs in the order they were declared, and a scalar output by pointer. Its
heading lists how each array is laid out, with indices from 0. A symmetric 3 by 3 tensor is
`(0,0) (0,1) (0,2) (1,1) (1,2) (2,2)`, which is **not Voigt order**, and shear entries aren't
doubled. Intermediates are on the stack, and an output must not overlap another argument.

Numbers are `double` unless you compile with, say, `-DSCALAR=long`. Results are exact as long as
every value fits that type. With fractions, a different order can round differently.

## What's proved, checked and tested
**Proved**
- Given the uses of indices in a term, the free ones are exactly those used once, and the term is
  refused exactly when one is used more than twice.
- Two lists of free indices are accepted exactly when they have the same names.
- If the sizes are accepted, every two uses of indices that were linked have the same size, and no
  declared size was changed.
- C is only printed for loops that have passed the comparison, with as many trials as were asked for.

Collecting and linking those uses from a formula is only tested, and so is the comparison itself,
apart from its last check that an array holds every expected entry.

**Checked on every run,** unless `--trials 0` is given: on random arrays, in integers of unlimited
size, the loops give every output entry that direct evaluation does, and do as many operations as
were counted. This runs the loops inside the compiler, and not the printed C.

**Only tested**
- That the loops equal the formula, and that a symmetry is only used if it holds: on 2,000 random
  models, and on products that only look symmetric.
- That the printed C does too, with the stated layout and counts: it's compiled and compared with a
  separate evaluator in Python.
- That entries share a slot exactly when a symmetry makes them equal, and that the chosen order is
  the cheapest: against exhaustive searches.
