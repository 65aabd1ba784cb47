# tensorloops

Compiles tensor formulas in index notation to scalar loops in C. It checks the indices, chooses the
order of each product, stores symmetric entries once and counts the operations. Before it prints
anything, it runs the loops on whole-number test arrays and compares them with direct evaluation.

    stet build -o tensorloops
    ./tensorloops examples/rotate.tensor --report
    ./tensorloops examples/hooke.tensor --name hooke -o hooke.c

examples/rotate.tensor rotates a stiffness tensor:

    input  Q[3,3]
    input  C[3,3,3,3] symmetric(ijkl = jikl = ijlk = klij)
    output rotated[3,3,3,3] symmetric(ijkl = jikl = ijlk = klij)

    rotated[i,j,k,l] = Q[i,a] * Q[j,b] * Q[k,c] * Q[l,d] * C[a,b,c,d]

Its report begins and ends like this:

    Multiplications: 495 (direct evaluation takes 26244)
    Additions:       495
    Intermediates:   144 values
    Comparison:      equal to direct evaluation on 3 sets of whole-number arrays (seed 1)
    ...
      stored multiply      add  step
          54      162      162  t1[l,a,b,c] = Q[l,d] * C[a,b,c,d]
          36      108      108  t2[k,l,a,b] = Q[k,c] * t1[l,a,b,c]
          54      162      162  t3[j,k,l,a] = Q[j,b] * t2[k,l,a,b]
          21       63       63  rotated[i,j,k,l] = Q[i,a] * t3[j,k,l,a]

`--trials N` and `--seed N` choose the test arrays. Where exact values grow too long, as they do after a
few nonlinear steps, the comparison is of their remainders modulo a 62-bit prime, and its line says so.
It still covers every output entry, with no tolerance. Direct evaluation is slow for a very long product
or large dimensions, and `--trials 0` skips it, which the output then says. The proofs and the other
checks below still apply. With no file, the formulas come from standard input.

The program is meant for the small sizes and ranks of material models. Nothing is refused for its
time or memory, and far larger ones can take minutes or gigabytes.

The exit code is 1 if the formulas are rejected, 2 for a bad option or an unreadable file, 3 if the
output can't be written, 4 if the comparison fails, which would be a bug in the compiler, and 102 if
memory runs out. `-o` is a bad option if it names the formula file, or any file that holds exactly
the formulas that were read, however they came.

## Formulas
| Write | For |
|-|-|
| `input mu, F[3,3]` | a scalar and a matrix that the caller supplies |
| `input e[3,3] symmetric` | a tensor that's the same in every order of its indices |
| `symmetric(ijkl = jikl = klij)` | just these symmetries, and those that they imply |
| `s[3,3] voigt`, `e[3,3] voigt(engineering)` | a symmetric input or output that's passed as the solver holds it |
| `output s[3,3] symmetric` | a result. It's rejected unless its symmetry can be shown to follow |
| `E[i,j] = F[k,i] * F[k,j] - delta[i,j]` | an output's formula, or an intermediate if E isn't declared |
| `# text` | a comment |

A formula has `+`, `-`, `*`, `/`, parentheses, numbers, calls and the Kronecker `delta`, and may take
several lines. An index that appears twice in a term is summed, and one that appears once is free.
Every term needs the same free indices as the left side, and an index needs the same size wherever
it's used in a term. Antisymmetry can't be declared, so a spin tensor is stored in full.

## Stress and strain as the solver holds them
A 3 by 3 input or output may say `voigt` or `voigt(engineering)` in place of `symmetric`, as in
examples/laws/elastic.tensor. One file may mix all three, and both words can still be names.

| Declared | The six values passed |
|-|-|
| `b[3,3] symmetric` | `(0,0) (0,1) (0,2) (1,1) (1,2) (2,2)` |
| `s[3,3] voigt` | `(0,0) (1,1) (2,2) (0,1) (1,2) (0,2)` |
| `e[3,3] voigt(engineering)` | `(0,0) (1,1) (2,2) 2*(0,1) 2*(1,2) 2*(0,2)` |

**Textbooks put the shears in another order.** Here they're xy, yz, zx, and a textbook's Voigt order has
yz, zx, xy. Check which one your caller uses.

In formulas, all three are ordinary symmetric tensors with nothing doubled, so the energy is just
`s[i,j] * e[i,j] / 2`. Plain `voigt` costs nothing. With `engineering`, the loops work on a copy, and
halve an input's shears or double an output's. That takes three multiplications and six intermediate
values for each tensor, and one more value for the 0.5, which the counts include. Half of a shear needn't
be whole, so code that reads an engineering input doesn't compile with an integer SCALAR.

## Fractions, division and functions
One file can hold a whole law, as examples/laws/radial.tensor and rubber.tensor do.

| Write | For |
|-|-|
| `0.5`, `2.1e5`, `1e-30` | a number, which is rejected if it's outside a double's range |
| `a / b * c` | `(a / b) * c`. Division takes the one factor after it, and never truncates |
| `sqrt(x)`, `exp(x)`, `log(x)`, `abs(x)` | functions of any scalar expression. `log` is natural |
| `pow(x, y)`, `min(x, y)`, `max(x, y)` | the same, with two arguments |
| `det(F)` | the determinant of a 2 by 2 or 3 by 3 input or earlier result, by its bare name |

A divisor or an argument has no free index. An index that's summed in one can't appear elsewhere in
the term, except in the call's other argument. A name is only a call before `(`, so a tensor may be
called `exp`. Dividing by the number zero is rejected. Other zero divisors, and values that a function
can't take, are left to run time, so guard them yourself, as in `log(max(x, 1e-30))`.

Each divisor, quotient, call and determinant is worked out once for the whole file. When the loops
divide or call, the heading and the report also count `Divisions` and `Function calls`. `det` counts
only as its arithmetic.

The comparison is in exact fractions. It replaces each call, and each division that's left to run
time, with the same stand-in on both sides, and its line then says so. A stand-in is a whole number
that's scrambled from the function and its arguments, so it has a value even for a zero divisor.

## Where the loops divide
**A scalar is really divided, where it's written,** and gives what C's `/` gives, whether or not the
quotient is named. That includes a number on either side, if it's the term's only number. So
`max(q, sy) / sy` and `425 / max(q, 425)` are exactly 1 for a small q. Each different quotient costs a
division. Deltas don't make a dividend a tensor, so `e[k,k] * delta[i,j] / 3` divides the trace.

**A tensor's entries are multiplied by a reciprocal.** That costs one division for all the tensors
that share the divisor, and none if it's a number.

**Several numbers in a term are combined exactly,** and none of them divides at run time. That counts
those in parentheses around a single term, so `2 * (x / 3)` is `2/3 * x`. A sum of nothing but numbers
is worked out exactly too, and is then one number.

**The factors before a run-time division are multiplied together and divided,** and only then meet any
other factor. For a division inside parentheses, that means just the factors inside them. Deltas go
wherever is cheapest, and so do numbers, unless they're part of a scalar's quotient. So
`sy * dev[i,j] / max(q, 1e-30)` is 0 for a zero dev, however large sy is. No result's symmetry depends
on where you divide.

**The cheap way to write a term is to divide its scalars first,** and put its tensors after the
division. Do that where the quotient can't overflow. For a symmetric 3 by 3 b, each of these takes one
division:

| Term | Multiplications | Order |
|-|-|-|
| `mu / J * b[i,j]` | 6 | mu is divided, and then meets b |
| `mu * b[i,j] / J` | 12 | mu meets b, and each entry meets the reciprocal |
| `mu * (b[i,j] / J)` | 12 | each entry meets the reciprocal, and then mu |
| `mu * b[i,j] * (1 / J)` | 7 | whichever is cheapest, since only the 1 is divided |

## Guards, rounding and overflow
**In a file with a division or a call other than `det`, a sum with no free index is added as written:**
left to right, with each term worked out whole first, whether or not it's named. So a guard that you
add last, as in `p / (e[k,k] + 1e-30)`, is added last. No result's symmetry depends on that order.

That and the real division of scalars are all that's promised about rounding. These can still round
differently from the same formula in C:
- **A product's factors are multiplied in any order** between its divisions, and the terms of a sum over
  a repeated index are added in any order. Two products that cancel in C may not quite cancel here.
- **A tensor isn't really divided.** `A[i,j] * max(q,sy) / sy` needn't be exactly A. Write
  `max(q,sy) / sy * A[i,j]`.
- **Combined numbers don't divide.** `2 * (max(q,425) / 425)` needn't be exactly 2. Name the quotient first.
- **A sum with a free index is added in any order,** with its like terms combined, so a guard in it can be
  lost. So is every sum in a file with no division or call.
- **Your C compiler may reorder or fuse operations,** as it does with `-ffast-math` or `-ffp-contract=fast`.

These can still overflow:
- **Reordering between divisions.** `a / g * dev[i,j] * h` multiplies `a / g` by h before it meets dev.
  `pow(g, -1)` isn't a division, so it may meet any factor first.
- **A number that meets a tensor's reciprocal first,** where that's cheaper. `4e8 * dev[i,j] / max(q, 1e-30)`
  works out `4e8 * 1e30`, which overflows a float. Give a large number a name, as in `sy = 4e8`, and it
  stays where you put it.
- **The reciprocal of a tiny divisor,** where a tensor is divided. As a float, that of an input 1e-40 is
  infinite.
- **A term whose numbers were combined.** `(x / 1e15) * (y / 1e15)` is `1e-30 * x * y`, in any order.

## When a true symmetry is missed
The compiler shows a symmetry by index algebra, and multiplies out earlier results where it has to.
The work above a formula doesn't get in the way: it also tries the file as if the symmetric results
were inputs, as if all the results above any one line were, and both. So each substep of a long update
is stored packed, and passes its symmetry on. A symmetry can still be missed in three ways. Then an
output is refused with "can't be shown", and an intermediate is stored in full.

- **It depends on something that the declarations don't say.** That could be that Q is orthogonal,
  that an input W is antisymmetric, that two tensors commute or that `half` is 1/2. Or it holds only
  at one size, as the product of two 2 by 2 spins is symmetric. Work a spin out in the file, as
  `L[i,j] - L[j,i]`, and write a whole number in place of a scalar whose value matters.
- **It rests on a fraction's value or a function's laws.** Once a term's numbers are combined, each
  different fraction, reciprocal and call is treated like a scalar input. So `A[i,j]/2 + 0.5*A[j,i]`
  is symmetric, but `A[i,j]/2 + A[i,j]/2 + A[j,i]` can't be shown to be. Nor is it known that `a/a`
  is 1, that `min(a,b)` is `min(b,a)` or that a matrix and its transpose have the same determinant.
  Write a scalar the same way each time, or give it a name.
- **Showing it takes more than 200 terms, or 24 factors in a term,** once the results that it depends
  on are multiplied out. Eight spins in one product come to 256 terms. Give each symmetric part a line
  of its own, as in `W2 = W W`, and name a long sum before you use it twice, as in `X = ...` and then
  `W = X - X^T`. The results that it doesn't depend on are left out by a quick numerical trial. Where
  that can't tell, as above rank 6 or with a delta of size 50, a symmetry that's close to the limit can
  be missed though a shortened file would show it. The same advice helps there.

If you're sure of a symmetry, you can always call the result X and end with
`s[i,j] = (X[i,j] + X[j,i]) / 2`. That's always accepted, so it would also hide a real slip.

## The C function
It takes the inputs and outputs in the order they were declared, and a scalar output by pointer. Its
heading lists how each array is laid out, with indices from 0. A tensor that's declared `symmetric` is
**not in Voigt order**, and a value is only doubled where the heading has `2*`. Intermediates are on
the stack, and an output must not overlap another argument.

The function is C99, and `--name` names it. The name of a function in C99's standard library, such as
`exp`, `expf` or `printf`, is a bad option, since yours would take its place. Clashes with other
libraries, such as POSIX, BLAS or your solver's own, aren't checked.

Numbers are `double` unless you compile with, say, `-DSCALAR=float` or `-DSCALAR=long`. Whole-number
results are exact as long as every value fits that type. With fractions, a different order can round
differently. Code that has a fraction, a division or a call other than `det` doesn't compile with an
integer SCALAR. Code with such a call includes math.h and needs `-lm`. It calls the `double` functions,
and `--name` can't then be one of that header's constants, such as `NAN`.

Code that holds a nonzero number outside a float's normal range, about 1.2e-38 to 3.4e38 in size,
doesn't compile with SCALAR as float, and the line that fails says why. That includes a term's combined
numbers, and the reciprocal of a number that divides a tensor.

## What's proved, checked and tested
Everything that's proved or checked below has these limits:
- **It's about exact arithmetic, and says nothing of rounding or overflow.** There, dividing is the
  same as multiplying by a reciprocal, and a sum's order doesn't matter. That scalars are really divided
  and added as written is only tested.
- It ends at the loops inside the compiler. The printed C and its heading are only tested.
- That a formula keeps its meaning while it's read and its indices are checked is only tested.
- In a formula with a fraction, a division or a call, combining the numbers and marking out the scalars'
  quotients aren't proved. The comparison and the tests cover them.
- It says what's true if the compiler gives an answer, and not that it always gives one.

**Proved**
- In an accepted file, every term has just the free indices of its sum, inside parentheses too, and
  the whole sum has the left side's. Any other index appears twice. An index has one size in a term,
  which is the one that its tensors were declared with. No formula is skipped (src/well_formed.stet).
  A divisor or an argument has no free index, and `det` is of a 2 by 2 or 3 by 3 tensor.
- A formula's dimensions are only refused as mismatched if no choice of sizes would fit. That the
  compiler asks no more indices to match than it should is only tested.
- Two entries of an input or an output are stored in one place exactly when its symmetries, alone or
  combined, turn one into the other. The same goes for an intermediate and the symmetry found for it.
- A `voigt` or `voigt(engineering)` tensor is stored in the solver's order.
- No loops or counts are printed until they've passed as many trials of the comparison as you asked
  for. A trial passes exactly when the loops give every output entry that direct evaluation does, with
  engineering shears doubled, do no division or call that it doesn't, and do the operations counted.
  Where the comparison's line speaks of remainders, that's true of the remainders. A comparison only
  counts as exact if every trial was.

**Checked on every run, even with `--trials 0`.** These hold for all whole-number inputs that have
their declared symmetries, whichever whole numbers stand for the fractions and for the results of
divisions and calls. So they rest on no fraction's value and no function's laws.
- The loops give exactly the formulas' integers, in every entry of every output (src/exactness.stet).
- An engineering output's shears are passed back doubled, and an engineering input's are all multiplied
  by one fraction. That this fraction is a half is left to the comparison and the tests.
- Each division or call in the loops stands for one that you wrote, and gets the same values.
- A symmetry is only used, to store fewer entries or to skip equal terms, if it holds.

The searches for equal terms and for an order aren't proved. What they find is checked, as is that no
two indices clash. Each run also checks that one step fills each array before it's read, and that each
index is in scope and in range (src/audit.stet). If a check fails, that's a bug in the compiler, which
stops with code 101 and prints no loops.

The rules are proved to follow from the checks, with one gap. The proof takes for granted that an array
never changes once it's read (src/execution.stet), and that dropping unused steps changes no output.
That the check on arrays and indices is enough for that is only tested.

**Checked on every run, unless `--trials 0` is given:** on random arrays, in exact fractions or their
remainders, with the stand-ins, the loops give every output entry that direct evaluation does, divide and
call only on values that it does, and do as many operations as were counted.

**Only tested**
- Reading a file: its syntax, its names and numbers, which kind of tensor a declaration asks for, what
  the words after `symmetric` mean, and that an index summed inside parentheses isn't used around them.
- That a formula still has the terms, signs, numbers and tensors that were written, once its indices
  are checked. The exactness proof and the comparison both start from that checked form, so neither
  would notice a slip there.
- That a valid file is accepted: on 2,000 random models, and on some 40,000 small formulas that a
  separate judge sorts into valid and invalid.
- The comparison's own parts, which draw the arrays, evaluate directly, take remainders, run the loops
  and word its line.
- That the printed C gives the formulas' integers, with the layout and counts in its heading. An
  interpreter in the tests runs it for random models with sizes 1 to 5, and for one with sizes up to
  12. Where gcc and g++ are installed, a script also compiles it, at sizes up to 11, and compares it
  with a separate evaluator in Python on three sets of inputs.
- That the C for fractions, divisions and calls is right. Where gcc and g++ are installed, a script
  runs three laws and 100 random ones as double and as float, against a separate evaluator that uses
  the real functions. It also checks the four counts, each divisor and argument, and that an integer
  SCALAR is refused.
- That scalars are really divided, and added as written. Where gcc is installed, a script runs 300 random
  laws beside the same laws written in C, as float and double, with no tolerance. It also checks that
  float is refused just where the code holds a number that doesn't fit.
- That the printed C passes Voigt tensors as its heading says. That script runs 40 of its laws again
  with a random mix of the three kinds, and a few more on values that were laid out by hand.
- That `voigt` changes nothing in the report but the order, and that `engineering` adds just its three
  multiplications, each on 200 random models.
- That a divisor or a call is worked out once, what it costs, and that on 300 random models a fraction,
  a call or a `(1 / p)` loses no symmetry and takes no more multiplications than an input would
  in a file with a call.
  Dividing their formulas by p loses no symmetry either.
- That the loops divide where the formulas do. On 500 random laws, with short and long products, each
  output has the same tensors divided by the same divisors. Where gcc and g++ are installed, a script
  also runs guarded laws on an unstressed element.
- That the chosen order is the cheapest. For up to 10 factors, the printed count is compared with an
  exhaustive search that has its own costs, on products of different tensors, plain or symmetric, with
  up to three divisions, and with the known counts for powers of a matrix or of a rank-4 tensor. Other
  products that repeat a tensor or have a trace or a partial symmetry are searched up to 5 factors,
  with no division and with the compiler's own costs.
- That a true symmetry is found. Thirty random long models are cut at every formula, and also given
  their symmetric results as inputs, and none may show more symmetry than it does whole.
- That compiling is quick, for those powers, for chains of up to 40 symmetric tensors, for stress
  updates of 200 substeps, and for up to 20 nonlinear steps of six kinds.
- That `--name` refuses just the library's functions, against C99's headers where gcc is installed.
- That `-o` doesn't overwrite the formulas, whether they're named, redirected or piped.
