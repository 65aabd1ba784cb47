# Notes

## Open questions
Should these two faults be mended? Each would change an answer, so they've been left as they were.
- `u[k]*delta[k,m]*u[m]/g*b/3` multiplies by `1/g`, though its dividend is a scalar and should really be
  divided. It takes a delta that joins the dividend's factors, and a number that divides later in the term.
- `a/(1e308*10)` stops with code 101 when its C is printed. Its divisor is outside a double's range, but
  only the reciprocal is checked.

## Rules that must always hold
1. **The loops are exact.** Rounding aside, they give what my formula gives, evaluated directly, wherever
   it has a value. They divide only by values that it divides by, and call a function only on the values
   that it gives. With whole numbers alone, they give the same integers.
2. **A formula is rejected** if its terms have different free indices, or its dimensions are mismatched.
3. **A result is treated as symmetric only when that follows from my declarations.**
4. **How I write a result doesn't hide its symmetry.** A symmetry that's found when the results above a
   formula are inputs, or when each different fraction, reciprocal and call is a scalar input, is still
   found when I work those out in the file. None depends on where I divide, or on the order in which I add.
5. **Each value passed is where the heading says it is,** and is doubled only if the heading says so.
   Entries that I declared equal are stored once, and no others share a place. A formula never sees a
   doubled shear, even when it reads an output.
6. **Numbers are combined exactly.** Several numbers in a term become one, which is the term's fraction
   unless it's whole. So does a sum of nothing but numbers, and `0.1 + 0.2 - 0.3` is 0.
7. **The loops divide where my formula does,** no sooner and no later. The factors before a run-time
   division, in its term or its parentheses, are multiplied together and divided, and only then meet any
   other factor. A scalar is really divided, and gives what C's `/` gives, whether or not the quotient is
   named. That includes a number on either side, if it's the term's only number. So a finite, nonzero
   scalar divided by an equal one is exactly 1. Otherwise a term's numbers may go anywhere, as its deltas may.
8. **A guard that I add last is added last.** In a file with a division or a call other than `det`, a sum
   with no free index is added as written: left to right, with each term worked out whole first. That
   holds whether or not it's named, and even where another sum has the same terms in another order.
9. **A short product takes the fewest multiplications** of any order that divides and adds as I wrote.
   Within that limit, any product is ordered at least as well as if each different fraction, reciprocal
   and call were a scalar input. Reuse is only weighed where one step's two halves are equal and divide
   alike; any other reuse comes on top.
10. **Each divisor, quotient and call is worked out once.** A scalar's quotient costs at most one division,
    and a determinant at most nine multiplications. All the tensors that are divided by one value share
    its reciprocal, and dividing them by a number costs no division.
11. **The counts** of multiplications, additions, divisions and calls are what the loops really do.
12. **Code doesn't compile with a `SCALAR` that can't hold its numbers.** An integer is refused if the code
    has a fraction, a division or a call other than `det`, or reads a `voigt(engineering)` input. A float
    is refused if the code holds a nonzero number outside a float's normal range, even a term's combined
    numbers, and the line that fails says why.
13. **The comparison covers every output entry,** with no tolerance. Only where exact values grow too long
    does it compare their remainders instead, and its line then says so.
14. **`-o` never replaces the formula file,** or any file that holds exactly the formulas that were read.

## Other rules
### Names and indices
- Each name is defined once, before it's used. A name is only a call before `(`, so a tensor may be
  called `exp`. `voigt` and `engineering` can be names too.
- Like `symmetric`, `voigt` may be on a later line than its tensor. Before `=` or `[`, it's a name that
  starts a formula.
- An index that's summed inside parentheses, a divisor or an argument can't appear elsewhere in the
  term around them, except in another argument of the same call.
- A delta takes its size from the tensors that share its indices, and is rejected if none does.

### Numbers and division
- A term's numbers include those in parentheses around a single term. Parentheses that hold only numbers
  count as one number, so `x/(2/3)` really divides. A whole value, as in `2.1e5` or `4/2`, is no fraction.
- A term's combined numbers are part of a scalar dividend if they're all written before its division, as
  in `2/3*x/g`. A divisor that isn't just numbers is kept whole, so `x/(2*y)` divides by `2*y`.
- A dividend is a scalar if it has no free index, leaving out the deltas that no index joins to its
  other factors. So `e[k,k]*delta[i,j]/3` divides the trace. `(p*delta[i,j])/3` and `A[i,j]*p/3` divide
  tensors.
- Only a bare number is refused as a zero divisor. `x/(0)` and `x/(1-1)` are left to run time.
- A number is rejected if, as a double, it would round to infinity, or to 0 without being 0. That also
  goes for a term's numbers once they're combined.
- A number is in a float's normal range, about 1.2e-38 to 3.4e38, if it rounds to a normal float. Only
  what the code holds counts: `x/1e38` holds 1e38, and `u[i]/1e38` holds 1e-38.

### Order and reuse
- A product is short if it has up to 10 factors, counting its coefficient and not its deltas. A
  longer one is ordered greedily.
- A trace within one factor is taken first. A sum in parentheses is never multiplied out, and
  common factors aren't pulled out of separate terms. A value that no output needs isn't worked out.
- A reciprocal with only numbers or deltas before it, as in `a * (1/g)`, is ordered like a scalar input.
- Products that differ in where they divide aren't added up as like terms or reused for each other,
  so `a*b/g`, `a/g*b` and `a*b*(1/g)` are three divisors or arguments.
- Where a sum is added as written, like terms aren't added up or cancelled, and `a + b + c` and
  `a + c + b` are two divisors or arguments. The first two terms may trade places, and a term with a
  factor 0 is left out.

### Symmetry
- Symmetry is shown by reordering factors and terms, renaming summed indices, applying known
  symmetries, and multiplying out earlier results. A fraction counts as a factor there.
- That's tried on the whole file, and on the file cut just above each formula, with the results above
  the cut as inputs. Each is tried again with every symmetric result as an input. A result gets all the
  symmetry that any of these shows.
- It's also tried with just the results that the symmetry depends on multiplied out, if there are at
  most 24. Small random values pick those, so it's no help where they'd be too much work, as above rank
  6 or with a delta of size 50. A symmetry that's close to the size limit can then be missed, though a
  shortened file would show it.
- An output is stored as it's declared, even if it has more symmetry than that.

### Counts and the comparison
- Every `+=` and `-=` counts as an addition, including the first into a zero total. Arithmetic on
  indices isn't counted, and `det` counts only as its arithmetic. Divisions and calls are only listed if
  the loops do either.
- Plain `voigt` costs nothing. An `engineering` tensor takes three multiplications and six intermediate
  values, and one more value holds the 0.5 for the inputs. An input's shears are halved if the loops read
  any of it, even just its trace.
- The count for direct evaluation multiplies by each delta and by each divisor's reciprocal too, and has
  no halving or doubling.
- Exact values are too long once those of over 2,048 bits would take a trial about a second's work. That's
  counted and not timed, so the same file and seed always print the same. The prime has 62 bits.

### The C and the command line
- The code calls the `double` functions of math.h, whatever `SCALAR` is.
- A tensor or an index whose name would clash in C gets an underscore added. One that's named after a
  library function, such as `exp`, only clashes if the code calls that function. Code with calls
  includes math.h, so that header's constants, such as `NAN`, clash too, and are refused as a `--name`.
- `--name` is a bad option if it's a function of C99's library, or a standard macro that's called like
  one, such as `isnan`. Clashes with other libraries, such as POSIX or BLAS, aren't checked.
- An `-o` that would replace the formulas is a bad option. If it names a file of just their size that
  can't be read, that's left alone, with exit code 3.

### Limits
- Nothing is refused for its time or memory.
- A tensor or an intermediate, which a dividend is too, has at most 2^31 - 1 entries, since the C counts
  them in an int. Unless `--trials 0` is given, that also goes for a delta and for parentheses.
- A number with no point or exponent is at most 2^56, a whole coefficient has to fit in 64 bits, and
  parentheses nest under 200 deep. In a formula with a point, an exponent, a division or a call, a
  term's number that's above 2^56 counts as a fraction.
