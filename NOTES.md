# Notes

## Open questions about the spec
- **Which language are the loops in?** The spec doesn't say. They're C99, which solvers in Fortran
  and C++ can call too.
- **Is antisymmetry a "declared symmetry"?** It's taken not to be. A spin tensor is declared as a
  plain one and stored in full.
- **May a formula divide?** No, since its loops have to give exact integers. A fraction such as 1/3
  is passed in as a scalar input.
- **Must a long model's symmetry always be found?** Today the search stops at 200 terms, so a true
  symmetry can be refused. A stress update with `W[i,k]*s[k,j] - s[i,k]*W[k,j]`, where W is
  `L[i,j] - L[j,i]`, is accepted for three substeps and refused for four. Writing the spin term as
  `P[i,j] + P[j,i]` gets round it. The alternative is a second try that doesn't multiply out the
  results already known to be symmetric.
- **How large may a model be?** It's taken to have small sizes and ranks, and nothing is refused for
  its time or memory. Comparing a 5000 by 5000 input takes 4.6 GB with no warning. Eight fully
  symmetric rank-6 tensors that are densely joined can take over ten seconds, and two terms with one
  of rank 12 over thirty. The alternative is a limit, with a clear refusal.

## Rules that must always hold
1. The loops give exactly the same integers as my formula, evaluated directly.
2. A result is treated as symmetric only when that follows from my declarations.
3. A formula whose terms have different free indices is rejected.
4. A formula with mismatched dimensions is rejected.
5. Entries that I declared equal are stored once, and no others share a place.
6. The operation count is what the loops really do.
7. A short product is multiplied in the order that takes the fewest multiplications. Reuse is
   only weighed where one step's two halves are equal; any other reuse comes on top.

## Other rules
- A product is short if it has up to 10 factors, counting its coefficient and not its deltas. A
  longer one is ordered greedily.
- A trace within one factor is taken first. A sum in parentheses is worked out as written, and
  common factors aren't pulled out of separate terms.
- An index that's summed inside parentheses can't appear elsewhere in the term around them.
- Symmetry is shown by reordering factors and terms, renaming summed indices, applying declared
  symmetries, and multiplying out earlier results up to 200 terms of 24 factors. One that holds for
  another reason, such as an identity of 2 by 2 matrices, isn't found.
- An output is stored as it's declared, even if it has more symmetry than that.
- Each name is defined once, before it's used. A value that no output needs isn't worked out.
- A delta takes its size from the tensors that share its indices, and is rejected if none does.
- Every `+=` and `-=` counts as an addition, including the first into a zero total. Arithmetic on
  indices isn't counted. The count for direct evaluation multiplies by each delta too.
- A formula whose direct evaluation needs a delta or parentheses of more than 2^31 - 1 entries is
  rejected, unless `--trials 0` is given.
- Formulas that come through a pipe have no file to protect, so `cat f | tensorloops -o f` replaces f.
- A tensor or an index whose name would clash in C gets an underscore added. One that's named after a
  library function, such as `exp`, doesn't clash.
- For `--name`, a standard macro that's called like a function, such as `isnan` or `assert`, counts as
  a function of C's library.
- A tensor or an intermediate has at most 2^31 - 1 entries, since the C counts them in an int. A
  number is at most 2^56, a coefficient has to fit in 64 bits, and parentheses nest under 200 deep.
