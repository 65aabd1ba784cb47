# Notes

## Open questions about the spec
- **Which language are the loops in?** The spec doesn't say. They're C99, which solvers in Fortran
  and C++ can call too.
- **Is antisymmetry a "declared symmetry"?** It's taken not to be. A spin tensor is declared as a
  plain one and stored in full.
- **May a formula divide?** No, since its loops have to give exact integers. A fraction such as 1/3
  is passed in as a scalar input.

## Rules that must always hold
1. The loops give exactly the same integers as my formula, evaluated directly.
2. A result is treated as symmetric only when that follows from my declarations.
3. A formula whose terms have different free indices is rejected.
4. A formula with mismatched dimensions is rejected.
5. Entries that I declared equal are stored once, and no others share a place.
6. The operation count is what the loops really do.
7. A short product is multiplied in the order that takes the fewest multiplications. Reuse is
   only weighed where one step's two halves are equal; any other reuse comes on top.
