# Reviews

## 2027-01-08, at 592d915
**Tried**
- Some 18,000 random laws that mix the three kinds of symmetric tensor, with divisions, calls, CR LF
  and names that clash in C. Their C was fed by its heading and compared with a separate evaluator.
  Four differed, by rounding: as long double, they move to the value in exact fractions.
- Some 10,000 more with their outputs' formulas repeated, which added no division or call.
- The Voigt ticket's numbers, wrong Voigt declarations, the ends of a double's range, deep nesting,
  200 substeps of a radial return, and guards on loaded elements.
- A file cut at every byte or given twice, the program piped into itself, and `-o` through links.

### Bug: a guard that's added to a sum can be lost, and the C gives NaN

    input p, e[3,3] voigt
    output K
    K = p / (e[k,k] + 1e-30)

Run its C, as double or float, with p = 0 and the pure shear e = 0.001 -0.001 0 0 0 0.

- **Right:** K = 0. The trace is exactly 0 in any order, so the divisor as written is 1e-30. NOTES.md's
  rule 9 says that the loops only divide by what the formula does, "so a guard that I write always
  protects me". None of README.md's limits on division applies, and the ticket "A guarded division gives
  NaN on an unstressed element" ruled that NaNs of this sort aren't rounding.
- **Got:** K = NaN, from a divisor of 0. The compiler exits 0 with no warning, and the heading says
  "equal to direct evaluation". `((e[k,k]) + 1e-30)` fails too. With `v = e[k,k]` on a line of its own
  and `p / (v + 1e-30)`, K is 0.

These fail as well, as double:

| Formula | Given | Right | Got |
|-|-|-|-|
| `q = sqrt(s[i,j]*s[i,j] - s[k,k]*s[l,l]/3 + 1e-30)`, then `n[i,j] = (s[i,j] - s[k,k]*delta[i,j]/3) / q` | a `voigt` s = 2 2 2 0 0 0 | n all 0 | all NaN |
| `y = log(u[i]*v[i] + 1e-30)` | u = 1 1 0, v = 1 -1 0 | -69.08 | -inf |
| `y = x / (-a - b + 1e-30)` | x = 0, a = 1, b = -1 | 0 | NaN |

### Known gaps, for the owner to decide
README.md or NOTES.md allows each of these. All were seen, and could hurt a user.

1. **Combined numbers needn't fit a float.** With `s[i,j]*s[i,j]/1.6e17` in parentheses three times
   in one product, each with its own indices, and s = 4e8 0 0 0 0 0, a float gives NaN where each factor
   is 1. README.md's limits don't warn of this one.
2. **Reordering overflows a float.** With a zero dev, `a/g*dev[i,j]*h` is NaN for a = 1, g = 1e-30 and
   h = 4e8. So is `sy*(dev[i,j]*pow(max(q,1e-30),-1))` for sy = 4e8 and q = 0, since `pow` isn't a division.
   So is `4e8*dev[i,j]/max(q,1e-30)`, which the owner has already accepted.
3. **A guard that's too small for a float isn't refused.** `x/max(q,1e-40)` is NaN for x = q = 0.
4. **The textbook spin is refused.** After `D[i,j] = (L[i,j] + L[j,i])/2` and `W[i,j] = L[i,j] - D[i,j]`,
   the symmetry of `W[i,k]*s[k,j] - s[i,k]*W[k,j]` "can't be shown", just as for a real slip.
5. **A dozen nonlinear steps make the comparison take minutes.** Twelve steps of the form
   `R1[i,j] = 1.5*R0[i,j] - 0.5*R0[i,a]*R0[b,a]*R0[b,j]` on a 3 by 3 took 58 s, and fifteen were stopped
   after 5 minutes. README.md speaks of hundreds of substeps. The program does warn, and `--trials 0`
   takes milliseconds.
6. **`cat f | tensorloops -o f` replaces the formulas** with C, and exits 0.
7. **A large intermediate overflows the stack.** The C for a 1100 by 1100 one crashed when it was called.

## 2027-01-08, a second review, at ba0ee9a
**Tried**, where the review above didn't look
- Guards that clamp with `min` or `max`, run as C beside the same formula written by hand in C.
- Some 15,000 random files with fractions, divisions and calls, each cut at every formula. No cut showed a
  symmetry that the whole file missed.
- Some 15,000 random products up to rank 4, each also split over two lines. A split was only ever cheaper
  where a tensor is repeated (42 products). The three that I read gain by reuse, as rule 7 allows.
- Some 55,000 files, most with a token or two damaged. Each exited 0 or 1, and each that the compiler from
  before the Voigt ticket accepts prints just what it did then.
- Models of real size: rank 8, 500 slip systems, a polynomial of 1,287 terms, and 200 substeps in 2D and 3D.
  Each took under 3 s with `--trials 0`.
- math.h's macros as names, six integer types as `SCALAR`, odd options, and output that can't be written.

### Bug: a value that's clamped to its divisor slips past the clamp, and the C gives NaN

    input q, sy, n
    output y
    y = pow(max(q,sy)/sy - 1, n)

This is an overstress law. Run its C, as double or float, with q = 0, sy = 425 and n = 1.5.

- **Right:** y = 0, as for any q below yield. `max(q,sy)/sy` is never under 1, in floating point too, so
  the formula never gives `pow` a negative value, and the same line in C gives 0. NOTES.md's rule 9 says
  that the loops "call a function only on the values that my formula gives it, so a guard that I write
  always protects me".
- **Got:** y = NaN. The compiler exits 0 with no warning. Of the whole values of sy from 100 to 1099, 89
  give NaN as double and 129 as float, among them 235, 355 and 460. So a law can pass its tests on one
  steel, and fail in every elastic element of another.

This isn't the bug above: no small guard is added to a sum, and naming the quotient first doesn't help.
README.md says that the loops multiply by a reciprocal and may round differently, but none of its limits
on division applies, and the only lost guard that it warns of is the added one. Clamping last, as in
`pow(max(q/sy - 1, 0), n)`, gives no NaN.

These fail as well, and each is exactly 0 when written by hand in C. The first two give a plausible wrong
number, and the next three have no run-time division.

| Formula | Given | `SCALAR` | Got |
|-|-|-|-|
| `y = pow(1 - min(e,ef)/ef, 0.1)` | e = 1, ef = 0.21 | float | 0.189 |
| the same | e = 1, ef = 0.18 | double | 0.0254 |
| `y = sqrt(max(q,425)/425 - 1)` | q = 0 | either | NaN |
| `y = sqrt(1 - min(e,0.28)/0.28)` | e = 1 | double | NaN |
| `y = sqrt(1 - min(e,0.85)/0.85)` | e = 1 | float | NaN |
| `y = sqrt(log(max(r,r0)/r0))` | r = 0, r0 = 0.18 | double | NaN |

### More known gaps, for the owner to decide
8. **The series for a symmetric matrix's exponential is refused at the 13th power.** Start with P0 and S0
   equal to a symmetric A, and add terms as `P1[i,j] = P0[i,k]*A[k,j]/2` and `S1[i,j] = S0[i,j] + P1[i,j]`,
   then by 3 and so on. S11 can be a symmetric output, but S12's symmetry "can't be shown". README.md's
   limit of 24 factors allows that only because each line's fraction counts as a factor. Its advice, a line
   for each symmetric part, has already been followed.
9. **Gap 5 comes sooner with a rank-4 tangent.** Let each substep be `s1[i,j] = s0[i,j] + C0[i,j,k,l]*e[k,l]`
   and `C1 = C0 - (C0:s1)(s1:C0) / (h + s1:C0:s1)`, in indices, with the dividend as one product. With four
   runs side by side, six substeps took 25 s with no warning, seven took 74 s and eight took 320 s.
   With `--trials 0`, eight take 10 ms.
