# Reviews

## 2027-01-08, at 592d915
**Tried**
- Some 18,000 random laws that mix the three kinds of symmetric tensor, with divisions, calls, CR LF
  and names that clash in C. Their C was fed by its heading and compared with a separate evaluator.
  Four differed, by rounding: as long double, they move to the value in exact fractions.
- Some 10,000 more with their outputs' formulas repeated, which added no division or call.
- The Voigt ticket's numbers, wrong Voigt declarations, the ends of a double's range, deep nesting,
  200 substeps of a radial return, and guards on loaded elements.
- A file cut at every byte or given twice, the program piped into itself, and `-o` through links.

### Bug: a guard that's added to a sum can be lost, and the C gives NaN

    input p, e[3,3] voigt
    output K
    K = p / (e[k,k] + 1e-30)

Run its C, as double or float, with p = 0 and the pure shear e = 0.001 -0.001 0 0 0 0.

- **Right:** K = 0. The trace is exactly 0 in any order, so the divisor as written is 1e-30. NOTES.md's
  rule 9 says that the loops only divide by what the formula does, "so a guard that I write always
  protects me". None of README.md's limits on division applies, and the ticket "A guarded division gives
  NaN on an unstressed element" ruled that NaNs of this sort aren't rounding.
- **Got:** K = NaN, from a divisor of 0. The compiler exits 0 with no warning, and the heading says
  "equal to direct evaluation". `((e[k,k]) + 1e-30)` fails too. With `v = e[k,k]` on a line of its own
  and `p / (v + 1e-30)`, K is 0.

These fail as well, as double:

| Formula | Given | Right | Got |
|-|-|-|-|
| `q = sqrt(s[i,j]*s[i,j] - s[k,k]*s[l,l]/3 + 1e-30)`, then `n[i,j] = (s[i,j] - s[k,k]*delta[i,j]/3) / q` | a `voigt` s = 2 2 2 0 0 0 | n all 0 | all NaN |
| `y = log(u[i]*v[i] + 1e-30)` | u = 1 1 0, v = 1 -1 0 | -69.08 | -inf |
| `y = x / (-a - b + 1e-30)` | x = 0, a = 1, b = -1 | 0 | NaN |

### Known gaps, for the owner to decide
README.md or NOTES.md allows each of these. All were seen, and could hurt a user.

1. **Combined numbers needn't fit a float.** With `s[i,j]*s[i,j]/1.6e17` in parentheses three times
   in one product, each with its own indices, and s = 4e8 0 0 0 0 0, a float gives NaN where each factor
   is 1. README.md's limits don't warn of this one.
2. **Reordering overflows a float.** With a zero dev, `a/g*dev[i,j]*h` is NaN for a = 1, g = 1e-30 and
   h = 4e8. So is `sy*(dev[i,j]*pow(max(q,1e-30),-1))` for sy = 4e8 and q = 0, since `pow` isn't a division.
   So is `4e8*dev[i,j]/max(q,1e-30)`, which the owner has already accepted.
3. **A guard that's too small for a float isn't refused.** `x/max(q,1e-40)` is NaN for x = q = 0.
4. **The textbook spin is refused.** After `D[i,j] = (L[i,j] + L[j,i])/2` and `W[i,j] = L[i,j] - D[i,j]`,
   the symmetry of `W[i,k]*s[k,j] - s[i,k]*W[k,j]` "can't be shown", just as for a real slip.
5. **A dozen nonlinear steps make the comparison take minutes.** Twelve steps of the form
   `R1[i,j] = 1.5*R0[i,j] - 0.5*R0[i,a]*R0[b,a]*R0[b,j]` on a 3 by 3 took 58 s, and fifteen were stopped
   after 5 minutes. README.md speaks of hundreds of substeps. The program does warn, and `--trials 0`
   takes milliseconds.
6. **`cat f | tensorloops -o f` replaces the formulas** with C, and exits 0.
7. **A large intermediate overflows the stack.** The C for a 1100 by 1100 one crashed when it was called.
