#!/bin/sh
# Nonlinear steps compile within ten seconds, with every trial, though exact values would be huge.
set -eu

# Takes the number of steps, the declarations and a step. @ is a step's number and # the one before.
compile() {
  echo "$2" | sed "s/@/$1/g" > model
  for n in $(seq "$1"); do echo "$3" | sed "s/@/$n/g; s/#/$((n - 1))/g"; done >> model
  timeout 10 "$PROGRAM" model -o model.c 2> err || { echo "exit code $? for $1 of: $3"; exit 1; }
  [ ! -s err ] || { cat err; exit 1; }
  grep -q '^// Comparison: *equal to direct evaluation on 3 sets' model.c
}

# Two steps are compared exactly. The slowest lengths are those that are nearly too long for that.
check() {
  compile 2 "$@"
  ! grep -q remainders model.c || { echo "short values weren't compared exactly for: $2"; exit 1; }
  for steps in 3 4 5 6 7 9 12 20; do compile $steps "$@"; done
  grep -q '^// Comparison:.*remainders' model.c || { echo "no word of remainders for: $2"; exit 1; }
}

check 'input R0[3,3]
  output R@[3,3]' 'R@[i,j] = 1.5*R#[i,j] - 0.5*R#[i,a]*R#[b,a]*R#[b,j]'

check 'input h, e[3,3] symmetric, s0[3,3] symmetric
  input C0[3,3,3,3] symmetric(ijkl = jikl = ijlk = klij)
  output s@[3,3] symmetric, C@[3,3,3,3] symmetric(ijkl = jikl = ijlk = klij)' \
  's@[i,j] = s#[i,j] + C#[i,j,k,l]*e[k,l]
  C@[i,j,k,l] = C#[i,j,k,l] - C#[i,j,a,b]*s@[a,b]*s@[c,d]*C#[c,d,k,l] / (h + s@[m,n]*C#[m,n,p,q]*s@[p,q])'

# Values also grow through whole numbers alone, determinants, long fractions and arguments.
check 'output x@
  x0 = 7' 'x@ = x# * x# * x# + 1'

check 'input F0[3,3]
  output F@[3,3]' 'F@[i,j] = det(F#) * F#[j,i]'

check 'input a0
  output a@' 'a@ = a# * (1 - a# / 3) * (0.123456789 + a# / 7) + 1e-30'

check 'input s0[3,3] voigt(engineering)
  output s@[3,3] voigt(engineering)' \
  's@[i,j] = s#[i,k] * s#[k,j] * s#[m,m] / 3 / max(s#[p,q] * s#[p,q], 1e-30) + s#[i,j]'
