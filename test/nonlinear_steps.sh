#!/bin/sh
# Nonlinear steps compile within ten seconds, with every trial, though exact values would be huge.
set -eu

# Takes the number of steps, the declarations and a step. @ is a step's number and # the one before.
compile() {
  echo "$2" | sed "s/@/$1/g" > model
  for n in $(seq "$1"); do echo "$3" | sed "s/@/$n/g; s/#/$((n - 1))/g"; done >> model
  timeout 10 "$PROGRAM" model -o model.c 2> err || { echo "exit code $? for $1 of: $3"; exit 1; }
  [ ! -s err ] || { cat err; exit 1; }
  grep -q '^// Comparison: *equal to direct evaluation on 3 sets' model.c
}

check() {
  compile 20 "$@"
  grep -q '^// Comparison:.*remainders' model.c || { echo "no word of remainders for: $2"; exit 1; }
}

check 'input R0[3,3]
  output R@[3,3]' 'R@[i,j] = 1.5*R#[i,j] - 0.5*R#[i,a]*R#[b,a]*R#[b,j]'

check 'input h, e[3,3] symmetric, s0[3,3] symmetric
  input C0[3,3,3,3] symmetric(ijkl = jikl = ijlk = klij)
  output s@[3,3] symmetric, C@[3,3,3,3] symmetric(ijkl = jikl = ijlk = klij)' \
  's@[i,j] = s#[i,j] + C#[i,j,k,l]*e[k,l]
  C@[i,j,k,l] = C#[i,j,k,l] - C#[i,j,a,b]*s@[a,b]*s@[c,d]*C#[c,d,k,l] / (h + s@[m,n]*C#[m,n,p,q]*s@[p,q])'
