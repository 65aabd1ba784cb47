#!/bin/sh
# Compiles models far larger than a material needs, with the comparison on wherever it can finish.
set -eu

expect_count() {
  expected=$1
  shift
  "$PROGRAM" --report "$@" > out
  grep -q "^Multiplications: $expected " out || { echo "expected $expected: $(head -1 out)"; exit 1; }
}

# A chain of N copies of a symmetric matrix.
chain() {
  printf 'input A[3,3] symmetric\noutput x[3,3] symmetric\nx[i0,i%s] = 1' "$1"
  for n in $(seq "$1"); do printf ' * A[i%s,i%s]' $((n - 1)) "$n"; done
}

# The longest product whose every order is weighed takes four symmetric products: 2, 4, 5, 10.
chain 10 | expect_count $((4 * 18)) --trials 1
chain 200 | expect_count $((199 * 18)) --trials 0

printf 'input A[100,100]\noutput x[100,100] symmetric\nx[i,j] = A[k,i] * A[k,j]' |
  expect_count $((5050 * 100)) --trials 1

expect_count 1302 --trials 1 <<'END'
input  Q[3,3], C[3,3,3,3,3,3] symmetric
output x[3,3,3,3,3,3] symmetric
x[i,j,k,l,m,n] = Q[i,a] * Q[j,b] * Q[k,c] * Q[l,d] * Q[m,e] * Q[n,f] * C[a,b,c,d,e,f]
END

{
  printf 'input P0[3,3], a\noutput x[3,3]\n'
  for n in $(seq 2000); do echo "P$n[i,j] = P$((n - 1))[j,i] + a * P0[i,j]"; done
  echo 'x[i,j] = P2000[i,j]'
} | expect_count $((2000 * 9))
