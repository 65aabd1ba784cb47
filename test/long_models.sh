#!/bin/sh
# A model of 200 substeps compiles within ten seconds, with an exact comparison, however they're written.
set -eu

# Writes the file `model`. In a substep, @ is its number and # is the one before.
write_model() {
  cat > model <<END
input half, dt, L[$1,$1], Q[$1,$1], s0[$1,$1] symmetric
output s200[$1,$1] symmetric
W[i,j] = half * (L[i,j] - L[j,i])
END
  for n in $(seq 200); do echo "$2" | sed "s/@/$n/g; s/#/$((n - 1))/g"; done >> model
}

expect_packed() {
  write_model "$@"
  timeout 10 "$PROGRAM" --report model > out || { echo "exit code $? for: $2"; exit 1; }
  ! grep -q remainders out || { echo "it wasn't compared exactly for: $2"; exit 1; }
  packed=$(grep -Ec "^ +$(($1 * ($1 + 1) / 2)) +[0-9]+ +[0-9]+  s[0-9]+\[" out)
  [ "$packed" = 200 ] || { echo "just $packed substeps were packed for: $2"; exit 1; }
}

jaumann='s@[i,j] = s#[i,j] + W[i,k] * s#[k,j] - s#[i,k] * W[k,j]'
expect_packed 3 "$jaumann"
grep -q "^Multiplications: $((9 + 200 * 36)) " out

for size in 1 2 3; do
  expect_packed $size 'P@[i,j] = W[i,k] * s#[k,j]
    U@[i,j] = s#[i,k] * W[k,j]
    rate@[i,j] = P@[i,j] - U@[i,j]
    s@[i,j] = s#[i,j] + dt * rate@[i,j]'
done

expect_packed 3 'R@[i,j] = delta[i,j] + dt * W[i,j] + half * dt * dt * W[i,k] * W[k,j]
  T@[i,j] = R@[i,k] * s#[k,j]
  s@[i,j] = T@[i,k] * R@[j,k]'

# Each substep is a radial return with three quotients. They all share dt / 200.
expect_packed 3 'T@[i,j] = s#[i,j] + dt / 200 * (W[i,k] * s#[k,j] - s#[i,k] * W[k,j] + 0.5 * (L[i,j] + L[j,i]))
  dev@[i,j] = T@[i,j] - T@[k,k] * delta[i,j] / 3
  q@ = sqrt(3/2 * dev@[i,j] * dev@[i,j])
  s@[i,j] = T@[i,j] - max(0, q@ - 1) / (1 + det(Q)) / max(q@, 1) * dev@[i,j]'
grep -q "^Divisions: *601$" out
grep -q "^Function calls: *600$" out

# A slip near the top leaves every later substep without a symmetry.
write_model 3 "$jaumann"
code=0
sed 's/- s1\[/+ s1[/' model | timeout 10 "$PROGRAM" 2> err || code=$?
[ $code = 1 ] && grep -q 's200 is declared symmetric' err
