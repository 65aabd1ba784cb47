#!/bin/sh
# However the formula file is given and the output is named, the C goes to any file but that one.
set -u

set_up() {
  rm -rf files
  mkdir files
  printf 'input a\noutput x\nx = a\n' > files/formulas
  cp files/formulas files/copy
  cp files/formulas original
  ln files/formulas files/hard_link
  ln -s formulas files/link
}

failures=0
complain() {
  echo "$given -o files/$out: $1"
  failures=$((failures + 1))
}

for name in formulas hard_link link; do
  for given in "files/$name" "< files/$name" "/dev/stdin < files/$name"; do
    for out in formulas ../files/formulas hard_link link copy new; do
      set_up
      eval "\"\$PROGRAM\" $given -o files/$out" 2> err
      code=$?
      cmp -s original "files/$name" || complain "the formulas were lost"
      case $out in
        copy | new) [ $code = 0 ] && grep -q 'void model' "files/$out" || complain "no C was saved" ;;
        *) [ $code = 2 ] || complain "it wasn't refused" ;;
      esac
    done
  done
done

[ $failures = 0 ]
