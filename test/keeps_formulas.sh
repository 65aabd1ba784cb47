#!/bin/sh
# However the formulas come and the output is named, the C goes to any file but one that holds them.
set -u

set_up() {
  rm -rf files
  mkdir files
  printf '\357\273\277input a\r\noutput x\nx = a\n' > files/formulas
  cp files/formulas files/copy
  cp files/formulas original
  ln files/formulas files/hard_link
  ln -s formulas files/link
  tr x y < original > files/same_size
  tr x '\377' < original > files/not_text
  cat original original > files/longer
  : > files/empty
}

failures=0
complain() {
  echo "$command: $1"
  failures=$((failures + 1))
}

for name in formulas hard_link link; do
  for given in "% files/$name" "% < files/$name" "% /dev/stdin < files/$name" \
    "cat files/$name | %" "cat files/$name | % /dev/stdin" "cat files/$name | % --report"; do
    for out in formulas ../files/formulas hard_link link copy same_size not_text longer empty new; do
      set_up
      command="$(echo "$given" | sed 's/%/"$PROGRAM"/') -o files/$out"
      eval "$command" 2> err
      code=$?
      cmp -s original "files/$name" && cmp -s original files/copy || complain "the formulas were lost"
      case $out in
        *formulas | *link | copy) [ $code = 2 ] && grep -q -e ' -o' err || complain "it wasn't refused" ;;
        *) [ $code = 0 ] && grep -q Multiplications "files/$out" || complain "nothing was saved" ;;
      esac
    done
  done
done

# An output that isn't a plain file is never read, since that could wait forever.
command='-o /dev/stdout'
cat original | timeout 10 "$PROGRAM" -o /dev/stdout | grep -q 'void model' || complain "no C came out"

[ $failures = 0 ]
