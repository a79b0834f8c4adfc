#!/bin/sh
# Reorganizing the label of 100,000 files mustn't slow 2,000 searches that it has no bearing on.
set -eu

# Runs the script with this name, and prints the processor time that it took, in milliseconds.
run_timed() {
  (timeout 60 "$PROGRAM" "$1" > "$1.out" && times > spent) || exit 1
  awk -F '[ms]' 'NR == 2 { print int(($1 * 60 + $2) * 1000) }' spent
}

# Expects the searches in the first file to print the same after each of the other files, and to
# take at most twice as long. The extra half second is for noise.
expect_unaffected() {
  searches=$1
  shift
  cat library "$searches" > plain
  without=$(run_timed plain)
  test "$(grep -c ': 0 files$' plain.out)" = 2000
  for change in "$@"; do
    echo "trying $searches after $change, against $without ms"
    cat library "$change" "$searches" > changed
    with=$(run_timed changed)
    echo "it took $with ms"
    cmp plain.out changed.out
    test "$with" -le $((2 * without + 500))
  done
}

# Prints a line for each number below the first argument, with that number in place of each &.
repeat() {
  seq 0 $(($1 - 1)) | sed "s|.*|$2|"
}

{
  printf 'nodes hq\nhq: create Home\n'
  repeat 2000 'hq: create L&'
  repeat 100000 'hq: tag all/f& Home'
} > library

echo "hq: split Home into $(repeat 20 'P&' | tr '\n' ' ')" > split
echo 'hq: decide all/ Home as P0' | cat split - > decision
{ repeat 200 'hq: create M&'; repeat 200 'hq: combine Home M& into Home'; } > combinations
{
  cat split
  repeat 5000 'hq: choose all/f& Home as P0'
  echo "hq: split P0 into $(repeat 20 'Q&' | tr '\n' ' ')"
} > choices

{ repeat 2000 'hq: save s& as L&'; echo 'hq: searches'; } > saved
repeat 2000 'hq: search L& or L0 or L1 without L2' > typed

expect_unaffected saved split decision combinations choices
expect_unaffected typed split
