#!/bin/sh
# Dividing the files' label mustn't slow searches that it has no bearing on.
set -eu

# Runs the script with this name, and prints the processor time that it took, in milliseconds.
run_timed() {
  (timeout 60 "$PROGRAM" "$1" > "$1.out" && times > spent) || exit 1
  awk -F '[ms]' 'NR == 2 { print int(($1 * 60 + $2) * 1000) }' spent
}

# The extra half second is for noise in short runs.
expect_no_slower() {
  with=$(run_timed "$1")
  echo "$1: $with ms, against $without ms"
  cmp plain.out "$1.out"
  test "$with" -le $((2 * without + 500))
}

# Prints a line for each number below the first argument, with that number in place of each #.
repeat() {
  seq 0 $(($1 - 1)) | sed "s|.*|$(echo "$2" | tr '#' '&')|"
}

split="hq: split Home into $(repeat 20 'P#' | tr '\n' ' ')"
{ printf 'nodes hq\nhq: create Home\n'; repeat 2000 'hq: create L#'; } > labels

repeat 100000 'hq: tag f# Home' > tags
{ repeat 2000 'hq: save s# as L#'; echo 'hq: searches'; } > searches
cat labels tags searches > plain
without=$(run_timed plain)
test "$(grep -c '^  s[0-9]* = L[0-9]*: 0 files$' plain.out)" = 2000
echo "$split" | cat labels tags - searches > divided
expect_no_slower divided
