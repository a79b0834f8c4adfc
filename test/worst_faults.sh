#!/bin/sh
# With the options at any of their limits, a small rebranding ends in seconds, and with the same
# outcome. So does the longest wait.
set -eu

awk 'BEGIN {
  print "nodes paris tokyo lima\nparis: create Spark\nsync\nparis: rename Spark to Bolt"
  for (i = 0; i < 5000; i++) print "tokyo: tag f" i " Spark"
  print "sync\nwait 1000000\nlima: search Bolt"
}' > script

for delay in 1 1000; do
  for loss in 0 99; do
    for repeats in 0 99; do
      for crashes in 0 99; do
        set -- --delay $delay --loss $loss --repeats $repeats --crashes $crashes
        echo "trying $*"
        timeout 60 "$PROGRAM" script "$@" > out
        grep -qx '  Bolt: 5,000 files' out
      done
    done
  done
done
