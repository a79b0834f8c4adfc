#!/bin/sh
# However bad the network is, a small rebranding ends in seconds, and with the same outcome.
set -eu

awk 'BEGIN {
  print "nodes paris tokyo lima\nparis: create Spark\nsync\nparis: rename Spark to Bolt"
  for (i = 0; i < 5000; i++) print "tokyo: tag f" i " Spark"
  print "sync\nlima: search Bolt"
}' > script

timeout 60 "$PROGRAM" script --loss 99 --crashes 99 > out
grep -qx '  Bolt: 5,000 files' out
