#!/bin/sh
# Twenty offices tag 50,000 files offline, twice each, while headquarters folds 1,000 labels into
# one, a step at a time, and then divides it. Last, an office untags some by a label from halfway.
set -eu

awk 'BEGIN {
  for (i = 0; i < 20; i++) offices = offices " o" i
  print "nodes hq" offices
  for (i = 0; i < 1000; i++) print "hq: create L" i
  print "hq: save first as L0\nsync\noffline" offices
  print "hq: rename L0 to All"
  for (i = 1; i < 1000; i++) print "hq: combine All L" i " into All"
  for (i = 0; i < 100000; i++) print "o" i % 20 ": tag f" int(i / 2) " L" i % 1000
  print "online" offices "\nsync\no3: vocabulary"
  print "hq: split All into Left Right\nsync\no7: searches\no7: review"
  for (i = 0; i < 5000; i++) if (i % 500 < 250) print "o7: untag f" i " @hq.1501"
  print "o7: search Left or Right"
}' > script

"$PROGRAM" script --loss 30 --repeats 30 --crashes 10 > out
grep -qx '  All (@hq.2001): 50,000 files' out
grep -qx '  first = Left or Right: 50,000 files' out
test "$(grep -c 'choose Left or Right$' out)" = 100000
test "$(grep -F '(now also takes in L1 or L10 or ' out | grep -o 'L[0-9]*' | wc -l)" -eq 999
grep -qx '  Left or Right: 47,500 files' out
