#!/bin/sh
# Headquarters drops 40,000 labels in a library of 100,000 files, while an offline office tags files
# with a quarter of them and saves searches for another. Then the office ends all but 5,000 uses,
# and those labels stay until headquarters drops them again.
set -eu

awk 'BEGIN {
  print "nodes hq office\nhq: create Home"
  for (i = 0; i < 40000; i++) print "hq: create L" i
  for (i = 0; i < 100000; i++) print "hq: tag f" i " Home"
  print "sync\noffline office"
  for (i = 0; i < 40000; i++) print "hq: drop L" i
  for (i = 0; i < 40000; i += 4) print "office: tag f" i " L" i "\noffice: save s" i " as L" i + 1
  print "online office\nsync"
  for (i = 0; i < 40000; i += 8) print "office: untag f" i " L" i
  for (i = 0; i < 40000; i += 4) print "office: save s" i " as Home"
  print "sync\nhq: vocabulary"
  for (i = 0; i < 40000; i++) if (i % 8 == 0 || i % 4 == 1) print "hq: drop L" i
  print "sync\noffice: vocabulary"
}' > script

timeout 60 "$PROGRAM" script --loss 30 --repeats 30 --crashes 10 > both
test "$(sed '/^office:/,$d' both | grep -c '^  L')" = 20000
sed -n '/^office:/,$p' both > out
grep -qx '  Home (@hq.1): 100,000 files' out
grep -qx '  L4 (@hq.6): 1 file' out
test "$(grep -c '^  L' out)" = 5000
test "$(grep -c '^  L.*: 1 file$' out)" = 5000
