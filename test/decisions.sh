#!/bin/sh
# Headquarters divides a label and decides for 5,000 folders, and the one above them, while an
# offline office tags 150,000 files. Then it makes exceptions, and withdraws half of the 5,000.
set -eu

awk 'BEGIN {
  print "nodes hq office\nhq: create Home\nsync\noffline office"
  print "hq: split Home into Kitchen Garden Bath\nhq: save outdoors as Garden"
  for (i = 0; i < 150000; i++) print "office: tag shoots/" i % 6000 "/raw/" i ".jpg Home"
  for (i = 0; i < 5000; i++) print "hq: decide shoots/" i "/ Home as " (i % 2 ? "Kitchen" : "Garden")
  print "online office\nsync\noffice: show\noffice: backlog\noffice: decisions"
  for (i = 0; i < 1000; i++) print "hq: choose shoots/" i "/raw/" i ".jpg Home as Bath"
  for (i = 1; i < 5000; i += 2) print "hq: untag shoots/" i "/raw/" i + 6000 ".jpg Kitchen"
  for (i = 0; i < 5000; i += 2) print "hq: withdraw shoots/" i "/ Home"
  print "hq: decide shoots/ Home as Bath\nsync\noffice: vocabulary\noffice: decisions"
}' > script

timeout 60 "$PROGRAM" script --loss 30 --repeats 30 --crashes 10 > out
grep -qx '  outdoors = Garden: 62,500 files' out
grep -qx '  tagged Home, choose Bath or Garden or Kitchen: 25,000 files' out
test "$(grep -c '^    shoots/5[0-9]*/raw/: 25 files$' out)" = 1000
test "$(grep -c ', tagged Home, as [A-Za-z]*: 25 files$' out)" = 5000
grep -qx '  Kitchen (@hq.2.1): 59,500 files' out
grep -qx '  Bath (@hq.2.3): 88,000 files' out
grep -qx '  shoots/, tagged Home, as Bath: 87,000 files' out
