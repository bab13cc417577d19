#!/bin/sh
# Rehearses a month of overfull hours, with the stand-in's usual uneven delays.
set -e

awk 'BEGIN {
  for (hour = 1; hour <= 720; hour++) {
    for (song = 0; song < 16; song++)
      print "song" song, 170 + (hour * song * 37) % 90 "s", song % 3 ? "" : "optional " (hour + song) % 5
    print "bed 20m shorten-to 5s\nident 6s\nnews 3m at +" hour "h"
  }
}' > month

"$PROGRAM" rehearse month > log
tail -n 1 log
test "$(grep -c 'started   news' log)" = 720
grep -Eq ' 0 faults\. Least punctual fixed start: [+-]0\.[012]' log

# The same month with too little music, the briefest filler and the ident as a lead-in.
{ grep -Ev '^(bed|song1)' month | sed 's/^ident 6s$/& leads-in/'; echo 'hum 10s filler'; } > sparse

"$PROGRAM" rehearse sparse > log
tail -n 1 log
test "$(grep -c 'started   news' log)" = 720
test "$(grep -c 'started   ident' log)" = 720
grep -Eq ' 0 faults\. Least punctual fixed start: [+-]0\.[012].* Filler: ' log
awk '$2 == "dead" && $6 + 0 >= 10 { print; exit 1 }' log
