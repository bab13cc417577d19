#!/bin/sh
# Runs a short schedule against the real stand-in, through a real pseudo-terminal.
set -e

cat > night <<'END'
talk 1s protected
bed  1m shorten-to 1s
song 1m optional 2
plug 1m optional 1
news 1s at +14s
END

"$PROGRAM" run night --load 100ms --start 700ms --fade 300ms --jitter 5 > log
cat log

awk '$2 ~ /^(started|faded|dropped|ended)$/ && $3 != "(silence)" { print $2, $3 }' log > outcome
diff - outcome <<'END'
started talk
ended talk
started bed
dropped plug
dropped song
faded bed
started news
ended news
END

# An Enter on the hour would have been 0.7 s late.
grep -Eq 'Least punctual fixed start: [+-]0\.[012]' log
