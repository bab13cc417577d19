#!/bin/sh
# Fills the time before a lead-in, against the real stand-in, through a real pseudo-terminal.
set -e

cat > night <<'END'
talk  1s
ident 1s leads-in
news  1s at +16s
close 1s at +21.5s
bed   1m filler
END

"$PROGRAM" run night --load 100ms --start 400ms --fade 300ms --jitter 5 > log
cat log

awk '$2 ~ /^(started|faded|ended|dead)$/ && $3 != "(silence)" { print $2, $3 }' log > outcome
diff - outcome <<'END'
started talk
ended talk
started bed
faded bed
started ident
ended ident
started news
ended news
dead air
started close
ended close
END

grep -Eq '^4 started, 0 shortened, .* start: [+-]0\.[012].* Filler: .* Dead air: 4\.' log
