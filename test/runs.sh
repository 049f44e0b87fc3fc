#!/bin/sh
# Runs the built program, $PROGRAM, on many seeds. It starts in an empty folder.
set -eu

# The largest count is played in full.
printf 'studios news\nlength 2ms\nat 0s..2ms ready news\nexpect 0s..2ms gap 1ms\n' > brief
code=0
"$PROGRAM" brief --runs 1000000 > totals || code=$?
test "$code" = 4
diff - totals <<END
Seeds 1 to 1000000
line 4: expect 0s..2ms gap 1ms: FAILED in 1000000, first with seed 1
  longest gap: median 0.002s, worst 0.002s (seed 1)
Dead air: median 0.002s, worst 0.002s (seed 1)
END
