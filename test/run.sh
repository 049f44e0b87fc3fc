#!/bin/sh
# Runs the built program, $PROGRAM, on a long scenario and a wide one. It starts in an empty folder.
set -eu

expect_line() {
  grep -qE -- "$1" log || { echo "expected '$1' in this log:"; tail -n 20 log; exit 1; }
}

# A show stays on air for six hours on a network that loses, repeats and reorders messages.
cat > long <<END
studios news music sport
length 6h
at 0s loss 10%
at 0s repeat 10%
at 0s delay 1ms 150ms
at 0s ready music
at 10s ready news
END
"$PROGRAM" long > log
expect_line 'to  21600.000s  music \(term 1\)$'

# Of 500 ready studios, one gets the air, and another takes over when the first hundred crash.
{
  echo "studios $(seq -s ' ' -f 's%g' 500)"
  echo "length 30s"
  seq -f 'at 0s ready s%g' 500
  seq -f 'at 15s crash s%g' 100
} | "$PROGRAM" > log
expect_line 'to  30.000s  s[0-9]+ \(term [0-9]+\)$'
test "$(grep -c 'ON AIR' log)" = 2

# With 500 studios, the fallback player still follows a show's end within a timeout.
"$PROGRAM" > log <<END
studios $(seq -s ' ' -f 's%g' 500)
length 12s
at 0s ready s500
at 10s unready s500
expect 2s..9.9s on s500
expect 11s..12s on fallback
END
expect_line 'ON AIR: fallback \(term 2\)$'

# A studio's link flaps for six hours, and the fallback player has the air all that time.
{
  printf '%s\n' 'studios news music sport' 'length 6h' 'at 0s ready news' 'at 5s ready music' \
    'at 5s cut music transmitter' 'at 10s crash news' 'expect 30s..6h on fallback'
  seq -f 'at %gs heal' 11 2 21599
  seq -f 'at %g.1s cut music transmitter' 11 2 21599
} | "$PROGRAM" > log
expect_line 'on fallback: held$'
