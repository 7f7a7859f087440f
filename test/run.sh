#!/bin/sh
# Tests that the built program, $PROGRAM, starts and reports a server that isn't there.
set -eu

"$PROGRAM" --help | grep -q usage

code=0
MARKET_URL=$URL METER_URL=$URL "$PROGRAM" --meter BAT1 --from 2026-01-01 --to 2026-01-01 2> err || code=$?
[ "$code" = 1 ]
grep -q "can't get the .* for 2026-01-01" err
