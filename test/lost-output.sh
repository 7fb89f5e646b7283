#!/bin/sh
# A recording list that couldn't be written mustn't look as if it had been.
set -eu

[ -w /dev/full ] || { echo "there is no device that's always full" > "$SKIP_FILE"; exit 0; }

printf 'script\nHello.\n' > hello
status=0
"$PROGRAM" compile hello > /dev/full 2> errors || status=$?
[ "$status" -eq 3 ]
grep -q '^reclist: output was lost: ' errors
