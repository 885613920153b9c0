#!/bin/sh
# Runs the README's "An evening", and compares the forecast with the one that's shown there.
set -eu

top=$(dirname "$0")/..
sed "s/:7001/:$PORT/; s/:7002/:$((PORT + 1))/" "$top/example/plan.json" > plan.json
timeout 120 "$BIN/mill" --speed 3000 2> mill.log &
mill=$!
trap 'kill $mill' EXIT

"$PROGRAM" replace mill-1 3 --used 3000
"$PROGRAM" forecast --hours 14 > forecast
sed -n '/\$ keeper forecast/,/\$ keeper replace/p' "$top/README.md" | sed '1d; $d; s/^    //' |
  diff - forecast

"$PROGRAM" replace mill-1 3
timeout 100 "$PROGRAM" run --until-idle > report 2> log
grep -qE 'mill-1 +3:40:00 of cutting' report || { cat report log; exit 1; }
