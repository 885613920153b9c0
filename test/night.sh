#!/bin/sh
# Runs the built keeper through the README's example night, and kills it several times on the way.
set -eu

sed "s/:7001/:$PORT/; s/:7002/:$((PORT + 1))/" "$(dirname "$0")/../example/plan.json" > plan.json
timeout 120 "$BIN/mill" --speed 3000 --break lid-core 2> mill.log &
mill=$!
trap 'kill $mill' EXIT

expect_line() {
  grep -qE -- "$1" report || { echo "expected '$1' in:"; cat report log; exit 1; }
}

for seconds in 0.45 0.85 0.25 1.05; do
  timeout --foreground -s KILL "$seconds" "$PROGRAM" run 2>> log || test $? = 137
done

timeout 100 "$PROGRAM" run --until-idle > report 2>> log
expect_line 'mill-1 +cap-cavity +finish$'
expect_line 'mill-2 +lid-slide +finish$'
expect_line 'lid-core +rough with pocket 1 +the cutter failed its length check'
expect_line 'mill-1 +pocket 1 +flat-12 +worn out'
expect_line 'mill-2 +pocket 1 +flat-8 +broken'
expect_line 'cap-insert +finish +needs a ball-6 cutter'
expect_line 'mill-1 +3:40:00 of cutting'
expect_line 'mill-2 +1:20:00 of cutting'

"$PROGRAM" replace mill-1 3
"$PROGRAM" clear lid-core
timeout 100 "$PROGRAM" run --until-idle > report 2>> log
expect_line 'mill-1 +cap-insert +finish$'
expect_line 'lid-core +rough, finish +needs a flat-8 cutter'
expect_line 'mill-1 +4:20:00 of cutting'
