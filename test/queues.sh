#!/bin/bash
# However many people wait for a desk, a run mustn't take much longer than one with no drill.
# Usage: queues.sh [MINUTES]. slow/queues.sh runs it with a three-hour exam.
set -eu
minutes=${1:-20}

# Nine rooms of 200 desks, unless plan.awk's settings say otherwise. Every other row is empty, so
# with two variants, no spare suits anyone while the rows on both sides of it are full.
write_plan() {
  awk -f "$(dirname "$0")/plan.awk" rooms=9 columns=20 spares=even_rows minutes="$minutes" "$@" /dev/null > plan
}

# Cuts the front rows of the file plan for good: expect_quick ROOMS ROWS. Those who wait finish late, so
# the exam can take twice as long, and the run is allowed five times the processor time.
expect_quick() {
  TIMEFORMAT=%3U
  quiet=$({ time "$PROGRAM" run plan --brief > out; } 2>&1)
  limit=$((10#${quiet//[.,]/} * 5 / 1000 + 1))
  circuits=$(for row in $(seq "$2"); do seq -f "%g-$row" "$1"; done)
  cuts=$(echo "$circuits" | sed 's/.*/{"at": 60, "kind": "power_cut", "target": "&"}/' | paste -sd,)
  echo "{\"faults\": [$cuts]}" > drill
  (ulimit -t "$limit"; exec "$PROGRAM" run plan drill --brief > out) \
    || { echo "line ${BASH_LINENO[0]}: not done in $limit s, against $quiet s with no drill"; exit 1; }
  tail -n 1 out | grep -q '^\([0-9]*\) of \1 finished' || { tail -n 1 out; exit 1; }
}

write_plan
expect_quick 9 1
expect_quick 9 3

# One large hall.
write_plan rooms=1 rows=40 columns=45
expect_quick 1 14

# Every desk has a ramp, which a fifth of the candidates need. Then with a wait as well.
write_plan ramps=20 needs=4
expect_quick 9 3
write_plan ramps=20 needs=4 wait_seconds=300
expect_quick 9 3

# Everyone has a variant of their own, and needs a ramp, which no spare has.
write_plan variants=unique ramps=20 spare_ramps=0 needs=20
expect_quick 9 3
