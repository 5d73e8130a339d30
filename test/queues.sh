#!/bin/bash
# However many people wait for a desk, a run mustn't take much longer than one with no drill.
# Usage: queues.sh [MINUTES]. slow/queues.sh runs it with a three-hour exam.
set -eu
minutes=${1:-20}

# Prints a plan: plan ROOMS ROWS COLUMNS. Every other row is empty, and the rooms share each row's
# circuit. With two variants, no spare suits anyone while the rows on both sides of it are full.
plan() {
  awk -v rooms="$1" -v rows="$2" -v columns="$3" -v minutes="$minutes" 'BEGIN {
    printf "{\"minutes\": %d, \"sections\": [{\"name\": \"Maths\", \"questions\": 90}], \"rooms\": [", minutes
    for (r = 1; r <= rooms; r++) {
      printf "%s{\"name\": \"R%d\", \"desks\": [\n", (r > 1 ? "," : ""), r
      for (y = 1; y <= rows; y++) for (x = 1; x <= columns; x++)
        printf "%s{\"name\": \"%d-%d-%d\", \"row\": %d, \"column\": %d, \"circuit\": \"row-%d\"}\n",
          (x + y > 2 ? "," : ""), r, y, x, y, x, y
      printf "]}"
    }
    printf "], \"candidates\": [\n"
    for (r = 1; r <= rooms; r++) for (y = 1; y <= rows; y += 2) for (x = 1; x <= columns; x++)
      printf "%s{\"name\": \"P%d-%d-%d\", \"desk\": \"%d-%d-%d\", \"variant\": \"%d\"}\n",
        (r + x + y > 3 ? "," : ""), r, y, x, r, y, x, x % 2
    printf "]}\n"
  }'
}

# Cuts the front ROWS of the file plan for good: expect_quick ROWS. Those who wait finish late, so the
# exam can take twice as long, and the run is allowed five times the processor time.
expect_quick() {
  TIMEFORMAT=%3U
  quiet=$({ time "$PROGRAM" run plan --brief > out; } 2>&1)
  limit=$((10#${quiet//[.,]/} * 5 / 1000 + 1))
  cuts=$(seq "$1" | sed 's/.*/{"at": 60, "kind": "power_cut", "target": "row-&"}/' | paste -sd,)
  echo "{\"faults\": [$cuts]}" > drill
  (ulimit -t "$limit"; exec "$PROGRAM" run plan drill --brief > out) \
    || { echo "line ${BASH_LINENO[0]}: not done in $limit s, against $quiet s with no drill"; exit 1; }
  tail -n 1 out | grep -q '^\([0-9]*\) of \1 finished' || { tail -n 1 out; exit 1; }
}

plan 9 10 20 > plan
expect_quick 1
expect_quick 3

# One large hall.
plan 1 40 45 > plan
expect_quick 14

# Every desk has a ramp, which a fifth of the candidates need. Then with a wait as well.
plan 9 10 20 | sed -E 's/"circuit"/"access": ["ramp"], &/; s/"desk": "[0-9-]+-[1-4]",/& "needs": ["ramp"],/' > plan
expect_quick 3
sed -i 's/"minutes"/"wait_seconds": 300, &/' plan
expect_quick 3

# Everyone has a variant of their own, and needs a ramp, which no spare has.
plan 9 10 20 \
  | sed -E '/"row": [13579],/s/"circuit"/"access": ["ramp"], &/; s/"desk": ("[0-9-]+"), "variant": "."/"desk": \1, "variant": \1, "needs": ["ramp"]/' \
  > plan
expect_quick 3
