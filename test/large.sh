#!/bin/sh
# Runs a large center, and the extremes that the files allow, through the built program.
set -eu

# Prints a plan: plan ROOMS MINUTES QUESTIONS SIDE. Each room is a square with a spare back row.
plan() {
  awk -v rooms="$1" -v minutes="$2" -v questions="$3" -v side="$4" 'BEGIN {
    printf "{\"minutes\": %d, \"sections\": [", minutes
    for (s = 1; s <= 3; s++)
      printf "%s{\"name\": \"S%d\", \"questions\": %d}", (s > 1 ? "," : ""), s, questions
    printf "], \"rooms\": ["
    for (r = 1; r <= rooms; r++) {
      printf "%s{\"name\": \"R%d\", \"desks\": [", (r > 1 ? "," : ""), r
      for (y = 1; y <= side; y++) for (x = 1; x <= side; x++) {
        desk = r "-" y "-" x
        printf "%s{\"name\": \"%s\", \"row\": %d, \"column\": %d, \"circuit\": \"%d-%d\"}\n",
          (x + y > 2 ? "," : ""), desk, y, x, r, y
        if (y < side) people = people (people == "" ? "" : ",") \
          "{\"name\": \"P" desk "\", \"desk\": \"" desk "\", \"variant\": \"" y % 2 x % 2 "\"}"
      }
      printf "]}"
    }
    printf "], \"candidates\": [%s]}\n", people
  }'
}

expect_ending() {
  "$PROGRAM" run plan drill > out
  tail -n 1 out | grep -q "^$1 finished by .* No rule was broken" || { tail -n 1 out; exit 1; }
}

# 270 candidates sit a three-hour paper, and three rows die for good.
plan 3 180 30 10 > plan
cat > drill <<'END'
{"network": {"loss_percent": 10, "repeat_percent": 5, "max_delay_ms": 300}, "faults": [
  {"at": 600, "kind": "power_cut", "target": "1-1"},
  {"at": 605, "kind": "power_cut", "target": "1-2"},
  {"at": 4000, "kind": "power_cut", "target": "2-5"}
]}
END
expect_ending '270 of 270'

# The same with ramps at five desks in each row, which a fifth of the candidates need.
plan 3 180 30 10 \
  | sed -E 's/"column": [1-5],/& "access": ["ramp"],/; s/"desk": "[0-9]+-[0-9]+-[12]",/& "needs": ["ramp"],/g' \
  > plan
grep -q needs plan
expect_ending '270 of 270'

# Each room has a standby. One server dies for good with a row, and one returns.
plan 3 180 30 10 \
  | sed 's/"R1",/& "standby": "R2",/; s/"name": "R2",/& "standby": "R3",/; s/"name": "R3",/& "standby": "R2",/' \
  > plan
cat > drill <<'END'
{"network": {"loss_percent": 10, "repeat_percent": 5, "max_delay_ms": 300}, "faults": [
  {"at": 600, "kind": "power_cut", "target": "1-1"},
  {"at": 600, "kind": "server_crash", "target": "R1"},
  {"at": 4000, "kind": "server_crash", "target": "R3", "lasts": 600}
]}
END
expect_ending '270 of 270'
test "$(grep -c 'server took over' out)" = 3

# With the longest wait, a room goes dark for 30 seconds, and a row in another dies for good. Only
# that row's candidates change desks.
plan 3 180 30 10 | sed 's/"minutes"/"wait_seconds": 900, &/' > plan
cuts=$(seq 10 | sed 's/.*/{"at": 600, "kind": "power_cut", "target": "1-&", "lasts": 30},/')
cat > drill <<END
{"network": {"loss_percent": 10, "repeat_percent": 5, "max_delay_ms": 300}, "faults": [
  $cuts
  {"at": 600, "kind": "power_cut", "target": "2-5"}
]}
END
expect_ending '270 of 270'
test "$(grep -c ': R1 \(.*\) -> R1 \1$' out)" = 90
test "$(grep -c ' -> ' out)" = 100

# The longest sections, in the longest exam and the shortest, with the longest fault.
echo '{"faults": [{"at": 0, "kind": "server_crash", "target": "R1", "lasts": 604800}]}' > drill
for minutes in 1440 1; do
  plan 1 "$minutes" 1000 2 > plan
  expect_ending '2 of 2'
done
