#!/bin/sh
# Runs a large center, and the extremes that the files allow, through the built program.
set -eu

# Three rooms of 100 desks, each with a spare back row, unless plan.awk's settings say otherwise.
write_plan() {
  awk -f "$(dirname "$0")/plan.awk" rooms=3 sections=3 questions=30 "$@" /dev/null > plan
}

expect_ending() {
  "$PROGRAM" run plan drill > out
  tail -n 1 out | grep -q "^$1 finished by .* No rule was broken" || { tail -n 1 out; exit 1; }
}

# 270 candidates sit a three-hour paper, and three rows die for good.
write_plan
cat > drill <<'END'
{"network": {"loss_percent": 10, "repeat_percent": 5, "max_delay_ms": 300}, "faults": [
  {"at": 600, "kind": "power_cut", "target": "1-1"},
  {"at": 605, "kind": "power_cut", "target": "1-2"},
  {"at": 4000, "kind": "power_cut", "target": "2-5"}
]}
END
expect_ending '270 of 270'

# The same with ramps at five desks in each row, which a fifth of the candidates need.
write_plan ramps=5 needs=2
grep -qF '"needs": ["ramp"]' plan
expect_ending '270 of 270'

# Each room has a standby. One server dies for good with a row, and one returns.
write_plan standbys=2,3,2
cat > drill <<'END'
{"network": {"loss_percent": 10, "repeat_percent": 5, "max_delay_ms": 300}, "faults": [
  {"at": 600, "kind": "power_cut", "target": "1-1"},
  {"at": 600, "kind": "server_crash", "target": "R1"},
  {"at": 4000, "kind": "server_crash", "target": "R3", "lasts": 600}
]}
END
expect_ending '270 of 270'
test "$(grep -c 'server took over' out)" = 3

# With the longest wait, a room goes dark for 30 seconds, and a row in another dies for good. Only
# that row's candidates change desks.
write_plan wait_seconds=900
cuts=$(seq 10 | sed 's/.*/{"at": 600, "kind": "power_cut", "target": "1-&", "lasts": 30},/')
cat > drill <<END
{"network": {"loss_percent": 10, "repeat_percent": 5, "max_delay_ms": 300}, "faults": [
  $cuts
  {"at": 600, "kind": "power_cut", "target": "2-5"}
]}
END
expect_ending '270 of 270'
test "$(grep -c ': R1 \(.*\) -> R1 \1$' out)" = 90
test "$(grep -c ' -> ' out)" = 100

# The longest sections, in the longest exam and the shortest, with the longest fault.
echo '{"faults": [{"at": 0, "kind": "server_crash", "target": "R1", "lasts": 604800}]}' > drill
for minutes in 1440 1; do
  write_plan rooms=1 rows=2 columns=2 minutes="$minutes" questions=1000
  expect_ending '2 of 2'
done
