# Prints the plan of a large center, for the scripts here: awk -f plan.awk NAME=VALUE... /dev/null
#
# The rooms are R1, R2 and so on. The desk in room 1, row 2 and column 3 is 1-2-3, on the circuit 1-2.
BEGIN {
  minutes = 180; wait_seconds = 0
  sections = 1; questions = 90  # Questions are counted for each section.
  rooms = 1; rows = 10; columns = 10
  standbys = ""        # The number of each room's standby, as in 2,3,2.
  spares = "back_row"  # Or even_rows.
  variants = "mixed"   # Just enough that no neighbors match. With "unique", everyone has their own.
  ramps = 0            # This many desks at the start of each row have a ramp.
  spare_ramps = 1      # With 0, no spare does.
  needs = 0            # This many candidates at the start of each row need one.
}

function is_spare(y) { return spares == "even_rows" ? y % 2 == 0 : y == rows }

function comma(is_first) { return is_first ? "" : "," }

function print_desks(r,    y, x, has_ramp) {
  for (y = 1; y <= rows; y++) for (x = 1; x <= columns; x++) {
    has_ramp = x <= ramps && (spare_ramps || !is_spare(y))
    printf "%s{\"name\": \"%d-%d-%d\", \"row\": %d, \"column\": %d, \"circuit\": \"%d-%d\", \"access\": [%s]}\n",
      comma(x + y == 2), r, y, x, y, x, r, y, (has_ramp ? "\"ramp\"" : "")
  }
}

function print_candidates(r,    y, x, desk) {
  for (y = 1; y <= rows; y++) for (x = 1; x <= columns && !is_spare(y); x++) {
    desk = r "-" y "-" x
    printf "%s{\"name\": \"P%s\", \"desk\": \"%s\", \"variant\": \"%s\", \"needs\": [%s]}\n",
      comma(r + x + y == 3), desk, desk, (variants == "unique" ? desk : (y % 2) (x % 2)),
      (x <= needs ? "\"ramp\"" : "")
  }
}

END {
  printf "{\"minutes\": %d, \"wait_seconds\": %d, \"sections\": [", minutes, wait_seconds
  for (s = 1; s <= sections; s++)
    printf "%s{\"name\": \"S%d\", \"questions\": %d}", comma(s == 1), s, questions

  printf "], \"rooms\": ["
  split(standbys, standby, ",")
  for (r = 1; r <= rooms; r++) {
    printf "%s{\"name\": \"R%d\", ", comma(r == 1), r
    if (r in standby) printf "\"standby\": \"R%d\", ", standby[r]
    printf "\"desks\": [\n"
    print_desks(r)
    printf "]}"
  }

  printf "], \"candidates\": [\n"
  for (r = 1; r <= rooms; r++) print_candidates(r)
  print "]}"
}
