// Who is waiting for a desk, and which access desks are kept from them. A crash forgets it.
import ./ledger { Ledger }
import ./protocol { Seeker }
import ./seating { Candidate }
import ./sheet { Millis }

// Someone with no needs leaves the access desks alone for this long, in case a plain desk turns up
// for them, or someone with needs loses theirs in the same failure.
const hold_time = 60_000

// `since` has when each candidate's desk was last given up, by this server's clock.
pub type Waits { since: Map<Int, Millis> = Map() }

pub fn Waits.new() -> Waits { Waits {} }

pub fn Waits.begin(edit self, candidate: Int, since: Millis) { @since[candidate] = since }

// A server that has restarted counts from its start, which can only make a wait seem shorter.
pub fn Waits.seeker(self, now: Millis, candidate: Candidate) -> Seeker {
  Seeker { candidate, waited: now - (@since.get(candidate.id) else 0) }
}

pub fn is_held_back(seeker: Seeker) -> Bool {
  seeker.candidate.needs.is_empty() and seeker.waited < hold_time
}

// The free desks in this room that the seeker can be neither given nor offered.
pub fn kept_from(seeker: Seeker, ledger: Ledger) -> List<Int> {
  var kept = List<Int>()
  if not is_held_back(seeker) { return kept }
  for desk, occupant in ledger.seating.occupants {
    if occupant is none and ledger.seating.is_access(desk) { kept.push(desk) }
  }

  kept
}
