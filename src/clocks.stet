// How long each candidate has been without a desk, by this server's clock. A crash forgets it, so a
// server that has restarted counts from its start, which can only make a time seem shorter.
import ./protocol { Seeker }
import ./seating { Candidate }
import ./sheet { Millis }

// `since` has when each candidate's desk was last given up, or when their wait for it ran out.
pub type Clocks { since: Map<Int, Millis> = Map() }

pub fn Clocks.new() -> Clocks { Clocks {} }

pub fn Clocks.begin(edit self, id: Int, since: Millis) { @since[id] = since }

pub fn Clocks.waited(self, now: Millis, id: Int) -> Millis { now - (@since.get(id) else 0) }

pub fn Clocks.seeker(self, now: Millis, candidate: Candidate) -> Seeker {
  Seeker { candidate, waited: @waited(now, candidate.id) }
}

pub spec fn Clocks.began(self, id: Int) -> Int { @since.get(id) else 0 }
