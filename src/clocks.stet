// How long each candidate has been without a desk. They first *wait* for the one that they lost, if
// the plan has a wait, and then another is *sought*. Each stage has a clock of its own.
//
// A crash forgets both, so a server that has restarted counts from its start. That can only make a
// time seem shorter.
import ./protocol { Seeker }
import ./seating { Candidate }
import ./sheet { Millis }

// By the candidate's id.
pub type Clocks { wait_starts: Map<Int, Millis> = Map(), search_starts: Map<Int, Millis> = Map() }

pub fn Clocks.new() -> Clocks { Clocks {} }

// The candidate's desk has been given up. A wait of 0 is over at once.
pub fn Clocks.begin_wait(edit self, id: Int, now: Millis, own_desk_wait: Millis) {
  @wait_starts[id] = now
  if own_desk_wait <= 0 { @begin_search(id, now) }
}

pub fn Clocks.begin_search(edit self, id: Int, at: Millis) { @search_starts[id] = at }

pub fn Clocks.waited(self, now: Millis, id: Int) -> Millis { now - (@wait_starts.get(id) else 0) }

// Only for someone whose wait is over.
pub fn Clocks.seeker(self, now: Millis, candidate: Candidate) -> Seeker {
  Seeker { candidate, sought_for: now - (@search_starts.get(candidate.id) else 0) }
}

pub spec fn Clocks.wait_began(self, id: Int) -> Int { @wait_starts.get(id) else 0 }

pub spec fn Clocks.search_began(self, id: Int) -> Int { @search_starts.get(id) else 0 }
