// What the nodes say to each other, and the timing that they agree on.
//
// No two nodes share a clock. Each counts from its own start, and only the rates have to agree.
import ./seating { Candidate }
import ./sheet { Millis, Sheet }

// A desk reports this often, and also at each change. That's how a lost save is sent again.
pub const report_interval = 2_000

// A desk works for this long after sending a report that the server answered, and then pauses.
pub const lease = 15_000

// A server gives up a desk that has been silent for this long. It has to be longer than the lease,
// so that a desk that's only cut off has stopped before its candidate is moved.
pub const silence_limit = 20_000

// From a desk to its room's server. `boot` counts the desk's restarts, and is the only thing that a
// desk keeps through one. `term` and `server_boot` are the latest that the desk has been told.
pub data Report { boot: Int, term: Int, sent_at: Millis, sheet: Sheet?, server_boot: Int = 0 }

// The server's answer to a Report, whose `boot` and `sent_at` it repeats. The server starts a new
// `term` whenever it takes an exam from the desk or gives it one, and saves nothing from an old
// term. `server_boot` counts the room's restarts and takeovers, so a report that repeats it was
// sent since this server started.
pub data Reply { boot: Int, term: Int, sent_at: Millis, exam: Exam?, server_boot: Int = 0 }

// The exam that belongs on a desk, as it is on the server's disk.
pub data Exam { candidate: Int, sheet: Sheet }

// From one room server to another. A `vacancy` that gets no answer lapses, so losing one leaves
// nothing to undo. A room takes any `handover`, and if the desk has gone by then, it seeks another
// itself. `waiting_for_own_desks` asks for no offer. It names those with needs whose room has no
// other desk to keep in reserve for them.
pub type Letter =
  | seeking(queue: List<Seeker>)
  | waiting_for_own_desks(List<Candidate>)
  | vacancy(candidate: Int, is_access: Bool)
  | declined(candidate: Int)
  | handover(Transfer)
  | received(candidate: Int, hops: Int)

// A candidate for whom a desk has been sought for at least this long. Any wait for their own is
// over.
pub data Seeker { candidate: Candidate, sought_for: Millis }

// `hops` counts this exam's handovers, which tells a repeated one from a new one. `sought_for` is
// as in a Seeker.
pub data Transfer { candidate: Candidate, sheet: Sheet, hops: Int, sought_for: Millis = 0 }
