// Who is waiting for a desk, and which access desks are kept from them. A crash forgets it.
import ./ledger { Ledger }
import ./protocol { Seeker }
import ./seating { Candidate, Health }
import ./sheet { Millis }

// Someone with no needs leaves the access desks alone for this long, in case a plain desk turns up
// for them, or someone with needs loses theirs in the same failure.
const hold_time = 60_000

// How long a letter shows that someone is still waiting. Nothing cuts that short, since a letter
// that leaves them out may be an old one, and they may decline an offer and then lose the other
// desk.
const memory_time = 20_000

pub data Mention { candidate: Candidate, heard_at: Millis }

// `since` has when each candidate's desk was last given up, or when their wait for it ran out if
// it has, by this server's clock. `heard` has those with needs whom other rooms have named in their
// queues.
pub type Waits {
  pub readonly since: Map<Int, Millis> = Map(),
  pub readonly heard: Map<Int, Mention> = Map(),
}

pub fn Waits.new() -> Waits { Waits {} }

pub fn Waits.begin(edit self, candidate: Int, since: Millis) { @since[candidate] = since }

// A server that has restarted counts from its start, which can only make a wait seem shorter.
pub fn Waits.seeker(self, now: Millis, candidate: Candidate) -> Seeker {
  Seeker { candidate, waited: now - (@since.get(candidate.id) else 0) }
}

pub fn is_held_back(seeker: Seeker) -> Bool {
  seeker.candidate.needs.is_empty() and seeker.waited < hold_time
}

// Going down a queue, whoever is refused a desk stands for all those like them, until a desk is
// given out. That saves searching the room for each of hundreds, every second.
pub type Refusals { kinds: Set<(Text, List<Text>, Bool)> = Set() }

pub fn Refusals.new() -> Refusals { Refusals {} }

pub fn Refusals.add(edit self, seeker: Seeker) { @kinds.add(kind_of(seeker)) }

pub fn Refusals.covers(self, seeker: Seeker) -> Bool { @kinds.has(kind_of(seeker)) }

// All that decides which desks someone may have, unless one is already on offer to them.
fn kind_of(seeker: Seeker) -> (Text, List<Text>, Bool) {
  (seeker.candidate.variant, seeker.candidate.needs, is_held_back(seeker))
}

// Takes note of another room's queue.
pub fn Waits.hear(edit self, now: Millis, queue: [Seeker]) {
  claim @has_heard(old self, now, queue)

  for seeker in queue {
    if seeker.candidate.needs.is_empty() { continue }
    @heard[seeker.candidate.id] = Mention { candidate: seeker.candidate, heard_at: now }
  }
}

// The working desks in this room that suit the seeker, but that they can't be given or offered.
pub fn Waits.kept_from(
  self,
  now: Millis,
  seeker: Seeker,
  ledger: Ledger,
  health: Health,
) -> List<Int> {
  claim every desk in 0..ledger.seating.places.size {
    result.has(desk) == @keeps(now, seeker, ledger, health, desk)
  }

  seating = ledger.seating
  var kept = List<Int>()
  if not seeker.candidate.needs.is_empty() or seating.needed.is_empty() { return kept }
  for desk, occupant in seating.occupants {
    invariant every done in kept { done < desk and @keeps(now, seeker, ledger, health, done) }

    if occupant is not none or not health.is_working[desk] or not seating.is_access(desk) {
      continue
    }

    // In a crowded room most spares suit nobody, and `is_wanted` is slow to find that out.
    if seating.objection(desk, seeker.candidate) is not none { continue }
    if is_held_back(seeker) or @is_wanted(now, desk, ledger) { kept.push(desk) }
  }

  kept
}

// Whether the desk suits someone with needs who is waiting, in this room or another.
fn Waits.is_wanted(self, now: Millis, desk: Int, ledger: Ledger) -> Bool {
  require ledger.seating.occupants[desk] is none
  claim result == not @is_unwanted(now, ledger, desk)

  for _, record in ledger.records {
    if record.custody is not :waiting(_) or record.candidate.needs.is_empty() { continue }
    if ledger.seating.objection(desk, record.candidate) is none { return true }
  }

  for id, mention in @heard {
    if now - mention.heard_at >= memory_time or ledger.holds(id) { continue }
    if ledger.seating.objection(desk, mention.candidate) is none { return true }
  }

  false
}

pub spec fn Waits.keeps(
  self,
  now: Millis,
  seeker: Seeker,
  ledger: Ledger,
  health: Health,
  desk: Int,
) -> Bool {
  health.is_working.get(desk) == true
    and ledger.seating.suits(desk, seeker.candidate)
    and not @allows(now, ledger, seeker.candidate, seeker.waited, desk)
}

// Rules 8 and 9 of NOTES.md. The times are from there, and aren't this module's constants.
pub spec fn Waits.allows(
  self,
  now: Millis,
  ledger: Ledger,
  candidate: Candidate,
  waited: Int,
  desk: Int,
) -> Bool {
  candidate.needs.size > 0
    or not ledger.seating.offers_a_need(desk)
    or (waited >= 60_000 and @is_unwanted(now, ledger, desk))
}

pub spec fn Waits.is_unwanted(self, now: Millis, ledger: Ledger, desk: Int) -> Bool {
  (every _, record in ledger.records {
    if record.custody is :waiting(_) and record.candidate.needs.size > 0 {
      not ledger.seating.would_suit(desk, record.candidate)
    }
  })
    and every id, mention in @heard {
      if now - mention.heard_at < 20_000 and not ledger.holds(id) {
        not ledger.seating.would_suit(desk, mention.candidate)
      }
    }
}

pub spec fn Waits.began(self, id: Int) -> Int { @since.get(id) else 0 }

// Everyone with needs in the queue is on record as heard now, and no other record has changed.
pub spec fn Waits.has_heard(self, before: Waits, now: Millis, queue: [Seeker]) -> Bool {
  (every seeker in queue {
    if seeker.candidate.needs.size > 0 { @heard.get(seeker.candidate.id)?.heard_at == now }
  })
    and (every id, _ in before.heard { @heard.has(id) })
    and every id, mention in @heard {
      before.heard.get(id) == mention
        or (mention.heard_at == now
          and mention.candidate.id == id
          and any seeker in queue { seeker.candidate == mention.candidate })
    }
}
