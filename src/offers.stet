// The desks that a room has offered to candidates in other rooms. It keeps those for them, so that
// it isn't handed more exams than it can seat. It keeps a desk in the same way for someone who is
// waiting to go back to it. No exam's safety rests on this, and a crash forgets it.
import ./ledger { Ledger }
import ./protocol { Seeker }
import ./reserves { Option, Reserves, Rival, Wish }
import ./seating { Candidate, Health, Seating }
import ./sheet { Millis }
import ./waits { Refusals, Waits }

// An offer has to outlast a handover that's lost and repeated. If it's the refusal that was lost,
// the next in line waits this much longer.
const offer_lifetime = 20_000

data Offer { desk: Int, candidate: Candidate, made_at: Millis, is_own_desk: Bool = false }

// Someone with no needs hasn't been sent to the desk yet, so it goes to anyone with needs whom it
// suits. Once it has, the offer is no reason to keep the desks beside it.
fn Offer.gives_way_to(self, other: Candidate, seating: Seating) -> Bool {
  @candidate.needs.is_empty()
    and not other.needs.is_empty()
    and seating.objection(@desk, other) is none | some(:taken)
}

pub type Offers { by_candidate: Map<Int, Offer> = Map() }

pub fn Offers.new() -> Offers { Offers {} }

// Picks a desk as `Seating.choose` does, but none that's `kept`, or that would spoil an offer to
// someone else.
pub fn Offers.choose(
  self,
  seating: Seating,
  candidate: Candidate,
  from: Int?,
  health: Health,
  kept: [Int] = [],
  avoided: Set<Int> = Set(),
) -> Int? {
  claim if result is some(desk) {
    seating.suits(desk, candidate) and health.is_working.get(desk) == true and not kept.has(desk)
  }

  if @by_candidate.is_empty() and kept.is_empty() {
    return seating.choose(candidate, from, health, avoided)
  }

  var usable = copy health
  for id, offer in @by_candidate {
    if id == candidate.id or offer.gives_way_to(candidate, seating) { continue }
    usable.is_working[offer.desk] = false
    if offer.candidate.variant != candidate.variant { continue }
    for desk in seating.desks_around(offer.desk) { usable.is_working[desk] = false }
  }

  for at, desk in kept {
    invariant is_no_wider(usable, health)
    invariant every done in kept[..at] { usable.is_working.get(done) == false }

    usable.is_working[desk] = false
  }

  seating.choose(candidate, from, usable, avoided)
}

spec fn is_no_wider(usable: Health, health: Health) -> Bool {
  usable.is_working.size == health.is_working.size
    and every desk, is_usable in usable.is_working { not is_usable or health.is_working[desk] }
}

// Goes down another room's queue, and returns those who are offered a desk. This room's own queue
// comes first, except for the desks that are kept from it.
pub fn Offers.make(
  edit self,
  now: Millis,
  seekers: [Seeker],
  ledger: Ledger,
  waiting: Waits,
  health: Health,
) -> List<Int> {
  var trial = copy self, refusals = Refusals()
  for (id, entry) in ledger.queue() {
    if entry.is_waiting_for_own_desk { continue }
    seeker = waiting.seeker(now, ledger.records[id].candidate)
    _ = trial.book(now, seeker, entry.from, ledger, waiting, health, edit refusals)
  }

  var offered = List<Int>()
  for seeker in seekers {
    id = seeker.candidate.id

    // A late letter can name someone who has come here since.
    if ledger.holds(id) { continue }
    if trial.book(now, seeker, none, ledger, waiting, health, edit refusals) {
      @by_candidate[id] = trial.by_candidate[id]
      offered.push(id)
    }
  }

  offered
}

// Returns false if no desk is left that suits.
fn Offers.book(
  edit self,
  now: Millis,
  seeker: Seeker,
  from: Int?,
  ledger: Ledger,
  waiting: Waits,
  health: Health,
  edit refusals: Refusals,
) -> Bool {
  desk = @find(now, seeker, from, ledger, waiting, health, edit refusals) else return false
  @by_candidate[seeker.candidate.id] = Offer { desk, candidate: seeker.candidate, made_at: now }
  true
}

// Picks a desk for the next in a queue, who is to be given it or offered it.
pub fn Offers.find(
  self,
  now: Millis,
  seeker: Seeker,
  from: Int?,
  ledger: Ledger,
  waiting: Waits,
  health: Health,
  edit refusals: Refusals,
) -> Int? {
  claim if result is some(desk) {
    ledger.seating.suits(desk, seeker.candidate)
      and health.is_working.get(desk) == true
      and waiting.allows(now, ledger, seeker.candidate, seeker.waited, desk)
      and waiting.spares_last_desks(now, ledger, health, seeker.candidate, desk)
  }

  if refusals.covers(seeker) and not @has_one_for(seeker.candidate.id) { return none }
  kept = waiting.kept_from(now, seeker, ledger, health)
  avoided = @desks_to_avoid(ledger.seating, seeker.candidate, waiting.reserves)
  found = @choose(ledger.seating, seeker.candidate, from, health, kept, avoided)
  if found is none { refusals.add(seeker) } else { refusals = Refusals() }
  found
}

// The desks that the candidate may have, but only at someone else's cost. For one with needs,
// that's someone who is going back to their own. For one with none, it's someone with a desk in
// reserve.
fn Offers.desks_to_avoid(
  self,
  seating: Seating,
  candidate: Candidate,
  reserves: Reserves,
) -> Set<Int> {
  var avoided = Set<Int>()
  if candidate.needs.is_empty() {
    for desk, holder in reserves.holders {
      if holder.variant == candidate.variant { avoided.extend(seating.desks_around(desk)) }
    }
  } else {
    for _, offer in @by_candidate {
      if not offer.is_own_desk { continue }
      avoided.add(offer.desk)
      if offer.candidate.variant == candidate.variant {
        avoided.extend(seating.desks_around(offer.desk))
      }
    }
  }

  avoided
}

// Someone who is waiting for their own desk has first call on it, while it works and suits them.
pub fn Offers.keep_own_desks(edit self, now: Millis, ledger: Ledger, health: Health) {
  for id, record in ledger.records {
    desk = record.custody.awaited_desk() else continue
    if health.is_working[desk] and ledger.seating.objection(desk, record.candidate) is none {
      @by_candidate[id] = Offer {
        desk,
        candidate: record.candidate,
        made_at: now,
        is_own_desk: true,
      }
    }
  }
}

// The desks that could be kept for a candidate with needs, who has no offer. Each has to suit them
// even when the other offers have been taken up.
pub fn Offers.wish(
  self,
  seating: Seating,
  candidate: Candidate,
  from: Int?,
  health: Health,
) -> Wish {
  var rivals =
    health.is_working.map(is_working => if is_working { some(Rival.nobody) } else { none })
  for _, offer in @by_candidate {
    if not offer.candidate.needs.is_empty() {
      rivals[offer.desk] = none
    } else if rivals[offer.desk] is some(rival) and rival != :going_back {
      rivals[offer.desk] = if offer.is_own_desk { :going_back } else { :offered }
    }

    if offer.candidate.variant != candidate.variant { continue }
    for desk in seating.desks_around(offer.desk) {
      if desk != offer.desk { rivals[desk] = none }
    }
  }

  var options = List<Option>()
  for desk, entry in rivals {
    if entry is some(rival) and seating.objection(desk, candidate) is none {
      options.push(Option { desk, rival })
    }
  }

  options.sort_by(
    option => (Int(option.rival), seating.drawbacks(option.desk, candidate, from, health))
  )
  Wish { candidate, options }
}

pub fn Offers.has_one_for(self, candidate: Int) -> Bool { @by_candidate.has(candidate) }

pub fn Offers.desk_for(self, candidate: Int) -> Int { @by_candidate[candidate].desk }

// The candidate has been seated, or isn't coming.
pub fn Offers.withdraw(edit self, candidate: Int) { _ = @by_candidate.swap_remove(candidate) }

pub fn Offers.expire(edit self, now: Millis) {
  @by_candidate.retain((_, offer) => now - offer.made_at < offer_lifetime)
}
