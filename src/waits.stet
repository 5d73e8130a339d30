// Who is waiting for a desk, and which access desks are kept from them. A crash forgets it.
import ./ledger { Ledger }
import ./news { News }
import ./protocol { Seeker }
import ./reserves { Reserves }
import ./seating { Candidate, Health, Seating, touches }
import ./sheet { Millis }

// Someone with no needs leaves the access desks alone for this long, in case a plain desk turns up
// for them, or someone with needs loses theirs in the same failure.
const hold_time = 60_000

// `since` has when each candidate's desk was last given up, or when their wait for it ran out if
// it has, by this server's clock.
pub type Waits {
  pub readonly since: Map<Int, Millis> = Map(),
  pub readonly news: News = News(),
  pub readonly reserves: Reserves = Reserves(),
}

pub fn Waits.new() -> Waits { Waits {} }

pub fn Waits.begin(edit self, candidate: Int, since: Millis) { @since[candidate] = since }

// A server that has restarted counts from its start, which can only make a wait seem shorter.
pub fn Waits.seeker(self, now: Millis, candidate: Candidate) -> Seeker {
  Seeker { candidate, waited: now - (@since.get(candidate.id) else 0) }
}

pub fn is_held_back(seeker: Seeker) -> Bool {
  seeker.candidate.needs.is_empty() and seeker.waited < hold_time
}

// Going down a queue, whoever is refused a desk stands for all those like them, until a desk is
// given out. That saves searching the room for each of hundreds, every second.
pub type Refusals { kinds: Set<(Text, List<Text>, Bool)> = Set() }

pub fn Refusals.new() -> Refusals { Refusals {} }

pub fn Refusals.add(edit self, seeker: Seeker) { @kinds.add(kind_of(seeker)) }

pub fn Refusals.covers(self, seeker: Seeker) -> Bool { @kinds.has(kind_of(seeker)) }

// All that decides which desks someone may have, unless one is already on offer to them.
fn kind_of(seeker: Seeker) -> (Text, List<Text>, Bool) {
  (seeker.candidate.variant, seeker.candidate.needs, is_held_back(seeker))
}

pub fn Waits.hear_seeking(edit self, now: Millis, queue: [Seeker]) {
  @news.hear_seeking(now, queue)
}

pub fn Waits.hear_waiting(edit self, now: Millis, candidates: [Candidate]) {
  @news.hear_waiting(now, candidates)
}

// Those who should each have a desk in reserve, in their order, with the desk that they lost here.
// The rest of this room's queue with needs is about to take desks, so it has to be counted too.
pub fn Waits.claimants(self, now: Millis, ledger: Ledger) -> List<(Candidate, Int?)> {
  var claimants = List<(Candidate, Int?)>(), has_waiter = false
  for (id, entry) in ledger.queue() {
    candidate = ledger.records[id].candidate
    if candidate.needs.is_empty() { continue }
    claimants.push((candidate, entry.from))
    if entry.is_waiting_for_own_desk { has_waiter = true }
  }

  for id, mention in @news.waiting_for_own_desk {
    if not mention.stands(now, id, ledger) { continue }
    claimants.push((mention.candidate, none))
    has_waiter = true
  }

  if has_waiter { claimants } else { [] }
}

pub fn Waits.reserve(edit self, take reserves: Reserves) { @reserves = reserves }

// The working desks in this room that suit the seeker, but that they can't be given or offered.
pub fn Waits.kept_from(
  self,
  now: Millis,
  seeker: Seeker,
  ledger: Ledger,
  health: Health,
) -> List<Int> {
  claim every desk in 0..ledger.seating.places.size {
    result.has(desk) == @keeps(now, seeker, ledger, health, desk)
  }

  claim every desk in 0..ledger.seating.places.size {
    if not result.has(desk)
        and health.is_working.get(desk) == true
        and ledger.seating.suits(desk, seeker.candidate) {
      @spares_last_desks(now, ledger, health, seeker.candidate, desk)
    }
  }

  var kept = List<Int>()
  if not seeker.candidate.needs.is_empty() or ledger.seating.needed.is_empty() { return kept }
  for desk in 0..ledger.seating.places.size {
    if @is_kept_from(now, seeker, ledger, health, desk) { kept.push(desk) }
  }

  kept
}

pub fn Waits.is_kept_from(
  self,
  now: Millis,
  seeker: Seeker,
  ledger: Ledger,
  health: Health,
  desk: Int,
) -> Bool {
  require 0 <= desk < ledger.seating.places.size
  claim result == @keeps(now, seeker, ledger, health, desk)
  claim if not result
      and health.is_working.get(desk) == true
      and ledger.seating.suits(desk, seeker.candidate) {
    @spares_last_desks(now, ledger, health, seeker.candidate, desk)
  }

  // In a crowded room most spares suit nobody, and the last two tests are slow to find that out.
  seeker.candidate.needs.is_empty()
    and health.is_working[desk]
    and ledger.seating.objection(desk, seeker.candidate) is none
    and ledger.seating.is_access(desk)
    and (is_held_back(seeker)
      or @reserves.has(desk)
      or @is_wanted(now, desk, ledger)
      or @is_last_for_someone(now, desk, seeker.candidate, ledger, health))
}

// Whether the desk suits someone with needs for whom a desk is sought, in this room or another.
fn Waits.is_wanted(self, now: Millis, desk: Int, ledger: Ledger) -> Bool {
  require ledger.seating.occupants[desk] is none
  claim result == not @is_unwanted(now, ledger, desk)

  for id, record in ledger.records {
    if record.custody is not :queued(_) or record.candidate.needs.is_empty() { continue }
    if record.custody.awaited_desk() is not none
        and now - (@since.get(id) else 0) < ledger.own_desk_wait {
      continue
    }

    if ledger.seating.objection(desk, record.candidate) is none { return true }
  }

  for id, mention in @news.seeking_any_desk {
    if not mention.stands(now, id, ledger) { continue }
    if ledger.seating.objection(desk, mention.candidate) is none { return true }
  }

  false
}

// Whether seating the taker at the desk would leave no other for someone with needs whom it suits,
// and who is waiting for their own. The reserves mostly see to that, but they can be out of date,
// and a neighbor can spoil one.
fn Waits.is_last_for_someone(
  self,
  now: Millis,
  desk: Int,
  taker: Candidate,
  ledger: Ledger,
  health: Health,
) -> Bool {
  claim result or @strands_nobody(now, ledger, health, taker, desk)

  for _, record in ledger.records {
    if record.custody.awaited_desk() is none or record.candidate.needs.is_empty() { continue }
    if @is_last_for(record.candidate, desk, taker, ledger.seating, health) { return true }
  }

  for id, mention in @news.waiting_for_own_desk {
    if not mention.stands(now, id, ledger) { continue }
    if @is_last_for(mention.candidate, desk, taker, ledger.seating, health) { return true }
  }

  false
}

fn Waits.is_last_for(
  self,
  waiter: Candidate,
  desk: Int,
  taker: Candidate,
  seating: Seating,
  health: Health,
) -> Bool {
  claim result or leaves_one_for(waiter, desk, taker, seating, health)

  if seating.objection(desk, waiter) is not none { return false }
  if @reserves.desk_for(waiter.id) is some(other)
      and is_left_for(waiter, other, desk, taker, seating, health) {
    return false
  }

  for other in 0..seating.places.size {
    if not @reserves.has(other) and is_left_for(waiter, other, desk, taker, seating, health) {
      return false
    }
  }

  true
}

// Whether the waiter could have `other` once the taker had `desk`.
fn is_left_for(
  waiter: Candidate,
  other: Int,
  desk: Int,
  taker: Candidate,
  seating: Seating,
  health: Health,
) -> Bool {
  require 0 <= desk < seating.places.size
  claim if result {
    could_still_have(waiter, other, desk, taker, seating, health)
  }

  other != desk
    and health.is_working[other]
    and seating.objection(other, waiter) is none
    and (taker.variant != waiter.variant or not seating.desks_around(desk).has(other))
}

pub spec fn Waits.keeps(
  self,
  now: Millis,
  seeker: Seeker,
  ledger: Ledger,
  health: Health,
  desk: Int,
) -> Bool {
  health.is_working.get(desk) == true
    and ledger.seating.suits(desk, seeker.candidate)
    and (not @allows(now, ledger, seeker.candidate, seeker.waited, desk)
      or (seeker.candidate.needs.size == 0
        and ledger.seating.offers_a_need(desk)
        and (@reserves.has(desk)
          or @is_last_for_someone(now, desk, seeker.candidate, ledger, health))))
}

// Rules 8 and 9 of NOTES.md. The times are from there, and aren't this module's constants.
pub spec fn Waits.allows(
  self,
  now: Millis,
  ledger: Ledger,
  candidate: Candidate,
  waited: Int,
  desk: Int,
) -> Bool {
  candidate.needs.size > 0
    or not ledger.seating.offers_a_need(desk)
    or (waited >= 60_000 and @is_unwanted(now, ledger, desk))
}

pub spec fn Waits.is_unwanted(self, now: Millis, ledger: Ledger, desk: Int) -> Bool {
  (every id, record in ledger.records {
    if record.custody is :queued(_)
        and record.candidate.needs.size > 0
        and (record.custody.awaited_desk() is none or now - @began(id) >= ledger.own_desk_wait) {
      not ledger.seating.would_suit(desk, record.candidate)
    }
  })
    and every id, mention in @news.seeking_any_desk {
      if now - mention.heard_at < 20_000 and not ledger.holds(id) {
        not ledger.seating.would_suit(desk, mention.candidate)
      }
    }
}

// Rule 9, for those who are still waiting for their own desks.
pub spec fn Waits.spares_last_desks(
  self,
  now: Millis,
  ledger: Ledger,
  health: Health,
  taker: Candidate,
  desk: Int,
) -> Bool {
  taker.needs.size > 0
    or not ledger.seating.offers_a_need(desk)
    or @strands_nobody(now, ledger, health, taker, desk)
}

spec fn Waits.strands_nobody(
  self,
  now: Millis,
  ledger: Ledger,
  health: Health,
  taker: Candidate,
  desk: Int,
) -> Bool {
  (every _, record in ledger.records {
    if record.custody.awaited_desk() is not none and record.candidate.needs.size > 0 {
      leaves_one_for(record.candidate, desk, taker, ledger.seating, health)
    }
  })
    and every id, mention in @news.waiting_for_own_desk {
      if now - mention.heard_at < 20_000 and not ledger.holds(id) {
        leaves_one_for(mention.candidate, desk, taker, ledger.seating, health)
      }
    }
}

spec fn leaves_one_for(
  waiter: Candidate,
  desk: Int,
  taker: Candidate,
  seating: Seating,
  health: Health,
) -> Bool {
  not seating.suits(desk, waiter) or any other in 0..seating.places.size {
    could_still_have(waiter, other, desk, taker, seating, health)
  }
}

spec fn could_still_have(
  waiter: Candidate,
  other: Int,
  desk: Int,
  taker: Candidate,
  seating: Seating,
  health: Health,
) -> Bool {
  0 <= desk < seating.places.size
    and other != desk
    and health.is_working.get(other) == true
    and seating.suits(other, waiter)
    and not (taker.variant == waiter.variant
      and touches(seating.places[desk], seating.places[other]))
}

pub spec fn Waits.began(self, id: Int) -> Int { @since.get(id) else 0 }
