// Which of a room's desks are kept, for whom, and from whom. No exam's safety rests on this, and a
// crash forgets it.
//
// `KeptDesks.find` and `KeptDesks.can_go_back` decide which desk someone may have. The sections
// below them give the rules that they apply, in their order.
part kept_spec

import ./clocks { Clocks }
import ./ledger { Ledger }
import ./matching { Option, Rival, Wish }
import ./news { News }
import ./protocol { Seeker }
import ./seating { Candidate, Health, Seating, touches }
import ./sheet { Millis }

// Someone with no needs leaves the access desks alone for this long, in case a plain desk turns up
// for them, or someone with needs loses theirs in the same failure.
const access_delay = 60_000

// An offer has to outlast a handover that's lost and repeated. If it's the refusal that was lost,
// the next in line is put off this much longer.
const offer_lifetime = 20_000

// A desk that's kept for a candidate.
data Hold { desk: Int, candidate: Candidate }

data Offer { hold: Hold, made_at: Millis }

// Each map is by the id of the candidate whom the desk is kept for.
pub type KeptDesks {
  // For those in other rooms' queues, so that this one isn't handed more exams than it can seat.
  offers: Map<Int, Offer> = Map(),
  // For those who are waiting to go back to them.
  own_desks: Map<Int, Hold> = Map(),
  // For those with needs, in case their own desks don't come back.
  reserves: Map<Int, Hold> = Map(),
  reserved: Set<Int> = Set(),  // The desks in `reserves`.
}

pub fn KeptDesks.new() -> KeptDesks { KeptDesks {} }

// All else that a server knows at one moment.
pub data RoomView {
  now: Millis,
  ledger: read Ledger,
  health: read Health,
  clocks: read Clocks,
  news: read News,
}

fn RoomView.can_seat(self, desk: Int, candidate: Candidate) -> Bool {
  require 0 <= desk < @ledger.seating.places.size
  claim result == @is_usable(desk, candidate)

  @health.is_working[desk] and @ledger.seating.objection(desk, candidate) is none
}

// Picks a desk for the next in a queue, who is to be given it or offered it.
pub fn KeptDesks.find(self, room: RoomView, seeker: Seeker, edit refusals: Refusals) -> Int? {
  claim if result is some(desk) { room.may_give(desk, seeker.candidate, seeker.sought_for) }

  candidate = seeker.candidate
  kind = kind_of(seeker)
  if refusals.kinds.has(kind) and not @offers.has(candidate.id) { return none }
  barred = @barred_desks(room, seeker)
  from = room.ledger.lost_desk(candidate.id)
  found = @choose(room.ledger.seating, candidate, from, room.health, barred)
  if found is none { refusals.kinds.add(kind) } else { refusals = Refusals() }
  found
}

// The rules on neighbors and on access desks hold even for someone's own desk, but any offer gives
// way to them.
pub fn KeptDesks.can_go_back(self, room: RoomView, desk: Int, candidate: Candidate) -> Bool {
  require 0 <= desk < room.ledger.seating.places.size
  spec waited = room.now - room.clocks.wait_began(candidate.id)
  claim result
    == (room.is_usable(desk, candidate) and @first_bar(room, desk, candidate, waited) is none)
  claim if result { room.may_give(desk, candidate, waited) }

  room.can_seat(desk, candidate)
    and @access_bar(room, desk, candidate, room.clocks.waited(room.now, candidate.id)) is none
}

// Going down a queue, whoever is refused a desk stands for all those like them, until a desk is
// given out. That saves searching the room for each of hundreds, every second.
pub type Refusals { kinds: Set<(Text, List<Text>, Bool)> = Set() }

pub fn Refusals.new() -> Refusals { Refusals {} }

// All that decides which desks someone may have, unless one is already on offer to them.
fn kind_of(seeker: Seeker) -> (Text, List<Text>, Bool) {
  candidate = seeker.candidate
  (candidate.variant, candidate.needs, is_too_soon(candidate, seeker.sought_for))
}

// 1. Access desks are barred to those with no needs.

type Bar = too_soon | in_reserve | wanted_by_seeker | last_for_waiter

// Says why the candidate can't have this desk, though it works and suits them. `elapsed` is how
// long a desk has been sought for them, or how long they've waited if they're going back to this
// one.
fn KeptDesks.access_bar(
  self,
  room: RoomView,
  desk: Int,
  candidate: Candidate,
  elapsed: Millis,
) -> Bar? {
  proved require room.is_usable(desk, candidate)
  claim result == @first_bar(room, desk, candidate, elapsed)
  claim if result is none { room.may_give(desk, candidate, elapsed) }

  if not candidate.needs.is_empty() or not room.ledger.seating.is_access(desk) { return none }
  if is_too_soon(candidate, elapsed) { return :too_soon }
  if @reserved.has(desk) { return :in_reserve }
  if room.is_wanted_by_seeker(desk) { return :wanted_by_seeker }
  if @is_last_for_a_waiter(room, desk, candidate) { return :last_for_waiter }
  none
}

// Rule 8 of NOTES.md.
pub fn is_too_soon(candidate: Candidate, elapsed: Millis) -> Bool {
  candidate.needs.is_empty() and elapsed < access_delay
}

// Rule 9, for a seeker: someone with needs for whom a desk is sought, in this room or another.
fn RoomView.is_wanted_by_seeker(self, desk: Int) -> Bool {
  require @ledger.seating.occupants[desk] is none
  claim result == not robs_no_seeker(@now, @ledger, @clocks, @news, desk)

  for id, record in @ledger.records {
    if record.custody is not :queued(_) or record.candidate.needs.is_empty() { continue }
    if record.custody.awaited_desk() is not none
        and @clocks.waited(@now, id) < @ledger.own_desk_wait {
      continue
    }

    if @ledger.seating.objection(desk, record.candidate) is none { return true }
  }

  for id, mention in @news.seeking_any_desk {
    if not mention.stands(@now, id, @ledger) { continue }
    if @ledger.seating.objection(desk, mention.candidate) is none { return true }
  }

  false
}

// Rule 9, for a waiter: someone with needs who is waiting for their own desk. If the desk suits
// them, seating the taker there has to leave them another. The reserves mostly see to that, but
// they can be out of date, and a neighbor can spoil one.
fn KeptDesks.is_last_for_a_waiter(self, room: RoomView, desk: Int, taker: Candidate) -> Bool {
  claim result == not @crowds_no_waiter(room, desk, taker)
  claim result or room.strands_no_waiter(desk, taker)

  for _, record in room.ledger.records {
    if record.custody.awaited_desk() is none or record.candidate.needs.is_empty() { continue }
    if @is_last_for(room, record.candidate, desk, taker) { return true }
  }

  for id, mention in room.news.waiting_for_own_desk {
    if not mention.stands(room.now, id, room.ledger) { continue }
    if @is_last_for(room, mention.candidate, desk, taker) { return true }
  }

  false
}

// A desk that's in reserve for someone else doesn't count as another.
fn KeptDesks.is_last_for(
  self,
  room: RoomView,
  waiter: Candidate,
  desk: Int,
  taker: Candidate,
) -> Bool {
  claim result == @crowds(room, waiter, desk, taker)
  claim result or not room.strands(waiter, desk, taker)

  if room.ledger.seating.objection(desk, waiter) is not none { return false }
  if @reserves.get(waiter.id) is some(hold) and room.is_left_for(waiter, hold.desk, desk, taker) {
    return false
  }

  for other in 0..room.ledger.seating.places.size {
    if not @reserved.has(other) and room.is_left_for(waiter, other, desk, taker) { return false }
  }

  true
}

// Whether the waiter could have `other` once the taker had `desk`.
fn RoomView.is_left_for(self, waiter: Candidate, other: Int, desk: Int, taker: Candidate) -> Bool {
  require 0 <= desk < @ledger.seating.places.size
  claim result == @could_still_have(waiter, other, desk, taker)

  other != desk
    and @can_seat(other, waiter)
    and (taker.variant != waiter.variant or not @ledger.seating.desks_around(desk).has(other))
}

// The working desks that suit the seeker, but that they can't be given or offered.
fn KeptDesks.barred_desks(self, room: RoomView, seeker: Seeker) -> List<Int> {
  claim every desk in 0..room.ledger.seating.places.size {
    result.has(desk)
      == (room.is_usable(desk, seeker.candidate)
        and @first_bar(room, desk, seeker.candidate, seeker.sought_for) is not none)
  }

  claim every desk in 0..room.ledger.seating.places.size {
    if not result.has(desk) and room.is_usable(desk, seeker.candidate) {
      room.may_give(desk, seeker.candidate, seeker.sought_for)
    }
  }

  var barred = List<Int>()
  candidate = seeker.candidate
  if not candidate.needs.is_empty() or room.ledger.seating.needed.is_empty() { return barred }
  for desk in 0..room.ledger.seating.places.size {
    // In a crowded room most spares suit nobody, and the last two bars are slow to find that out.
    if not room.can_seat(desk, candidate) { continue }
    if @access_bar(room, desk, candidate, seeker.sought_for) is not none { barred.push(desk) }
  }

  barred
}

// 2. A desk that's on offer, or is someone's own, is kept from everyone else.

// Picks a desk as `Seating.choose` does, but none that's `barred`, or kept for someone else.
fn KeptDesks.choose(
  self,
  seating: Seating,
  candidate: Candidate,
  from: Int?,
  health: Health,
  barred: [Int] = [],
) -> Int? {
  claim if result is some(desk) {
    seating.suits(desk, candidate) and health.is_working.get(desk) == true and not barred.has(desk)
  }

  avoided = @desks_to_avoid(seating, candidate)
  if @offers.is_empty() and @own_desks.is_empty() and barred.is_empty() {
    return seating.choose(candidate, from, health, avoided)
  }

  var usable = copy health
  for _, offer in @offers { offer.hold.keep_from(candidate, seating, edit usable) }
  for _, hold in @own_desks { hold.keep_from(candidate, seating, edit usable) }
  for at, desk in barred {
    invariant is_no_wider(usable, health)
    invariant every done in barred[..at] { usable.is_working.get(done) == false }

    usable.is_working[desk] = false
  }

  seating.choose(candidate, from, usable, avoided)
}

// Rules the desk out for the other candidate, and those beside it if they have the same variant.
fn Hold.keep_from(self, other: Candidate, seating: Seating, edit usable: Health) {
  claim is_no_wider(usable, old usable)

  if @candidate.id == other.id or @gives_way_to(other, seating) { return }
  usable.is_working[@desk] = false
  if @candidate.variant != other.variant { return }
  for desk in seating.desks_around(@desk) { usable.is_working[desk] = false }
}

// Someone with no needs hasn't been sent to the desk yet, so it goes to anyone with needs whom it
// suits. Once it has, the hold is no reason to keep the desks beside it.
fn Hold.gives_way_to(self, other: Candidate, seating: Seating) -> Bool {
  @candidate.needs.is_empty()
    and not other.needs.is_empty()
    and seating.objection(@desk, other) is none | some(:taken)
}

// 3. Of the desks that are left, those that would spoil a hold are avoided.

// The desks that the candidate may have, but only at someone else's cost. For one with no needs,
// that's someone with a desk in reserve. For one with needs, it's someone who is going back.
fn KeptDesks.desks_to_avoid(self, seating: Seating, candidate: Candidate) -> Set<Int> {
  var avoided = Set<Int>()
  if candidate.needs.is_empty() {
    for _, hold in @reserves {
      if hold.candidate.variant != candidate.variant { continue }
      avoided.extend(seating.desks_around(hold.desk))
    }
  } else {
    for _, hold in @own_desks {
      avoided.add(hold.desk)
      if hold.candidate.variant != candidate.variant { continue }
      avoided.extend(seating.desks_around(hold.desk))
    }
  }

  avoided
}

// How desks come to be kept, and are let go.

pub fn KeptDesks.offer(edit self, now: Millis, desk: Int, candidate: Candidate) {
  @offers[candidate.id] = Offer { hold: Hold { desk, candidate }, made_at: now }
}

pub fn KeptDesks.expire_offers(edit self, now: Millis) {
  @offers.retain((_, offer) => now - offer.made_at < offer_lifetime)
}

// The candidate has been seated, or has declined an offer. If that letter is so late that they're
// waiting for a desk of their own here, it's kept again by the next `renew`.
pub fn KeptDesks.release(edit self, id: Int) {
  _ = @offers.swap_remove(id)
  _ = @own_desks.swap_remove(id)
}

// Keeps their own desks for those who can go back to them, and then one in reserve for each with
// needs who has nothing kept. The own desks come first, since the reserves are fitted around them.
pub fn KeptDesks.renew(edit self, room: RoomView) {
  @keep_own_desks(room)
  wishes = room.claimants()
    .filter(candidate => not @offers.has(candidate.id) and not @own_desks.has(candidate.id))
    .map(candidate => @wish(room, candidate))
  @reserves = Map()
  @reserved = Set()
  for desk, candidate in matching.grant(wishes, room.ledger.seating) {
    @reserves[candidate.id] = Hold { desk, candidate }
    @reserved.add(desk)
  }
}

// `renew` only adds own desks. This lets go of each that has stopped working or suiting, or that
// nobody is waiting for any more.
pub fn KeptDesks.recheck_own_desks(edit self, room: RoomView) {
  @own_desks = Map()
  @keep_own_desks(room)
}

// Someone who is waiting for their own desk has first call on it, while it works and suits them.
fn KeptDesks.keep_own_desks(edit self, room: RoomView) {
  for id, record in room.ledger.records {
    desk = record.custody.awaited_desk() else continue
    if room.can_seat(desk, record.candidate) {
      @own_desks[id] = Hold { desk, candidate: record.candidate }
    }
  }
}

// Those who should each have a desk in reserve, in their order. The rest of this room's queue with
// needs is about to take desks, so it has to be counted too.
fn RoomView.claimants(self) -> List<Candidate> {
  var claimants = List<Candidate>(), has_waiter = false
  for (id, entry) in @ledger.queue() {
    candidate = @ledger.records[id].candidate
    if candidate.needs.is_empty() { continue }
    claimants.push(candidate)
    if entry.is_waiting_for_own_desk { has_waiter = true }
  }

  for id, mention in @news.waiting_for_own_desk {
    if not mention.stands(@now, id, @ledger) { continue }
    claimants.push(mention.candidate)
    has_waiter = true
  }

  if has_waiter { claimants } else { [] }
}

// The desks that could be a claimant's reserve. Each has to suit them even when the offers have
// been taken up, and everyone is back at their own desk.
fn KeptDesks.wish(self, room: RoomView, candidate: Candidate) -> Wish {
  seating = room.ledger.seating
  var rivals =
    room.health.is_working.map(is_working => if is_working { some(Rival.nobody) } else { none })
  for _, offer in @offers {
    offer.hold.contest(:offered, candidate, seating, edit rivals)
  }

  for _, hold in @own_desks { hold.contest(:going_back, candidate, seating, edit rivals) }

  var options = List<Option>()
  for desk, entry in rivals {
    if entry is some(rival) and seating.objection(desk, candidate) is none {
      options.push(Option { desk, rival })
    }
  }

  from = room.ledger.lost_desk(candidate.id)
  options.sort_by(
    option => (Int(option.rival), seating.drawbacks(option.desk, candidate, from, room.health))
  )
  Wish { candidate, options }
}

// Notes who else is after the desk. `rivals` has none for a desk that the claimant can't have.
fn Hold.contest(self, rival: Rival, claimant: Candidate, seating: Seating, edit rivals: [Rival?]) {
  if rivals[@desk] is not none {
    rivals[@desk] = if @candidate.needs.is_empty() { some(rival) } else { none }
  }

  if @candidate.variant != claimant.variant { return }
  for desk in seating.desks_around(@desk) {
    if desk != @desk { rivals[desk] = none }
  }
}

// The room's own waiters that it has no reserve for. The other rooms are asked to keep one.
pub fn KeptDesks.waiters_with_no_reserve(self, ledger: Ledger) -> List<Candidate> {
  var waiters = List<Candidate>()
  for (id, entry) in ledger.queue() {
    candidate = ledger.records[id].candidate
    if entry.is_waiting_for_own_desk and not candidate.needs.is_empty() and not @reserves.has(id) {
      waiters.push(candidate)
    }
  }

  waiters
}
