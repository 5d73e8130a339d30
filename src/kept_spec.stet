// The rules on access desks, as the claims put them. None of this runs, and it calls none of
// kept.stet's code. The times are from NOTES.md and README.md, and aren't that file's constants.
part of kept

// All that has to hold when a desk is given or offered.
pub spec fn RoomView.may_give(self, desk: Int, taker: Candidate, elapsed: Int) -> Bool {
  @is_usable(desk, taker)
    and if is_restricted(@ledger.seating, desk, taker) {
      is_late_enough(elapsed)
        and robs_no_seeker(@now, @ledger, @clocks, @news, desk)
        and @strands_no_waiter(desk, taker)
    }
}

pub spec fn RoomView.is_usable(self, desk: Int, candidate: Candidate) -> Bool {
  @health.is_working.get(desk) == true and @ledger.seating.suits(desk, candidate)
}

// Rules 8 and 9 of NOTES.md are about someone with no needs at an access desk.
pub spec fn is_restricted(seating: Seating, desk: Int, taker: Candidate) -> Bool {
  taker.needs.size == 0 and seating.offers_a_need(desk)
}

// Rule 8.
pub spec fn is_late_enough(elapsed: Int) -> Bool { elapsed >= 60_000 }

// Rule 9, for those whose wait for their own desk is over.
pub spec fn robs_no_seeker(
  now: Millis,
  ledger: Ledger,
  clocks: Clocks,
  news: News,
  desk: Int,
) -> Bool {
  (every id, record in ledger.records {
    if record.custody is :queued(_)
        and record.candidate.needs.size > 0
        and (record.custody.awaited_desk() is none
          or now - clocks.wait_began(id) >= ledger.own_desk_wait) {
      not ledger.seating.would_suit(desk, record.candidate)
    }
  })
    and every id, mention in news.seeking_any_desk {
      if now - mention.heard_at < 20_000 and not ledger.holds(id) {
        not ledger.seating.would_suit(desk, mention.candidate)
      }
    }
}

// Rule 9, for those who are still waiting for their own desks.
pub spec fn RoomView.strands_no_waiter(self, desk: Int, taker: Candidate) -> Bool {
  (every _, record in @ledger.records {
    if record.custody.awaited_desk() is not none and record.candidate.needs.size > 0 {
      not @strands(record.candidate, desk, taker)
    }
  })
    and every id, mention in @news.waiting_for_own_desk {
      if @now - mention.heard_at < 20_000 and not @ledger.holds(id) {
        not @strands(mention.candidate, desk, taker)
      }
    }
}

spec fn RoomView.strands(self, waiter: Candidate, desk: Int, taker: Candidate) -> Bool {
  @ledger.seating.suits(desk, waiter) and every other in 0..@ledger.seating.places.size {
    not @could_still_have(waiter, other, desk, taker)
  }
}

spec fn RoomView.could_still_have(
  self,
  waiter: Candidate,
  other: Int,
  desk: Int,
  taker: Candidate,
) -> Bool {
  places = @ledger.seating.places
  0 <= desk < places.size
    and other != desk
    and @is_usable(other, waiter)
    and not (taker.variant == waiter.variant and touches(places[desk], places[other]))
}

// Just which desks are barred, and why. That's more than rules 8 and 9 ask, as it counts the
// reserves.
spec fn KeptDesks.first_bar(
  self,
  room: RoomView,
  desk: Int,
  taker: Candidate,
  elapsed: Int,
) -> Bar? {
  if not is_restricted(room.ledger.seating, desk, taker) { return none }
  if not is_late_enough(elapsed) { return :too_soon }
  if @reserved.has(desk) { return :in_reserve }
  if not robs_no_seeker(room.now, room.ledger, room.clocks, room.news, desk) {
    return :wanted_by_seeker
  }

  if @crowds_no_waiter(room, desk, taker) { none } else { :last_for_waiter }
}

// As `strands_no_waiter`, but no waiter can fall back on someone else's reserve.
spec fn KeptDesks.crowds_no_waiter(self, room: RoomView, desk: Int, taker: Candidate) -> Bool {
  (every _, record in room.ledger.records {
    if record.custody.awaited_desk() is not none and record.candidate.needs.size > 0 {
      not @crowds(room, record.candidate, desk, taker)
    }
  })
    and every id, mention in room.news.waiting_for_own_desk {
      if room.now - mention.heard_at < 20_000 and not room.ledger.holds(id) {
        not @crowds(room, mention.candidate, desk, taker)
      }
    }
}

spec fn KeptDesks.crowds(
  self,
  room: RoomView,
  waiter: Candidate,
  desk: Int,
  taker: Candidate,
) -> Bool {
  room.ledger.seating.suits(desk, waiter) and every other in 0..room.ledger.seating.places.size {
    if @reserves.get(waiter.id)?.desk == other or not @reserved.has(other) {
      not room.could_still_have(waiter, other, desk, taker)
    }
  }
}

spec fn is_no_wider(usable: Health, health: Health) -> Bool {
  usable.is_working.size == health.is_working.size
    and every desk, is_usable in usable.is_working { not is_usable or health.is_working[desk] }
}
