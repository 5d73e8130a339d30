// Seating the room's queue.
part of server

// Desks on one circuit fail or return together, but the server notices them up to a report apart.
// It waits this long before seating anyone, so that it chooses with the whole row in view.
const gathering_time = report_interval + tick_interval

// Puts off seating the queue, unless that's put off already.
fn Server.gather(edit self, now: Millis, extra_time: Millis = 0) {
  if @gathering_ends is none { @gathering_ends = now + gathering_time + extra_time }
}

fn Server.seat_queue(edit self, now: Millis, edit outbox: Outbox) {
  claim only_seats(old @ledger, @ledger)
  claim every id, was in (old @ledger).records {
    @ledger.records[id] == was
      or (was.custody.awaited_desk() is none and @ledger.records[id].custody is :seated(_))
  }

  claim every message in outbox.messages {
    (message is :to_other_rooms(letter) and seeks_for_no_waiter(@ledger, letter))
      or (old outbox).messages.has(message)
  }

  claim every message in (old outbox).messages { outbox.messages.has(message) }
  claim every notice in (old outbox).notices { outbox.notices.has(notice) }
  claim every notice in outbox.notices {
    @is_sound_seating(now, notice) or (old outbox).notices.has(notice)
  }

  claim every notice in outbox.notices {
    @is_timely_move(now, notice) or (old outbox).notices.has(notice)
  }

  claim every notice in (old outbox).notices {
    if (old self).is_sound_seating(now, notice) { @is_sound_seating(now, notice) }
  }

  if @gathering_ends is some(end) and now < end { return }
  @gathering_ends = none

  health = @health(now)
  var unseated = List<Seeker>(), refusals = Refusals()
  for (id, _) in @ledger.queue() {
    // A later seating can't make an earlier one unfair, since it only leaves fewer desks that suit.
    invariant every notice in outbox.notices {
      @is_sound_seating(now, notice) or (old outbox).notices.has(notice)
    }

    invariant every seeker in unseated { is_past_waiting(@ledger, seeker) }

    if @ledger.records[id].custody.awaited_desk() is not none { continue }
    seeker = @clocks.seeker(now, @ledger.records[id].candidate)
    if @kept.find(@view(now, health), seeker, edit refusals) is some(desk) {
      outbox.notices.push(@seat(now, id, desk))
      @kept.release(id)
    } else {
      unseated.push(seeker)
    }
  }

  // One letter has the whole queue, so that the network can't change its order.
  if not unseated.is_empty() { outbox.messages.push(:to_other_rooms(:seeking(unseated))) }
}

// Everyone who is sent to a desk is sent from here. These rules are about the room as it is just
// then, which a later seating in the same tick can change.
fn Server.seat(edit self, now: Millis, id: Int, desk: Int) -> Notice {
  require @ledger.records.get(id) is some(record) and record.custody is :queued(_)
  proved require @ledger.seating.suits(desk, @ledger.records[id].candidate)
  proved require if is_restricted(@ledger.seating, desk, @ledger.records[id].candidate) {
    @view(now, @health(now)).strands_no_waiter(desk, @ledger.records[id].candidate)
  }

  claim result == :seated(id, desk) and only_seats(old @ledger, @ledger)
  claim @ledger.records[id].custody == :seated(desk)
  claim every other, was in (old @ledger).records { other == id or @ledger.records[other] == was }
  claim every notice: Notice {
    if (old self).is_sound_seating(now, notice) { @is_sound_seating(now, notice) }
  }

  claim if (old self).is_fair_to_seekers(now, id, desk) { @is_fair_to_seekers(now, id, desk) }

  @ledger.seat(id, desk)
  :seated(id, desk)
}

// Neither the invigilator nor the desk has been told of this candidate's seating, and they won't
// be.
pub fn Server.cancel_seating(edit self, id: Int) { @ledger.unseat(id) }
