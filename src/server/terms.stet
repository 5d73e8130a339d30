// The terms in which the server's claims are put. None of this runs.
part of server

// Reports and contacts

spec fn Server.is_news(self, desk: Int, report: Report) -> Bool {
  0 <= desk < @contacts.size
    and (report.boot > @ledger.grants[desk].boot
      or (report.boot == @ledger.grants[desk].boot
        and if @contacts[desk] is some(last) { report.sent_at > last.sent_at }))
}

spec fn Server.has_answered(self, now: Millis, desk: Int, report: Report, reply: Reply) -> Bool {
  0 <= desk < @contacts.size
    and @contacts[desk]?.heard_at == now
    and reply.sent_at == report.sent_at
    and reply.boot == report.boot
    and reply.boot == @ledger.grants[desk].boot
    and reply.term == @ledger.grants[desk].term
    and reply.server_boot == @ledger.server_boot
}

// The desk has restarted, or its candidate has finished. Either way, it has stopped working.
spec fn ends_term(report: Report, grant: Grant) -> Bool {
  report.boot > grant.boot
    or (report.boot == grant.boot
      and report.term == grant.term
      and report.sheet is some(sheet)
      and sheet.is_finished())
}

pub spec fn Server.has_just_heard(self, now: Millis, desk: Int) -> Bool {
  0 <= desk < @contacts.size
    and @contacts[desk] is some(last)
    and last.is_trusted
    and now - last.heard_at <= 6_000
}

// Seating

spec fn is_on_record(ledger: Ledger, notice: Notice) -> Bool {
  match notice {
    :seated(id, desk) => ledger.records.get(id)?.custody == Custody.seated(desk)
    :finished(id) => ledger.records.get(id)?.custody == Custody.finished
    :interrupted(_) | :reloaded(_) => true
  }
}

// No sheet changes, no exam comes or goes, and one that the room has given up is left alone.
spec fn only_reseats(before: Ledger, after: Ledger) -> Bool {
  (every id, _ in after.records { before.records.has(id) }) and every id, was in before.records {
    after.records.get(id) is some(record)
      and record.sheet == was.sheet
      and stays_put(was, record)
      and (was.custody.is_held() or record == was)
  }
}

// Only those in the queue are seated, and nobody leaves a desk.
spec fn only_seats(before: Ledger, after: Ledger) -> Bool {
  only_reseats(before, after)
    and after.seating.places == before.seating.places
    and identical(after.seating.needed, before.seating.needed)
    and (every id, was in before.records { was.custody is :queued(_) or after.records[id] == was })
    and every desk, occupant in before.seating.occupants {
      occupant is none
        or (after.seating.occupants[desk] == occupant and after.grants[desk] == before.grants[desk])
    }
}

// Rule 8 of NOTES.md.
spec fn Server.is_in_good_time(self, elapsed: Int, id: Int, desk: Int) -> Bool {
  @ledger.records.get(id) is some(record)
    and if is_restricted(@ledger.seating, desk, record.candidate) { is_late_enough(elapsed) }
}

// Rule 9, for those whose wait is over. `Server.seat` requires the rest of it.
spec fn Server.is_fair_to_seekers(self, now: Millis, id: Int, desk: Int) -> Bool {
  @ledger.records.get(id) is some(record)
    and if is_restricted(@ledger.seating, desk, record.candidate) {
      robs_no_seeker(now, @ledger, @clocks, @news, desk)
    }
}

spec fn Server.is_sound_seating(self, now: Millis, notice: Notice) -> Bool {
  notice is :seated(id, desk)
    and is_on_record(@ledger, notice)
    and @is_fair_to_seekers(now, id, desk)
    and @has_just_heard(now, desk)
}

spec fn Server.is_timely_return(self, now: Millis, before: Ledger, notice: Notice) -> Bool {
  notice is :seated(id, desk)
    and before.records.get(id)?.custody.awaited_desk() == desk
    and @is_in_good_time(now - @clocks.wait_began(id), id, desk)
}

spec fn Server.is_timely_move(self, now: Millis, notice: Notice) -> Bool {
  notice is :seated(id, desk) and @is_in_good_time(now - @clocks.search_began(id), id, desk)
}

// The wait for one's own desk

// The wait has time left. The desk is silent or doesn't suit them, or rules 8 and 9 cover it.
spec fn Server.must_wait_on(self, now: Millis, candidate: Candidate, desk: Int) -> Bool {
  now - @clocks.wait_began(candidate.id) < @ledger.own_desk_wait
    and (not @has_just_heard(now, desk)
      or not @ledger.seating.suits(desk, candidate)
      or (candidate.needs.size == 0 and @ledger.seating.offers_a_need(desk)))
}

// The candidate is as they were, or is back at the desk that they waited for, or has waited it out
// and another is now sought.
spec fn Server.keeps_to_wait(
  self,
  now: Millis,
  id: Int,
  was: Custody,
  search_began: Millis,
) -> Bool {
  @ledger.records.get(id)?.custody is some(custody)
    and ((custody == was and @clocks.search_began(id) == search_began)
      or (was.awaited_desk() is some(desk)
        and custody.awaited_desk() is none
        and if custody == :seated(desk) {
          @has_just_heard(now, desk) and @clocks.search_began(id) == search_began
        } else {
          custody is :queued(_)
            and now - @clocks.wait_began(id) >= @ledger.own_desk_wait
            and @clocks.search_began(id) == now
        }))
}

spec fn seeks_for_no_waiter(ledger: Ledger, letter: Letter) -> Bool {
  letter is :waiting_for_own_desks(_)
    or (letter is :seeking(queue) and every seeker in queue { is_past_waiting(ledger, seeker) })
}

spec fn is_past_waiting(ledger: Ledger, seeker: Seeker) -> Bool {
  ledger.records.get(seeker.candidate.id) is some(record) and record.custody.awaited_desk() is none
}

// Handovers

spec fn Server.may_send(self, room: Int, letter: Letter, input: Input) -> Bool {
  match letter {
    :handover(transfer) => @ledger.is_handing_over(room, transfer)
    :received(id, hops) => input is :letter(_, :handover(transfer))
      and transfer.candidate.id == id
      and transfer.hops == hops
    :seeking(_) | :waiting_for_own_desks(_) | :vacancy(_, _) | :declined(_) => true
  }
}

spec fn stays_put(was: Record, record: Record) -> Bool {
  record.hops == was.hops and record.custody.is_held() == was.custody.is_held()
}

spec fn leaves_for(room: Int, was: Record, record: Record) -> Bool {
  was.custody is :queued(_) and record.custody == :leaving(room) and record.hops == was.hops + 1
}

spec fn has_taken_in(before: Ledger, after: Ledger, transfer: Transfer) -> Bool {
  id = transfer.candidate.id
  if before.records.get(id) is some(was) and was.hops >= transfer.hops {
    return identical(after, before)
  }

  after.records.get(id) is some(record)
    and record.matches(transfer)
    and record.custody is :queued(_)
}
