// What each step of a server promises, by topic. `Server.handle` claims all of these.
part of server

// The server as it was before the step, and what it was given.
spec data Step { before: Server, now: Millis, input: Input }

// Reports and saves

// A new report is always answered. If it's from the desk's term, its sheet is saved first.
spec fn Step.answers_each_new_report(self, after: Server, outbox: Outbox) -> Bool {
  if @input is :report(desk, report) and @before.is_news(desk, report) {
    outbox.messages is [:reply(_, _)]
      and if @before.ledger.accepts(desk, report) is some(id) {
        after.ledger.records[id].sheet == report.sheet
      }
  }
}

// A desk is only ever told that something is saved if it's on the disk.
spec fn Step.replies_with_the_disk(self, after: Server, outbox: Outbox) -> Bool {
  every message in outbox.messages {
    if message is :reply(desk, reply) and reply.exam is some(exam) {
      after.ledger.has_saved(desk, exam)
    }
  }
}

// A sheet in this room's charge changes only by a report from its desk's present term.
spec fn Step.changes_sheets_only_by_reports(self, after: Server) -> Bool {
  every id, was in @before.ledger.records {
    after.ledger.records[id].sheet == was.sheet
      or not was.custody.is_held()
      or (@input is :report(desk, report)
        and @before.ledger.accepts(desk, report) == id
        and after.ledger.records[id].sheet == report.sheet)
  }
}

// A reply grants a lease, so it answers just the report in hand, which goes on record as heard.
spec fn Step.replies_to_the_report_in_hand(self, after: Server, outbox: Outbox) -> Bool {
  every message in outbox.messages {
    if message is :reply(desk, reply) {
      @input is :report(sender, report)
        and sender == desk
        and after.has_answered(@now, desk, report, reply)
    }
  }
}

// A desk's record stands until its next new report, and then says just what was heard.
spec fn Step.records_each_contact(self, after: Server) -> Bool {
  every desk, was in @before.contacts {
    if @input is :report(sender, report) and sender == desk and @before.is_news(desk, report) {
      after.contacts[desk] == (Contact {
        heard_at: @now,
        sent_at: report.sent_at,
        is_trusted: was?.is_trusted == true or report.server_boot == after.ledger.server_boot,
      })
    } else {
      after.contacts[desk] == was
    }
  }
}

// Only a desk itself can say that it has restarted.
spec fn Step.learns_boots_only_from_desks(self, after: Server) -> Bool {
  every desk, grant in @before.ledger.grants {
    after.ledger.grants[desk].boot == grant.boot
      or (@input is :report(sender, _) and sender == desk)
  }
}

// Leases

// Nobody is taken from a desk whose lease may still be running, unless they have finished.
spec fn Step.empties_no_leased_desk(self, after: Server) -> Bool {
  every desk, occupant in @before.ledger.seating.occupants {
    if occupant is some(candidate) and @now - (@before.contacts[desk]?.heard_at else 0) <= lease {
      after.ledger.seating.occupants[desk] == occupant
        or after.ledger.records[candidate.id].sheet.is_finished()
    }
  }
}

// While its lease may be running, only the desk itself can end its term.
spec fn Step.ends_no_leased_term(self, after: Server) -> Bool {
  every desk, grant in @before.ledger.grants {
    if @before.ledger.seating.occupants[desk] is not none
        and @now - (@before.contacts[desk]?.heard_at else 0) <= lease {
      after.ledger.grants[desk] == grant
        or (@input is :report(sender, report) and sender == desk and ends_term(report, grant))
    }
  }
}

// The invigilator is only told to take someone from a desk whose lease and term are both over.
spec fn Step.interrupts_only_after_the_lease(self, after: Server, outbox: Outbox) -> Bool {
  every notice in outbox.notices {
    if notice is :interrupted(id) {
      @before.ledger.records.get(id)?.custody is some(:seated(desk))
        and @now - (@before.contacts[desk]?.heard_at else 0) > lease
        and after.ledger.grants[desk].term > @before.ledger.grants[desk].term
    }
  }
}

// Nobody is left at a desk that has gone silent.
spec fn Step.gives_up_each_silent_desk(self, after: Server, outbox: Outbox) -> Bool {
  every desk, occupant in @before.ledger.seating.occupants {
    if @input is :timer
        and occupant is some(candidate)
        and @now - (@before.contacts[desk]?.heard_at else 0) >= silence_limit {
      outbox.notices.has(:interrupted(candidate.id))
        and after.ledger.grants[desk].term > @before.ledger.grants[desk].term
    }
  }
}

// The wait for one's own desk

// Giving a desk up begins a wait for it, if the plan has one. Nothing else does.
spec fn Step.begins_waits_only_by_giving_up(self, after: Server, outbox: Outbox) -> Bool {
  every id, record in after.ledger.records {
    was = @before.ledger.records.get(id)?.custody
    if outbox.notices.has(:interrupted(id)) and after.ledger.own_desk_wait > 0 {
      was is some(:seated(desk)) and record.custody.awaited_desk() == desk
    } else {
      record.custody.awaited_desk() is none or was == record.custody
    }
  }
}

// A wait counts from when the invigilator is told of it.
spec fn Step.times_each_wait(self, after: Server, outbox: Outbox) -> Bool {
  every id, _ in after.ledger.records {
    after.clocks.wait_began(id)
      == if outbox.notices.has(:interrupted(id)) { @now } else { @before.clocks.wait_began(id) }
  }
}

// Until a wait has run out, they either wait on or go back to that desk. It costs no time.
spec fn Step.moves_nobody_during_a_wait(self, after: Server) -> Bool {
  every id, was in @before.ledger.records {
    if was.custody.awaited_desk() is some(desk) {
      after.ledger.records[id].sheet == was.sheet
        and (after.ledger.records[id].custody == was.custody
          or after.ledger.records[id].custody == :seated(desk)
          or @now - @before.clocks.wait_began(id) >= after.ledger.own_desk_wait)
    }
  }
}

// No other room is asked for a desk for someone who is waiting for their own.
spec fn Step.seeks_no_desk_during_a_wait(self, after: Server, outbox: Outbox) -> Bool {
  every message in outbox.messages {
    if message is :to_other_rooms(letter) { seeks_for_no_waiter(after.ledger, letter) }
  }
}

// A tick leaves nobody in a wait that has run out, or away from a desk that could take them.
spec fn Step.ends_each_wait_that_it_can(self, after: Server) -> Bool {
  every _, record in after.ledger.records {
    if @input is :timer and record.custody.awaited_desk() is some(desk) {
      after.must_wait_on(@now, record.candidate, desk)
    }
  }
}

// A search counts from when the wait runs out, or from as long ago as its handover says.
spec fn Step.times_each_search(self, after: Server, outbox: Outbox) -> Bool {
  every id, record in after.ledger.records {
    if outbox.notices.has(:interrupted(id)) and after.ledger.own_desk_wait <= 0 {
      after.clocks.search_began(id) == @now
    } else if @input is :letter(_, :handover(transfer))
        and transfer.candidate.id == id
        and @before.ledger.records.get(id)?.hops != record.hops {
      after.clocks.search_began(id) == @now - transfer.sought_for
    } else if @before.ledger.records.get(id) is some(was)
        and was.custody.awaited_desk() is some(desk)
        and record.custody != was.custody {
      after.clocks.search_began(id) == @now
        or (record.custody == :seated(desk)
          and after.clocks.search_began(id) == @before.clocks.search_began(id))
    } else {
      after.clocks.search_began(id) == @before.clocks.search_began(id)
    }
  }
}

// Seating

// The invigilator is only sent to the desk that the ledger has for a candidate, which suits them.
// And nobody is told to leave until their finished sheet is on the disk.
spec fn Step.tells_what_the_ledger_has(self, after: Server, outbox: Outbox) -> Bool {
  every notice in outbox.notices { is_on_record(after.ledger, notice) }
}

// People are sent only to desks that have been heard lately, and have run since the server started.
spec fn Step.seats_only_at_live_desks(self, after: Server, outbox: Outbox) -> Bool {
  every notice in outbox.notices {
    if notice is :seated(_, desk) { after.has_just_heard(@now, desk) }
  }
}

// Access desks

// Someone with no needs is sent to an access desk only when one has been sought for 60 seconds,
// or to their own when they've waited that long for it.
spec fn Step.delays_access_desks(self, after: Server, outbox: Outbox) -> Bool {
  every notice in outbox.notices {
    if notice is :seated(id, desk) {
      after.is_in_good_time(@now - after.clocks.search_began(id), id, desk)
        or (@before.ledger.records.get(id)?.custody.awaited_desk() == desk
          and after.is_in_good_time(@now - after.clocks.wait_began(id), id, desk))
    }
  }
}

// Nor are they sent to one that would suit anyone with needs for whom a desk is known to be sought.
spec fn Step.leaves_access_desks_to_seekers(self, after: Server, outbox: Outbox) -> Bool {
  every notice in outbox.notices {
    if notice is :seated(id, desk) { after.is_fair_to_seekers(@now, id, desk) }
  }
}

// The room knows of everyone with needs in each queue that it's sent, and forgets none of them.
spec fn Step.hears_of_each_seeker(self, after: Server) -> Bool {
  if @input is :letter(_, :seeking(queue)) {
    has_heard(
      after.news.seeking_any_desk,
      @before.news.seeking_any_desk,
      @now,
      candidates_in(queue),
    )
  } else {
    identical(after.news.seeking_any_desk, @before.news.seeking_any_desk)
  }
}

// It knows in the same way of those who are waiting for their own desks.
spec fn Step.hears_of_each_waiter(self, after: Server) -> Bool {
  if @input is :letter(_, :waiting_for_own_desks(waiters)) {
    has_heard(after.news.waiting_for_own_desk, @before.news.waiting_for_own_desk, @now, waiters)
  } else {
    identical(after.news.waiting_for_own_desk, @before.news.waiting_for_own_desk)
  }
}

// Handovers

// Only a handover brings an exam to this room, and only an offer of a vacancy takes one away.
spec fn Step.moves_exams_only_by_handover(self, after: Server) -> Bool {
  every id, record in after.ledger.records {
    (@input is :letter(_, :handover(transfer)) and transfer.candidate.id == id)
      or (@before.ledger.records.get(id) is some(was)
        and (stays_put(was, record)
          or (@input is :letter(room, letter)
            and letter is :vacancy(offered, _)
            and offered == id
            and leaves_for(room, was, record))))
  }
}

// A handover, first or repeated, comes from a room that has given the exam up, and carries the
// saved sheet with the candidate's needs and variant. A receipt is only for one that's on the
// disk.
spec fn Step.sends_only_true_handovers(self, after: Server, outbox: Outbox) -> Bool {
  every message in outbox.messages {
    if message is :letter(room, letter) { after.may_send(room, letter, @input) }
  }
}

// A handover says just how long a desk has been sought.
spec fn Step.hands_over_the_search_time(self, after: Server) -> Bool {
  every id, was in @before.ledger.records {
    if was.custody.is_held() and not after.ledger.records[id].custody.is_held() {
      after.ledger.records[id].sought_for == @now - after.clocks.search_began(id)
    }
  }
}

// A handover is repeated at each tick, and only its own receipt ends that.
spec fn Step.repeats_each_handover(self, after: Server, outbox: Outbox) -> Bool {
  every id, was in @before.ledger.records {
    if was.custody is :leaving(room) {
      (if @input is :timer {
        outbox.messages.has(:letter(room, :handover(was.as_transfer())))
      })
        and (after.ledger.records[id].custody == was.custody
          or after.ledger.records[id].hops > was.hops
          or (@input is :letter(_, letter) and letter == :received(id, was.hops)))
    }
  }
}

// The room that a handover reaches queues the exam just as it was sent, unless it's had it already.
spec fn Step.takes_each_handover_once(self, after: Server, outbox: Outbox) -> Bool {
  if @input is :letter(room, :handover(transfer)) {
    outbox.messages == [:letter(room, :received(transfer.candidate.id, transfer.hops))]
      and has_taken_in(@before.ledger, after.ledger, transfer)
  }
}
