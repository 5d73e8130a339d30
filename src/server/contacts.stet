// Hearing the desks: their reports, which of them are working, and giving up those that go silent.
part of server

// A spare desk counts as working if it has reported this recently.
const spare_freshness = 3 * report_interval

// A desk's newest report: when the server heard it, and when the desk sent it, by the desk's clock.
// It `is_trusted` once the desk is known to have run since the server started. Until then, all that
// has been heard may be late copies from a desk that's dead.
pub data Contact { heard_at: Millis, sent_at: Millis, is_trusted: Bool }

fn Server.take_report(edit self, now: Millis, desk: Int, report: Report, edit outbox: Outbox) {
  boot = @ledger.grants[desk].boot
  if report.boot < boot { return }

  // A late or repeated report is no sign of life, and could make a dead spare look like a good one.
  if report.boot == boot and @contacts[desk] is some(last) and report.sent_at <= last.sent_at {
    return
  }

  server_boot = @ledger.server_boot
  is_trusted = @contacts[desk]?.is_trusted == true or report.server_boot == server_boot
  if @contacts[desk] is none or @silence(now, desk) >= silence_limit {
    // A desk that isn't trusted yet comes into view with its next report.
    @gather(now, extra_time: if is_trusted { 0 } else { report_interval })
  }

  @contacts[desk] = Contact { heard_at: now, sent_at: report.sent_at, is_trusted }

  if report.boot > boot {
    @ledger.note_restart(desk, report.boot)
    @distrust_circuit(desk)
    if @ledger.seating.occupants[desk] is some(candidate) {
      outbox.notices.push(:reloaded(candidate.id))
    }
  } else if @ledger.save(desk, report) is some(id) {
    outbox.notices.push(:finished(id))
  }

  term = @ledger.grants[desk].term
  reply = Reply {
    boot: report.boot,
    term,
    sent_at: report.sent_at,
    exam: @ledger.exam_at(desk),
    server_boot,
  }

  outbox.messages.push(:reply(desk, reply))
}

// A server that has restarted may have granted a lease just before, so it counts from its start.
fn Server.silence(self, now: Millis, desk: Int) -> Millis {
  now - (@contacts[desk]?.heard_at else 0)
}

fn Server.distrust_circuit(edit self, desk: Int) {
  @failed_circuits.add(@ledger.seating.places[desk].circuit)
}

fn Server.give_up_silent_desks(edit self, now: Millis, edit outbox: Outbox) {
  claim every desk, occupant in (old @ledger).seating.occupants {
    (@ledger.seating.occupants[desk] == occupant
        and @ledger.grants[desk] == (old @ledger).grants[desk])
      or (old self).silence(now, desk) > lease
  }

  claim only_reseats(old @ledger, @ledger)
  claim outbox.messages == old outbox.messages
  claim every notice in outbox.notices {
    (notice is :interrupted(id)
        and (old @ledger).records.get(id)?.custody is some(:seated(desk))
        and (old self).silence(now, desk) > lease
        and @ledger.grants[desk].term > (old @ledger).grants[desk].term)
      or (old outbox).notices.has(notice)
  }

  claim every desk, occupant in (old @ledger).seating.occupants {
    if occupant is some(candidate) and (old self).silence(now, desk) >= silence_limit {
      outbox.notices.has(:interrupted(candidate.id)) and @ledger.seating.occupants[desk] is none
    }
  }

  claim if (old outbox).notices.is_empty() {
    every id, was in (old @ledger).records {
      if outbox.notices.has(:interrupted(id)) {
        was.custody is :seated(desk)
          and (old self).silence(now, desk) > lease
          and (@ledger.own_desk_wait <= 0 or @ledger.records[id].custody.awaited_desk() == desk)
          and (@ledger.own_desk_wait > 0 or @ledger.records[id].custody.awaited_desk() is none)
      } else {
        @ledger.records[id] == was
      }
    }
  }

  claim every notice in (old outbox).notices { outbox.notices.has(notice) }
  claim if (old outbox).notices.is_empty() {
    every id: Int {
      is_given_up = outbox.notices.has(:interrupted(id))
      @clocks.wait_began(id) == (if is_given_up { now } else { (old @clocks).wait_began(id) })
        and @clocks.search_began(id)
          == if is_given_up and @ledger.own_desk_wait <= 0 {
            now
          } else {
            (old @clocks).search_began(id)
          }
    }
  }

  for desk in 0..@contacts.size {
    id = @ledger.seating.occupants[desk]?.id else continue
    if @silence(now, desk) < silence_limit { continue }
    @ledger.interrupt(desk)
    @clocks.begin_wait(id, now, @ledger.own_desk_wait)
    @distrust_circuit(desk)
    @gather(now)
    outbox.notices.push(:interrupted(id))
  }
}

fn Server.health(self, now: Millis) -> Health {
  claim result.is_working.size == @contacts.size
  claim every desk, is_working in result.is_working { is_working == @has_just_heard(now, desk) }

  is_working = @contacts.map(
    contact => contact is some(last) and last.is_trusted and now - last.heard_at <= spare_freshness
  )
  Health { is_working, failed_circuits: @failed_circuits }
}
