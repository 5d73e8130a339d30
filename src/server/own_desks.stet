// The wait for one's own desk. kept.stet says which desks are kept meanwhile.
part of server

// The invigilator hasn't yet been told to take this candidate from their desk.
pub fn Server.restart_clocks(edit self, now: Millis, id: Int) {
  claim @clocks.wait_began(id) == now
  claim @ledger.own_desk_wait > 0 or @clocks.search_began(id) == now

  @clocks.begin_wait(id, now, @ledger.own_desk_wait)
}

// With no wait, nobody has a desk of their own to go back to, or one in reserve.
fn Server.renew_kept_desks(edit self, now: Millis) {
  if @ledger.own_desk_wait == 0 { return }
  health = @health(now)
  @kept.renew(RoomView { now, ledger: @ledger, health, clocks: @clocks, news: @news })
}

// Sends those who are waiting for their own desks back to them, and ends the waits that have run
// out. There's no desk to choose, so it doesn't wait to have the whole row in view.
fn Server.send_back(edit self, now: Millis, edit outbox: Outbox) {
  claim only_seats(old @ledger, @ledger)
  claim outbox.messages == old outbox.messages
  claim every notice in (old outbox).notices { outbox.notices.has(notice) }
  claim every notice in outbox.notices {
    @is_sound_seating(now, notice) or (old outbox).notices.has(notice)
  }

  claim every notice in outbox.notices {
    @is_timely_return(now, old @ledger, notice) or (old outbox).notices.has(notice)
  }

  claim every id: Int { @clocks.wait_began(id) == (old @clocks).wait_began(id) }
  claim every id, was in (old @ledger).records {
    @keeps_to_wait(now, id, was.custody, (old @clocks).search_began(id))
  }

  claim every _, record in @ledger.records {
    if record.custody.awaited_desk() is some(desk) { @must_wait_on(now, record.candidate, desk) }
  }

  health = @health(now)
  queue = @ledger.queue()
  for at, (id, _) in queue {
    invariant every notice in outbox.notices {
      @is_sound_seating(now, notice) or (old outbox).notices.has(notice)
    }

    invariant every notice in outbox.notices {
      @is_timely_return(now, old @ledger, notice) or (old outbox).notices.has(notice)
    }

    invariant every other, was in (old @ledger).records {
      @keeps_to_wait(now, other, was.custody, (old @clocks).search_began(other))
    }

    invariant every other, record in @ledger.records {
      if record.custody.awaited_desk() is some(desk) {
        @must_wait_on(now, record.candidate, desk)
          or any later in at..queue.size { queue[later].0 == other }
      }
    }

    desk = @ledger.records[id].custody.awaited_desk() else continue
    if @kept.can_go_back(@view(now, health), desk, @ledger.records[id].candidate) {
      outbox.notices.push(@seat(now, id, desk))
    } else if @clocks.waited(now, id) >= @ledger.own_desk_wait {
      @ledger.end_own_desk_wait(id)
      @clocks.begin_search(id, now)
      @gather(now)  // A row's waits run out as far apart as they began.
    }
  }

  // The queue is seated next, and mustn't be kept from a desk that nobody can now go back to.
  @kept.recheck_own_desks(RoomView { now, ledger: @ledger, health, clocks: @clocks, news: @news })
}

// Has the other rooms keep a desk for each with needs who is waiting for their own, and has none in
// reserve here.
fn Server.call_for_reserves(self) -> Letter? {
  claim if result is some(letter) { letter is :waiting_for_own_desks(_) }

  waiters = @kept.waiters_with_no_reserve(@ledger)
  if waiters.is_empty() { none } else { :waiting_for_own_desks(waiters) }
}
