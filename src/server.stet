// The rules that a room server follows. Its ledger is on disk before anything that a step puts in
// the outbox is sent. All else is forgotten in a crash.
part server/contacts, server/queue, server/own_desks, server/letters, server/terms

import ./clocks { Clocks }
import ./kept {
  KeptDesks, Refusals, RoomView, is_late_enough, is_restricted, is_too_soon, robs_no_seeker,
}
import ./ledger { Custody, Grant, Ledger, Record, fences, freezes_handovers, keeps_work }
import ./news { News, candidates_in, has_heard }
import ./offers
import ./protocol { Letter, Reply, Report, Seeker, Transfer, lease, report_interval, silence_limit }
import ./seating { Candidate, Health }
import ./sheet { Millis }

// How often the server needs a `:timer`.
pub const tick_interval = 1_000

pub type Input = timer | report(desk: Int, Report) | letter(room: Int, Letter)

pub type Message = reply(desk: Int, Reply) | letter(room: Int, Letter) | to_other_rooms(Letter)

// What the server's console tells the invigilator.
pub type Notice =
  | interrupted(candidate: Int)        // Take them from their desk to wait.
  | seated(candidate: Int, desk: Int)  // Send them to this desk.
  | reloaded(candidate: Int)           // Their desk restarted, and they can sign in again.
  | finished(candidate: Int)           // They may leave.

pub fn Notice.candidate(self) -> Int {
  match self {
    :interrupted(id) | :seated(id, _) | :reloaded(id) | :finished(id) => id
  }
}

pub data Outbox { messages: List<Message> = [], notices: List<Notice> = [] }

// Times are counted from the server's own start.
pub type Server {
  pub readonly ledger: Ledger,
  pub readonly contacts: List<Contact?>,
  failed_circuits: Set<Text> = Set(),
  gathering_ends: Millis? = none,
  clocks: Clocks = Clocks(),
  news: News = News(),
  kept: KeptDesks = KeptDesks(),
}
  claim @contacts.size == @ledger.grants.size
  claim every method {
    keeps_work((old self).ledger, @ledger)
      and fences((old self).ledger, @ledger)
      and freezes_handovers((old self).ledger, @ledger)
  }
  claim every method { @ledger.own_desk_wait == (old self).ledger.own_desk_wait }

pub fn Server.new(take ledger: Ledger) -> Server {
  claim identical(result.ledger, old ledger)
  claim every contact in result.contacts { contact is none }
  claim every id: Int {
    result.clocks.wait_began(id) == 0 and result.clocks.search_began(id) == 0
  }

  Server { contacts: List<Contact?>.filled(ledger.grants.size, none), ledger }
}

// The server has started again with only its disk, or has taken the room over with a copy of it.
pub fn Server.restart(edit self) {
  claim @ledger.server_boot > (old @ledger).server_boot
  claim every contact in @contacts { contact is none }

  @ledger.note_server_restart()
  self = Server(copy @ledger)
}

pub fn Server.handle(edit self, now: Millis, input: Input) -> Outbox {
  claim @ledger.server_boot == (old @ledger).server_boot

  // A desk is only ever told that something is saved if it's on the disk.
  claim every message in result.messages {
    if message is :reply(desk, reply) and reply.exam is some(exam) { @ledger.has_saved(desk, exam) }
  }

  // Nobody is taken from a desk whose lease may still be running, unless they have finished.
  claim every desk, occupant in (old @ledger).seating.occupants {
    if occupant is some(candidate) and now - ((old @contacts)[desk]?.heard_at else 0) <= lease {
      @ledger.seating.occupants[desk] == occupant
        or @ledger.records[candidate.id].sheet.is_finished()
    }
  }

  // A reply grants a lease, so it answers just the report in hand, which goes on record as heard.
  claim every message in result.messages {
    if message is :reply(desk, reply) {
      input is :report(sender, report)
        and sender == desk
        and @has_answered(now, desk, report, reply)
    }
  }

  // That record stands until the desk's next new report, and then says just what was heard.
  claim every desk, was in old @contacts {
    if input is :report(sender, report) and sender == desk and (old self).is_news(desk, report) {
      @contacts[desk] == (Contact {
        heard_at: now,
        sent_at: report.sent_at,
        is_trusted: was?.is_trusted == true or report.server_boot == @ledger.server_boot,
      })
    } else {
      @contacts[desk] == was
    }
  }

  // Only a desk itself can say that it has restarted.
  claim every desk, grant in (old @ledger).grants {
    @ledger.grants[desk].boot == grant.boot or (input is :report(sender, _) and sender == desk)
  }

  // While its lease may be running, only the desk itself can end its term.
  claim every desk, grant in (old @ledger).grants {
    if (old @ledger).seating.occupants[desk] is not none
        and now - ((old @contacts)[desk]?.heard_at else 0) <= lease {
      @ledger.grants[desk] == grant
        or (input is :report(sender, report) and sender == desk and ends_term(report, grant))
    }
  }

  // A new report is always answered. If it's from the desk's term, its sheet is saved first.
  claim if input is :report(desk, report) and (old self).is_news(desk, report) {
    result.messages is [:reply(_, _)]
      and if (old @ledger).accepts(desk, report) is some(id) {
        @ledger.records[id].sheet == report.sheet
      }
  }

  // Nothing else changes a sheet that's in this room's charge.
  claim every id, was in (old @ledger).records {
    @ledger.records[id].sheet == was.sheet
      or not was.custody.is_held()
      or (input is :report(desk, report)
        and (old @ledger).accepts(desk, report) == id
        and @ledger.records[id].sheet == report.sheet)
  }

  // A handover, first or repeated, comes from a room that has given the exam up, and carries the
  // saved sheet with the candidate's needs and variant. A receipt is only for one that's on the
  // disk.
  claim every message in result.messages {
    if message is :letter(room, letter) { @may_send(room, letter, input) }
  }

  // The room that it reaches queues the exam just as it was sent, unless it's had it already.
  claim if input is :letter(room, :handover(transfer)) {
    result.messages == [:letter(room, :received(transfer.candidate.id, transfer.hops))]
      and has_taken_in(old @ledger, @ledger, transfer)
  }

  // Only a handover brings an exam to this room, and only an offer of a vacancy takes one away.
  claim every id, record in @ledger.records {
    (input is :letter(_, :handover(transfer)) and transfer.candidate.id == id)
      or ((old @ledger).records.get(id) is some(was)
        and (stays_put(was, record)
          or (input is :letter(room, letter)
            and letter is :vacancy(offered, _)
            and offered == id
            and leaves_for(room, was, record))))
  }

  // A handover is repeated at each tick, and only its own receipt ends that.
  claim every id, was in (old @ledger).records {
    if was.custody is :leaving(room) {
      (if input is :timer {
        result.messages.has(:letter(room, :handover(was.as_transfer())))
      })
        and (@ledger.records[id].custody == was.custody
          or @ledger.records[id].hops > was.hops
          or (input is :letter(_, letter) and letter == :received(id, was.hops)))
    }
  }

  // The invigilator is only sent to the desk that the ledger has for a candidate, which suits them.
  // And nobody is told to leave until their finished sheet is on the disk.
  claim every notice in result.notices { is_on_record(@ledger, notice) }

  // It's also a desk that has been heard lately, and that's known to have run since this start.
  claim every notice in result.notices {
    if notice is :seated(_, desk) { @has_just_heard(now, desk) }
  }

  // Nobody is left at a desk that has gone silent.
  claim every desk, occupant in (old @ledger).seating.occupants {
    if input is :timer
        and occupant is some(candidate)
        and now - ((old @contacts)[desk]?.heard_at else 0) >= silence_limit {
      result.notices.has(:interrupted(candidate.id))
        and @ledger.grants[desk].term > (old @ledger).grants[desk].term
    }
  }

  // The invigilator is only told to take someone from a desk whose lease and term are both over.
  claim every notice in result.notices {
    if notice is :interrupted(id) {
      (old @ledger).records.get(id)?.custody is some(:seated(desk))
        and now - ((old @contacts)[desk]?.heard_at else 0) > lease
        and @ledger.grants[desk].term > (old @ledger).grants[desk].term
    }
  }

  // Someone with no needs is sent to an access desk only when one has been sought for 60 seconds,
  // or to their own when they've waited that long for it.
  claim every notice in result.notices {
    if notice is :seated(id, desk) {
      @is_in_good_time(now - @clocks.search_began(id), id, desk)
        or ((old @ledger).records.get(id)?.custody.awaited_desk() == desk
          and @is_in_good_time(now - @clocks.wait_began(id), id, desk))
    }
  }

  // Nor would the desk suit anyone with needs for whom one is known to be sought.
  claim every notice in result.notices {
    if notice is :seated(id, desk) { @is_fair(now, id, desk) }
  }

  // A wait counts from when the invigilator is told of it.
  claim every id, _ in @ledger.records {
    @clocks.wait_began(id)
      == if result.notices.has(:interrupted(id)) { now } else { (old @clocks).wait_began(id) }
  }

  // A search counts from when that wait runs out, or from as long ago as its handover says.
  claim every id, record in @ledger.records {
    if result.notices.has(:interrupted(id)) and @ledger.own_desk_wait <= 0 {
      @clocks.search_began(id) == now
    } else if input is :letter(_, :handover(transfer))
        and transfer.candidate.id == id
        and (old @ledger).records.get(id)?.hops != record.hops {
      @clocks.search_began(id) == now - transfer.sought_for
    } else if (old @ledger).records.get(id) is some(was)
        and was.custody.awaited_desk() is some(desk)
        and record.custody != was.custody {
      @clocks.search_began(id) == now
        or (record.custody == :seated(desk)
          and @clocks.search_began(id) == (old @clocks).search_began(id))
    } else {
      @clocks.search_began(id) == (old @clocks).search_began(id)
    }
  }

  // And a handover says just how long that was.
  claim every id, was in (old @ledger).records {
    if was.custody.is_held() and not @ledger.records[id].custody.is_held() {
      @ledger.records[id].sought_for == now - @clocks.search_began(id)
    }
  }

  // The room knows of everyone with needs in each queue that it's sent, and forgets none of them.
  claim if input is :letter(_, :seeking(queue)) {
    has_heard(@news.seeking_any_desk, (old @news).seeking_any_desk, now, candidates_in(queue))
  } else {
    identical(@news.seeking_any_desk, (old @news).seeking_any_desk)
  }

  // It knows in the same way of those who are waiting for their own desks.
  claim if input is :letter(_, :waiting_for_own_desks(waiters)) {
    has_heard(@news.waiting_for_own_desk, (old @news).waiting_for_own_desk, now, waiters)
  } else {
    identical(@news.waiting_for_own_desk, (old @news).waiting_for_own_desk)
  }

  // Giving a desk up begins a wait for it, if the plan has one. Nothing else does.
  claim every id, record in @ledger.records {
    was = (old @ledger).records.get(id)?.custody
    if result.notices.has(:interrupted(id)) and @ledger.own_desk_wait > 0 {
      was is some(:seated(desk)) and record.custody.awaited_desk() == desk
    } else {
      record.custody.awaited_desk() is none or was == record.custody
    }
  }

  // Until that wait has run out, they either wait on or go back to that desk. It costs no time.
  claim every id, was in (old @ledger).records {
    if was.custody.awaited_desk() is some(desk) {
      @ledger.records[id].sheet == was.sheet
        and (@ledger.records[id].custody == was.custody
          or @ledger.records[id].custody == :seated(desk)
          or now - (old @clocks).wait_began(id) >= @ledger.own_desk_wait)
    }
  }

  // Meanwhile no other room is asked for a desk for them.
  claim every message in result.messages {
    if message is :to_other_rooms(letter) { seeks_for_no_waiter(@ledger, letter) }
  }

  // A tick leaves nobody in a wait that has run out, or away from a desk that could take them.
  claim every _, record in @ledger.records {
    if input is :timer and record.custody.awaited_desk() is some(desk) {
      @must_wait_on(now, record.candidate, desk)
    }
  }

  var outbox = Outbox {}
  match input {
    :report(desk, report) => @take_report(now, desk, report, edit outbox)
    :letter(room, letter) => {
      outbox.messages = @take_letter(now, letter, room).map(answer => Message.letter(room, answer))
    }
    :timer => {
      outbox.messages = @unconfirmed_handovers()
      @kept.expire_offers(now)
      @give_up_silent_desks(now, edit outbox)
      @renew_kept_desks(now)
      @send_back(now, edit outbox)
      @seat_queue(now, edit outbox)
      waiters = @kept.waiters_with_no_reserve(@ledger)
      if not waiters.is_empty() {
        outbox.messages.push(:to_other_rooms(:waiting_for_own_desks(waiters)))
      }

      prove every id, was in (old @ledger).records {
        was.custody.is_held() or @ledger.records.get(id) == was
      }
    }
  }

  outbox
}

fn Server.view(self, now: Millis, health: Health) -> RoomView {
  RoomView { now, ledger: @ledger, health, clocks: @clocks, news: @news }
}
