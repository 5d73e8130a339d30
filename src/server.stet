// The rules that a room server follows. Its ledger is on disk before anything that a step puts in
// the outbox is sent. All else is forgotten in a crash.
import ./clocks { Clocks }
import ./kept {
  KeptDesks, Refusals, RoomView, is_late_enough, is_restricted, is_too_soon, robs_no_seeker,
}
import ./ledger { Custody, Grant, Ledger, Record, fences, freezes_handovers, keeps_work }
import ./news { News, candidates_in, has_heard }
import ./offers
import ./protocol { Letter, Reply, Report, Seeker, Transfer, lease, report_interval, silence_limit }
import ./seating { Candidate, Health }
import ./sheet { Millis }

// How often the server needs a `:timer`.
pub const tick_interval = 1_000

// A spare desk counts as working if it has reported this recently.
const spare_freshness = 3 * report_interval

// Desks on one circuit fail or return together, but the server notices them up to a report apart.
// It waits this long before seating anyone, so that it chooses with the whole row in view.
const gathering_time = report_interval + tick_interval

pub type Input = timer | report(desk: Int, Report) | letter(room: Int, Letter)

pub type Message = reply(desk: Int, Reply) | letter(room: Int, Letter) | to_other_rooms(Letter)

// What the server's console tells the invigilator.
pub type Notice =
  | interrupted(candidate: Int)        // Take them from their desk to wait.
  | seated(candidate: Int, desk: Int)  // Send them to this desk.
  | reloaded(candidate: Int)           // Their desk restarted, and they can sign in again.
  | finished(candidate: Int)           // They may leave.

pub fn Notice.candidate(self) -> Int {
  match self {
    :interrupted(id) | :seated(id, _) | :reloaded(id) | :finished(id) => id
  }
}

pub data Outbox { messages: List<Message> = [], notices: List<Notice> = [] }

// A desk's newest report: when the server heard it, and when the desk sent it, by the desk's clock.
// It `is_trusted` once the desk is known to have run since the server started. Until then, all that
// has been heard may be late copies from a desk that's dead.
pub data Contact { heard_at: Millis, sent_at: Millis, is_trusted: Bool }

// Times are counted from the server's own start.
pub type Server {
  pub readonly ledger: Ledger,
  pub readonly contacts: List<Contact?>,
  failed_circuits: Set<Text> = Set(),
  gathering_ends: Millis? = none,
  clocks: Clocks = Clocks(),
  news: News = News(),
  kept: KeptDesks = KeptDesks(),
}
  claim @contacts.size == @ledger.grants.size
  claim every method {
    keeps_work((old self).ledger, @ledger)
      and fences((old self).ledger, @ledger)
      and freezes_handovers((old self).ledger, @ledger)
  }
  claim every method { @ledger.own_desk_wait == (old self).ledger.own_desk_wait }

pub fn Server.new(take ledger: Ledger) -> Server {
  claim identical(result.ledger, old ledger)
  claim every contact in result.contacts { contact is none }
  claim every id: Int {
    result.clocks.wait_began(id) == 0 and result.clocks.search_began(id) == 0
  }

  Server { contacts: List<Contact?>.filled(ledger.grants.size, none), ledger }
}

// The server has started again with only its disk, or has taken the room over with a copy of it.
pub fn Server.restart(edit self) {
  claim @ledger.server_boot > (old @ledger).server_boot
  claim every contact in @contacts { contact is none }

  @ledger.note_server_restart()
  self = Server(copy @ledger)
}

pub fn Server.handle(edit self, now: Millis, input: Input) -> Outbox {
  claim @ledger.server_boot == (old @ledger).server_boot

  // A desk is only ever told that something is saved if it's on the disk.
  claim every message in result.messages {
    if message is :reply(desk, reply) and reply.exam is some(exam) { @ledger.has_saved(desk, exam) }
  }

  // Nobody is taken from a desk whose lease may still be running, unless they have finished.
  claim every desk, occupant in (old @ledger).seating.occupants {
    if occupant is some(candidate) and now - ((old @contacts)[desk]?.heard_at else 0) <= lease {
      @ledger.seating.occupants[desk] == occupant
        or @ledger.records[candidate.id].sheet.is_finished()
    }
  }

  // A reply grants a lease, so it answers just the report in hand, which goes on record as heard.
  claim every message in result.messages {
    if message is :reply(desk, reply) {
      input is :report(sender, report)
        and sender == desk
        and @has_answered(now, desk, report, reply)
    }
  }

  // That record stands until the desk's next new report, and then says just what was heard.
  claim every desk, was in old @contacts {
    if input is :report(sender, report) and sender == desk and (old self).is_news(desk, report) {
      @contacts[desk] == (Contact {
        heard_at: now,
        sent_at: report.sent_at,
        is_trusted: was?.is_trusted == true or report.server_boot == @ledger.server_boot,
      })
    } else {
      @contacts[desk] == was
    }
  }

  // Only a desk itself can say that it has restarted.
  claim every desk, grant in (old @ledger).grants {
    @ledger.grants[desk].boot == grant.boot or (input is :report(sender, _) and sender == desk)
  }

  // While its lease may be running, only the desk itself can end its term.
  claim every desk, grant in (old @ledger).grants {
    if (old @ledger).seating.occupants[desk] is not none
        and now - ((old @contacts)[desk]?.heard_at else 0) <= lease {
      @ledger.grants[desk] == grant
        or (input is :report(sender, report) and sender == desk and ends_term(report, grant))
    }
  }

  // A new report is always answered. If it's from the desk's term, its sheet is saved first.
  claim if input is :report(desk, report) and (old self).is_news(desk, report) {
    result.messages is [:reply(_, _)]
      and if (old @ledger).accepts(desk, report) is some(id) {
        @ledger.records[id].sheet == report.sheet
      }
  }

  // Nothing else changes a sheet that's in this room's charge.
  claim every id, was in (old @ledger).records {
    @ledger.records[id].sheet == was.sheet
      or not was.custody.is_held()
      or (input is :report(desk, report)
        and (old @ledger).accepts(desk, report) == id
        and @ledger.records[id].sheet == report.sheet)
  }

  // A handover, first or repeated, comes from a room that has given the exam up, and carries the
  // saved sheet with the candidate's needs and variant. A receipt is only for one that's on the
  // disk.
  claim every message in result.messages {
    if message is :letter(room, letter) { @may_send(room, letter, input) }
  }

  // The room that it reaches queues the exam just as it was sent, unless it's had it already.
  claim if input is :letter(room, :handover(transfer)) {
    result.messages == [:letter(room, :received(transfer.candidate.id, transfer.hops))]
      and has_taken_in(old @ledger, @ledger, transfer)
  }

  // Only a handover brings an exam to this room, and only an offer of a vacancy takes one away.
  claim every id, record in @ledger.records {
    (input is :letter(_, :handover(transfer)) and transfer.candidate.id == id)
      or ((old @ledger).records.get(id) is some(was)
        and (stays_put(was, record)
          or (input is :letter(room, letter)
            and letter is :vacancy(offered, _)
            and offered == id
            and leaves_for(room, was, record))))
  }

  // A handover is repeated at each tick, and only its own receipt ends that.
  claim every id, was in (old @ledger).records {
    if was.custody is :leaving(room) {
      (if input is :timer {
        result.messages.has(:letter(room, :handover(was.as_transfer())))
      })
        and (@ledger.records[id].custody == was.custody
          or @ledger.records[id].hops > was.hops
          or (input is :letter(_, letter) and letter == :received(id, was.hops)))
    }
  }

  // The invigilator is only sent to the desk that the ledger has for a candidate, which suits them.
  // And nobody is told to leave until their finished sheet is on the disk.
  claim every notice in result.notices { is_on_record(@ledger, notice) }

  // It's also a desk that has been heard lately, and that's known to have run since this start.
  claim every notice in result.notices {
    if notice is :seated(_, desk) { @has_just_heard(now, desk) }
  }

  // Nobody is left at a desk that has gone silent.
  claim every desk, occupant in (old @ledger).seating.occupants {
    if input is :timer
        and occupant is some(candidate)
        and now - ((old @contacts)[desk]?.heard_at else 0) >= silence_limit {
      result.notices.has(:interrupted(candidate.id))
        and @ledger.grants[desk].term > (old @ledger).grants[desk].term
    }
  }

  // The invigilator is only told to take someone from a desk whose lease and term are both over.
  claim every notice in result.notices {
    if notice is :interrupted(id) {
      (old @ledger).records.get(id)?.custody is some(:seated(desk))
        and now - ((old @contacts)[desk]?.heard_at else 0) > lease
        and @ledger.grants[desk].term > (old @ledger).grants[desk].term
    }
  }

  // Someone with no needs is sent to an access desk only when one has been sought for 60 seconds,
  // or to their own when they've waited that long for it.
  claim every notice in result.notices {
    if notice is :seated(id, desk) {
      @is_in_good_time(now - @clocks.search_began(id), id, desk)
        or ((old @ledger).records.get(id)?.custody.awaited_desk() == desk
          and @is_in_good_time(now - @clocks.wait_began(id), id, desk))
    }
  }

  // Nor would the desk suit anyone with needs for whom one is known to be sought.
  claim every notice in result.notices {
    if notice is :seated(id, desk) { @is_fair(now, id, desk) }
  }

  // A wait counts from when the invigilator is told of it.
  claim every id, _ in @ledger.records {
    @clocks.wait_began(id)
      == if result.notices.has(:interrupted(id)) { now } else { (old @clocks).wait_began(id) }
  }

  // A search counts from when that wait runs out, or from as long ago as its handover says.
  claim every id, record in @ledger.records {
    if result.notices.has(:interrupted(id)) and @ledger.own_desk_wait <= 0 {
      @clocks.search_began(id) == now
    } else if input is :letter(_, :handover(transfer))
        and transfer.candidate.id == id
        and (old @ledger).records.get(id)?.hops != record.hops {
      @clocks.search_began(id) == now - transfer.sought_for
    } else if (old @ledger).records.get(id) is some(was)
        and was.custody.awaited_desk() is some(desk)
        and record.custody != was.custody {
      @clocks.search_began(id) == now
        or (record.custody == :seated(desk)
          and @clocks.search_began(id) == (old @clocks).search_began(id))
    } else {
      @clocks.search_began(id) == (old @clocks).search_began(id)
    }
  }

  // And a handover says just how long that was.
  claim every id, was in (old @ledger).records {
    if was.custody.is_held() and not @ledger.records[id].custody.is_held() {
      @ledger.records[id].sought_for == now - @clocks.search_began(id)
    }
  }

  // The room knows of everyone with needs in each queue that it's sent, and forgets none of them.
  claim if input is :letter(_, :seeking(queue)) {
    has_heard(@news.seeking_any_desk, (old @news).seeking_any_desk, now, candidates_in(queue))
  } else {
    identical(@news.seeking_any_desk, (old @news).seeking_any_desk)
  }

  // It knows in the same way of those who are waiting for their own desks.
  claim if input is :letter(_, :waiting_for_own_desks(waiters)) {
    has_heard(@news.waiting_for_own_desk, (old @news).waiting_for_own_desk, now, waiters)
  } else {
    identical(@news.waiting_for_own_desk, (old @news).waiting_for_own_desk)
  }

  // Giving a desk up begins a wait for it, if the plan has one. Nothing else does.
  claim every id, record in @ledger.records {
    was = (old @ledger).records.get(id)?.custody
    if result.notices.has(:interrupted(id)) and @ledger.own_desk_wait > 0 {
      was is some(:seated(desk)) and record.custody.awaited_desk() == desk
    } else {
      record.custody.awaited_desk() is none or was == record.custody
    }
  }

  // Until that wait has run out, they either wait on or go back to that desk. It costs no time.
  claim every id, was in (old @ledger).records {
    if was.custody.awaited_desk() is some(desk) {
      @ledger.records[id].sheet == was.sheet
        and (@ledger.records[id].custody == was.custody
          or @ledger.records[id].custody == :seated(desk)
          or now - (old @clocks).wait_began(id) >= @ledger.own_desk_wait)
    }
  }

  // Meanwhile no other room is asked for a desk for them.
  claim every message in result.messages {
    if message is :to_other_rooms(letter) { seeks_for_no_waiter(@ledger, letter) }
  }

  // A tick leaves nobody in a wait that has run out, or away from a desk that could take them.
  claim every _, record in @ledger.records {
    if input is :timer and record.custody.awaited_desk() is some(desk) {
      @must_wait_on(now, record.candidate, desk)
    }
  }

  var outbox = Outbox {}
  match input {
    :report(desk, report) => @take_report(now, desk, report, edit outbox)
    :letter(room, letter) => {
      outbox.messages = @take_letter(now, letter, room).map(answer => Message.letter(room, answer))
    }
    :timer => {
      outbox.messages = @unconfirmed_handovers()
      @kept.expire_offers(now)
      @give_up_silent_desks(now, edit outbox)
      @renew_kept_desks(now)
      @send_back(now, edit outbox)
      @seat_queue(now, edit outbox)
      waiters = @kept.waiters_with_no_reserve(@ledger)
      if not waiters.is_empty() {
        outbox.messages.push(:to_other_rooms(:waiting_for_own_desks(waiters)))
      }

      prove every id, was in (old @ledger).records {
        was.custody.is_held() or @ledger.records.get(id) == was
      }
    }
  }

  outbox
}

// The invigilator hasn't yet been told to take this candidate from their desk.
pub fn Server.restart_clocks(edit self, now: Millis, id: Int) {
  claim @clocks.wait_began(id) == now
  claim @ledger.own_desk_wait > 0 or @clocks.search_began(id) == now

  @clocks.begin_wait(id, now, @ledger.own_desk_wait)
}

// Neither the invigilator nor the desk has been told of this candidate's seating, and they won't
// be.
pub fn Server.cancel_seating(edit self, id: Int) { @ledger.unseat(id) }

spec fn Server.is_news(self, desk: Int, report: Report) -> Bool {
  0 <= desk < @contacts.size
    and (report.boot > @ledger.grants[desk].boot
      or (report.boot == @ledger.grants[desk].boot
        and if @contacts[desk] is some(last) { report.sent_at > last.sent_at }))
}

spec fn Server.has_answered(self, now: Millis, desk: Int, report: Report, reply: Reply) -> Bool {
  0 <= desk < @contacts.size
    and @contacts[desk]?.heard_at == now
    and reply.sent_at == report.sent_at
    and reply.boot == report.boot
    and reply.boot == @ledger.grants[desk].boot
    and reply.term == @ledger.grants[desk].term
    and reply.server_boot == @ledger.server_boot
}

// The desk has restarted, or its candidate has finished. Either way, it has stopped working.
spec fn ends_term(report: Report, grant: Grant) -> Bool {
  report.boot > grant.boot
    or (report.boot == grant.boot
      and report.term == grant.term
      and report.sheet is some(sheet)
      and sheet.is_finished())
}

spec fn Server.may_send(self, room: Int, letter: Letter, input: Input) -> Bool {
  match letter {
    :handover(transfer) => @ledger.is_handing_over(room, transfer)
    :received(id, hops) => input is :letter(_, :handover(transfer))
      and transfer.candidate.id == id
      and transfer.hops == hops
    :seeking(_) | :waiting_for_own_desks(_) | :vacancy(_, _) | :declined(_) => true
  }
}

spec fn is_on_record(ledger: Ledger, notice: Notice) -> Bool {
  match notice {
    :seated(id, desk) => ledger.records.get(id)?.custody == Custody.seated(desk)
    :finished(id) => ledger.records.get(id)?.custody == Custody.finished
    :interrupted(_) | :reloaded(_) => true
  }
}

spec fn Server.is_in_good_time(self, elapsed: Int, id: Int, desk: Int) -> Bool {
  @ledger.records.get(id) is some(record)
    and if is_restricted(@ledger.seating, desk, record.candidate) { is_late_enough(elapsed) }
}

spec fn Server.is_fair(self, now: Millis, id: Int, desk: Int) -> Bool {
  @ledger.records.get(id) is some(record)
    and if is_restricted(@ledger.seating, desk, record.candidate) {
      robs_no_seeker(now, @ledger, @clocks, @news, desk)
    }
}

spec fn seeks_for_no_waiter(ledger: Ledger, letter: Letter) -> Bool {
  letter is :waiting_for_own_desks(_)
    or (letter is :seeking(queue) and every seeker in queue { is_past_waiting(ledger, seeker) })
}

spec fn is_past_waiting(ledger: Ledger, seeker: Seeker) -> Bool {
  ledger.records.get(seeker.candidate.id) is some(record) and record.custody.awaited_desk() is none
}

pub spec fn Server.has_just_heard(self, now: Millis, desk: Int) -> Bool {
  0 <= desk < @contacts.size
    and @contacts[desk] is some(last)
    and last.is_trusted
    and now - last.heard_at <= 6_000
}

// The wait has time left. The desk is silent or doesn't suit them, or rules 8 and 9 cover it.
spec fn Server.must_wait_on(self, now: Millis, candidate: Candidate, desk: Int) -> Bool {
  now - @clocks.wait_began(candidate.id) < @ledger.own_desk_wait
    and (not @has_just_heard(now, desk)
      or not @ledger.seating.suits(desk, candidate)
      or (candidate.needs.size == 0 and @ledger.seating.offers_a_need(desk)))
}

spec fn stays_put(was: Record, record: Record) -> Bool {
  record.hops == was.hops and record.custody.is_held() == was.custody.is_held()
}

spec fn leaves_for(room: Int, was: Record, record: Record) -> Bool {
  was.custody is :queued(_) and record.custody == :leaving(room) and record.hops == was.hops + 1
}

spec fn has_taken_in(before: Ledger, after: Ledger, transfer: Transfer) -> Bool {
  id = transfer.candidate.id
  if before.records.get(id) is some(was) and was.hops >= transfer.hops {
    return identical(after, before)
  }

  after.records.get(id) is some(record)
    and record.matches(transfer)
    and record.custody is :queued(_)
}

fn Server.take_report(edit self, now: Millis, desk: Int, report: Report, edit outbox: Outbox) {
  boot = @ledger.grants[desk].boot
  if report.boot < boot { return }

  // A late or repeated report is no sign of life, and could make a dead spare look like a good one.
  if report.boot == boot and @contacts[desk] is some(last) and report.sent_at <= last.sent_at {
    return
  }

  server_boot = @ledger.server_boot
  is_trusted = @contacts[desk]?.is_trusted == true or report.server_boot == server_boot
  if @contacts[desk] is none or @silence(now, desk) >= silence_limit {
    // A desk that isn't trusted yet comes into view with its next report.
    @gather(now, extra_time: if is_trusted { 0 } else { report_interval })
  }

  @contacts[desk] = Contact { heard_at: now, sent_at: report.sent_at, is_trusted }

  if report.boot > boot {
    @ledger.note_restart(desk, report.boot)
    @distrust_circuit(desk)
    if @ledger.seating.occupants[desk] is some(candidate) {
      outbox.notices.push(:reloaded(candidate.id))
    }
  } else if @ledger.save(desk, report) is some(id) {
    outbox.notices.push(:finished(id))
  }

  term = @ledger.grants[desk].term
  reply = Reply {
    boot: report.boot,
    term,
    sent_at: report.sent_at,
    exam: @ledger.exam_at(desk),
    server_boot,
  }

  outbox.messages.push(:reply(desk, reply))
}

// A server that has restarted may have granted a lease just before, so it counts from its start.
fn Server.silence(self, now: Millis, desk: Int) -> Millis {
  now - (@contacts[desk]?.heard_at else 0)
}

fn Server.distrust_circuit(edit self, desk: Int) {
  @failed_circuits.add(@ledger.seating.places[desk].circuit)
}

// Puts off seating the queue, unless that's put off already.
fn Server.gather(edit self, now: Millis, extra_time: Millis = 0) {
  if @gathering_ends is none { @gathering_ends = now + gathering_time + extra_time }
}

// No sheet changes, no exam comes or goes, and one that the room has given up is left alone.
spec fn only_reseats(before: Ledger, after: Ledger) -> Bool {
  (every id, _ in after.records { before.records.has(id) }) and every id, was in before.records {
    after.records.get(id) is some(record)
      and record.sheet == was.sheet
      and stays_put(was, record)
      and (was.custody.is_held() or record == was)
  }
}

fn Server.give_up_silent_desks(edit self, now: Millis, edit outbox: Outbox) {
  claim every desk, occupant in (old @ledger).seating.occupants {
    (@ledger.seating.occupants[desk] == occupant
        and @ledger.grants[desk] == (old @ledger).grants[desk])
      or (old self).silence(now, desk) > lease
  }

  claim only_reseats(old @ledger, @ledger)
  claim outbox.messages == old outbox.messages
  claim every notice in outbox.notices {
    (notice is :interrupted(id)
        and (old @ledger).records.get(id)?.custody is some(:seated(desk))
        and (old self).silence(now, desk) > lease
        and @ledger.grants[desk].term > (old @ledger).grants[desk].term)
      or (old outbox).notices.has(notice)
  }

  claim every desk, occupant in (old @ledger).seating.occupants {
    if occupant is some(candidate) and (old self).silence(now, desk) >= silence_limit {
      outbox.notices.has(:interrupted(candidate.id)) and @ledger.seating.occupants[desk] is none
    }
  }

  claim if (old outbox).notices.is_empty() {
    every id, was in (old @ledger).records {
      if outbox.notices.has(:interrupted(id)) {
        was.custody is :seated(desk)
          and (old self).silence(now, desk) > lease
          and (@ledger.own_desk_wait <= 0 or @ledger.records[id].custody.awaited_desk() == desk)
          and (@ledger.own_desk_wait > 0 or @ledger.records[id].custody.awaited_desk() is none)
      } else {
        @ledger.records[id] == was
      }
    }
  }

  claim every notice in (old outbox).notices { outbox.notices.has(notice) }
  claim if (old outbox).notices.is_empty() {
    every id: Int {
      is_given_up = outbox.notices.has(:interrupted(id))
      @clocks.wait_began(id) == (if is_given_up { now } else { (old @clocks).wait_began(id) })
        and @clocks.search_began(id)
          == if is_given_up and @ledger.own_desk_wait <= 0 {
            now
          } else {
            (old @clocks).search_began(id)
          }
    }
  }

  for desk in 0..@contacts.size {
    id = @ledger.seating.occupants[desk]?.id else continue
    if @silence(now, desk) < silence_limit { continue }
    @ledger.interrupt(desk)
    @clocks.begin_wait(id, now, @ledger.own_desk_wait)
    @distrust_circuit(desk)
    @gather(now)
    outbox.notices.push(:interrupted(id))
  }
}

fn Server.health(self, now: Millis) -> Health {
  claim result.is_working.size == @contacts.size
  claim every desk, is_working in result.is_working { is_working == @has_just_heard(now, desk) }

  is_working = @contacts.map(
    contact => contact is some(last) and last.is_trusted and now - last.heard_at <= spare_freshness
  )
  Health { is_working, failed_circuits: @failed_circuits }
}

fn Server.view(self, now: Millis, health: Health) -> RoomView {
  RoomView { now, ledger: @ledger, health, clocks: @clocks, news: @news }
}

// With no wait, nobody has a desk of their own to go back to, or one in reserve.
fn Server.renew_kept_desks(edit self, now: Millis) {
  if @ledger.own_desk_wait == 0 { return }
  health = @health(now)
  @kept.renew(RoomView { now, ledger: @ledger, health, clocks: @clocks, news: @news })
}

// Only those in the queue are seated, and nobody leaves a desk.
spec fn only_seats(before: Ledger, after: Ledger) -> Bool {
  only_reseats(before, after)
    and after.seating.places == before.seating.places
    and identical(after.seating.needed, before.seating.needed)
    and (every id, was in before.records { was.custody is :queued(_) or after.records[id] == was })
    and every desk, occupant in before.seating.occupants {
      occupant is none
        or (after.seating.occupants[desk] == occupant and after.grants[desk] == before.grants[desk])
    }
}

spec fn Server.is_fair_seating(self, now: Millis, notice: Notice) -> Bool {
  notice is :seated(id, desk)
    and is_on_record(@ledger, notice)
    and @is_fair(now, id, desk)
    and @has_just_heard(now, desk)
}

// The candidate is as they were, or is back at the desk that they waited for, or has waited it out
// and another is now sought.
spec fn Server.keeps_to_wait(
  self,
  now: Millis,
  id: Int,
  was: Custody,
  search_began: Millis,
) -> Bool {
  @ledger.records.get(id)?.custody is some(custody)
    and ((custody == was and @clocks.search_began(id) == search_began)
      or (was.awaited_desk() is some(desk)
        and custody.awaited_desk() is none
        and if custody == :seated(desk) {
          @has_just_heard(now, desk) and @clocks.search_began(id) == search_began
        } else {
          custody is :queued(_)
            and now - @clocks.wait_began(id) >= @ledger.own_desk_wait
            and @clocks.search_began(id) == now
        }))
}

spec fn Server.is_fair_return(self, now: Millis, before: Ledger, notice: Notice) -> Bool {
  notice is :seated(id, desk)
    and before.records.get(id)?.custody.awaited_desk() == desk
    and @is_in_good_time(now - @clocks.wait_began(id), id, desk)
}

spec fn Server.is_fair_move(self, now: Millis, notice: Notice) -> Bool {
  notice is :seated(id, desk) and @is_in_good_time(now - @clocks.search_began(id), id, desk)
}

// Sends those who are waiting for their own desks back to them, and ends the waits that have run
// out. There's no desk to choose, so it doesn't wait to have the whole row in view.
fn Server.send_back(edit self, now: Millis, edit outbox: Outbox) {
  claim only_seats(old @ledger, @ledger)
  claim outbox.messages == old outbox.messages
  claim every notice in (old outbox).notices { outbox.notices.has(notice) }
  claim every notice in outbox.notices {
    @is_fair_seating(now, notice) or (old outbox).notices.has(notice)
  }

  claim every notice in outbox.notices {
    @is_fair_return(now, old @ledger, notice) or (old outbox).notices.has(notice)
  }

  claim every id: Int { @clocks.wait_began(id) == (old @clocks).wait_began(id) }
  claim every id, was in (old @ledger).records {
    @keeps_to_wait(now, id, was.custody, (old @clocks).search_began(id))
  }

  claim every _, record in @ledger.records {
    if record.custody.awaited_desk() is some(desk) { @must_wait_on(now, record.candidate, desk) }
  }

  health = @health(now)
  queue = @ledger.queue()
  for at, (id, _) in queue {
    invariant every notice in outbox.notices {
      @is_fair_seating(now, notice) or (old outbox).notices.has(notice)
    }

    invariant every other, was in (old @ledger).records {
      @keeps_to_wait(now, other, was.custody, (old @clocks).search_began(other))
    }

    invariant every other, record in @ledger.records {
      if record.custody.awaited_desk() is some(desk) {
        @must_wait_on(now, record.candidate, desk)
          or any later in at..queue.size { queue[later].0 == other }
      }
    }

    desk = @ledger.records[id].custody.awaited_desk() else continue
    if @kept.can_go_back(@view(now, health), desk, @ledger.records[id].candidate) {
      outbox.notices.push(@seat(now, id, desk))
    } else if @clocks.waited(now, id) >= @ledger.own_desk_wait {
      @ledger.end_own_desk_wait(id)
      @clocks.begin_search(id, now)
      @gather(now)  // A row's waits run out as far apart as they began.
    }
  }

  // The queue is seated next, and mustn't be kept from a desk that nobody can now go back to.
  @kept.recheck_own_desks(RoomView { now, ledger: @ledger, health, clocks: @clocks, news: @news })
}

// Everyone who is sent to a desk is sent from here. These rules are about the room as it is just
// then, which a later seating in the same tick can change.
fn Server.seat(edit self, now: Millis, id: Int, desk: Int) -> Notice {
  require @ledger.records.get(id) is some(record) and record.custody is :queued(_)
  proved require @ledger.seating.suits(desk, @ledger.records[id].candidate)
  proved require if is_restricted(@ledger.seating, desk, @ledger.records[id].candidate) {
    @view(now, @health(now)).strands_no_waiter(desk, @ledger.records[id].candidate)
  }

  claim result == :seated(id, desk) and only_seats(old @ledger, @ledger)
  claim @ledger.records[id].custody == :seated(desk)
  claim every other, was in (old @ledger).records { other == id or @ledger.records[other] == was }
  claim every notice: Notice {
    if (old self).is_fair_seating(now, notice) { @is_fair_seating(now, notice) }
  }

  claim if (old self).is_fair(now, id, desk) { @is_fair(now, id, desk) }

  @ledger.seat(id, desk)
  :seated(id, desk)
}

fn Server.seat_queue(edit self, now: Millis, edit outbox: Outbox) {
  claim only_seats(old @ledger, @ledger)
  claim every id, was in (old @ledger).records {
    @ledger.records[id] == was
      or (was.custody.awaited_desk() is none and @ledger.records[id].custody is :seated(_))
  }

  claim every message in outbox.messages {
    (message is :to_other_rooms(letter) and seeks_for_no_waiter(@ledger, letter))
      or (old outbox).messages.has(message)
  }

  claim every message in (old outbox).messages { outbox.messages.has(message) }
  claim every notice in (old outbox).notices { outbox.notices.has(notice) }
  claim every notice in outbox.notices {
    @is_fair_seating(now, notice) or (old outbox).notices.has(notice)
  }

  claim every notice in outbox.notices {
    @is_fair_move(now, notice) or (old outbox).notices.has(notice)
  }

  claim every notice in (old outbox).notices {
    if (old self).is_fair_seating(now, notice) { @is_fair_seating(now, notice) }
  }

  if @gathering_ends is some(end) and now < end { return }
  @gathering_ends = none

  health = @health(now)
  var unseated = List<Seeker>(), refusals = Refusals()
  for (id, _) in @ledger.queue() {
    // A later seating can't make an earlier one unfair, since it only leaves fewer desks that suit.
    invariant every notice in outbox.notices {
      @is_fair_seating(now, notice) or (old outbox).notices.has(notice)
    }

    invariant every seeker in unseated { is_past_waiting(@ledger, seeker) }

    if @ledger.records[id].custody.awaited_desk() is not none { continue }
    seeker = @clocks.seeker(now, @ledger.records[id].candidate)
    if @kept.find(@view(now, health), seeker, edit refusals) is some(desk) {
      outbox.notices.push(@seat(now, id, desk))
      @kept.release(id)
    } else {
      unseated.push(seeker)
    }
  }

  // One letter has the whole queue, so that the network can't change its order.
  if not unseated.is_empty() { outbox.messages.push(:to_other_rooms(:seeking(unseated))) }
}

// Returns the answers to send to that room.
fn Server.take_letter(edit self, now: Millis, letter: Letter, room: Int) -> List<Letter> {
  // A handover is acknowledged only once it's on the disk.
  claim every answer in result {
    if answer is :received(id, hops) {
      @ledger.records.get(id) is some(record) and record.hops >= hops
    }
  }

  // An exam is sent as it was saved, and only by a room that has given it up.
  claim every answer in result {
    if answer is :handover(transfer) { @ledger.is_handing_over(room, transfer) }
  }

  match letter {
    :seeking(queue) => {
      @news.hear_seeking(now, queue)
      @renew_kept_desks(now)
      health = @health(now)
      room_view = RoomView { now, ledger: @ledger, health, clocks: @clocks, news: @news }
      return offers.make(edit @kept, room_view, queue)
    }
    :waiting_for_own_desks(waiters) => @news.hear_waiting(now, waiters)
    :vacancy(id, is_access) => return @answer_vacancy(now, room, id, is_access)
    :declined(id) => @kept.release(id)
    :handover(transfer) => {
      if @ledger.enroll(transfer) {
        @clocks.begin_search(transfer.candidate.id, now - transfer.sought_for)
        @gather(now)
      }

      return [:received(transfer.candidate.id, transfer.hops)]
    }
    :received(id, hops) => @ledger.confirm_handover(id, hops)
  }

  []
}

// Another room has offered this candidate a desk. The exam goes to the first room whose offer is
// wanted, and a repeat of that offer needs no answer.
fn Server.answer_vacancy(
  edit self,
  now: Millis,
  room: Int,
  id: Int,
  is_access: Bool,
) -> List<Letter> {
  record = @ledger.records.get(id) else return []
  if record.custody == :leaving(room) { return [] }
  if record.custody is not :queued(_) or record.custody.awaited_desk() is not none {
    return [:declined(id)]
  }

  // An offer of an access desk can be a late copy, from the last time that one was sought for them.
  seeker = @clocks.seeker(now, record.candidate)
  if is_access and is_too_soon(seeker.candidate, seeker.sought_for) { return [:declined(id)] }

  // A desk in their own room comes first.
  var refusals = Refusals()
  if @kept.find(@view(now, @health(now)), seeker, edit refusals) is not none {
    return [:declined(id)]
  }

  @ledger.hand_over(id, room, seeker.sought_for)
  [:handover(@ledger.records[id].as_transfer())]
}

fn Server.unconfirmed_handovers(self) -> List<Message> {
  claim every message in result {
    message is :letter(room, :handover(transfer)) and @ledger.is_handing_over(room, transfer)
  }

  claim every _, record in @ledger.records {
    if record.custody is :leaving(room) {
      result.has(:letter(room, :handover(record.as_transfer())))
    }
  }

  var messages = List<Message>()
  for _, record in @ledger.records {
    if record.custody is :leaving(room) {
      messages.push(:letter(room, :handover(record.as_transfer())))
    }
  }

  messages
}
