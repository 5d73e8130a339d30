// The rules that a room server follows. Its ledger is on disk before anything that a step puts in
// the outbox is sent. All else is forgotten in a crash.
part server/contacts, server/own_desks, server/queue, server/letters, server/promises, server/terms

import ./clocks { Clocks }
import ./kept {
  KeptDesks, Refusals, RoomView, is_late_enough, is_restricted, is_too_soon, robs_no_seeker,
}
import ./ledger { Custody, Grant, Ledger, Record, fences, freezes_handovers, keeps_work }
import ./news { News, candidates_in, has_heard }
import ./offers
import ./protocol { Letter, Reply, Report, Seeker, Transfer, lease, report_interval, silence_limit }
import ./seating { Candidate, Health }
import ./sheet { Millis }

// How often the server needs a `:timer`.
pub const tick_interval = 1_000

pub type Input = timer | report(desk: Int, Report) | letter(room: Int, Letter)

pub type Message = reply(desk: Int, Reply) | letter(room: Int, Letter) | to_other_rooms(Letter)

// What the server's console tells the invigilator.
pub type Notice =
  | interrupted(candidate: Int)        // Take them from their desk to wait.
  | seated(candidate: Int, desk: Int)  // Send them to this desk.
  | reloaded(candidate: Int)           // Their desk restarted, and they can sign in again.
  | finished(candidate: Int)           // They may leave.

pub fn Notice.candidate(self) -> Int {
  match self {
    :interrupted(id) | :seated(id, _) | :reloaded(id) | :finished(id) => id
  }
}

pub data Outbox { messages: List<Message> = [], notices: List<Notice> = [] }

// Times are counted from the server's own start.
pub type Server {
  pub readonly ledger: Ledger,
  pub readonly contacts: List<Contact?>,
  failed_circuits: Set<Text> = Set(),
  gathering_ends: Millis? = none,
  clocks: Clocks = Clocks(),
  news: News = News(),
  kept: KeptDesks = KeptDesks(),
}
  claim @contacts.size == @ledger.grants.size
  claim every method {
    keeps_work((old self).ledger, @ledger)
      and fences((old self).ledger, @ledger)
      and freezes_handovers((old self).ledger, @ledger)
  }
  claim every method { @ledger.own_desk_wait == (old self).ledger.own_desk_wait }

pub fn Server.new(take ledger: Ledger) -> Server {
  claim identical(result.ledger, old ledger)
  claim every contact in result.contacts { contact is none }
  claim every id: Int {
    result.clocks.wait_began(id) == 0 and result.clocks.search_began(id) == 0
  }

  Server { contacts: List<Contact?>.filled(ledger.grants.size, none), ledger }
}

// The server has started again with only its disk, or has taken the room over with a copy of it.
pub fn Server.restart(edit self) {
  claim @ledger.server_boot > (old @ledger).server_boot
  claim every contact in @contacts { contact is none }

  @ledger.note_server_restart()
  self = Server(copy @ledger)
}

pub fn Server.handle(edit self, now: Millis, input: Input) -> Outbox {
  // server/promises.stet says what each of these means.
  spec step = Step { before: old self, now, input }
  claim @ledger.server_boot == (old @ledger).server_boot

  // Reports and saves
  claim step.answers_each_new_report(self, result)
  claim step.replies_with_the_disk(self, result)
  claim step.changes_sheets_only_by_reports(self)
  claim step.replies_to_the_report_in_hand(self, result)
  claim step.records_each_contact(self)
  claim step.learns_boots_only_from_desks(self)

  // Leases
  claim step.empties_no_leased_desk(self)
  claim step.ends_no_leased_term(self)
  claim step.interrupts_only_after_the_lease(self, result)
  claim step.gives_up_each_silent_desk(self, result)

  // The wait for one's own desk
  claim step.begins_waits_only_by_giving_up(self, result)
  claim step.times_each_wait(self, result)
  claim step.moves_nobody_during_a_wait(self)
  claim step.seeks_no_desk_during_a_wait(self, result)
  claim step.ends_each_wait_that_it_can(self)
  claim step.times_each_search(self, result)

  // Seating
  claim step.tells_what_the_ledger_has(self, result)
  claim step.seats_only_at_live_desks(self, result)

  // Access desks
  claim step.delays_access_desks(self, result)
  claim step.leaves_access_desks_to_seekers(self, result)
  claim step.hears_of_each_seeker(self)
  claim step.hears_of_each_waiter(self)

  // Handovers
  claim step.moves_exams_only_by_handover(self)
  claim step.sends_only_true_handovers(self, result)
  claim step.hands_over_the_search_time(self)
  claim step.repeats_each_handover(self, result)
  claim step.takes_each_handover_once(self, result)

  var outbox = Outbox {}
  match input {
    :report(desk, report) => @take_report(now, desk, report, edit outbox)
    :letter(room, letter) => {
      outbox.messages = @take_letter(now, letter, room).map(answer => Message.letter(room, answer))
    }
    :timer => {
      outbox.messages = @unconfirmed_handovers()
      @kept.expire_offers(now)
      @give_up_silent_desks(now, edit outbox)
      @renew_kept_desks(now)
      @send_back(now, edit outbox)
      @seat_queue(now, edit outbox)
      if @call_for_reserves() is some(letter) { outbox.messages.push(:to_other_rooms(letter)) }
      prove every id, was in (old @ledger).records {
        was.custody.is_held() or @ledger.records.get(id) == was
      }
    }
  }

  outbox
}

fn Server.view(self, now: Millis, health: Health) -> RoomView {
  RoomView { now, ledger: @ledger, health, clocks: @clocks, news: @news }
}
