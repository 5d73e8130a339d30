// Proves what a desk and its server keep together, which neither one's claims can say alone.
//
// A Link holds a real Desk, a real Server and every packet that has ever passed between them. Its
// methods are all the things that can happen to them, so its claims hold after any run of those. A
// packet can be delivered at any time and any number of times, or never. A machine that's down is
// one that gets no input. The command never runs this code.
//
// The promises are the claims of `Link.screen` and of the lemmas. Those of the type are what it
// takes to prove them.
import ./desk { Desk, Screen }
import ./ledger { Grant, Ledger }
import ./protocol { Reply, Report, lease }
import ./server { Server }
import ./sheet { Millis, Sheet, carries_on }

pub type Link {
  seat: Int,  // The desk's position in its room.
  desk: Desk,
  server: Server,
  desk_clock: Millis = 0,
  server_clock: Millis = 0,
  reports: List<Report> = [],
  replies: List<Reply> = [],
  has_desk_run: Bool = false,  // Whether it has had any input since the server started.
}
  claim 0 <= @seat < @server.contacts.size and @grant().term >= 0
  claim @desk.now <= @desk_clock and @silence() >= 0
  // No lease, held or still on its way, lets the desk work after the server has given it up.
  claim every report in @reports { @accounts_for(report) }
  claim every reply in @replies { @stands_by(reply) }
  claim if @desk.sitting is some(sitting) {
    @backs(@desk.term, sitting.candidate, sitting.lease_ends)
  }
  // What the server has ever called saved is still on its disk, or later work is.
  claim every reply in @replies {
    if reply.exam is some(exam) { @keeps(exam.candidate, exam.sheet) }
  }
  claim if @desk.sitting is some(sitting) { @keeps(sitting.candidate, sitting.saved) }
  // A term is for one candidate, so no reply can confirm someone else's work.
  claim every reply in @replies {
    if reply.boot == @desk.boot and reply.exam is some(exam) {
      @is_only_for(reply.term, exam.candidate)
    }
  }
  // The desk is never far ahead of the disk, since each lease is paid for with a save.
  claim every report in @reports {
    if report.boot == @desk.boot { @is_from_draft(report) }
  }
  claim every one in @reports {
    every other in @reports {
      if one.boot == other.boot == @desk.boot
          and one.term == other.term
          and one.sheet is some(a)
          and other.sheet is some(b) {
        are_in_line(a, b)
      }
    }
  }
  claim every reply in @replies {
    if reply.boot == @desk.boot { @is_paid_for(reply) }
  }
  claim @desk.term == 0 or (@grant().boot == @desk.boot and @desk.term <= @grant().term)
  claim if @desk.term == @grant().term and @desk.sitting is some(sitting) {
    @on_disk() is some(kept)
      and carries_on(kept, sitting.draft)
      and sitting.draft.used + max(sitting.lease_ends - @desk.now, 0) - kept.used <= lease
  }
  // Nothing that was sent before the server's start can pass for having been sent since.
  claim @desk.server_boot <= @server.ledger.server_boot
  claim every reply in @replies { reply.server_boot <= @server.ledger.server_boot }
  claim every report in @reports {
    report.server_boot <= @server.ledger.server_boot
      and (@has_desk_run or report.server_boot < @server.ledger.server_boot)
  }
  claim if @server.contacts[@seat] is some(contact) and contact.is_trusted { @has_desk_run }

pub fn Link.new(ledger: Ledger, seat: Int) -> Link {
  require 0 <= seat < ledger.grants.size and ledger.grants[seat].term >= 0

  Link { seat, desk: Desk(0), server: Server(ledger) }
}

// What the candidate sees, if the desk is woken when it asks to be.
pub fn Link.screen(self) -> Screen? {
  require @desk_clock == @desk.now or @desk_clock < @desk.wake_at()

  // An exam runs only at the one desk that its server has it seated at.
  claim if result is some(screen) and screen.mode == :working {
    @server.ledger.records.get(screen.candidate) is some(record)
      and record.custody == :seated(@seat)
  }

  // An answer that's shown as saved is on the server's disk, unless a later change to it is. A
  // section that's shown as closed is closed there, with the answers that are shown.
  claim if result is some(screen) and @desk.sitting is some(sitting) {
    @server.ledger.records.get(screen.candidate) is some(record)
      and record.sheet.closed >= screen.closed
      and record.sheet.allowance == screen.used + screen.remaining
      and record.sheet.answers.size == screen.answers.size
      and every question, kept in record.sheet.answers {
        shown = screen.answers[question]
        if kept.section < screen.closed {
          shown.is_saved and kept.choice == shown.choice
        } else {
          not shown.is_saved
            or kept.choice == shown.choice
            or kept.version > sitting.draft.answers[question].version
        }
      }
  }

  @desk.screen()
}

// If the desk failed now, its exam would resume with no more time used than the candidate has had
// here, and at most 15 seconds less. That limit is from NOTES.md, and isn't the protocol's lease.
pub proof fn a_failure_gives_little_back(link: Link) {
  claim if link.desk.term == link.grant().term and link.desk.sitting is some(sitting) {
    link.server.ledger.records.get(sitting.candidate) is some(record)
      and 0 <= sitting.clock_after(link.desk.now, link.desk_clock) - record.sheet.used <= 15_000
  }
}

// A server sends people only to desks that it has just heard, and so never to one that has been
// dead since before it started.
pub proof fn a_dead_desk_is_never_chosen(link: Link) {
  claim if link.server.has_just_heard(link.server_clock, link.seat) { link.has_desk_run }
}

// The two clocks run at the same rate.
pub fn Link.let_time_pass(edit self, time: Size) {
  @desk_clock += time
  @server_clock += time
}

// A timer or a key.
pub fn Link.use_desk(edit self, input: desk.Input) {
  require input is not :reply(_)

  @has_desk_run = true
  if @desk.handle(@desk_clock, input) is some(report) { @reports.push(report) }
}

pub fn Link.deliver_reply(edit self, number: Int) {
  @has_desk_run = true
  if @desk.handle(@desk_clock, :reply(@replies[number])) is some(report) { @reports.push(report) }
}

pub fn Link.deliver_report(edit self, number: Int) {
  outbox = @server.handle(@server_clock, :report(@seat, @reports[number]))
  if outbox.messages is [:reply(_, reply)] { @replies.push(reply) }
}

// A timer, or anything at all from another desk or another room.
pub fn Link.use_server(edit self, input: server.Input) {
  require not (input is :report(sender, _) and sender == @seat)

  _ = @server.handle(@server_clock, input)
}

pub fn Link.restart_desk(edit self) {
  @desk = Desk(@desk.boot + 1)
  @desk_clock = 0
}

pub fn Link.restart_server(edit self) {
  @server.restart()
  @server_clock = 0
  @has_desk_run = false
}

spec fn Link.grant(self) -> Grant { @server.ledger.grants[@seat] }

// How long the server has gone without hearing the desk, by its own record.
spec fn Link.silence(self) -> Int { @server_clock - (@server.contacts[@seat]?.heard_at else 0) }

// The saved sheet of whoever the server has at this desk.
spec fn Link.on_disk(self) -> Sheet? {
  id = try @server.ledger.seating.occupants[@seat]?.id
  @server.ledger.records.get(id)?.sheet
}

spec fn Link.accounts_for(self, report: Report) -> Bool {
  report.boot <= @desk.boot
    and if report.boot == @desk.boot {
      report.sent_at <= @desk_clock
        and if report.sheet is some(sheet) and sheet.is_finished() { @is_done_with(report.term) }
    }
}

spec fn Link.stands_by(self, reply: Reply) -> Bool {
  reply.boot <= @desk.boot
    and if reply.boot == @desk.boot and reply.exam is some(exam) {
      @backs(reply.term, exam.candidate, reply.sent_at + lease)
    }
}

// A lease in the server's present term runs out before the server can give the desk up. One in an
// earlier term is of no more use to the desk.
spec fn Link.backs(self, term: Int, candidate: Int, lease_ends: Int) -> Bool {
  grant = @grant()
  left = lease_ends - @desk_clock
  if term == grant.term {
    grant.boot == @desk.boot
      and @server.ledger.seating.occupants[@seat]?.id == candidate
      and left + @silence() <= lease
  } else {
    term < grant.term and (left <= 0 or @is_done_with(term))
  }
}

// The desk will never work in this term again.
spec fn Link.is_done_with(self, term: Int) -> Bool {
  @desk.term > term
    or (@desk.term == term and if @desk.sitting is some(sitting) { sitting.draft.is_finished() })
}

spec fn Link.keeps(self, candidate: Int, sheet: Sheet) -> Bool {
  @server.ledger.records.get(candidate) is some(record) and carries_on(sheet, record.sheet)
}

spec fn Link.is_only_for(self, term: Int, candidate: Int) -> Bool {
  (if @desk.term == term and @desk.sitting is some(sitting) { sitting.candidate == candidate })
    and every reply in @replies {
      if reply.boot == @desk.boot and reply.term == term and reply.exam is some(exam) {
        exam.candidate == candidate
      }
    }
}

// A report of this term holds an earlier draft. Since any report was sent, the draft's clock has
// run for no longer than the desk's.
spec fn Link.is_from_draft(self, report: Report) -> Bool {
  age = @desk.now - report.sent_at
  age >= 0
    and report.term <= @desk.term
    and if @desk.sitting is some(sitting) {
      if report.term == @desk.term {
        report.sheet is some(sheet)
          and carries_on(sheet, sitting.draft)
          and sitting.draft.used - sheet.used <= age
          and if @desk.term == @grant().term and @on_disk() is some(kept) {
            are_in_line(kept, sheet)
          }
      } else {
        if @desk.term == @grant().term and @on_disk() is some(kept) {
          sitting.draft.used - kept.used <= age
        }
      }
    } else {
      report.term < @desk.term or report.sheet is none
    }
}

// All the time that was used before the answered report was sent is on the disk.
spec fn Link.is_paid_for(self, reply: Reply) -> Bool {
  age = @desk.now - reply.sent_at
  age >= 0
    and @grant().boot == reply.boot
    and reply.term <= @grant().term
    and if reply.term == @grant().term and reply.exam is some(exam) {
      @on_disk() is some(kept)
        and (if @desk.term < reply.term { exam.sheet == kept })
        and (if @desk.term == reply.term and @desk.sitting is some(sitting) {
          sitting.draft.used - kept.used <= age
        })
    }
}

spec fn are_in_line(a: Sheet, b: Sheet) -> Bool { carries_on(a, b) or carries_on(b, a) }
