// What a room server keeps on its disk: each candidate's sheet, and which desk may write to it.
import ./protocol { Exam, Report, Transfer }
import ./seating { Candidate, Place, Seating }
import ./sheet { Millis, Sheet, carries_on }

// `turn` orders the queue, and `from` is the desk that the candidate lost in this room. While
// `is_waiting_for_own_desk`, they can have no other. That's on the disk so that no restart repeats
// it.
pub data QueueEntry { turn: Int, from: Int?, is_waiting_for_own_desk: Bool = false }

pub type Custody =
  | queued(QueueEntry)
  | seated(desk: Int)
  | finished
  // That room may or may not have the exam yet, so this one can't take it back.
  | leaving(room: Int)
  | gone

// Whether this room is the one in charge of the exam.
pub fn Custody.is_held(self) -> Bool {
  match self {
    :queued(_) | :seated(_) | :finished => true
    :leaving(_) | :gone => false
  }
}

// The desk that the candidate lost, for as long as their wait for it lasts.
pub fn Custody.awaited_desk(self) -> Int? {
  if self is :queued(entry) and entry.is_waiting_for_own_desk { entry.from } else { none }
}

// `hops` and `sought_for` are those of the exam's latest handover. `seated_from` is the place in
// the queue that they were last seated from.
pub data Record {
  candidate: Candidate,
  sheet: Sheet,
  custody: Custody,
  hops: Int = 0,
  sought_for: Millis = 0,
  seated_from: QueueEntry? = none,
}

// The only boot and term of a desk whose saves count.
pub data Grant { boot: Int = 0, term: Int = 0 }

pub type Ledger {
  pub readonly seating: Seating,
  pub readonly grants: List<Grant>,
  pub readonly own_desk_wait: Millis,
  pub readonly records: Map<Int, Record> = Map(),
  pub readonly server_boot: Size = 0,
  next_turn: Int = 0,
}
  claim @grants.size == @seating.places.size
  // The seating and the records agree, so nobody has two desks in this room.
  claim every desk, occupant in @seating.occupants {
    if occupant is some(seated) {
      @records.get(seated.id) is some(record) and record.custody == :seated(desk)
    }
  }
  claim every id, record in @records {
    record.candidate.id == id
      and if record.custody is :seated(desk) {
        0 <= desk < @grants.size and @seating.occupants[desk] == record.candidate
      }
  }
  // Nobody's exam is ended while they have both time and a section left.
  claim every _, record in @records {
    if record.custody is :finished {
      record.sheet.closed == record.sheet.sections or record.sheet.used == record.sheet.allowance
    }
  }
  claim every method { keeps_work(old self, self) and fences(old self, self) }
  // An exam that was handed over comes back only by a later handover.
  claim every method {
    every id, was in (old self).records {
      @records.get(id) is some(record)
        and record.hops >= was.hops
        and (was.custody.is_held() or not record.custody.is_held() or record.hops > was.hops)
    }
  }
  claim every method { freezes_handovers(old self, self) }

// The record of an exam that has left stands still, so each copy of its handover is the same, and
// goes to the same room.
pub spec fn freezes_handovers(before: Ledger, after: Ledger) -> Bool {
  every id, was in before.records {
    if not was.custody.is_held()
        and after.records.get(id) is some(record)
        and record.hops == was.hops {
      record.sheet == was.sheet
        and record.sought_for == was.sought_for
        and (record.custody == was.custody or record.custody == :gone)
    }
  }
}

// No sheet is dropped or set back, and nobody's needs or variant change.
pub spec fn keeps_work(before: Ledger, after: Ledger) -> Bool {
  every id, was in before.records {
    after.records.get(id) is some(record)
      and carries_on(was.sheet, record.sheet)
      and record.candidate == was.candidate
  }
}

// A desk that changes hands gets a new term, and no term is used again.
pub spec fn fences(before: Ledger, after: Ledger) -> Bool {
  after.grants.size == before.grants.size and every desk, was in before.grants {
    after.grants[desk].term > was.term
      or (after.grants[desk] == was
        and after.seating.occupants[desk] == before.seating.occupants[desk])
  }
}

pub fn Ledger.new(places: [Place], needed: Set<Text>, own_desk_wait: Millis = 0) -> Ledger {
  grants = List.filled(places.size, Grant {})
  Ledger { seating: Seating(copy places, needed), grants, own_desk_wait }
}

// Queues a candidate who starts here or is handed over. Returns false for a repeated handover.
pub fn Ledger.enroll(edit self, transfer: Transfer) -> Bool {
  claim result
    == not ((old @records).get(transfer.candidate.id) is some(was) and was.hops >= transfer.hops)
  claim if result {
    @records[transfer.candidate.id].as_transfer() == transfer
  } else {
    identical(self, old self)
  }

  claim @seating == old @seating and @grants == old @grants

  Transfer { candidate, sheet, hops, sought_for } = transfer
  if @records.get(candidate.id) is some(was) {
    if was.hops >= hops { return false }
    if was.custody.is_held() { panic("an exam can only return to a room that it left") }
    if not sheet.follows(was.sheet) { panic("an exam returns with the work that it left with") }
    if candidate != was.candidate { panic("an exam returns with the same needs and variant") }
  }

  custody = Custody.queued(QueueEntry { turn: @next_turn, from: none })
  @records[candidate.id] = Record { candidate, sheet, custody, hops, sought_for }
  @next_turn += 1
  true
}

pub fn Ledger.holds(self, id: Int) -> Bool {
  @records.get(id) is some(record) and record.custody.is_held()
}

// The desk that someone in the queue lost in this room.
pub fn Ledger.lost_desk(self, id: Int) -> Int? {
  if @records.get(id)?.custody is some(:queued(entry)) { entry.from } else { none }
}

pub fn Record.as_transfer(self) -> Transfer {
  claim @matches(result)

  Transfer { candidate: @candidate, sheet: @sheet, hops: @hops, sought_for: @sought_for }
}

// The candidate, with their needs and variant, their sheet, and its counts of handovers and time.
pub spec fn Record.matches(self, transfer: Transfer) -> Bool {
  transfer.candidate == @candidate
    and transfer.sheet == @sheet
    and transfer.hops == @hops
    and transfer.sought_for == @sought_for
}

// This room has given the exam up to that one, and the transfer has all of it as it's on the disk.
pub spec fn Ledger.is_handing_over(self, room: Int, transfer: Transfer) -> Bool {
  @records.get(transfer.candidate.id) is some(record)
    and record.custody == :leaving(room)
    and record.matches(transfer)
}

pub fn Ledger.hand_over(edit self, id: Int, room: Int, sought_for: Millis) {
  require @records.get(id) is some(record) and record.custody is :queued(_)
  claim @records[id].sheet == (old @records)[id].sheet and @records[id].custody == :leaving(room)

  @records[id].custody = :leaving(room)
  @records[id].hops += 1
  @records[id].sought_for = sought_for
}

// The record stays, so that a late copy of an earlier handover is still known to be old.
pub fn Ledger.confirm_handover(edit self, id: Int, hops: Int) {
  edit record = @records.get(id) else return
  if record.custody is :leaving(_) and record.hops == hops { record.custody = :gone }
}

pub fn Ledger.seat(edit self, id: Int, desk: Int) {
  require @records.get(id) is some(record) and record.custody is :queued(_)
  proved require @seating.suits(desk, @records[id].candidate)
  claim @records[id].custody == :seated(desk) and @records[id].sheet == (old @records)[id].sheet

  if @records[id].custody is :queued(entry) { @records[id].seated_from = entry }
  @seating.seat(desk, @records[id].candidate)
  @records[id].custody = :seated(desk)
  @grants[desk].term += 1
}

// Undoes a seating that nobody has been told of. The candidate waits on as they were.
pub fn Ledger.unseat(edit self, id: Int) {
  (:seated(desk), some(entry)) = (@records[id].custody, @records[id].seated_from)
    else panic("a seating is made known before its desk can be given up")
  @records[id].custody = :queued(entry)
  @seating.vacate(desk)
  @grants[desk].term += 1
}

// Takes the exam away from a desk, and queues its candidate with the last sheet that was saved.
pub fn Ledger.interrupt(edit self, desk: Int) {
  require @seating.occupants[desk] is not none
  claim every id, was in old @records { @records[id].sheet == was.sheet }
  claim @seating.occupants[desk] is none
  claim if (old @seating).occupants[desk] is some(was) { @records[was.id].custody is :queued(_) }

  candidate = @seating.occupants[desk] else panic("the desk has an occupant")
  entry = QueueEntry { turn: @next_turn, from: desk, is_waiting_for_own_desk: @own_desk_wait > 0 }
  @records[candidate.id].custody = :queued(entry)
  @next_turn += 1
  @seating.vacate(desk)
  @grants[desk].term += 1
}

// The candidate keeps their turn, and can now have any desk.
pub fn Ledger.end_own_desk_wait(edit self, id: Int) {
  :queued(entry) = @records[id].custody else panic("the candidate is in the queue")
  @records[id].custody = :queued(QueueEntry { ..entry, is_waiting_for_own_desk: false })
}

// A desk that has restarted has forgotten its exam. A new term makes it load the saved one.
pub fn Ledger.note_restart(edit self, desk: Int, boot: Int) {
  @grants[desk] = Grant { boot, term: @grants[desk].term + 1 }
}

pub fn Ledger.note_server_restart(edit self) { @server_boot += 1 }

// Saves a report's sheet. If the exam is over, frees the desk and returns whose it was.
pub fn Ledger.save(edit self, desk: Int, report: Report) -> Int? {
  // A machine that has lost its exam, or restarted since, can't change anything.
  claim if report.boot != (old @grants)[desk].boot or report.term != (old @grants)[desk].term {
    identical(self, old self)
  }

  // A desk writes only to the sheet of the candidate who is seated at it.
  claim every id, was in old @records { was.custody == :seated(desk) or @records[id] == was }

  // A newer sheet from the right desk is always saved.
  claim if (old @grants)[desk] == (Grant { boot: report.boot, term: report.term })
      and (old @seating).occupants[desk] is some(candidate)
      and report.sheet is some(sheet)
      and carries_on((old @records)[candidate.id].sheet, sheet) {
    @records[candidate.id].sheet == sheet
  }

  grant = @grants[desk]
  if report.boot != grant.boot or report.term != grant.term { return none }
  id = try @seating.occupants[desk]?.id
  sheet = try report.sheet
  if not sheet.follows(@records[id].sheet) { return none }

  @records[id].sheet = sheet
  if not sheet.is_finished() { return none }
  @records[id].custody = :finished
  @seating.vacate(desk)
  @grants[desk].term += 1
  id
}

// Whose sheet the report is a later copy of, if it's from the desk's present boot and term.
pub spec fn Ledger.accepts(self, desk: Int, report: Report) -> Int? {
  grant = try @grants.get(desk)
  if report.boot != grant.boot or report.term != grant.term { return none }
  id = try @seating.occupants[desk]?.id
  if carries_on(@records[id].sheet, try report.sheet) { id } else { none }
}

pub fn Ledger.exam_at(self, desk: Int) -> Exam? {
  claim if result is some(exam) { @has_saved(desk, exam) } else { @seating.occupants[desk] is none }

  id = try @seating.occupants[desk]?.id
  Exam { candidate: id, sheet: @records[id].sheet }
}

pub spec fn Ledger.has_saved(self, desk: Int, exam: Exam) -> Bool {
  @records.get(exam.candidate) is some(record)
    and record.custody == :seated(desk)
    and record.sheet == exam.sheet
}

// Those with the most needs go first, as they have the fewest desks to choose from. Then it's first
// come, first served.
pub fn Ledger.queue(self) -> List<(Int, QueueEntry)> {
  claim every id, record in @records {
    if record.custody is :queued(entry) { result.has((id, entry)) }
  }

  var queue = List<(Int, QueueEntry)>()
  for id, record in @records {
    if record.custody is :queued(entry) { queue.push((id, entry)) }
  }

  queue.sort_by(((id, entry)) => (-@records[id].candidate.needs.size, entry.turn))
  queue
}
