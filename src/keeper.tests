import ./fixtures { north, worked_on }
import ./protocol { Report }
import ./sheet { Sheet }

// The north room's two servers and its invigilator, with one clock.
data Room { own: Keeper, standby: Keeper, duty: Duty }

fn Room.new() -> Room {
  Room { own: Keeper(:own, north()), standby: Keeper(:standby, north()), duty: Duty() }
}

fn Room.step(edit self, side: Side, now: Millis, input: Input) -> Output {
  if side == :own {
    @own.handle(now, input, edit @duty)
  } else {
    @standby.handle(now, input, edit @duty)
  }
}

// Ticks one server while the other is out of reach, and returns what it makes known.
fn Room.tick_alone(edit self, side: Side, second: Int) -> Outbox {
  @step(side, second * 1000, :work(:timer)).released
}

// Ticks one server, and returns what it makes known once the other has answered.
fn Room.tick(edit self, side: Side, second: Int) -> Outbox {
  now = second * 1000
  Output { released, to_other } = @step(side, now, :work(:timer))
  var all = released
  for snapshot in to_other {
    for receipt in @step(side.other(), now, :sync(snapshot)).to_other {
      more = @step(side, now, :sync(receipt)).released
      all.messages += more.messages
      all.notices += more.notices
    }
  }

  all
}

fn asha_sheet() -> Sheet { worked_on(north().records[0].sheet, :c) }

fn save(second: Int) -> Input {
  :work(:report(0, Report { boot: 0, term: 1, sent_at: second * 1000, sheet: asha_sheet() }))
}

fn Keeper.has_the_save(self) -> Bool { @server.ledger.records[0].sheet == asha_sheet() }

test "a save is answered only once the standby has it" {
  var room = Room()
  expect room.step(each(Side.all), 1000, save(1)) == Output {}

  room = Room()
  _ = room.step(:own, 1000, save(1))
  expect room.tick_alone(:own, 2) == Outbox {} and not room.standby.has_the_save()
  expect room.tick(:own, 3).messages is [:reply(0, _)] and room.standby.has_the_save()
  expect room.tick(:own, 4) == Outbox {} and room.duty.is_in_step
}

test "a late snapshot doesn't set the standby back, and a late receipt releases nothing newer" {
  var room = Room()
  early = room.step(:own, 1000, :work(:timer)).to_other[0]
  early_receipt = room.step(:standby, 1000, :sync(early)).to_other[0]
  _ = room.step(:own, 1500, save(1))
  expect room.step(:own, 1600, :sync(early_receipt)) == Output {}

  _ = room.tick(:own, 2)
  _ = room.step(:standby, 3000, :sync(early))
  expect room.standby.has_the_save()
}

test "after 12 seconds unheard, the standby is out of step, and saves are answered at once" {
  var room = Room()
  _ = room.step(:own, 1000, save(1))
  expect room.tick_alone(:own, 11) == Outbox {} and room.duty.is_in_step
  expect room.tick_alone(:own, 12).messages is [:reply(0, _)] and not room.duty.is_in_step
  expect room.step(:own, 13_000, save(13)).released.messages is [:reply(0, _)]
}

test "the standby is in step again only when it has all that was answered without it" {
  var room = Room()
  stale = room.step(:own, 12_000, :work(:timer)).to_other[0]
  _ = room.step(:own, 12_001, save(12))
  receipt = room.step(:standby, 12_002, :sync(stale)).to_other[0]
  _ = room.step(:own, 12_003, :sync(receipt))
  expect not room.duty.is_in_step and not room.standby.has_the_save()

  // Saves wait from now on, or it would never catch up.
  expect room.step(:own, 12_500, save(13)) == Output {}
  expect room.tick(:own, 13).messages is [:reply(0, _)]
  expect room.duty.is_in_step and room.standby.has_the_save()
}

test "the standby takes over after 60 seconds of silence, which a late snapshot doesn't break" {
  var room = Room()
  late = room.step(:own, 500, :work(:timer)).to_other[0]
  _ = room.step(:own, 1000, save(1))
  _ = room.tick(:own, 2)
  _ = room.step(:standby, 50_000, :sync(late))
  _ = room.tick_alone(:standby, 61)
  expect room.duty.serving == :own

  _ = room.tick_alone(:standby, 62)
  expect room.duty.serving == :standby and room.standby.has_the_save()
  expect room.step(:standby, 63_000, save(63)).released.messages is [:reply(0, _)]

  // It gives nobody up until it has itself heard nothing for 20 seconds.
  expect room.tick_alone(:standby, 81).notices.is_empty()
  expect room.tick_alone(:standby, 82).notices == [:interrupted(1), :interrupted(2)]
}

test "a server that's out of step never takes over, even if either restarts" {
  var room = Room()
  _ = room.tick_alone(:own, 12)
  room.own.restart(edit room.duty)
  room.standby.restart(edit room.duty)
  _ = room.tick_alone(:standby, 9999)
  expect room.duty.serving == :own
  expect room.step(:own, 0, save(1)).released.messages is [:reply(0, _)]
}

test "a server that was only cut off says nothing once its room is taken over" {
  var room = Room()
  _ = room.step(:own, 1000, save(1))
  snapshot = room.step(:own, 1000, :work(:timer)).to_other[0]
  receipt = room.step(:standby, 1000, :sync(snapshot)).to_other[0]
  _ = room.tick_alone(:standby, 61)
  expect room.step(:own, 62_000, each(:sync(receipt), :work(:timer), save(62))) == Output {}
  expect room.duty.serving == :standby
}

test "a room's own server takes it back once it has caught up, and the standby stays in step" {
  var room = Room()
  _ = room.tick_alone(:standby, 60)
  _ = room.step(:standby, 61_000, save(61))
  room.own.restart(edit room.duty)
  _ = room.tick(:own, 62)
  expect room.duty.serving == :standby

  _ = room.tick(:standby, 62)
  _ = room.tick_alone(:own, 63)
  expect room.duty.serving == :own and room.own.has_the_save() and room.duty.is_in_step
}

const row_given_up: List<Notice> = [:interrupted(0), :interrupted(1), :interrupted(2)]

test "the invigilator hears each notice once, from whichever server" {
  var room = Room()
  _ = room.tick(:own, 19)
  snapshot = room.step(:own, 20_000, :work(:timer)).to_other[0]
  receipt = room.step(:standby, 20_000, :sync(snapshot)).to_other[0]
  var heard = List<Notice>()
  if each(true, false) {
    heard += room.step(:own, 20_000, :sync(receipt)).released.notices
  }

  if each(true, false) {
    room.own.restart(edit room.duty)
    heard += room.tick_alone(:own, 12).notices
  } else {
    heard += room.tick_alone(:standby, 80).notices
  }

  expect heard == row_given_up
}

test "a seating that the invigilator never heard of is undone, and its candidate keeps their turn" {
  var room = Room()
  _ = room.tick(:own, 19)
  expect room.tick(:own, 20).notices == row_given_up
  queue = room.own.server.ledger.queue()
  _ = room.step(:own, 22_000, :work(:report(6, Report {
    boot: 0,
    term: 0,
    sent_at: 0,
    sheet: none,
  })))

  snapshot = room.step(:own, 23_000, :work(:timer)).to_other[0]
  _ = room.step(:standby, 23_000, :sync(snapshot))
  expect room.standby.server.ledger.records[0].custody == :seated(6)

  if each(true, false) {
    room.own.restart(edit room.duty)
    expect room.tick_alone(:own, 12).notices.is_empty()
    expect room.own.server.ledger.queue() == queue
  } else {
    expect room.tick_alone(:standby, 83).notices.is_empty()
    expect room.standby.server.ledger.queue() == queue
  }
}

test "a receipt from before a restart is no sign that the standby is running" {
  var room = Room()
  _ = room.tick(:own, 10)
  snapshot = room.step(:own, 11_000, :work(:timer)).to_other[0]
  receipt = room.step(:standby, 11_000, :sync(snapshot)).to_other[0]
  room.own.restart(edit room.duty)
  _ = room.step(:own, 1000, :sync(receipt))
  _ = room.tick_alone(:own, 12)
  expect not room.duty.is_in_step
}
