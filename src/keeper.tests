import ./fixtures { north, worked_on }
import ./protocol { Report }
import ./sheet { Sheet }

// The north room's two servers and its invigilator, with one clock.
data Room { own: Keeper, standby: Keeper, duty: Duty }

fn Room.new() -> Room {
  Room { own: Keeper(:own, north()), standby: Keeper(:standby, north()), duty: Duty() }
}

fn Room.step(edit self, side: Side, now: Millis, input: Input) -> Output {
  if side == :own {
    @own.handle(now, input, edit @duty)
  } else {
    @standby.handle(now, input, edit @duty)
  }
}

// Ticks one server while the other is out of reach, and returns what it makes known.
fn Room.tick_alone(edit self, side: Side, second: Int) -> Outbox {
  @step(side, second * 1000, :work(:timer)).released
}

// Ticks one server, and returns what it makes known once the other has answered.
fn Room.tick(edit self, side: Side, second: Int) -> Outbox {
  now = second * 1000
  Output { released, to_other } = @step(side, now, :work(:timer))
  var all = released
  for snapshot in to_other {
    for receipt in @step(side.other(), now, :sync(snapshot)).to_other {
      more = @step(side, now, :sync(receipt)).released
      all.messages += more.messages
      all.notices += more.notices
    }
  }

  all
}

fn asha_sheet() -> Sheet { worked_on(north().records[0].sheet, :c) }

fn save(second: Int) -> Input {
  :work(:report(0, Report { boot: 0, term: 1, sent_at: second * 1000, sheet: asha_sheet() }))
}

fn Keeper.has_the_save(self) -> Bool { @server.ledger.records[0].sheet == asha_sheet() }

test "a save is answered only once the standby has it" {
  var room = Room()
  expect room.step(each(Side.all), 1000, save(1)) == Output {}

  room = Room()
  _ = room.step(:own, 1000, save(1))
  expect room.tick_alone(:own, 2) == Outbox {} and not room.standby.has_the_save()
  expect room.tick(:own, 3).messages is [:reply(0, _)] and room.standby.has_the_save()
  expect room.tick(:own, 4) == Outbox {} and room.duty.is_in_step
}

test "a late snapshot doesn't set the standby back, and a late receipt releases nothing newer" {
  var room = Room()
  early = room.step(:own, 1000, :work(:timer)).to_other[0]
  early_receipt = room.step(:standby, 1000, :sync(early)).to_other[0]
  _ = room.step(:own, 1500, save(1))
  expect room.step(:own, 1600, :sync(early_receipt)) == Output {}

  _ = room.tick(:own, 2)
  _ = room.step(:standby, 3000, :sync(early))
  expect room.standby.has_the_save()
}

test "after 12 seconds unheard, the standby is out of step, and saves are answered at once" {
  var room = Room()
  _ = room.step(:own, 1000, save(1))
  expect room.tick_alone(:own, 11) == Outbox {} and room.duty.is_in_step
  expect room.tick_alone(:own, 12).messages is [:reply(0, _)] and not room.duty.is_in_step
  expect room.step(:own, 13_000, save(13)).released.messages is [:reply(0, _)]
}

test "the standby is in step again only when it has all that was answered without it" {
  var room = Room()
  stale = room.step(:own, 12_000, :work(:timer)).to_other[0]
  _ = room.step(:own, 12_001, save(12))
  receipt = room.step(:standby, 12_002, :sync(stale)).to_other[0]
  _ = room.step(:own, 12_003, :sync(receipt))
  expect not room.duty.is_in_step and not room.standby.has_the_save()

  // Saves wait from now on, or it would never catch up.
  expect room.step(:own, 12_500, save(13)) == Output {}
  expect room.tick(:own, 13).messages is [:reply(0, _)]
  expect room.duty.is_in_step and room.standby.has_the_save()
}
