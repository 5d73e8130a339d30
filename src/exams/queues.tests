// There are too few desks, so people queue for them, in their own room and in others.
import ../drill { Conditions, Drill, Fault }
import ../fixtures { fault }
import ../layouts { Layout, Spot, far_apart, small_layout }
import ../simulation { Running }
import ./harness { ExamDay, sit }

// The candidates who resumed after a move, in the order that they did.
fn ExamDay.resumers(self) -> List<Int> {
  @moves
    .filter_map(move => move.resumed.map(resumed => (resumed.at, move.candidate)))
    .sorted()
    .map(((_, candidate)) => candidate)
}

test "another room's spare goes to whoever has waited longest" {
  layout = far_apart(List.filled(3, Spot { room: 0 }) + [Spot { room: 1, is_spare: true }])
  faults: List<Fault> = [
    fault(100, :desk_crash, "D0"),
    fault(200, :desk_crash, "D1"),
    fault(300, :desk_crash, "D2"),
    fault(0, :desk_crash, "D3", lasts: 600),
  ]

  expect sit(layout, Drill { faults }, each(1..=5)).resumers() == [0, 1, 2]
}

test "another room's spare goes to the candidate who needs its ramp, on a poor network too" {
  ramp = Spot { room: 0, has_ramp: true }
  layout =
    far_apart([Spot { room: 0 }, Spot { room: 0 }, ramp, Spot { ..ramp, room: 1, is_spare: true }])
  faults = ["D0", "D1", "D2"].map(desk => fault(100, :desk_crash, desk))
    + [fault(0, :desk_crash, "D3", lasts: 600)]
  network = Conditions { loss_percent: 30, max_delay_ms: 2000 }
  expect sit(layout, Drill { network, faults }, each(1..=8)).resumers().first() == 2
}

test "a need that's written twice doesn't put a candidate ahead of one who came first" {
  layout = small_layout()
    .with_access("N1", ["wheelchair"])
    .with_access("N2", ["wheelchair"])
    .with_needs("Asha", ["wheelchair", "wheelchair"])
  faults: List<Fault> = [
    fault(50, :desk_crash, "N3"),
    fault(150, :desk_crash, "N1"),
    fault(0, :desk_crash, "S2", lasts: 200),
  ]

  expect sit(layout, Drill { faults }).resumers() == [2, 0]
}

test "a room with one spare can strand only the one candidate who moved to it" {
  rooms = each([0, 0, 0], [0, 1, 2])
  layout = far_apart(rooms.map(room => Spot { room }) + [Spot { room: 3, is_spare: true }])
  faults = ["D0", "D1", "D2"].map(desk => fault(100, :desk_crash, desk, lasts: 300))
    + [fault(300, :server_crash, "R3")]
  expect sit(layout, Drill { faults }).finishers().count(has_finished => has_finished) == 2
}

// Candidates in rooms 0 to 2 lose their desks for good, and spares start up in rooms 3 and 4.
data Loss { room: LosingRoom, needs_ramp: Bool, at: LossSecond }
data Spare { room: SpareRoom, has_ramp: Bool, starts_at: SpareSecond }
type LosingRoom = Int where 0 <= it <= 2
type SpareRoom = Int where 3 <= it <= 4
type LossSecond = Int where 0 <= it <= 300
type SpareSecond = Int where 0 <= it <= 600

// The network is good enough that a working desk is never given up.
data Shortage { losses: [Loss; 6], spares: [Spare; 3], is_lossy: Bool, is_slow: Bool }

fn Shortage.layout(self) -> Layout {
  far_apart(
    @losses.map(loss => Spot { room: loss.room, has_ramp: loss.needs_ramp })
      + @spares.map(spare => Spot { room: spare.room, is_spare: true, has_ramp: spare.has_ramp })
  )
}

fn Shortage.drill(self) -> Drill {
  var faults = List<Fault>()
  for loss in @losses { faults.push(fault(loss.at, :desk_crash, "D{faults.size}")) }
  for spare in @spares {
    faults.push(fault(0, :desk_crash, "D{faults.size}", spare.starts_at))
  }

  network = Conditions {
    loss_percent: if @is_lossy { 10 } else { 0 },
    repeat_percent: if @is_lossy { 30 } else { 0 },
    max_delay_ms: if @is_slow { 2000 } else { 20 },
  }

  Drill { network, faults }
}

fn loss(room: LosingRoom, at: LossSecond, needs_ramp: Bool = false) -> Loss {
  Loss { room, needs_ramp, at }
}

fn spare(room: SpareRoom, starts_at: SpareSecond, has_ramp: Bool = false) -> Spare {
  Spare { room, has_ramp, starts_at }
}

// Each candidate who is in a queue, and that queue's room.
fn Running.queued(self) -> List<(Int, Int)> {
  var queued = List<(Int, Int)>()
  for room in 0..@center().rooms.size {
    for (id, _) in @ledger(room).queue() { queued.push((id, room)) }
  }

  queued
}

// A letter can come 62 seconds late, and a ramp is then kept for 20 more.
const last_word_of_a_wait = 62 + 20

// A candidate's seconds in the queues of the rooms with spares. They're `giving_way` if they have
// no needs, and came to a room with a ramp while it was wanted.
data WaitAway { giving_way: Int = 0, otherwise: Int = 0 }

fn waits_away(shortage: Shortage, seed: Int) -> List<WaitAway> {
  var exam = Running(shortage.layout(), shortage.drill(), seed)
  var waits = List.filled(shortage.losses.size, WaitAway {})
  var ramps_wanted_until = 0, gave_way = Set<(Int, Int)>()
  for second in 1..=1500 {
    exam.run_until(second * 1000)
    queued = exam.queued()
    if queued.any(((id, _)) => shortage.losses[id].needs_ramp) {
      ramps_wanted_until = second + last_word_of_a_wait
    }

    for (id, room) in queued {
      if room < 3 { continue }
      has_ramp = shortage.spares.any(spare => spare.room == room and spare.has_ramp)
      if has_ramp and second <= ramps_wanted_until and not shortage.losses[id].needs_ramp {
        gave_way.add((id, room))
      }

      if gave_way.has((id, room)) { waits[id].giving_way += 1 } else { waits[id].otherwise += 1 }
    }
  }

  waits
}

fn expect_no_wait_away(shortage: Shortage, seed: Int) {
  expect waits_away(shortage, seed).all(wait => wait.otherwise <= 30)
}

// Nobody with no needs is given a ramp while someone who needs one has been waiting for long enough
// to be heard. But once nobody does, no ramp stands empty for long while anyone waits.
fn expect_ramps_well_used(shortage: Shortage, seed: Int) {
  var exam = Running(shortage.layout(), shortage.drill(), seed)
  var waited = List.filled(shortage.losses.size, 0), ramps_wanted_until = 0
  var holders = List<Int?>.filled(shortage.spares.size, none), idle = List.filled(holders.size, 0)
  for second in 1..=1500 {
    exam.run_until(second * 1000)
    queued = exam.queued().map(((id, _)) => id)
    for id, edit seconds in waited {
      seconds = if queued.has(id) { seconds + 1 } else { 0 }
    }

    needy = queued.filter(id => shortage.losses[id].needs_ramp)
    if not needy.is_empty() { ramps_wanted_until = second + last_word_of_a_wait }

    for number, spare in shortage.spares {
      if not spare.has_ramp or second < spare.starts_at { continue }
      desk = exam.center().find_desk("D{shortage.losses.size + number}")
        else panic("each spare is a desk")
      holder = exam.ledger(desk.room).seating.occupants[desk.desk]?.id
      if holder != holders[number] and holder is some(id) and not shortage.losses[id].needs_ramp {
        expect needy.all(other => waited[other] <= 15)
      }

      holders[number] = holder
      is_idle = holder is none and second > ramps_wanted_until and waited.any(wait => wait > 60)
      idle[number] = if is_idle { idle[number] + 1 } else { 0 }

      // A late letter can also bring an offer to someone who has gone, which then has to lapse.
      expect idle[number] <= last_word_of_a_wait + 15
    }
  }
}

fn expect_no_overtaking(shortage: Shortage, seed: Int) {
  ExamDay { center, moves, .. } = take sit(shortage.layout(), shortage.drill(), seed)
  for move in moves {
    (some(desk), some(resumed)) = (move.to, move.resumed) else continue
    needs_ramp = shortage.losses[move.candidate].needs_ramp
    for rival in moves {
      rival_needs_ramp = shortage.losses[rival.candidate].needs_ramp
      is_ahead = if rival_needs_ramp == needs_ramp { rival.at < move.at } else { rival_needs_ramp }
      is_suited = not rival_needs_ramp or center.place(desk).access.has("ramp")

      // The walk takes 2 minutes, and the other room may have gone by a letter that's a minute old.
      was_waiting = rival.at < resumed.at - 120_000 - 90_000
      if rival.from.room == move.from.room and is_ahead and is_suited and was_waiting {
        // Someone who had to give way after their exam had left is in another room's queue.
        expect (rival.resumed is some(theirs) and theirs.at <= resumed.at + 60_000)
          or waits_away(shortage, seed)[rival.candidate].giving_way > 30
      }
    }
  }
}

test "an exam leaves its room only for a desk that's there for it" (shortage: Shortage, seed: Int) {
  set_time_limit(120s)
  expect_no_wait_away(shortage, seed)
}

test "nobody is sent to a desk that someone ahead of them is left waiting for" (
  shortage: Shortage,
  seed: Int,
) {
  set_time_limit(120s)
  expect_no_overtaking(shortage, seed)
}

test "a ramp goes to someone who needs it, and else to anyone" (shortage: Shortage, seed: Int) {
  set_time_limit(120s)
  expect_ramps_well_used(shortage, seed)
}

test "a ramp that was offered to one candidate isn't taken by another whose own spare goes quiet" {
  losses = [loss(0, 1), loss(0, 1), loss(0, 29), loss(0, 29), loss(1, 3, true), loss(0, 2)]
  spares = [spare(3, 1), spare(4, 3), spare(3, 2, true)]
  expect_no_wait_away(Shortage { losses, spares, is_lossy: true, is_slow: true }, 1)
}

test "those who are offered desks together don't take each other's" {
  losses = [loss(1, 109), loss(0, 107), loss(1, 1), loss(0, 108), loss(0, 1), loss(0, 0, true)]
  spares = [spare(3, 193, true), spare(3, 193, true), spare(3, 192)]
  expect_no_overtaking(Shortage { losses, spares, is_lossy: false, is_slow: true }, 3)
}

test "a late letter keeps a ramp for a while from someone who came for it, but not for good" {
  losses = [
    loss(1, 0),
    loss(1, 0, true),
    loss(0, 295),
    loss(0, 0, true),
    loss(1, 0),
    loss(1, 0, true),
  ]
  spares = [spare(3, 0, true), spare(3, 0), spare(4, 1, true)]
  shortage = Shortage { losses, spares, is_lossy: true, is_slow: false }
  expect waits_away(shortage, 0)[4] == WaitAway { giving_way: 42 }
  expect_ramps_well_used(shortage, 0)
}

test "someone who loses an offered ramp to a candidate who needs it waits in that room's queue" {
  losses = [loss(0, 0), loss(0, 0), loss(0, 84, true), loss(2, 7), loss(2, 20), loss(1, 0, true)]
  spares = [spare(4, 50, true), spare(3, 30, true), spare(3, 256)]
  shortage = Shortage { losses, spares, is_lossy: true, is_slow: true }
  expect sit(shortage.layout(), shortage.drill(), 0).resumers() == [5, 2, 4, 3, 0, 1]
  expect waits_away(shortage, 0)[3].giving_way > 600
  expect_no_overtaking(shortage, 0)
}
