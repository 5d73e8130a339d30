// A desk is kept in reserve for each candidate with needs who is waiting for their own.
import ../drill { Drill, Fault }
import ../fixtures { fault }
import ../layouts {
  Layout, Spot, asha_and_ben, entry, far_apart, h1, h2, h3, h4, l1, l2, l3, place,
}
import ../plan { Room }
import ../seating { Place }
import ../simulation { Running }
import ./harness { ExamDay, finish, sit }

test "another room keeps the only ramp desk for Asha while she waits for her own" {
  script = Drill { faults: [fault(300, :desk_crash, "H2", 600), fault(400, :desk_crash, "H1")] }
  expect finish(asha_and_ben([[h1, h2], [l2]], wait: 120), script).routes()
    == ["Ben H2 H2", "Asha H1 L2"]
}

test "that desk is released when she goes back to her own" {
  script = Drill { faults: [fault(300, :desk_crash, "H2"), fault(400, :desk_crash, "H1", 110)] }
  expect finish(asha_and_ben([[h1, h2], [l2]], wait: 120), script).routes()
    == ["Ben H2 L2", "Asha H1 H1"]
}

test "a spare is kept for Asha if there's one, and else Ben's own desk" {
  script = Drill { faults: [fault(300, :desk_crash, "H3", 30), fault(310, :desk_crash, "H1")] }
  expect finish(asha_and_ben([[h1, h2, h3, h4]], ben_at: "H3", wait: 120), script).routes()
    == ["Ben H3 H3", "Asha H1 H4"]
  expect finish(asha_and_ben([[h1, h2, h3]], ben_at: "H3", wait: 120), script).routes()
    == ["Ben H3 H2", "Asha H1 H3"]
}

test "another room keeps a spare for her too, and not Ben's own desk" {
  script = Drill { faults: [fault(300, :desk_crash, "L2", 30), fault(310, :desk_crash, "H1")] }
  expect finish(asha_and_ben([[h1], [l1, l2, l3]], ben_at: "L2", wait: 120), script).routes()
    == ["Ben L2 L2", "Asha H1 L3"]
}

test "Ben's own ramp desk isn't given back while it's the only one for Asha, who waits for hers" {
  layout = asha_and_ben([[h1, h2, h3]], ben_at: "H3", wait: 300)
  brief = fault(300, :desk_crash, "H3", 30)
  expect finish(layout, Drill { faults: [brief, fault(290, :desk_crash, "H1", 200)] })
      .timed_routes()
    == ["Asha H1 H1 8:43", "Ben H3 H3 8:43"]
  expect finish(layout, Drill { faults: [brief, fault(290, :desk_crash, "H1")] }).timed_routes()
    == ["Asha H1 H3 10:43", "Ben H3 H2 10:52"]
}

test "if her wait ends in Ben's first 60 seconds, Asha still takes the spare and not his desk" {
  script = Drill { faults: [fault(200, :desk_crash, "H1"), fault(300, :desk_crash, "H3", 30)] }
  expect finish(asha_and_ben([[h1, h2, h3, h4]], ben_at: "H3", wait: 120), script).routes()
    == ["Asha H1 H4", "Ben H3 H3"]
}

// Ben has Asha's variant, and his wait ends during hers.
fn twins(rooms: [List<Place>]) -> Layout {
  var layout = asha_and_ben(rooms, wait: 120)
  layout.candidates[1].variant = "A"
  layout
}

test "Ben may spoil her reserve from the plain desk beside it, and another room then keeps one" {
  layout = twins([[h1, h2, h3, place("H4", 3, 2, "back")], [l2]])
  script = Drill { faults: [fault(300, :desk_crash, "H2"), fault(400, :desk_crash, "H1")] }
  expect finish(layout, script).routes() == ["Ben H2 H4", "Asha H1 L2"]
}

test "he isn't given a second ramp desk from which he'd spoil her only other" {
  layout = twins([[h1, h2, h3, place("H4", 4, 1, "back", has_ramp: true)]])
  script = Drill { faults: [fault(300, :desk_crash, "H2", 600), fault(400, :desk_crash, "H1")] }
  expect finish(layout, script).routes() == ["Ben H2 H2", "Asha H1 H3"]
}

// A full room with four variants and a wait of 900, in which just the candidate at desk `needy`
// needs a ramp. The power is cut for 30 seconds at second 300, and that desk dies for good.
fn blackout(columns: Int, has_ramp: [Bool], needy: Int) -> ExamDay {
  var desks = List<Place>(), layout = Layout { minutes: 30, wait_seconds: 900 }
  for desk in 0..has_ramp.size {
    (row, column) = (desk / columns + 1, desk % columns + 1)
    desks.push(place("D{desk}", row, column, "all", has_ramp[desk] or desk == needy))
    layout.candidates.push(entry("C{desk}", "{row % 2}{column % 2}", "D{desk}", desk == needy))
  }

  layout.rooms.push(Room { name: "Hall", desks })
  faults: List<Fault> = [fault(300, :power_cut, "all", 30), fault(300, :desk_crash, "D{needy}")]
  sit(layout, Drill { faults })
}

fn back_within_two_minutes(done: ExamDay) -> Int {
  done.moves.count(
    move => move.to == move.from and move.resumed is some(resumed) and resumed.at <= 420_000
  )
}

fn is_seated_after_her_wait(done: ExamDay, needy: Int) -> Bool {
  done.moves.any(
    move => move.candidate == needy and move.resumed is some(resumed) and resumed.at <= 1_260_000
  )
}

test "in a full room of 50 ramp desks, one that's dead keeps just one other candidate waiting" {
  needy = each(0, 24)
  done = blackout(10, [true; 50], needy)
  expect back_within_two_minutes(done) == 48 and is_seated_after_her_wait(done, needy)
}

type SmallRoomDesk = Int where 0 <= it < 16

test "wherever the ramps are, one candidate at most is kept out, and from a desk that will suit" (
  has_ramp: [Bool; 16],
  needy: SmallRoomDesk,
) {
  set_time_limit(120s)

  // A desk will suit her if hers is the only one beside it that has her variant.
  is_twin = List.filled_by(16, desk => desk % 2 == needy % 2 and desk / 4 % 2 == needy / 4 % 2)
  all = List.filled_by(16, desk => desk).filter(desk => desk != needy)
  has_desk = all.any(desk => {
    has_ramp[desk] and not all.any(other => {
      other != desk
        and is_twin[other]
        and (other % 4 - desk % 4).abs() < 2
        and (other / 4 - desk / 4).abs() < 2
    })
  })

  done = blackout(4, has_ramp, needy)
  expect back_within_two_minutes(done) == if has_desk { 14 } else { 15 }
  if has_desk { expect is_seated_after_her_wait(done, needy) }
}

// A room's ramp desks. Those that are `lent` have candidates with no needs.
data Ramps { spare: FewDesks, lent: FewDesks }
type FewDesks = Int where 0 <= it <= 2
type NeedyCount = Int where 0 <= it <= 3

test "one ramp desk is kept for each who waits for their own, at home if it can be, and a spare first" (
  ramps: [Ramps; 3],
  needy: NeedyCount,
  seed: Int,
) {
  set_time_limit(120s)

  // Six with no needs have been after any desk since second 393. Those who need ramps wait for
  // their own from 220 to 520, and so do those at the lent desks, which are soon back.
  var spots =
    List.filled(6, Spot { room: 2 }) + List.filled(needy, Spot { room: 0, has_ramp: true })
  var faults = List.filled_by(
    spots.size,
    desk => fault(if desk < 6 { 10 } else { 200 }, :desk_crash, "D{desk}"),
  )
  for room, has in ramps {
    spots.grow_by(has.spare, Spot { room, has_ramp: true, is_spare: true })
    for _ in 0..has.lent {
      faults.push(fault(200, :desk_crash, "D{spots.size}", 30))
      spots.push(Spot { room, has_ramp: true, needs_nothing: true })
    }
  }

  var exam = Running(far_apart(spots).with_wait(300), Drill { faults }, seed)
  exam.run_until(480_000)
  at_home = min(needy, ramps[0].spare + ramps[0].lent)
  for room, has in ramps {
    kept = if room == 0 { at_home } else { min(needy - at_home, has.spare + has.lent) }
    var empty = Ramps { spare: 0, lent: 0 }
    for number, spot in spots {
      desk = exam.center().find_desk("D{number}") else panic("each spot is a desk")
      if spot.room != room or exam.ledger(room).seating.occupants[desk.desk] is not none {
        continue
      }

      if spot.is_spare { empty.spare += 1 } else if spot.needs_nothing { empty.lent += 1 }
    }

    expect empty == Ramps { spare: min(kept, has.spare), lent: max(kept - has.spare, 0) }
  }

  // When their wait runs out, those desks are there for them.
  exam.run_until(550_000)
  seated = exam.moves().count(move => 6 <= move.candidate < 6 + needy and move.to is not none)
  expect seated == min(needy, ramps.sum(has => Int(has.spare) + has.lent))
}
