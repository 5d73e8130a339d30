// Every run here is also watched by the observer, which fails it if a rule is broken.
import ./drill { Conditions, Fault, Kind }
import ./fixtures {
  center_of, fault, hall_and_lab, small_center, spots_plan, with_standby, with_wait,
}
import ./layouts { Spot, small_plan }
import ./observer { BrokenRule }

fn run_faults(faults: [Fault], seed: Int = 1) -> Run {
  run(small_center(), Drill { faults: copy faults }, seed)
}

// Each move as "Asha N1 N4", in the candidates' order.
fn Run.routes(self) -> List<Text> {
  center = small_center()
  @moves.sorted_by(move => move.candidate).map(move => {
    to = move.to.map(id => center.place(id).name) else "nowhere"
    "{center.entrants[move.candidate].name} {center.place(move.from).name} {to}"
  })
}

fn Run.finishers(self) -> List<Bool> { @outcomes.map(outcome => outcome.is_finished) }

fn Run.all_finished(self) -> Bool { not @finishers().has(false) }

// The candidates who resumed after a move, in the order that they did.
fn Run.resumers(self) -> List<Int> {
  @moves
    .filter_map(move => move.resumed.map(resumed => (resumed.at, move.candidate)))
    .sorted()
    .map(((_, candidate)) => candidate)
}

test "another room's spare goes to whoever has waited longest" {
  center = center_of(List.filled(3, Spot { room: 0 }) + [Spot { room: 1, is_spare: true }])
  faults: List<Fault> = [
    fault(100, :desk_crash, "D0"),
    fault(200, :desk_crash, "D1"),
    fault(300, :desk_crash, "D2"),
    fault(0, :desk_crash, "D3", lasts: 600),
  ]

  expect run(center, Drill { faults }, each(1..=5)).resumers() == [0, 1, 2]
}

test "another room's spare goes to the candidate who needs its ramp, on a poor network too" {
  ramp = Spot { room: 0, has_ramp: true }
  center =
    center_of([Spot { room: 0 }, Spot { room: 0 }, ramp, Spot { ..ramp, room: 1, is_spare: true }])
  faults = ["D0", "D1", "D2"].map(desk => fault(100, :desk_crash, desk))
    + [fault(0, :desk_crash, "D3", lasts: 600)]
  network = Conditions { loss_percent: 30, max_delay_ms: 2000 }
  expect run(center, Drill { network, faults }, each(1..=8)).resumers().first() == 2
}

test "a need that's written twice doesn't put a candidate ahead of one who came first" {
  written = small_plan
    .replace(`"circuit": "front"}`, `"circuit": "front", "access": ["wheelchair"]}`)
    .replace(`"desk": "N1"`, `"desk": "N1", "needs": ["wheelchair", "wheelchair"]`)
  faults: List<Fault> = [
    fault(50, :desk_crash, "N3"),
    fault(150, :desk_crash, "N1"),
    fault(0, :desk_crash, "S2", lasts: 200),
  ]

  expect run(Plan.read(written), Drill { faults }, 1).resumers() == [2, 0]
}

test "a room with one spare can strand only the one candidate who moved to it" {
  rooms = each([0, 0, 0], [0, 1, 2])
  center = center_of(rooms.map(room => Spot { room }) + [Spot { room: 3, is_spare: true }])
  faults = ["D0", "D1", "D2"].map(desk => fault(100, :desk_crash, desk, lasts: 300))
    + [fault(300, :server_crash, "R3")]
  expect run(center, Drill { faults }, 1).finishers().count(has_finished => has_finished) == 2
}

test "a network that loses everything ends the run with nobody charged" {
  done = run(small_center(), Drill { network: Conditions { loss_percent: 100 } }, 1)
  expect done.ended_at == max_idle_time
  expect done.outcomes.all(outcome => not outcome.is_finished and outcome.kept.used == 0)
}

test "a seed repeats its run" {
  script = Drill {
    network: Conditions { loss_percent: 30 },
    faults: [fault(50, :power_cut, "front")],
  }

  expect run(small_center(), script, 5) == run(small_center(), script, 5)
  expect run(small_center(), script, 5) != run(small_center(), script, 6)
}

fn World.run_until(edit self, end: Millis) {
  while @now < end {
    (at, event) = @agenda.next() else panic("the servers' next tick is always on the agenda")
    @now = at
    @handle(event)
  }
}

// Candidates in rooms 0 to 2 lose their desks for good, and spares start up in rooms 3 and 4.
data Loss { room: LosingRoom, needs_ramp: Bool, at: LossSecond }
data Spare { room: SpareRoom, has_ramp: Bool, starts_at: SpareSecond }
type LosingRoom = Int where 0 <= it <= 2
type SpareRoom = Int where 3 <= it <= 4
type LossSecond = Int where 0 <= it <= 300
type SpareSecond = Int where 0 <= it <= 600

// The network is good enough that a working desk is never given up.
data Shortage { losses: [Loss; 6], spares: [Spare; 3], is_lossy: Bool, is_slow: Bool }

fn Shortage.center(self) -> Plan {
  center_of(
    @losses.map(loss => Spot { room: loss.room, has_ramp: loss.needs_ramp })
      + @spares.map(spare => Spot { room: spare.room, is_spare: true, has_ramp: spare.has_ramp })
  )
}

fn Shortage.drill(self) -> Drill {
  var faults = List<Fault>()
  for loss in @losses { faults.push(fault(loss.at, :desk_crash, "D{faults.size}")) }
  for spare in @spares {
    faults.push(fault(0, :desk_crash, "D{faults.size}", spare.starts_at))
  }

  network = Conditions {
    loss_percent: if @is_lossy { 10 } else { 0 },
    repeat_percent: if @is_lossy { 30 } else { 0 },
    max_delay_ms: if @is_slow { 2000 } else { 20 },
  }

  Drill { network, faults }
}

// Each candidate who is in a queue, and that queue's room.
fn World.queued(self) -> List<(Int, Int)> {
  var queued = List<(Int, Int)>()
  for room, service in @services {
    for (id, _) in service.ledger().queue() { queued.push((id, room)) }
  }

  queued
}

// A letter can come 62 seconds late, and a ramp is then kept for 20 more.
const last_word_of_a_wait = 62 + 20

// A candidate's seconds in the queues of the rooms with spares. They're `giving_way` if they have
// no needs, and came to a room with a ramp while it was wanted.
data WaitAway { giving_way: Int = 0, otherwise: Int = 0 }

fn waits_away(shortage: Shortage, seed: Int) -> List<WaitAway> {
  var world = World(shortage.center(), shortage.drill(), seed)
  var waits = List.filled(shortage.losses.size, WaitAway {})
  var ramps_wanted_until = 0, gave_way = Set<(Int, Int)>()
  for second in 1..=1500 {
    world.run_until(second * 1000)
    queued = world.queued()
    if queued.any(((id, _)) => shortage.losses[id].needs_ramp) {
      ramps_wanted_until = second + last_word_of_a_wait
    }

    for (id, room) in queued {
      if room < 3 { continue }
      has_ramp = shortage.spares.any(spare => spare.room == room and spare.has_ramp)
      if has_ramp and second <= ramps_wanted_until and not shortage.losses[id].needs_ramp {
        gave_way.add((id, room))
      }

      if gave_way.has((id, room)) { waits[id].giving_way += 1 } else { waits[id].otherwise += 1 }
    }
  }

  waits
}

fn expect_no_wait_away(shortage: Shortage, seed: Int) {
  expect waits_away(shortage, seed).all(wait => wait.otherwise <= 30)
}

// Nobody with no needs is given a ramp while someone who needs one has been waiting for long enough
// to be heard. But once nobody does, no ramp stands empty for long while anyone waits.
fn expect_ramps_well_used(shortage: Shortage, seed: Int) {
  center = shortage.center()
  var world = World(center, shortage.drill(), seed)
  var waited = List.filled(shortage.losses.size, 0), ramps_wanted_until = 0
  var holders = List<Int?>.filled(shortage.spares.size, none), idle = List.filled(holders.size, 0)
  for second in 1..=1500 {
    world.run_until(second * 1000)
    queued = world.queued().map(((id, _)) => id)
    for id, edit seconds in waited {
      seconds = if queued.has(id) { seconds + 1 } else { 0 }
    }

    needy = queued.filter(id => shortage.losses[id].needs_ramp)
    if not needy.is_empty() { ramps_wanted_until = second + last_word_of_a_wait }

    for number, spare in shortage.spares {
      if not spare.has_ramp or second < spare.starts_at { continue }
      desk = center.find_desk("D{shortage.losses.size + number}") else panic("each spare is a desk")
      holder = world.services[desk.room].ledger().seating.occupants[desk.desk]?.id
      if holder != holders[number] and holder is some(id) and not shortage.losses[id].needs_ramp {
        expect needy.all(other => waited[other] <= 15)
      }

      holders[number] = holder
      is_idle = holder is none and second > ramps_wanted_until and waited.any(wait => wait > 60)
      idle[number] = if is_idle { idle[number] + 1 } else { 0 }

      // A late letter can also bring an offer to someone who has gone, which then has to lapse.
      expect idle[number] <= last_word_of_a_wait + 15
    }
  }
}

fn expect_no_overtaking(shortage: Shortage, seed: Int) {
  center = shortage.center()
  moves = run(center, shortage.drill(), seed).moves
  for move in moves {
    (some(desk), some(resumed)) = (move.to, move.resumed) else continue
    needs_ramp = shortage.losses[move.candidate].needs_ramp
    for rival in moves {
      rival_needs_ramp = shortage.losses[rival.candidate].needs_ramp
      is_ahead = if rival_needs_ramp == needs_ramp { rival.at < move.at } else { rival_needs_ramp }
      is_suited = not rival_needs_ramp or center.place(desk).access.has("ramp")

      // The walk takes 2 minutes, and the other room may have gone by a letter that's a minute old.
      was_waiting = rival.at < resumed.at - 120_000 - 90_000
      if rival.from.room == move.from.room and is_ahead and is_suited and was_waiting {
        // Someone who had to give way after their exam had left is in another room's queue.
        expect (rival.resumed is some(theirs) and theirs.at <= resumed.at + 60_000)
          or waits_away(shortage, seed)[rival.candidate].giving_way > 30
      }
    }
  }
}

test "an exam leaves its room only for a desk that's there for it" (shortage: Shortage, seed: Int) {
  set_time_limit(120s)
  expect_no_wait_away(shortage, seed)
}

test "nobody is sent to a desk that someone ahead of them is left waiting for" (
  shortage: Shortage,
  seed: Int,
) {
  set_time_limit(120s)
  expect_no_overtaking(shortage, seed)
}

test "a ramp goes to someone who needs it, and else to anyone" (shortage: Shortage, seed: Int) {
  set_time_limit(120s)
  expect_ramps_well_used(shortage, seed)
}

fn loss(room: LosingRoom, at: LossSecond, needs_ramp: Bool = false) -> Loss {
  Loss { room, needs_ramp, at }
}

fn spare(room: SpareRoom, starts_at: SpareSecond, has_ramp: Bool = false) -> Spare {
  Spare { room, has_ramp, starts_at }
}

test "a ramp that was offered to one candidate isn't taken by another whose own spare goes quiet" {
  losses = [loss(0, 1), loss(0, 1), loss(0, 29), loss(0, 29), loss(1, 3, true), loss(0, 2)]
  spares = [spare(3, 1), spare(4, 3), spare(3, 2, true)]
  expect_no_wait_away(Shortage { losses, spares, is_lossy: true, is_slow: true }, 1)
}

test "those who are offered desks together don't take each other's" {
  losses = [loss(1, 109), loss(0, 107), loss(1, 1), loss(0, 108), loss(0, 1), loss(0, 0, true)]
  spares = [spare(3, 193, true), spare(3, 193, true), spare(3, 192)]
  expect_no_overtaking(Shortage { losses, spares, is_lossy: false, is_slow: true }, 3)
}

test "a late letter keeps a ramp for a while from someone who came for it, but not for good" {
  losses = [
    loss(1, 0),
    loss(1, 0, true),
    loss(0, 295),
    loss(0, 0, true),
    loss(1, 0),
    loss(1, 0, true),
  ]
  spares = [spare(3, 0, true), spare(3, 0), spare(4, 1, true)]
  shortage = Shortage { losses, spares, is_lossy: true, is_slow: false }
  expect waits_away(shortage, 0)[4] == WaitAway { giving_way: 42 }
  expect_ramps_well_used(shortage, 0)
}

test "someone who loses an offered ramp to a candidate who needs it waits in that room's queue" {
  losses = [loss(0, 0), loss(0, 0), loss(0, 84, true), loss(2, 7), loss(2, 20), loss(1, 0, true)]
  spares = [spare(4, 50, true), spare(3, 30, true), spare(3, 256)]
  shortage = Shortage { losses, spares, is_lossy: true, is_slow: true }
  expect run(shortage.center(), shortage.drill(), 0).resumers() == [5, 2, 4, 3, 0, 1]
  expect waits_away(shortage, 0)[3].giving_way > 600
  expect_no_overtaking(shortage, 0)
}

test "a run is failed if the auditor doesn't bear out its credits" {
  var world = World(small_center(), Drill { faults: [fault(50, :desk_crash, "N1")] }, 1)
  world.run_until(200_000)
  expect world.wind_up() succeeds

  world.auditor = Auditor(4)
  expect world.wind_up() fails BrokenRule { candidate: 0, breach: :credit_wrong, .. }
}

// The north server loses its disk, and goes on from this one.
fn World.swap_disk(edit self, disk: Ledger) {
  @services[0] = :single(Server(disk))
  @servers_started_at[0] = @now
}

test "a run is stopped if a move brings back an old sheet" {
  center = small_center()
  var world = World(center, Drill { faults: [fault(200, :desk_crash, "N1")] }, 1)
  world.run_until(201_000)
  world.swap_disk(center.opening_ledgers[0])
  expect world.run_until(400_000) fails BrokenRule { candidate: 0, breach: :answer_lost, .. }
}

test "a run is stopped if a server takes someone from a desk that's still working" {
  var world = World(small_center(), Drill {}, 1)
  world.run_until(100_000)
  world.servers_started_at[0] -= 60_000
  expect world.step_server(Post { room: 0, host: 0 }, :timer) fails BrokenRule {
    breach: :second_desk,
    ..,
  }
}

test "a run is stopped if a server has an allowance that isn't the plan's" {
  var world = World(small_center(), Drill {}, 1)
  world.swap_disk(Plan.read(small_plan.replace(`, "extra_minutes": 2`, "")).opening_ledgers[0])
  expect world.run_until(1000) fails BrokenRule { candidate: 2, breach: :allowance_wrong, .. }
}

test "a run is stopped if a server has forgotten someone's needs" {
  var world = World(small_center(), Drill { faults: [fault(10, :desk_crash, "N3")] }, 1)
  world.swap_disk(Plan.read(small_plan.replace(`"needs": ["wheelchair"], `, "")).opening_ledgers[0])
  expect world.run_until(60_000) fails BrokenRule { candidate: 2, breach: :needs_unmet, .. }
}

test "a run is stopped if a server takes an access desk for a plain one" {
  faults: List<Fault> = [fault(10, :desk_crash, "S1")]
  var world = World(small_center(), Drill { faults }, 1)
  disk = Plan.read(small_plan.replace(`"needs": ["wheelchair"], `, "")).opening_ledgers[1]
  world.services[1] = :single(Server(disk))
  expect world.run_until(60_000) fails BrokenRule { candidate: 3, breach: :access_too_soon, .. }
}

// Each takeover as (second, room, the room whose server took it).
fn Run.turns(self) -> List<(Int, Int, Int)> {
  @takeovers.map(takeover => (takeover.at / 1000, takeover.room, takeover.by))
}

fn run_with_standby(faults: [Fault], seed: Int = 1) -> Run {
  run(Plan.read(with_standby(small_plan, "North", "South")), Drill { faults: copy faults }, seed)
}

test "when a server dies for good, its standby serves the same desks within 90 seconds" {
  done = run_with_standby([fault(100, :server_crash, "North")], each(1..=5))
  expect done.turns() == [(160, 0, 1)]
  expect done.moves.is_empty() and done.all_finished()

  // They work on for the rest of their lease, and their desks save that to the standby.
  expect done.outcomes[..3].all(outcome => 45_000 <= outcome.credited <= 51_000)
}

test "those whose desks die with the server are moved, in their own room first" {
  faults = [fault(100, :power_cut, "back"), fault(100, :power_cut, "front")]
  done = run_with_standby(faults, each(1..=5))
  expect done.routes() == ["Asha N1 N4", "Bilal N2 N5", "Charu N3 S2"] and done.all_finished()
}

// Dev's desk dies, and the only other that he can reach is an access desk.
fn dev_moves(faults: [Fault]) -> Move {
  plan = with_standby(small_plan, "South", "North")
  dead = ["S1", "N4", "N5", "N6", "N7", "N8", "N9"].map(desk => fault(100, :desk_crash, desk))
  done = run(Plan.read(plan), Drill { faults: dead + faults }, 1)
  [move] = done.moves else panic("only Dev moves")
  move
}

test "the wait for an access desk counts from telling the invigilator, even if that's held back" {
  move = dev_moves([fault(115, :room_cut_off, "South")])
  expect move.at == 126_000 and move.resumed is some(resumed) and 216_000 <= resumed.at <= 219_000
}

test "a takeover starts the wait for an access desk again" {
  move = dev_moves([fault(150, :server_crash, "South")])
  expect move.resumed is some(resumed) and 300_000 <= resumed.at <= 303_000
}

test "with 20% loss, a standby costs nobody a minute in an hour, however many sections there are" {
  sections = List.filled(each(1, 200), `{"name": "Maths", "questions": 1}`)
  plan = hall_and_lab.replace(`{"name": "Maths", "questions": 10}`, sections.join(","))
  script = Drill { network: Conditions { loss_percent: 20 } }
  seed = each(1..=3)
  without = run(Plan.read(plan), script, seed)
  done = run(Plan.read(with_standby(plan, "Hall", "Lab")), script, seed)
  expect done.takeovers.is_empty() and done.moves.is_empty() and done.all_finished()
  for id in 0..3 {
    expect done.outcomes[id].credited <= without.outcomes[id].credited + 60_000
  }
}

// The longest time for which any of the north room's candidates is paused, up to that second.
fn World.longest_pause(edit self, end: Int) -> Millis {
  var worked_at = [@now; 3], longest = 0
  while @now < end * 1000 {
    @run_until(@now + 1)
    for desk, edit at in worked_at {
      if @desks[0][desk].node.screen()?.mode != :paused { at = @now }
      longest = max(longest, @now - at)
    }
  }

  longest
}

// Sections close every few seconds, since it's a close that has to wait for the other server.
fn busy_world(faults: [Fault], seed: Int) -> World {
  sections = List.filled(40, `{"name": "Maths", "questions": 1}`).join(",")
  plan = small_plan.replace(`{"name": "Maths", "questions": 4}`, sections)
  World(Plan.read(with_standby(plan, "North", "South")), Drill { faults: copy faults }, seed)
}

fn World.north_duty(self) -> Duty {
  :paired(_, duty) = @services[0] else panic("the north room has a standby")
  duty
}

test "losing the standby pauses nobody over 20 seconds, and it catches up when it's back" {
  (kind, room) =
    each((Kind.server_crash, "South"), (:room_cut_off, "South"), (:room_cut_off, "North"))
  var world = busy_world([fault(200, kind, room, lasts: 100)], each(1..=3))
  expect 5000 < world.longest_pause(299) <= 20_000 and not world.north_duty().is_in_step
  expect world.longest_pause(360) < 1000 and world.north_duty().is_in_step
  expect world.takeovers.is_empty() and world.observer.moves.all(move => move.candidate == 3)
}

test "taking a room back pauses nobody over 20 seconds, even if the standby dies in the middle" {
  faults = [
    fault(100, :server_crash, "North", lasts: 100),
    fault(each(202..=204), :server_crash, "South"),
  ]
  var world = busy_world(faults, each(1..=3))
  world.run_until(190_000)
  expect world.north_duty().serving == :standby
  expect world.longest_pause(260) <= 20_000 and world.north_duty().serving == :own
  expect world.observer.moves.is_empty()
}

test "a standby that's cut off from the room that it serves sends its candidates elsewhere" {
  faults = [fault(100, :server_crash, "North"), fault(200, :room_cut_off, each("North", "South"))]
  done = run_with_standby(faults)
  expect done.turns() == [(160, 0, 1)] and done.all_finished()
  expect done.moves.size == 3 and done.moves.all(move => move.to?.room == 1)
}

test "a standby's crash stops it for both of its rooms, and it serves both when it's back" {
  faults = [fault(100, :server_crash, "North"), fault(200, :server_crash, "South", lasts: 100)]
  done = run_with_standby(faults)
  expect done.turns() == [(160, 0, 1)] and done.moves.is_empty() and done.all_finished()
  expect done.outcomes[0].credited > 130_000 and done.outcomes[3].credited > 85_000
}

test "the duty never passes to a third server" {
  var plan = with_standby(spots_plan([0, 1, 2].map(room => Spot { room })), "R0", "R1")
  plan = with_standby(plan, "R1", "R2")
  faults = [fault(100, :server_crash, "R0"), fault(200, :server_crash, "R1")]
  done = run(Plan.read(plan), Drill { faults }, 1)
  expect done.turns() == [(160, 0, 1), (260, 1, 2)] and done.finishers() == [false, true, true]
}

test "an exam on its way between rooms carries on, whichever server dies at whatever second" {
  set_time_limit(120s)
  center = Plan.read(with_standby(with_standby(small_plan, "North", "South"), "South", "North"))
  death = fault(each(115..=130), :server_crash, each("North", "South"))
  done = run(center, Drill { faults: [fault(100, :desk_crash, "N3"), death] }, 1)
  expect done.routes() == ["Charu N3 S2"] and done.all_finished()
}

// Faults that strike close together, and all end. The server of `doomed` then dies for good.
data Storm {
  blows: [Blow; 6],
  is_lossy: Bool,
  is_slow: Bool,
  doomed: StormRoom,
  dies_at: StormSecond,
}

data Blow { at: StormSecond, kind: Kind, target: u8, lasts: StormSecond }
type StormRoom = Int where 0 <= it <= 2
type StormSecond = Int where 0 <= it <= 200

// Each room has two candidates, one of whom needs a ramp, and the last has a spare ramp.
fn ring_of_standbys() -> Plan {
  seated = List.filled_by(6, number => Spot { room: number / 2, has_ramp: number % 2 == 0 })
  var plan = spots_plan(seated + [Spot { room: 2, is_spare: true, has_ramp: true }])
  for room in 0..3 { plan = with_standby(plan, "R{room}", "R{(room + 1) % 3}") }
  Plan.read(plan)
}

fn Storm.drill(self) -> Drill {
  faults = @blows.map(blow => {
    number = Int(blow.target)
    target = if blow.kind.target == "room" { "R{number % 3}" } else { "D{number % 7}" }
    fault(blow.at, blow.kind, target, blow.lasts)
  })

  network = Conditions {
    loss_percent: if @is_lossy { 30 } else { 0 },
    repeat_percent: if @is_lossy { 30 } else { 0 },
    max_delay_ms: if @is_slow { 3000 } else { 20 },
  }

  Drill { network, faults: copy faults }
}

fn World.has_only_good_copy(self, host: Int) -> Bool {
  [0, 1, 2].any(room => {
    @services[room] is :paired(_, duty)
      and @post(room, duty.serving)?.host == host
      and not duty.is_in_step
  })
}

test "if a server dies for good while the other is in step, everyone finishes" (
  storm: Storm,
  seed: Int,
) {
  set_time_limit(120s)
  var world = World(ring_of_standbys(), storm.drill(), seed)
  world.run_until(storm.dies_at * 1000)
  while world.has_only_good_copy(storm.doomed) { world.run_until(world.now + 1) }
  world.handle(:breaks(:server(storm.doomed)))
  while world.unfinished > 0 and world.now < 7_200_000 { world.run_until(world.now + 1) }
  expect world.wind_up().all_finished()
}

// C0 is the only candidate, and D1 and D2 are spares in their room and in another.
fn alone_with_wait(seconds: Int) -> Text {
  spares = [0, 1].map(room => Spot { room, is_spare: true })
  with_wait(spots_plan([Spot { room: 0 }] + spares), seconds)
}

test "a run outlasts the longest wait, even if nobody else is working" {
  center = Plan.read(with_standby(alone_with_wait(900), "R0", "R1"))
  next =
    each(fault(0, :desk_crash, "D1"), fault(0, :desk_crash, "D2"), fault(1000, :server_crash, "R0"))
  faults: List<Fault> = [fault(100, :desk_crash, "D0"), next]
  expect run(center, Drill { faults }, 1).all_finished()
}

test "a run still ends if there's no desk after the wait" {
  faults = ["D0", "D1", "D2"].map(desk => fault(100, :desk_crash, desk))
  done = run(Plan.read(alone_with_wait(900)), Drill { faults }, 1)
  expect done.finishers() == [false] and done.ended_at == 100_000 + 900_000 + 600_000
}

test "a run is stopped if a server doesn't keep to the plan's wait" {
  center = Plan.read(with_wait(small_plan, 120))
  var world = World(center, Drill { faults: [fault(10, :desk_crash, "N1")] }, 1)
  world.swap_disk(Plan.read(with_wait(small_plan, 100)).opening_ledgers[0])
  expect world.run_until(200_000) fails BrokenRule { candidate: 0, breach: :moved_too_soon, .. }
}

test "the wait is credited in full, whether it ends at their own desk or another" {
  (lasts, desk, resumes_at) = each((800, 0, 930_000), (1000, 1, 1_052_000))
  script = Drill { faults: [fault(100, :desk_crash, "D0", lasts)] }
  done = run(Plan.read(alone_with_wait(900)), script, each(1..=3))
  [move] = done.moves else panic("there's one move")
  resumed = move.resumed else panic("they resume")
  expect move.to == DeskId { room: 0, desk } and not move.is_restart and done.all_finished()
  expect resumes_at <= resumed.at <= resumes_at + 5000
  expect 98_000 - 200 <= resumed.screen.used <= 100_000
  expect 0 <= resumed.at - resumed.screen.used - resumed.credited < 200
}

// C0's desk dies for good at second 100, in a room with a standby and a wait of 200 seconds.
fn move_with_standby(faults: [Fault]) -> (Millis, Millis) {
  center = Plan.read(with_standby(alone_with_wait(200), "R0", "R1"))
  [move] = run(center, Drill { faults: [fault(100, :desk_crash, "D0")] + faults }, 1).moves
    else panic("there's one move")
  (move.at, move.resumed?.at else panic("they resume"))
}

test "the wait for their own desk counts from telling the invigilator, even if that's held back" {
  (given_up_at, resumed_at) = move_with_standby([fault(115, :room_cut_off, "R1")])
  expect given_up_at == 126_000 and 359_000 <= resumed_at <= 362_000
}

test "a takeover starts an unfinished wait again, and so does taking the room back" {
  (_, taken_over) = move_with_standby([fault(300, :server_crash, "R0")])
  expect 593_000 <= taken_over <= 597_000
  (_, taken_back) = move_with_standby([fault(300, :server_crash, "R0", lasts: 200)])
  expect 733_000 <= taken_back <= 739_000
}

test "a takeover doesn't repeat a wait that has run out" {
  no_spares = ["D1", "D2"].map(desk => fault(0, :desk_crash, desk, lasts: 400))
  (_, resumed_at) = move_with_standby(no_spares + [fault(330, :server_crash, "R0")])
  expect 433_000 <= resumed_at <= 439_000
}

// A storm's faults are all over by second 400.
test "if every fault ends within the wait, nobody changes desks" (storm: Storm, seed: Int) {
  set_time_limit(120s)
  seated = List.filled_by(6, number => Spot { room: number / 2 })
  var plan = with_wait(spots_plan(seated + [Spot { room: 2, is_spare: true }]), 500)
  for room in 0..2 { plan = with_standby(plan, "R{room}", "R{room + 1}") }
  done = run(Plan.read(plan), storm.drill(), seed)
  expect done.all_finished() and done.moves.all(move => move.to == move.from)
}

// C0 is the only candidate, at D0. The next room has two spares.
fn moves_near_restart(wait: Int, faults: [Fault], seed: Int) -> List<Move> {
  spares = List.filled(2, Spot { room: 1, is_spare: true })
  center = Plan.read(with_wait(spots_plan([Spot { room: 0 }] + spares), wait))
  run(center, Drill { network: Conditions { repeat_percent: 5 }, faults: copy faults }, seed).moves
}

test "nobody is sent to a spare that lost its power as its server restarted" {
  faults = [
    fault(300, :desk_crash, "D0"),
    fault(1200, :power_cut, "D1", lasts: 400),
    fault(1200, :server_crash, "R1", lasts: 5),
  ]

  [move] = moves_near_restart(900, faults, each(1..=40)) else panic("there's one move")
  expect move.to == DeskId { room: 1, desk: 1 }
  expect move.resumed is some(resumed) and resumed.at < 1_350_000
}

test "nobody is sent back to their own desk, if it died as their server restarted" {
  faults = [fault(300, :power_cut, "D0"), fault(300, :server_crash, "R0", lasts: 5)]
  expect moves_near_restart(120, faults, each(1..=100)).map(move => move.to?.room else 0) == [1]
}

// The server seats C0 at D1 at second 122, but can't reach its standby, and holds that back.
test "a seating that was held back doesn't send anyone to a desk that died with the server" {
  spares = List.filled(2, Spot { room: 0, is_spare: true })
  plan = spots_plan([Spot { room: 0 }] + spares + [Spot { room: 1, is_spare: true }])
  faults = [
    fault(100, :desk_crash, "D0"),
    fault(121, :room_cut_off, "R0"),
    fault(125, :desk_crash, "D1"),
    fault(125, :server_crash, "R0", lasts: 5),
  ]

  done = run(Plan.read(with_standby(plan, "R0", "R1")), Drill { faults }, 1)
  expect done.moves.map(move => move.to?.desk else 0) == [2] and done.all_finished()
}

// C0 loses their desk at second 100. Soon afterwards some spares die, and so does a server.
data Outage {
  wait: OutageSecond,
  has_standby: Bool,
  is_slow: Bool,
  dead_spares: [Bool; 3],
  room: OutageRoom,
  at: OutageSecond,
  lasts: OutageSecond,
}

type OutageRoom = Int where 0 <= it <= 1
type OutageSecond = Int where 0 <= it <= 70

test "however late the old reports come, nobody is sent to a desk that died with its server" (
  outage: Outage,
  seed: Int,
) {
  set_time_limit(120s)
  spares = [0, 1, 1].map(room => Spot { room, is_spare: true })
  var plan = with_wait(spots_plan([Spot { room: 0 }] + spares), outage.wait)
  if outage.has_standby {
    plan = with_standby(with_standby(plan, "R0", "R1"), "R1", "R0")
  }

  var faults: List<Fault> = [fault(100, :desk_crash, "D0", 200)]
  for number, is_dead in outage.dead_spares {
    if is_dead {
      faults.push(fault(100 + outage.at, :desk_crash, "D{number + 1}", 200))
    }
  }

  faults.push(fault(100 + outage.at, :server_crash, "R{outage.room}", outage.lasts))
  network = Conditions { repeat_percent: 50, max_delay_ms: if outage.is_slow { 3000 } else { 20 } }
  expect run(Plan.read(plan), Drill { network, faults }, seed).all_finished()
}

// A room's ramp desks. Those that are `lent` have candidates with no needs.
data Ramps { spare: FewDesks, lent: FewDesks }
type FewDesks = Int where 0 <= it <= 2
type NeedyCount = Int where 0 <= it <= 3

test "one ramp desk is kept for each who waits for their own, at home if it can be, and a spare first" (
  ramps: [Ramps; 3],
  needy: NeedyCount,
  seed: Int,
) {
  set_time_limit(120s)

  // Six with no needs have been after any desk since second 393. Those who need ramps wait for
  // their own from 220 to 520, and so do those at the lent desks, which are soon back.
  var spots =
    List.filled(6, Spot { room: 2 }) + List.filled(needy, Spot { room: 0, has_ramp: true })
  var faults = List.filled_by(
    spots.size,
    desk => fault(if desk < 6 { 10 } else { 200 }, :desk_crash, "D{desk}"),
  )
  for room, has in ramps {
    spots.grow_by(has.spare, Spot { room, has_ramp: true, is_spare: true })
    for _ in 0..has.lent {
      faults.push(fault(200, :desk_crash, "D{spots.size}", 30))
      spots.push(Spot { room, has_ramp: true, needs_nothing: true })
    }
  }

  center = Plan.read(with_wait(spots_plan(spots), 300))
  var world = World(center, Drill { faults }, seed)
  world.run_until(480_000)
  at_home = min(needy, ramps[0].spare + ramps[0].lent)
  for room, has in ramps {
    kept = if room == 0 { at_home } else { min(needy - at_home, has.spare + has.lent) }
    var empty = Ramps { spare: 0, lent: 0 }
    for number, spot in spots {
      desk = center.find_desk("D{number}") else panic("each spot is a desk")
      if spot.room != room
          or world.services[room].ledger().seating.occupants[desk.desk] is not none {
        continue
      }

      if spot.is_spare { empty.spare += 1 } else if spot.needs_nothing { empty.lent += 1 }
    }

    expect empty == Ramps { spare: min(kept, has.spare), lent: max(kept - has.spare, 0) }
  }

  // When their wait runs out, those desks are there for them.
  world.run_until(550_000)
  seated =
    world.observer.moves.count(move => 6 <= move.candidate < 6 + needy and move.to is not none)
  expect seated == min(needy, ramps.sum(has => Int(has.spare) + has.lent))
}
