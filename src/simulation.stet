// Runs a drill: the desks and servers, the network between them, and the people at the desks.
import random
import ./agenda { Agenda }
import ./auditor { Auditor }
import ./desk { Desk }
import ./drill { Drill, Part }
import ./network { Network, Packet, Traffic }
import ./observer { Move, Observer, Outcome }
import ./person { Person }
import ./plan { DeskId, Plan }
import ./protocol { report_interval }
import ./server { Notice, Server, tick_interval }
import ./sheet { Millis }

// Once the drill has nothing more to break or mend, a run ends if nobody can work for this long.
const patience = 600_000

pub data Run { ended_at: Millis, moves: List<Move>, outcomes: List<Outcome>, traffic: Traffic }

type Event =
  | breaks(Part)
  | is_mended(Part)
  | arrives(Packet)
  | desk_wakes(DeskId)
  | servers_tick
  | acts(candidate: Int)

// A node is told the time since its own start, and never the simulation's.
data DeskMachine { node: Desk, started_at: Millis = 0, wakes_at: Millis = 0 }
data ServerMachine { node: Server, started_at: Millis = 0 }

type World {
  center: Plan,
  now: Millis = 0,
  agenda: Agenda<Event>,
  rng: random.Rng,
  network: Network,
  desks: List<List<DeskMachine>>,
  servers: List<ServerMachine>,
  people: List<Person>,
  unfinished: Int,
  observer: Observer,
  auditor: Auditor,
}

// Fails as soon as the observer sees a rule broken, or at the end if a credit is wrong. The same
// seed always gives the same run.
pub fn run(center: Plan, script: Drill, seed: Int) -> Run {
  var world = World(center, script, seed)
  last_change = script.faults.map(fault => fault.ends() else fault.starts()).max() else 0
  while world.unfinished > 0
      and world.now < max(last_change, world.observer.last_worked_at) + patience {
    (at, event) = world.agenda.next() else panic("the servers' next tick is always on the agenda")
    world.now = at
    world.handle(event)
  }

  world.wind_up()
}

fn World.wind_up(self) -> Run {
  ledgers = @servers.map(machine => machine.node.ledger)
  outcomes = @center.entrants.map(entrant => @observer.outcome(@now, entrant.candidate.id, ledgers))
  @auditor.check(@now, @observer.moves, outcomes)
  Run { ended_at: @now, moves: @observer.moves, outcomes, traffic: @network.traffic }
}

fn World.new(center: Plan, script: Drill, seed: Int) -> World {
  var events = Agenda.new<Event>()
  for fault in script.faults {
    for part in fault.parts(center) {
      events.add(fault.starts(), :breaks(part))
      if fault.ends() is some(end) { events.add(end, :is_mended(part)) }
    }
  }

  events.add(0, :servers_tick)
  for room, layout in center.rooms {
    for id in 0..layout.desks.size { events.add(0, :desk_wakes(DeskId { room, desk: id })) }
  }

  var people = List<Person>()
  for id, entrant in center.entrants {
    people.push(Person(entrant, center.sections, random.stream(seed, 2 + id)))
    events.add(people[id].think(), :acts(id))
  }

  World {
    center,
    agenda: events,
    rng: random.stream(seed, 0),
    network: Network(script.network, random.stream(seed, 1)),
    desks: center.rooms.map(room => List.filled(room.desks.size, DeskMachine { node: Desk(0) })),
    servers: center.opening_ledgers.map(ledger => ServerMachine { node: Server(ledger) }),
    people,
    unfinished: center.entrants.size,
    observer: Observer(center),
    auditor: Auditor(center.entrants.size),
  }
}

fn World.handle(edit self, event: Event) {
  match event {
    :breaks(part) => {
      @network.damage(part)
      if part is :desk(id) { @observer.see_go_dark(@now, id) }
    }
    :is_mended(part) => if @network.mend(part) { @restart(part) }
    :arrives(packet) => if @network.lets_through(packet) { @deliver(packet) }
    :desk_wakes(id) => if @desks[id.room][id.desk].wakes_at == @now { @step_desk(id, :timer) }
    :servers_tick => {
      for room in 0..@servers.size { @step_server(room, :timer) }
      @agenda.add(@now + tick_interval, :servers_tick)
    }
    :acts(candidate) => {
      @act(candidate)
      @agenda.add(@now + @people[candidate].think(), :acts(candidate))
    }
  }
}

// A desk keeps only its boot count, and a server only its ledger.
fn World.restart(edit self, part: Part) {
  match part {
    :desk(id) => {
      edit machine = @desks[id.room][id.desk]
      wakes_at = @now + @rng.below(report_interval)
      machine = DeskMachine { node: Desk(machine.node.boot + 1), started_at: @now, wakes_at }
      @agenda.add(wakes_at, :desk_wakes(id))
    }
    :server(room) => {
      @servers[room] = ServerMachine {
        node: Server(copy @servers[room].node.ledger),
        started_at: @now,
      }
    }
    :cable(_) | :uplink(_) => {}
  }
}

fn World.send(edit self, packet: Packet) {
  for delay in @network.send(packet) { @agenda.add(@now + delay, :arrives(packet)) }
}

fn World.deliver(edit self, packet: Packet) {
  match packet {
    :report(id, report) => @step_server(id.room, :report(id.desk, report))
    :reply(id, reply) => @step_desk(id, :reply(reply))
    :letter(from, to, letter) => @step_server(to, :letter(from, letter))
  }
}

fn World.step_desk(edit self, id: DeskId, input: desk.Input) {
  if @network.is_broken(:desk(id)) { return }
  edit machine = @desks[id.room][id.desk]
  report = machine.node.handle(@now - machine.started_at, input)
  screen = machine.node.screen()
  wakes_at = machine.started_at + machine.node.wake_at()
  if replace(edit machine.wakes_at, wakes_at) != wakes_at { @agenda.add(wakes_at, :desk_wakes(id)) }
  if report is some(sent) { @send(:report(id, sent)) }

  shown = screen else return
  @observer.see(@now, id, shown)
  @auditor.see(@now, id, shown)
  if shown.mode == :awaiting_sign_in and @people[shown.candidate].seat(@now) == id {
    @step_desk(id, :sign_in(shown.candidate))
  }
}

fn World.step_server(edit self, room: Int, input: server.Input) {
  if @network.is_broken(:server(room)) { return }
  edit machine = @servers[room]
  outbox = machine.node.handle(@now - machine.started_at, input)
  for notice in outbox.notices { @invigilate(room, notice) }
  for message in outbox.messages {
    match message {
      :reply(id, reply) => @send(:reply(DeskId { room, desk: id }, reply))
      :letter(to, letter) => @send(:letter(room, to, letter))
      :to_other_rooms(letter) => for to in 0..@servers.size {
        if to != room { @send(:letter(room, to, copy letter)) }
      }
    }
  }
}

fn World.invigilate(edit self, room: Int, notice: Notice) {
  @observer.hear(@center, @now, room, notice)
  @auditor.hear(notice)
  match notice {
    :interrupted(candidate) => @people[candidate].stand_up()
    :seated(candidate, id) => @people[candidate].walk_to(@now, DeskId { room, desk: id })
    :reloaded(_) => {}
    :finished(candidate) => {
      @people[candidate].stand_up()
      @unfinished -= 1
    }
  }
}

fn World.act(edit self, candidate: Int) {
  id = @people[candidate].seat(@now) else return
  if @network.is_broken(:desk(id)) { return }
  screen = @desks[id.room][id.desk].node.screen() else return
  if screen.mode != :working { return }
  key = @people[candidate].press_key(screen, @center.sections)
  @observer.note_key(candidate, key)
  @step_desk(id, key)
}
