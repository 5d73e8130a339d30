// Reads the staff's plan of the exam: its sections, the rooms and who starts where.
import json { Json }
import unicode
import ./ledger { Ledger }
import ./protocol { Transfer }
import ./seating { Candidate, Place }
import ./sheet { Millis, Sheet }

type Minutes = Int where 1 <= it <= 1440
type ExtraMinutes = Int where 0 <= it <= 1440
type WaitSeconds = Int where 0 <= it <= 900
type Questions = Int where 1 <= it <= 1000

pub data Section { name: Text, questions: Questions }

// A server with no circuit has a battery, and runs through any power cut.
// `standby` names the room whose server keeps a copy of this one's exams.
pub data Room {
  name: Text,
  server_circuit: Text? = none,
  standby: Text? = none,
  desks: List<Place>,
}

data Entry {
  name: Text,
  variant: Text,
  desk: Text,
  needs: List<Text> = [],
  extra_minutes: ExtraMinutes = 0,
}

data PlanFile {
  minutes: Minutes,
  wait_seconds: WaitSeconds = 0,
  sections: List<Section>,
  rooms: List<Room>,
  candidates: List<Entry>,
}

PlanFile is Json

// A room's position in the plan, and a desk's position in that room.
pub data DeskId { room: Int, desk: Int }

pub data Entrant { name: Text, candidate: Candidate, allowance: Millis, start: DeskId }

// Only `read` makes one, so its names are distinct and its starting desks keep the seating rules.
pub type Plan {
  pub readonly sections: List<Section>,
  pub readonly rooms: List<Room>,
  pub readonly standbys: List<Int?>,  // The position of each room's standby.
  pub readonly entrants: List<Entrant>,
  pub readonly own_desk_wait: Millis,
  pub readonly opening_ledgers: List<Ledger>,  // What each room's server starts with.
  desk_ids: Map<Text, DeskId>,
}

// Something wrong with a file that the staff wrote.
pub data Mistake { message: Text }

pub fn Plan.read(contents: [u8]) -> Plan {
  var file = json.decode_strict<PlanFile>(contents) catch e { fail Mistake { message: "{e}" } }
  if file.sections.is_empty() { fail Mistake { message: "the exam has no sections" } }
  check_distinct("rooms", file.rooms.map(room => room.name))
  check_distinct("candidates", file.candidates.map(entry => entry.name))
  standbys = file.rooms.map(room => find_standby(room, file.rooms))
  desk_ids = index_desks(file.rooms)
  file.drop_repeated_words()

  var entrants = List<Entrant>()
  for id, entry in file.candidates {
    start = desk_ids.get(entry.desk)
      else fail Mistake { message: "{entry.name} starts at {entry.desk}, which no room has" }

    // "a" and "A " are the same paper, and mustn't end up side by side.
    candidate = Candidate { id, variant: unicode.name_key(entry.variant), needs: entry.needs }
    allowance = (file.minutes + entry.extra_minutes) * 60_000
    entrants.push(Entrant { name: entry.name, candidate, allowance, start })
  }

  own_desk_wait = file.wait_seconds * 1000
  opening_ledgers = seat_entrants(file, entrants, own_desk_wait)
  Plan {
    sections: file.sections,
    rooms: file.rooms,
    standbys,
    entrants,
    own_desk_wait,
    opening_ledgers,
    desk_ids,
  }
}

pub fn Plan.find_desk(self, name: Str) -> DeskId? { @desk_ids.get(name) }

pub fn Plan.place(self, id: DeskId) -> read Place { @rooms[id.room].desks[id.desk] }

// The queue and the choice of a desk go by how many needs and features there are.
fn PlanFile.drop_repeated_words(edit self) {
  for edit entry in @candidates { entry.needs = Set.of(entry.needs).keys() }
  for edit room in @rooms {
    for edit place in room.desks { place.access = Set.of(place.access).keys() }
  }
}

fn check_distinct(what: Str, names: [Text]) {
  var seen = Set<Text>()
  for name in names {
    if seen.has(name) { fail Mistake { message: "two {what} are named {name}" } }
    seen.add(name)
  }
}

fn find_standby(room: Room, rooms: [Room]) -> Int? {
  name = try room.standby
  found = rooms.find_where(other => other.name == name)
  if found is none or name == room.name {
    fail Mistake {
      message: "{room.name}'s standby has to be another room, and \"{name}\" isn't one",
    }
  }

  found
}

fn index_desks(rooms: [Room]) -> Map<Text, DeskId> {
  var ids = Map<Text, DeskId>(), standing = Map<(Int, Int, Int), Text>()
  for room, layout in rooms {
    for desk, place in layout.desks {
      if ids.has(place.name) { fail Mistake { message: "two desks are named {place.name}" } }
      spot = (room, Int(place.row), Int(place.column))
      if standing.get(spot) is some(other) {
        fail Mistake { message: "desks {other} and {place.name} stand in the same spot" }
      }

      ids[place.name] = DeskId { room, desk }
      standing[spot] = place.name
    }
  }

  ids
}

fn seat_entrants(file: PlanFile, entrants: [Entrant], own_desk_wait: Millis) -> List<Ledger> {
  questions = file.sections.map(section => Size(section.questions))
  needed = Set.of(entrants.flat_map(entrant => entrant.candidate.needs))
  var ledgers = file.rooms.map(room => Ledger(room.desks, needed, own_desk_wait))
  for entrant in entrants {
    edit ledger = ledgers[entrant.start.room]
    id = entrant.candidate.id
    desk = entrant.start.desk
    sheet = Sheet.blank(questions, entrant.allowance)
    is_new = ledger.enroll(Transfer { candidate: entrant.candidate, sheet, hops: 0 })
    if not is_new { panic("each entrant has an id of their own") }

    if ledger.seating.objection(desk, entrant.candidate) is some(objection) {
      places = ledger.seating.places
      reason = match objection {
        :taken => "someone else starts there"
        :lacks(need) => "it doesn't offer {need}"
        :same_variant_at(other) => "it adjoins {places[other].name}, with the same variant"
      }

      fail Mistake { message: "{entrant.name} can't start at {places[desk].name}: {reason}" }
    }

    ledger.seat(id, desk)
  }

  ledgers
}
