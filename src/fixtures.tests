// Small things that the tests share.
import ./drill { Fault, Kind }
import ./layouts { small_layout, small_plan }
import ./ledger { Ledger }
import ./plan { Plan }
import ./seating { Health, Seating }
import ./sheet { Choice, Sheet }

pub fn small_center() -> Plan { Plan.read(small_plan) }

// The sheet after answering its first question and working for a second.
pub fn worked_on(take sheet: Sheet, choice: Choice) -> Sheet {
  expect sheet.answer(0, choice)
  sheet.spend(1000)
  sheet
}

// The north room, with Asha, Bilal and Charu at desks 0, 1 and 2, each in its term 1.
pub fn north() -> Ledger { small_center().opening_ledgers[0] }

pub fn north_with_wait(seconds: Int) -> Ledger {
  small_layout().with_wait(seconds).plan().opening_ledgers[0]
}

// Just these desks of the room are working.
pub fn working(room: Seating, desks: [Int], failed_circuits: [Text] = []) -> Health {
  Health {
    is_working: List.filled_by(room.places.size, desk => desks.has(desk)),
    failed_circuits: Set.of(failed_circuits),
  }
}

pub fn fault(at: Int, kind: Kind, target: Str, lasts: Int? = none) -> Fault {
  Fault { at, kind, target, lasts: lasts.map(seconds => drill.Seconds(seconds)) }
}
