import ./fixtures { small_center }
import ./layouts { small_layout, small_plan }

fn mistake_after(from: Str, to: Str) -> Text {
  _ = Plan.read(small_plan.replace(from, to)) catch e { return e.message }
  "no mistake"
}

test "a plan gives each candidate a desk, and an allowance with their extra time" {
  center = small_center()
  expect center.entrants.map(entrant => entrant.allowance) == [600_000, 600_000, 720_000, 600_000]
  expect center.entrants[3].start == DeskId { room: 1, desk: 0 }
  expect center.find_desk("S2") == DeskId { room: 1, desk: 1 }

  blank = center.opening_ledgers[0].records[2].sheet
  expect blank.allowance == 720_000
  expect blank.answers.map(answer => answer.section) == [0, 0, 0, 0, 0, 0, 1, 1, 1, 1]
}

test "the starting desks have to keep the seating rules" {
  expect mistake_after(`"desk": "N2"`, `"desk": "N1"`)
    == "Bilal can't start at N1: someone else starts there"
  expect mistake_after(`"desk": "N3"`, `"desk": "N9"`)
    == "Charu can't start at N9: it doesn't offer wheelchair"
  expect mistake_after(`"B", "desk": "N2"`, each(`"A", "desk": "N5"`, `"a ", "desk": "N5"`))
    == "Bilal can't start at N5: it adjoins N1, with the same variant"
  expect mistake_after(`"desk": "N2"`, `"desk": "X"`) == "Bilal starts at X, which no room has"
}

test "names and spots are used once" {
  expect mistake_after(`"South"`, `"North"`) == "two rooms are named North"
  expect mistake_after(`"Dev"`, `"Asha"`) == "two candidates are named Asha"
  expect mistake_after(`"S2"`, `"N9"`) == "two desks are named N9"
  expect mistake_after(`"N4", "row": 2`, `"N4", "row": 1`)
    == "desks N1 and N4 stand in the same spot"
}

test "a standby is another room in the plan" {
  expect small_center().standbys == [none, none]
  mutual = small_plan
    .replace(`"name": "North",`, `"standby": "South", "name": "North",`)
    .replace(`"name": "South",`, `"standby": "North", "name": "South",`)
  expect Plan.read(mutual).standbys == [1, 0]

  name = each("Annex", "South", "north", "")
  expect mistake_after(`"South",`, `"South", "standby": "#",`.replace("#", name))
    == "South's standby has to be another room, and \"{name}\" isn't one"
}

test "the wait for one's own desk is a whole number of seconds up to 900, and none by default" {
  expect small_center().own_desk_wait == 0
  seconds = each(0, 1, 900)
  expect small_layout().with_wait(seconds).plan().own_desk_wait == seconds * 1000

  wrong = each("-1", "901", "1.5", `"120"`, "null", "true", "[]", "99999999999999999999")
  expect mistake_after(`"minutes"`, `"wait_seconds": #, "minutes"`.replace("#", wrong))
    .contains("wait_seconds")
}

test "a misspelled field is refused, so that no need is dropped" {
  expect mistake_after(`"needs"`, `"need"`).contains("need isn't allowed here")
}

test "an exam has some time and some questions" {
  expect mistake_after(`"minutes": 10`, `"minutes": 0`).contains("must be 1 to 1440")
  expect mistake_after(`"questions": 4`, `"questions": 0`).contains("must be 1 to 1000")
  expect Plan.read(`{"minutes": 1, "sections": [], "rooms": [], "candidates": []}`) fails Mistake {
    message: "the exam has no sections",
  }
}

type Word = ramp | lamp | scribe

fn plan_listing(words: [Word]) -> Plan {
  listed = words.map(word => "\"{word.name}\"").join(",")
  Plan.read(small_plan.replace(`["wheelchair"]`, "[{listed}]"))
}

test "each need, and each thing that a desk offers, counts once" (words: List<Word>) {
  center = plan_listing(words)
  distinct = Word.all.count(word => words.has(word))
  expect center.opening_ledgers[0].records[2].candidate.needs.size == distinct
  expect center.opening_ledgers[0].seating.places[2].access.size == distinct
}

test "an access desk is one that offers what someone needs, even if they start in another room" {
  south = Plan.read(small_plan).opening_ledgers[1].seating
  expect south.is_access(1) and not south.is_access(0)

  no_needs = Plan.read(small_plan.replace(`"needs": ["wheelchair"], `, ""))
  expect not no_needs.opening_ledgers[1].seating.is_access(1)
}
