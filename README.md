# Changing Desks Mid-Exam

Simulates a timed practice exam in which computers die, sometimes a row at a time. Desks save to
their room's server over a network that loses, delays and repeats messages. The servers move each
interrupted candidate to a suitable spare desk, in another room if need be, with their answers,
their closed sections and their clock. The report shows every move, the answers recovered and the
seconds credited.

    stet build
    tmp/main run examples/center.json examples/bad-day.json
    tmp/main stress examples/center.json --runs 20

`run PLAN [DRILL]` runs one exam. A move in its report looks like this, where a dot is a blank answer
and brackets mark a closed section:

    0:25:21  Aarav Meena: Hall A11 -> Lab B23
             resumed at 0:27:26 with 0:24:59 used and 0:45:01 left, 146 s credited
             10 answers recovered: Physics [CBDCCBADBB]  Chemistry ..........  Maths ..........

`stress PLAN` runs many exams with random faults. If one breaks a rule or leaves someone unfinished,
it prints that drill and its seed. Both commands take `--seed N`, and a seed always gives the same
result. The exit code is 1 for a broken rule or a failed stress run, 2 for a mistake in the input,
and 3 if output was lost.

## The files
Both are JSON, and a `?` marks a field that can be left out.

**The plan** ([example](examples/center.json))

| Field | Holds |
|-|-|
| `minutes` | The allowance, from 1 to 1,440 |
| `sections` | Each has a `name`, and from 1 to 1,000 `questions` |
| `rooms` | Each has a `name`, `desks` and a `server_circuit`?. A server with no circuit has a battery |
| a desk | A `name` that no other desk has, a `row` and a `column` from 1 to a million, a `circuit`, and `access`?, which lists what it offers in your own words. Skip a column to make an aisle |
| `candidates` | Each has a `name`, a `variant`, a starting `desk`, `needs`? in the same words as `access`, and up to 1,440 `extra_minutes`? |

**The drill** ([example](examples/bad-day.json))

| Field | Holds |
|-|-|
| `network`? | `loss_percent`?, `repeat_percent`? and `max_delay_ms`?, which is 20 by default and at most 60,000. A repeat comes up to a minute late |
| `faults`? | Each has a `kind`, a `target`, the second that it starts `at`, and how many it `lasts`?, each up to a week. With no `lasts`, it never ends |
| a kind | `power_cut` of a circuit, `desk_crash` or `desk_unplugged` of a desk, and `server_crash` or `room_cut_off` (from the other rooms) of a room |

## How it works
- **A desk** ([desk.stet](src/desk.stet)) sends its whole sheet at each change and every 2 seconds.
  It shows as saved only what the server has sent back. It pauses, with the paper hidden and the
  clock stopped, 15 seconds after sending the last report that was answered.
- **A room server** ([server.stet](src/server.stet), [ledger.stet](src/ledger.stet)) gives up a desk
  after 20 seconds of silence, by when that desk has paused. The desk gets a new *term*, so nothing
  that it sends about the old exam counts when it returns.
- **The new desk** ([seating.stet](src/seating.stet)) is chosen from the working ones that suit. It's
  the one with the least access equipment to spare, then one on a circuit that hasn't failed, and then
  the nearest.
- **If no desk suits,** the server asks the other rooms. It gives the exam up to the first that has a
  vacancy, and repeats the handover until it's acknowledged ([protocol.stet](src/protocol.stet)).
- **The clock** resumes from the last save when the candidate signs in at the new desk. All the time in
  between is credited. No node relies on another's time of day.

## What's proved, and what's tested
[NOTES.md](NOTES.md) lists the rules. These parts are proved of each node, for any messages in any order:
- In a room's seating, every desk meets its candidate's needs, no two neighbors have the same variant,
  and nobody has two desks. The chooser finds a desk whenever one that it's told is working would suit.
- A desk shows an answer as saved, or a section as closed, only if it's so in a sheet from the server.
  A server replies to a desk only with the sheet that's on its disk.
- A server never drops a sheet or sets it back. Closed sections stay closed with their answers, the
  time used never falls, the allowance never changes, and an answer is replaced only by a later version.
  For an exam that returns from another room, this is checked as it arrives.
- The time used and the time remaining on a screen add up to the sheet's allowance.
- A save from an old term or an old boot changes nothing on the disk.
- A desk whose lease has run out takes no answers and charges no time. A server takes nobody from a desk
  that it has on record as heard from within a lease's time, unless they've finished.

That these add up to the rules across the whole center is only tested. So are the fairness of the
credit, an exam having one desk and one room at a time, everyone finishing, the reading of the files,
and the report. Every run, yours included, is watched by an observer that shares none of the nodes'
rules ([observer.stet](src/observer.stet), [witness.stet](src/witness.stet)). It follows each screen with its
own notebook and stopwatch, and stops the run at the first breach. The tests put hundreds of random
drills past it.

The simulation takes it that clocks run at the same rate, that a server's disk survives a crash, and
that the invigilator acts on a server's notice at once. A three-hour exam for 900 candidates takes
about 45 seconds.
