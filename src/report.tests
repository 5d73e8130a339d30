import ./desk { ShownAnswer }
import ./fixtures { small_center }
import ./network { Traffic }
import ./observer { Outcome }
import ./sheet { Choice }

// `letters` has a choice or a dot for each question.
fn screen_of(letters: Str, closed: Int, used: Millis, remaining: Millis) -> Screen {
  answers = letters.char_list().map(letter => {
    ShownAnswer { choice: Choice.from_name("{letter}"), is_saved: true }
  })

  Screen { candidate: 0, mode: :paused, answers, closed, used, remaining }
}

fn at(room: Int, desk: Int) -> DeskId { DeskId { room, desk } }

test "the report shows every move, the answers recovered and the seconds credited" {
  script = Drill {
    faults: [
      Fault { at: 440, kind: :desk_crash, target: "N4", lasts: 60 },
      Fault { at: 400, kind: :power_cut, target: "front" },
      Fault { at: 9000, kind: :server_crash, target: "North" },
    ],
  }

  moved = Resumption {
    at: 582_000,
    screen: screen_of("ab.dab" + "c...", 1, 398_400, 201_600),
    answers_to_redo: 1,
    credited: 183_600,
  }

  restarted = Resumption {
    at: 503_000,
    screen: screen_of("d.........", 0, 498_000, 102_000),
    answers_to_redo: 0,
    credited: 5000,
  }

  moves: List<Move> = [
    Move { candidate: 0, at: 418_000, from: at(0, 0), to: at(0, 3) },
    Move { candidate: 2, at: 419_000, from: at(0, 2) },
    Move { candidate: 0, at: 459_000, from: at(0, 3), to: at(1, 1), resumed: moved },
    Move {
      candidate: 3,
      at: 502_000,
      from: at(1, 0),
      is_restart: true,
      to: at(1, 0),
      resumed: restarted,
    },
  ]

  outcomes: List<Outcome> = [
    Outcome {
      kept: screen_of("ab.dabccca", 2, 590_100, 9900),
      is_finished: true,
      credited: 183_700,
    },
    Outcome { kept: screen_of("aaaaaab...", 1, 600_000, 0), is_finished: true, credited: 40 },
    Outcome { kept: screen_of("cc........", 0, 399_000, 321_000), is_finished: false, credited: 0 },
    Outcome { kept: screen_of("d.........", 0, 600_000, 0), is_finished: true, credited: 5000 },
  ]

  run = Run {
    ended_at: 1_400_000,
    moves,
    outcomes,
    traffic: Traffic { sent: 900, lost: 30, repeated: 2, blocked: 1 },
  }

  expect describe(small_center(), script, run) == """
    Faults
      0:06:40  power cut: front, for good
      0:07:20  desk crash: N4, until 0:08:20

    Moves
      0:06:58  Asha: North N1 -> North N4
               never resumed there
      0:06:59  Charu: North N3 -> no desk was found
      0:07:39  Asha: North N4 -> South S2
               resumed at 0:09:42 with 0:06:38 used and 0:03:22 left, 184 s credited
               6 answers recovered (1 unsaved to redo): Physics [AB.DAB]  Maths C...
      0:08:22  Dev: South S1 restarted
               resumed at 0:08:23 with 0:08:18 used and 0:01:42 left, 5 s credited
               1 answer recovered: Physics D.....  Maths ....

    Candidates
      Name   Desk  Moves  Answers  Closed     Used     Left  Allowed  Credited  Status
      Asha   S2        2     9/10     2/2  0:09:50  0:00:10  0:10:00     184 s  submitted
      Bilal  N2        0     7/10     1/2  0:10:00  0:00:00  0:10:00       0 s  time up
      Charu  none      0     2/10     0/2  0:06:39  0:05:21  0:12:00       0 s  UNFINISHED
      Dev    S1        0     1/10     0/2  0:10:00  0:00:00  0:10:00       5 s  time up

    Messages: 900 sent, 30 lost, 2 repeated, 1 stopped by a fault.
    3 of 4 finished by 0:23:20. No rule was broken.

    """
}

test "a breach names the candidate, the time and the rule" {
  expect describe_breach(small_center(), BrokenRule {
    at: 61_000,
    candidate: 1,
    breach: :section_reopened,
  }) == "a rule was broken for Bilal at 0:01:01: a closed section is open again"
}

test "a finding gives the seed that repeats it" {
  finding = Finding { script: Drill {}, seed: 42, problem: :unfinished(3) }
  expect describe_finding(small_center(), finding)
    == "with this drill and --seed 42, Dev didn't finish"
}
