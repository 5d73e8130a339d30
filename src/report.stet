// Writes up a run for the staff.
import printf
import unicode
import ./desk { Screen }
import ./drill { Drill, Fault }
import ./observer { BrokenRule, Move, Resumption }
import ./plan { DeskId, Plan }
import ./sheet { Millis }
import ./simulation { Run, Takeover }
import ./stress { Finding, Totals }

pub fn describe(center: Plan, script: Drill, run: Run) -> Text {
  faults =
    script.faults.filter(fault => fault.starts() <= run.ended_at).sorted_by(fault => fault.at)
  takeovers = if center.standbys.any(standby => standby is not none) {
    titled("Takeovers", run.takeovers.map(takeover => takeover_line(center, takeover)))
  } else {
    []
  }

  traffic = run.traffic
  lines = titled("Faults", faults.map(fault => fault_line(fault)))
    + takeovers
    + titled("Moves", run.moves.flat_map(move => move_lines(center, move)))
    + titled("Candidates", candidate_lines(center, run))
    + [
      "Messages: {traffic.sent} sent, {traffic.lost} lost, {traffic.repeated} repeated, {traffic.blocked} stopped by a fault.",
      "{finishers(run)} finished by {clock(run.ended_at)}. No rule was broken.",
    ]

  printable(lines)
}

// Leaves out all the times, so that two plans' runs can be compared line by line.
pub fn describe_briefly(center: Plan, run: Run) -> Text {
  var lines = center.rooms.map(room => "{room.name}: served by {room.name}")
  for takeover in run.takeovers {
    lines[takeover.room].add(", then {center.rooms[takeover.by].name}")
  }

  for id, entrant in center.entrants {
    status = if run.outcomes[id].is_finished { "finished" } else { "unfinished" }
    lines.push("{entrant.name}: {last_desk(center, run, id)}, {status}")
  }

  lines.push("{finishers(run)} finished. No rule was broken.")
  printable(lines)
}

pub fn describe_breach(center: Plan, broken: BrokenRule) -> Text {
  name = center.entrants[broken.candidate].name
  "a rule was broken for {name} at {clock(broken.at)}: {broken.breach.text}"
}

pub fn describe_finding(center: Plan, finding: Finding) -> Text {
  problem = match finding.problem {
    :broken(broken) => describe_breach(center, broken)
    :unfinished(candidate) => "{center.entrants[candidate].name} didn't finish"
  }

  "with this drill and --seed {finding.seed}, {problem}"
}

pub fn describe_totals(totals: Totals) -> Text {
  """
    Exams: {totals.runs}
    Faults: {totals.faults}
    Moves: {totals.moves}, with {totals.between_rooms} to another room
    Restarts at the same desk: {totals.restarts}
    Everyone finished, and no rule was broken.

    """
}

fn printable(lines: [Text]) -> Text {
  lines.map(line => printf.replace_control_chars(line) + "\n").join("")
}

fn finishers(run: Run) -> Text {
  "{run.outcomes.count(outcome => outcome.is_finished)} of {run.outcomes.size}"
}

fn titled(title: Str, lines: [Text]) -> List<Text> {
  var all: List<Text> = [title]
  for line in lines { all.push("  {line}") }
  if lines.is_empty() { all.push("  none") }
  all.push("")
  all
}

fn fault_line(fault: Fault) -> Text {
  end = fault.ends().map(at => "until {clock(at)}") else "for good"
  "{clock(fault.starts())}  {fault.kind.name.replace("_", " ")}: {fault.target}, {end}"
}

fn takeover_line(center: Plan, takeover: Takeover) -> Text {
  Takeover { at, room, by } = takeover
  "{clock(at)}  {center.rooms[by].name}'s server took over {center.rooms[room].name}"
}

fn move_lines(center: Plan, move: Move) -> List<Text> {
  from = desk_name(center, move.from)
  route = match move.to {
    none => "{from} -> no desk was found"
    some(to) if move.is_restart => "{desk_name(center, to)} restarted"
    some(to) => "{from} -> {desk_name(center, to)}"
  }

  var lines: List<Text> = ["{clock(move.at)}  {center.entrants[move.candidate].name}: {route}"]
  if move.resumed is some(resumed) {
    lines += resumption_lines(center, resumed).map(line => "         {line}")
  } else if move.to is not none {
    lines.push("         never resumed there")
  }

  lines
}

fn resumption_lines(center: Plan, resumed: Resumption) -> List<Text> {
  screen = resumed.screen
  (used, left) = clocks(screen)
  recovered = answered(screen).with_noun("answer", "answers")
  redo = if resumed.answers_to_redo > 0 {
    " ({resumed.answers_to_redo} unsaved to redo)"
  } else {
    ""
  }

  [
    "resumed at {clock(resumed.at)} with {used} used and {left} left, {seconds(resumed.credited)} s credited",
    "{recovered} recovered{redo}: {answer_strip(center, screen)}",
  ]
}

// Each section's answers, with a dot for a blank, and in brackets if the section is closed.
fn answer_strip(center: Plan, screen: Screen) -> Text {
  var strips = List<Text>(), first = 0
  for number, section in center.sections {
    letters = screen.answers[first..first + section.questions]
      .map(answer => answer.choice.map(choice => choice.name.upper_ascii()) else ".")
      .join("")
    strips.push(
      if number < screen.closed { "{section.name} [{letters}]" } else { "{section.name} {letters}" }
    )
    first += section.questions
  }

  strips.join("  ")
}

fn candidate_lines(center: Plan, run: Run) -> List<Text> {
  var rows: List<List<Text>> = [
    ["Name", "Desk", "Moves", "Answers", "Closed", "Used", "Left", "Allowed", "Credited", "Status"],
  ]

  for id, entrant in center.entrants {
    outcome = run.outcomes[id]
    kept = outcome.kept
    moves = run.moves.filter(move => move.candidate == id and not move.is_restart)
    (used, left) = clocks(kept)
    status = if not outcome.is_finished {
      "UNFINISHED"
    } else if kept.remaining == 0 {
      "time up"
    } else {
      "submitted"
    }

    rows.push([
      printf.replace_control_chars(entrant.name),
      printf.replace_control_chars(last_desk(center, run, id)),
      "{moves.count(move => move.to is not none)}",
      "{answered(kept)}/{kept.answers.size}",
      "{kept.closed}/{center.sections.size}",
      used,
      left,
      clock(entrant.allowance),
      "{seconds(outcome.credited)} s",
      status,
    ])
  }

  table_text = unicode.format_table(rows, [
    :left,
    :left,
    :right,
    :right,
    :right,
    :right,
    :right,
    :right,
    :right,
    :left,
  ])
  table_text.lines().map(line => Text(line))
}

fn last_desk(center: Plan, run: Run, candidate: Int) -> Text {
  last = run.moves.last_where(move => move.candidate == candidate and not move.is_restart)
  id = if last is some(move) { move.to } else { center.entrants[candidate].start }
  id.map(found => center.place(found).name) else "none"
}

fn desk_name(center: Plan, id: DeskId) -> Text {
  "{center.rooms[id.room].name} {center.place(id).name}"
}

fn answered(screen: Screen) -> Int { screen.answers.count(answer => answer.choice is not none) }

// The time used is rounded down and the time left up, so that they still add up to the allowance.
fn clocks(screen: Screen) -> (Text, Text) {
  (clock(screen.used), clock(screen.remaining.round_up(1000)))
}

fn clock(time: Millis) -> Text {
  whole = time / 1000
  "{whole / 3600}:{(whole / 60 % 60).zero_pad(2)}:{(whole % 60).zero_pad(2)}"
}

fn seconds(time: Millis) -> Int { (time + 500) / 1000 }

expect clock(3_725_999) == "1:02:05"
