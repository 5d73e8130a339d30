// exam-desks run PLAN [DRILL] [--brief] [--seed N]
// exam-desks stress PLAN [--runs N] [--seed N]
import cli
import io
import json
import system
import ./drill { Drill }
import ./plan { Mistake, Plan }
import ./report
import ./simulation
import ./stress

// Simulates a practice exam in which computers fail, and their candidates move to spare desks.
data Options {
  seed: Int = 1,  // the same seed always gives the same result
  command: Command,
}

type Command =
  | run(plan: cli.File, drill: cli.File?, Run)  // run one exam, and report every move
  | stress(plan: cli.File, Stress)  // run many with random faults, and stop if a rule is broken

data Run {
  brief: Bool,  // print only each room's servers, and each candidate's desk
}

type Runs = Int where it >= 1

data Stress {
  runs: Runs = 100,  // how many exams to run
}

Run is cli.Cli
Stress is cli.Cli
Options is cli.Cli { command as "COMMAND" }

// Each holds the message for the user.
type Failure = broken_rule(Text) | bad_input(Text) | lost_output(Text)

fn load<T: Owned>(file: cli.File, parse: fn([u8]) -> T fails Mistake) -> T {
  contents = io.read(file.path()) catch e { fail Failure.bad_input("{e}") }
  parse(contents) catch mistake { fail Failure.bad_input("{file.path()}: {mistake.message}") }
}

fn print(text: Str) {
  io.with_stdout(add => add(text)) catch e {
    fail Failure.lost_output("the output is incomplete: {e}")
  }
}

fn run_exam(plan_file: cli.File, drill_file: cli.File?, seed: Int, is_brief: Bool) {
  center = load(plan_file, contents => Plan.read(contents))
  script = if drill_file is some(file) {
    load(file, contents => Drill.read(contents, center))
  } else {
    Drill {}
  }

  run = simulation.run(center, script, seed) catch broken {
    fail Failure.broken_rule(report.describe_breach(center, broken))
  }

  print(
    if is_brief {
      report.describe_briefly(center, run)
    } else {
      report.describe(center, script, run)
    }
  )
}

// If a drill finds a problem, it's printed, so that `run` can show that again.
fn stress_plan(plan_file: cli.File, runs: Runs, seed: Int) {
  center = load(plan_file, contents => Plan.read(contents))
  totals = stress.search(center, runs, seed) catch finding {
    print(json.pretty(json.encode(finding.script)) + "\n")
    fail Failure.broken_rule(report.describe_finding(center, finding))
  }

  print(report.describe_totals(totals))
}

fn main() -> u8 {
  options = cli.read<Options>("exam-desks") catch e { return cli.report(e) }
  match options.command {
    :run(plan_file, drill_file, how) => run_exam(plan_file, drill_file, options.seed, how.brief)
    :stress(plan_file, how) => stress_plan(plan_file, how.runs, options.seed)
  } catch failure {
    (code, message) = match failure {
      :broken_rule(message) => (1, message)
      :bad_input(message) => (2, message)
      :lost_output(message) => (3, message)
    }

    return io.report(u8(code), "exam-desks: {system.unquoted_line(message)}")
  }

  0
}
