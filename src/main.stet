// coldtune [TRACE] --fault-limit N
// coldtune [TRACE] --budget N --fault-limit N,... --window TIME,...
//
// Reads the command line, and prints the report. The only other module that uses a port is input.
import cli
import io
import system
import ./choices { Span }
import ./damage { BadLine }
import ./input { Input }
import ./policy { Budget, Percent, Plan, Policies }
import ./replay { Outcome, Replay }
import ./report

// Replays a trace of page accesses, learns how long each container's pages should sit idle before
// they move to slow memory, and reports the memory saved against the faults suffered.
data Options {
  trace: cli.FileOrDash?,  // the trace, or standard input if it's left out
  fault_limit: Text,  // the most faults that a container should suffer in one window
  period: Span = 2m,  // the time between scans
  window: Text = "30m",  // how far back each decision looks
  budget: Size?,  // compare lists of limits and windows, as in 30m,1h, against N faults in a slot
  slot: Span?,  // with --budget, the time over which faults are counted (30m by default)
  tolerance: Percent?,  // with --budget, the percentage of slots that may be over, 2 by default
  only: AtMostOnePrefix,  // replay just the containers whose names begin with TEXT
  decisions: Bool,  // list the decisions as tab-separated lines, in place of the report
}
  where budget is none or not decisions, "--budget can't be used with --decisions",
    budget is not none or slot is none, "--slot needs --budget",
    budget is not none or tolerance is none, "--tolerance needs --budget",
    budget is none or (slot else default_slot).seconds() % period.seconds() == 0,
    "--slot must be a multiple of --period"

type Prefix = Text where not it.is_empty(), "can't be empty"

// With a single value, a second --only would silently replace the first.
type AtMostOnePrefix = List<Prefix> where it.size <= 1, "can only be given once"

const default_slot = 30m
const default_tolerance = 2

Options is cli.Cli {
  trace as "TRACE",
  fault_limit as "--fault-limit N",
  window as "--window TIME",
  only as "--only TEXT"
}

fn Options.chosen_budget(self) -> Budget? {
  Budget {
    faults: try @budget,
    slot: (@slot else default_slot).seconds(),
    tolerance: @tolerance else default_tolerance,
  }
}

fn read_command_line() -> (Options, Policies) {
  options = cli.read<Options>("coldtune", prints_help: false)
  budget = options.chosen_budget()
  policies = choices.policies(options.fault_limit, options.window, options.period, budget)
  (options, policies)
}

// cli says that any list can be repeated, but --only is only a list so that a repeat is refused.
fn help_text(lines: [LogLine]) -> Text {
  lines.map(line => "{line}\n").join("").replace(" (can be repeated)", "")
}

type LostOutput { reason: io.Error }

fn LostOutput.report(self) -> u8 { io.report(3, "coldtune: output was lost: {@reason}") }

fn replay_trace(take trace: Input, policies: Policies, options: Options) -> List<Outcome> {
  only = options.only.first() else ""
  var state = Replay.new(Plan { policies, lists_decisions: options.decisions, only })
  while trace.next(state.names()) is some(pieces) {
    var lines = ""
    state.add(pieces, (name, decision) => {
      lines.add(report.decision_line(name, decision, policies[0]))
    }) catch bad {
      print(lines)
      fail bad
    }

    print(lines)
  }

  state.finish()
}

fn print(text: Str) {
  if text.is_empty() { return }
  io.write_stdout(text) catch reason { fail LostOutput { reason } }
}

fn run(options: Options, policies: Policies) {
  // Nothing is printed until the trace has been opened, and a read of it has worked.
  claim before io.write_stdout(_) { io.Reader.fill returned _ or io.File.read_exact returned _ }

  trace = Input.open(options.trace?.path())
  if options.decisions { print(report.decisions_header) }
  outcomes = replay_trace(trace, policies, options)
  if options.decisions { return }

  if not options.only.is_empty() and outcomes[0].containers.is_empty() {
    print(report.no_match)
  } else if policies[0].budget is not none {
    print(report.comparison(outcomes))
  } else {
    print(report.text(outcomes[0]))
  }
}

fn main() -> u8 {
  // Lost output ends the program with 3, whatever it was.
  claim if io.write_stdout failed _ { result == 3 }

  // There's no other way to print. These two of cli's would only print the help.
  claim never uses Stdout except [io.write_stdout, cli.read, cli.report]
  claim before cli.read<Options>(prints_help: prints_help) { not prints_help }
  claim before cli.report(error) { error.reason is not :help }

  (options, policies) = read_command_line() catch e {
    if e.reason is not :help { return cli.report(e) }
    print(help_text(e.help)) catch lost { return lost.report() }
    return 0
  }

  run(options, policies) catch e {
    return match e {
      BadLine(bad) =>
        io.report(1, "coldtune: line {bad.number}: {system.unquoted_line(bad.problem.message())}")
      io.Error(reason) => io.report(2, "coldtune: {reason}")
      LostOutput(lost) => lost.report()
    }
  }

  0
}
