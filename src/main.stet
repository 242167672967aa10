// coldtune [TRACE] --fault-limit N
//
// Reads the command line, and prints the report. The only other module that uses a port is input.
import cli
import io
import system
import ./damage { BadLine }
import ./input { Input }
import ./policy { Policy, Seconds }
import ./replay { Outcome, Replay }
import ./report

// Replays a trace of page accesses, learns how long each container's pages should sit idle before
// they move to slow memory, and reports the memory saved against the faults suffered.
data Options {
  trace: cli.FileOrDash?,  // the trace, or standard input if it's left out
  fault_limit: Size,       // the most faults that a container should suffer in one window
  period: Span = 2m,       // the time between scans
  window: Span = 30m,      // how far back each decision looks
  decisions: Bool,         // list the decisions as tab-separated lines, in place of the report
} where window.seconds() % period.seconds() == 0, "--window must be a multiple of --period"

Options is cli.Cli { trace as "TRACE" }

type Span = Duration where is_span(it), "must be a whole number of seconds, and at least 1s"

fn is_span(span: Duration) -> Bool {
  span >= 1s
    and Seconds.of(span.seconds()) is not none
    and Duration.from_seconds(span.seconds()) == span
}

fn Options.policy(self) -> Policy {
  Policy { period: @period.seconds(), window: @window.seconds(), fault_limit: @fault_limit }
}

type LostOutput { reason: io.Error }

fn LostOutput.report(self) -> u8 { io.report(3, "coldtune: output was lost: {@reason}") }

fn replay_trace(take trace: Input, options: Options) -> Outcome {
  policy = options.policy()
  var state = Replay.new([policy], options.decisions)
  while trace.next(state.names) is some(pieces) {
    var lines = ""
    state.add(pieces, (name, decision) => {
      lines.add(report.decision_line(name, decision, policy))
    }) catch bad {
      print(lines)
      fail bad
    }

    print(lines)
  }

  state.finish()[0]
}

fn print(text: Str) {
  if text.is_empty() { return }
  io.write_stdout(text) catch reason { fail LostOutput { reason } }
}

fn run(options: Options) {
  // Nothing is printed until the trace has been opened, and a read of it has worked.
  claim before io.write_stdout(_) { io.Reader.fill returned _ or io.File.read_exact returned _ }

  trace = Input.open(options.trace?.path())
  if options.decisions { print(report.decisions_header) }
  outcome = replay_trace(trace, options)
  if not options.decisions { print(report.text(outcome)) }
}

fn main() -> u8 {
  // Lost output ends the program with 3, whatever it was.
  claim if io.write_stdout failed _ { result == 3 }

  // There's no other way to print. These two of cli's would only print the help.
  claim never uses Stdout except [io.write_stdout, cli.read, cli.report]
  claim before cli.read<Options>(prints_help: prints_help) { not prints_help }
  claim before cli.report(error) { error.reason is not :help }

  options = cli.read<Options>("coldtune", prints_help: false) catch e {
    if e.reason is not :help { return cli.report(e) }
    print(e.help.map(line => "{line}\n").join("")) catch lost { return lost.report() }
    return 0
  }

  run(options) catch e {
    return match e {
      BadLine(bad) =>
        io.report(1, "coldtune: line {bad.number}: {system.unquoted_line(bad.problem.message())}")
      io.Error(reason) => io.report(2, "coldtune: {reason}")
      LostOutput(lost) => lost.report()
    }
  }

  0
}
