// coldtune [TRACE] --fault-limit N
// coldtune [TRACE] --budget N --fault-limit N,... --window TIME,...
//
// Reads the command line, and prints the report. The only other module that uses a port is input.
import cli
import io
import system
import ./choices { Options }
import ./damage { BadLine }
import ./input { Input }
import ./policy { Plan }
import ./replay { Outcome, Replay }
import ./report

fn read_command_line() -> (cli.FileOrDash?, Plan) {
  options = cli.read<Options>("coldtune", prints_help: false)
  (options.trace, options.plan())
}

type LostOutput { reason: io.Error }

fn LostOutput.report(self) -> u8 { io.report(3, "coldtune: output was lost: {@reason}") }

fn replay_trace(take trace: Input, plan: Plan) -> List<Outcome> {
  var state = Replay.new(plan)
  while trace.next(state.names()) is some(pieces) {
    var lines = ""
    state.add(pieces, (name, decision) => {
      lines.add(report.decision_line(name, decision, plan.policies[0]))
    }) catch bad {
      print(lines)
      fail bad
    }

    print(lines)
  }

  state.finish()
}

fn print(text: Str) {
  if text.is_empty() { return }
  io.write_stdout(text) catch reason { fail LostOutput { reason } }
}

fn run(source: cli.FileOrDash?, plan: Plan) {
  // Nothing is printed until the trace has been opened, and a read of it has worked.
  claim before io.write_stdout(_) { io.Reader.fill returned _ or io.File.read_exact returned _ }

  trace = Input.open(source?.path())
  if plan.lists_decisions { print(report.decisions_header) }
  outcomes = replay_trace(trace, plan)
  if plan.lists_decisions { return }

  if plan.only is not none and outcomes[0].containers.is_empty() {
    print(report.no_match)
  } else if plan.policies[0].budget is not none {
    print(report.comparison(outcomes))
  } else {
    print(report.text(outcomes[0]))
  }
}

fn main() -> u8 {
  // Lost output ends the program with 3, whatever it was.
  claim if io.write_stdout failed _ { result == 3 }

  // There's no other way to print. These two of cli's would only print the help.
  claim never uses Stdout except [io.write_stdout, cli.read, cli.report]
  claim before cli.read<Options>(prints_help: prints_help) { not prints_help }
  claim before cli.report(error) { error.reason is not :help }

  (source, plan) = read_command_line() catch e {
    if e.reason is not :help { return cli.report(e) }
    print(choices.help) catch lost { return lost.report() }
    return 0
  }

  run(source, plan) catch e {
    return match e {
      BadLine(bad) =>
        io.report(1, "coldtune: line {bad.number}: {system.unquoted_line(bad.problem.message())}")
      io.Error(reason) => io.report(2, "coldtune: {reason}")
      LostOutput(lost) => lost.report()
    }
  }

  0
}
