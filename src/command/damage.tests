// How the command refuses a trace that's damaged, or that can't be read.
import server/scenarios { CommandResult, run_command, write_file }
import ../main { refusal, small_options, web_within_db, with_tool }
import ../report

const bad_size = "expected a number of pages, from 1 to 2^33"

test "a damaged trace gets a line number and no report" with scenarios {
  with_tool(() => {
    expect run_command(small_options, input: "# x\n0 start a 2\n\n1 touch a 2\n")
      == refusal(1, "line 4: there's no page 2: the container's last is 1")
    expect run_command(small_options, input: "0 start a 2\n1 tou")
      == refusal(1, "line 2: expected start, touch or stop after the time")
    expect run_command(small_options, input: "0 stop a") == refusal(1, "line 1: a isn't running")
    expect run_command(small_options, input: "0 start a 2\n0 start a 2")
      == refusal(1, "line 2: a is already running")
    expect run_command(small_options, input: "5 start a 2\n4 stop a")
      == refusal(1, "line 2: the time is before the previous event's, which was 5")
    expect run_command(small_options, input: "\n0 start a 2\n1 touch a 1-0\n#{" ".repeat(80)}")
      == refusal(1, "line 3: a range of pages ends before it begins")
    expect run_command(small_options, input: "0 start a 2\r")
      == refusal(1, "line 1: expected a number of pages, from 1 to 2^33")
  })
}

test "the decisions before a damaged line are still listed" with scenarios {
  with_tool(() => {
    expect run_command("--decisions {small_options}", input: "0 start a 2\n20 stop b\n60 stop a\n")
      == CommandResult {
        ..refusal(1, "line 2: b isn't running"),
        stdout: "{report.decisions_header}20\ta\t10\t2\t0\t2\n",
      }
  })
}

test "so are those before a time that goes back" with scenarios {
  with_tool(() => {
    input = "0 start web 10\n45 touch web 0\n44 stop web\n"
    expect run_command("--decisions {small_options}", input) == CommandResult {
      ..refusal(1, "line 3: the time is before the previous event's, which was 45"),
      stdout: "{report.decisions_header}20\tweb\t10\t10\t0\t10\n",
    }
  })
}

test "damage is refused ahead of a later container, however large that is" with scenarios {
  with_tool(() => {
    pages = each(1 << 33, 1 << 48)
    expect run_command(small_options, input: "0 start a 1\n0 stop b\n0 start c {pages}\n")
      == refusal(1, "line 2: b isn't running")
  })
}

test "a container that's too large is refused, as one of no pages is" with scenarios {
  with_tool(() => {
    pages = each("8796093022208", "68719476736", "8589934593", "9".repeat(30), "0")
    expect run_command("--fault-limit 100", input: "0 start web 1000\n60 start db {pages}\n")
      == refusal(1, "line 2: {bad_size}")
    expect run_command("--fault-limit 100", input: "0 start db {pages}\n3600 stop db\n")
      == refusal(1, "line 1: {bad_size}")

    after_damage = "0 start web 10\n5 touch web 10\n9 start db {pages}\n"
    expect run_command("--fault-limit 100", input: after_damage)
      == refusal(1, "line 2: there's no page 10: the container's last is 9")

    after_decision = "0 start web 10\n50 touch web 0\n200 start db {pages}\n400 stop web\n"
    options = "--fault-limit 0 --period 20s --window 40s --decisions"
    expect run_command(options, input: after_decision) == CommandResult {
      ..refusal(1, "line 3: {bad_size}"),
      stdout: "{report.decisions_header}40\tweb\t20\t10\t0\t10\n",
    }
  })
}

test "a damaged trace gets no comparison" with scenarios {
  with_tool(() => {
    input = "0 start a 10\n7200 touch a 0-9\n7300 touch a 10\n"
    expect run_command("--budget 5 --fault-limit 0,100 --window 30m,1h", input)
      == refusal(1, "line 3: there's no page 10: the container's last is 9")
  })
}

test "damage to a container that isn't chosen still gets no report" with scenarios {
  with_tool(() => {
    options = "--fault-limit 100 {each("", "--budget 5")} --only {each("web", "cache")}"
    expect run_command(options, input: web_within_db + "500 touch db 100\n")
      == refusal(1, "line 5: there's no page 100: the container's last is 99")
  })
}

test "a range past the end of a container that isn't chosen is refused" with scenarios {
  with_tool(() => {
    input = "0 start web 10\n0 start db 100\n3600 touch db 5 90-100\n7200 stop web\n"
    expect run_command("--fault-limit 100 --only web", input)
      == refusal(1, "line 3: there's no page 100: the container's last is 99")
  })
}

test "a missing file gets no report" with scenarios {
  with_tool(() => {
    expect run_command("x {small_options}") == refusal(2, "\"x\": no such file or folder")
  })
}

test "a missing file or a folder gets no header" with scenarios {
  with_tool(() => {
    write_file("traces/day.trace", "0 start web 10\n")
    expect run_command("nosuch.trace --fault-limit 100 --decisions")
      == refusal(2, "\"nosuch.trace\": no such file or folder")
    expect run_command("traces --fault-limit 100 --decisions")
      == refusal(2, "\"traces\": it's a folder")
  })
}

test "a trace that's empty, or damaged from its first line, gets the header" with scenarios {
  with_tool(() => {
    (text, outcome) = each(
      ("", CommandResult {}),
      ("0 stop a\n", refusal(1, "line 1: a isn't running")),
      ("0 start a 0\n", refusal(1, "line 1: {bad_size}")),
    )

    write_file("other", text)
    expected = CommandResult { ..outcome, stdout: report.decisions_header }
    expect run_command("other --fault-limit 100 --decisions") == expected
    expect run_command("--fault-limit 100 --decisions", input: text) == expected
  })
}
