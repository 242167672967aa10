// These tests run the real main on a simulated machine. So do those in command/, which are grouped
// by subject and share the helpers here.
import server/scenarios { CommandResult, run_command, start_command, write_file }

// Worked by hand, with scans every 10s, a window of 20s and no faults allowed:
// - web: pages 2 and 3 move at 20. Page 2 faults at 25, so the threshold is 20s at 30 and 40. That
//   moves pages 0 and 1 at 40. It saves 2 * 5 + 1 * 15 + 3 * 5 = 40 of its 180 page-seconds.
// - job: stops before it has run for a whole window.
const small_trace = """
  # A server and a short job
  0 start web 4
  12 touch web 0-1
  15 start job 256
  25 touch web 2
  30 stop job
  45 stop web
  """

pub const small_options = "--period 10s --window 20s --fault-limit 0"

const small_report = """
  container    memory  threshold  slow at end  mean saved  share  faults  worst window
  web        16.0 KiB        20s     12.0 KiB     3.6 KiB  22.2%       1             1
  job         1.0 MiB       none          0 B         0 B   0.0%       0             0

  Saved: 3.6 KiB of 357.3 KiB (0.9%), on average over 45s
  Faults: 1
  Containers that went over the limit of 0 in 20s: 1 of 2

  """

pub const web_within_db =
  "0 start db 100\n100 start web 256\n130 touch web 0-63\n400 touch db 0-99\n"

pub fn with_tool(scene: fn()) {
  scenarios.run(main, autostart: false, files: [("trace", small_trace)], scene)
}

pub fn refusal(exit_code: u8, message: Str) -> CommandResult {
  CommandResult { exit_code, stderr: "coldtune: {message}\n" }
}

test "a trace from a file or from standard input" with scenarios {
  with_tool(() => {
    expected = CommandResult { stdout: small_report }
    expect run_command("trace {small_options}") == expected
    expect run_command(small_options, input: small_trace) == expected
    expect run_command("- {small_options}", input: small_trace.replace("\n", "\r\n")) == expected
  })
}

test "the decisions" with scenarios {
  expected = """
    time\tcontainer\tthreshold\tmoved\tfast\tslow
    20\tweb\t10\t2\t2\t2
    30\tweb\t20\t0\t3\t1
    40\tweb\t20\t2\t1\t3

    """

  with_tool(() => {
    expect run_command("trace --decisions {small_options}") == CommandResult { stdout: expected }
  })
}

test "pages that come back after 255 periods leave no threshold for a window" with scenarios {
  expected = """
    time\tcontainer\tthreshold\tmoved\tfast\tslow
    5\tdb\t1\t100\t0\t100
    301\tdb\tnone\t0\t10\t90
    306\tdb\t1\t10\t0\t100

    """

  with_tool(() => {
    options = "--fault-limit 9 --period 1s --window 5s --decisions"
    input = "0 start db 100\n300 touch db 0-9\n310 stop db\n"
    expect run_command(options, input) == CommandResult { stdout: expected }
  })
}

test "exactly as many faults as the limit still meets it" with scenarios {
  expected = """
    time\tcontainer\tthreshold\tmoved\tfast\tslow
    20\tat\t10\t100\t0\t100
    20\tpast\t10\t100\t0\t100
    40\tpast\t30\t0\t6\t94
    50\tat\t10\t5\t0\t100
    60\tpast\t10\t6\t0\t100

    """

  with_tool(() => {
    options = "--fault-limit 5 --period 10s --window 20s --decisions"
    input = "0 start at 100\n0 start past 100\n35 touch at 0-4\n35 touch past 0-5\n70 stop at\n"
    expect run_command(options, input) == CommandResult { stdout: expected }
  })
}

test "a use at the very time of a scan comes after it" with scenarios {
  expected = """
    container   memory  threshold  slow at end  mean saved  share  faults  worst window
    before     1.0 MiB        10s      1.0 MiB   448.0 KiB  43.7%       0             0
    at         1.0 MiB        10s      1.0 MiB   384.0 KiB  37.5%      64            64

    Saved: 832.0 KiB of 2.0 MiB (40.6%), on average over 40s
    Faults: 64
    Containers that went over the limit of 100 in 20s: 0 of 2

    """

  with_tool(() => {
    options = "--fault-limit 100 --period 10s --window 20s"
    input =
      "0 start before 256\n0 start at 256\n19 touch before 0-63\n20 touch at 0-63\n40 stop at\n"
    expect run_command(options, input) == CommandResult { stdout: expected }
  })
}

test "a trace and its options can be written loosely" with scenarios {
  expected = """
    container   memory  threshold  slow at end  mean saved  share  faults  worst window
    web        4.0 MiB        40m      3.6 MiB     1.9 MiB  46.7%     101           101

    Saved: 1.9 MiB of 4.0 MiB (46.7%), on average over 1h
    Faults: 101
    Containers that went over the limit of 100 in 30m: 1 of 1

    """

  with_tool(() => {
    options = "- --fault-limit 5 --window 1h --fault-limit 0100 --window 30m"
    input = "\u{feff}# One server\r\n\r\n0 start web 1024\r\n  2400  touch\tweb 007 100-199 \r\n3600 stop web"
    expect run_command(options, input) == CommandResult { stdout: expected }
  })
}

test "output that can't be written isn't a success" with scenarios {
  with_tool(() => {
    options = each("", "--decisions", "--budget 1", "--only cache")
    process = start_command("trace {small_options} {options}")
    process.close_output()
    expect process.wait_for_exit(1m) == 3
  })
}

test "help that can't be written isn't a success either" with scenarios {
  with_tool(() => {
    process = start_command(each("--help", "-h"))
    process.close_output()
    expect process.wait_for_exit(1m) == 3
    expect process.stderr() == "coldtune: output was lost: \"standard output\": it's closed\n"
  })
}

test "a trace with no containers, or with no time" with scenarios {
  with_tool(() => {
    expect run_command(small_options) == CommandResult { stdout: "The trace has no containers.\n" }
    expect run_command(small_options, input: "7 start a 1").stdout
      .contains("Saved: - of - (-), on average over 0s")
  })
}
