// These tests run the real main on a simulated machine. So do those in command/, which are grouped
// by subject and share the helpers here.
import server/scenarios { CommandResult, run_command, start_command, write_file }

// Worked by hand, with scans every 10s, a window of 20s and no faults allowed:
// - web: pages 2 and 3 move at 20. Page 2 faults at 25, so the threshold is 20s at 30 and 40. That
//   moves pages 0 and 1 at 40. It saves 2 * 5 + 1 * 15 + 3 * 5 = 40 of its 180 page-seconds.
// - job: stops before it has run for a whole window.
const small_trace = """
  # A server and a short job
  0 start web 4
  12 touch web 0-1
  15 start job 256
  25 touch web 2
  30 stop job
  45 stop web
  """

pub const small_options = "--period 10s --window 20s --fault-limit 0"

const small_report = """
  container    memory  threshold  slow at end  mean saved  share  faults  worst window
  web        16.0 KiB        20s     12.0 KiB     3.6 KiB  22.2%       1             1
  job         1.0 MiB       none          0 B         0 B   0.0%       0             0

  Saved: 3.6 KiB of 357.3 KiB (0.9%), on average over 45s
  Faults: 1
  Containers that went over the limit of 0 in 20s: 1 of 2

  """

pub const web_within_db =
  "0 start db 100\n100 start web 256\n130 touch web 0-63\n400 touch db 0-99\n"

pub fn with_tool(scene: fn()) {
  scenarios.run(main, autostart: false, files: [("trace", small_trace)], scene)
}

pub fn refusal(exit_code: u8, message: Str) -> CommandResult {
  CommandResult { exit_code, stderr: "coldtune: {message}\n" }
}

test "a trace from a file or from standard input" with scenarios {
  with_tool(() => {
    expected = CommandResult { stdout: small_report }
    expect run_command("trace {small_options}") == expected
    expect run_command(small_options, input: small_trace) == expected
    expect run_command("- {small_options}", input: small_trace.replace("\n", "\r\n")) == expected
  })
}

test "the decisions" with scenarios {
  expected = """
    time\tcontainer\tthreshold\tmoved\tfast\tslow
    20\tweb\t10\t2\t2\t2
    30\tweb\t20\t0\t3\t1
    40\tweb\t20\t2\t1\t3

    """

  with_tool(() => {
    expect run_command("trace --decisions {small_options}") == CommandResult { stdout: expected }
  })
}

test "output that can't be written isn't a success" with scenarios {
  with_tool(() => {
    options = each("", "--decisions", "--budget 1", "--only cache")
    process = start_command("trace {small_options} {options}")
    process.close_output()
    expect process.wait_for_exit(1m) == 3
  })
}

test "help that can't be written isn't a success either" with scenarios {
  with_tool(() => {
    process = start_command(each("--help", "-h"))
    process.close_output()
    expect process.wait_for_exit(1m) == 3
    expect process.stderr() == "coldtune: output was lost: \"standard output\": it's closed\n"
  })
}

test "a trace with no containers, or with no time" with scenarios {
  with_tool(() => {
    expect run_command(small_options) == CommandResult { stdout: "The trace has no containers.\n" }
    expect run_command(small_options, input: "7 start a 1").stdout
      .contains("Saved: - of - (-), on average over 0s")
  })
}

// a has 5 slots, b has 4 and the second a has 2. Only a's from 300 is over: the faults at 199 and
// 200 are in different slots, and 3 isn't more than the budget.
const slotted_trace = """
  50 start a 100
  199 touch a 0-2
  200 touch a 3-5
  250 start b 10
  390 touch a 6-7
  399 touch a 8-9
  400 stop a
  400 start a 20
  500 touch b 0

  """

test "a setting meets the budget if its slots that are over are within the tolerance"
    with scenarios {
  options = "--budget 3 --slot 100s --period 10s --window 20s --fault-limit 1000"
  met = """
    window  limit  mean saved  share  faults  worst slot  slots over  meets
    20s     1,000   327.0 KiB  93.1%      11           4           1    yes

    Budget: 3 in 1m40s
    Slots: 11, of which 1 may be over
    Best: --fault-limit 1000 --period 10s --window 20s

    """

  missed = """
    window  limit  mean saved  share  faults  worst slot  slots over  meets
    20s     1,000   327.0 KiB  93.1%      11           4           1     no

    Budget: 3 in 1m40s
    Slots: 11, of which 0 may be over
    Best: none

    """

  with_tool(() => {
    (tolerance, stdout) = each((10, met), (9, missed))
    expect run_command("{options} --tolerance {tolerance}", input: slotted_trace)
      == CommandResult { stdout }
  })
}

test "short jobs don't loosen the budget" with scenarios {
  expected = """
    window  limit  mean saved  share  faults  worst slot  slots over  meets
    10m       100     7.6 MiB  75.5%   1,000       1,000           1     no
    1h        100         0 B   0.0%       0           0           0    yes

    Budget: 100 in 30m
    Slots: 63, of which 0 may be over
    Short containers, left out of the tolerance: 60
    Best: --fault-limit 100 --period 2m --window 1h

    """

  with_tool(() => {
    jobs = List.filled_by(60, i => "{10 * i} start job{i} 1\n{10 * i + 5} stop job{i}\n").join("")
    input = "0 start db 2560\n{jobs}2400 touch db 0-999\n3600 stop db\n"
    expect run_command("--budget 100 --fault-limit 100 --window 10m,1h", input)
      == CommandResult { stdout: expected }
  })
}

const slots_of_100s = "--budget 3 --slot 100s --period 10s --window 20s --fault-limit 1000"

// edge runs for exactly a slot. Each less runs for a second less, and late until the trace's end.
test "a container is short if it runs for less than a slot" with scenarios {
  trace = """
    0 start a 100
    50 start edge 10
    60 start less 10
    90 touch a 0-9
    150 stop edge
    159 stop less
    160 start less 10
    259 stop less
    260 start late 10
    299 touch a 0

    """

  expected = """
    window  limit  mean saved  share  faults  worst slot  slots over  meets
    20s     1,000   404.9 KiB  90.9%      11          10           1    yes

    Budget: 3 in 1m40s
    Slots: 10, of which 2 may be over
    Short containers, left out of the tolerance: 3
    Best: --fault-limit 1000 --period 10s --window 20s

    """

  with_tool(() => {
    expect run_command("{slots_of_100s} --tolerance 40", input: trace)
      == CommandResult { stdout: expected }
  })
}

test "the number of short containers has commas" with scenarios {
  with_tool(() => {
    input = List.filled_by(1000, _ => "0 start job 1\n0 stop job\n").join("")
    expect run_command(slots_of_100s, input).stdout.contains("left out of the tolerance: 1,000\n")
  })
}

test "a short container's slot can be over, whatever the tolerance" with scenarios {
  expected = """
    window  limit  mean saved  share  faults  worst slot  slots over  meets
    20s     1,000   302.2 KiB  75.5%      10          10           1     no

    Budget: 3 in 1m40s
    Slots: 1, of which 0 may be over
    Short containers, left out of the tolerance: 1
    Best: none

    """

  with_tool(() => {
    input = "0 start job 100\n60 touch job 0-9\n90 stop job\n"
    expect run_command("{slots_of_100s} --tolerance 100", input)
      == CommandResult { stdout: expected }
  })
}

test "only the chosen containers are counted as short" with scenarios {
  trace = """
    0 start web-1 100
    10 start job 1
    15 stop job
    20 start web-2 10
    25 stop web-2
    150 touch web-1 0-9
    200 stop web-1

    """

  expected = """
    window  limit  mean saved  share  faults  worst slot  slots over  meets
    20s     1,000   356.0 KiB  88.7%      10          10           1    yes

    Budget: 3 in 1m40s
    Slots: 4, of which 1 may be over
    Short containers, left out of the tolerance: 1
    Best: --fault-limit 1000 --period 10s --window 20s

    """

  with_tool(() => {
    expect run_command("{slots_of_100s} --tolerance 34 --only web-", input: trace)
      == CommandResult { stdout: expected }
  })
}

test "the slots of the longest silence are counted, and not visited" with scenarios {
  expected = """
    window  limit  mean saved  share  faults  worst slot  slots over  meets
    30m         0     1.0 MiB  99.9%      10          10           1    yes

    Budget: 9 in 30m
    Slots: 40,031,996,687,738, of which 800,639,933,754 may be over
    Best: --fault-limit 0 --period 2m --window 30m

    """

  with_tool(() => {
    input = "0 start a 256\n72057594037927936 touch a 0-9\n"
    expect run_command("--budget 9 --fault-limit 0", input) == CommandResult { stdout: expected }
  })
}

test "there can be more slots than fit in 64 bits" with scenarios {
  with_tool(() => {
    input = List.filled_by(300, i => "0 start c{i} 1\n").join("") + "{1 << 56} stop c0\n"
    result = run_command("--budget 1000 --slot 1s --period 1s --window 1s --fault-limit 0", input)
    expect result.stdout.contains("Budget: 1,000 in 1s\n")
    expect result.stdout.contains(
      "Slots: 21,617,278,211,378,381,100, of which 432,345,564,227,567,622 may be over\n"
    )
  })
}

test "a budget for a trace with no containers, or with no time" with scenarios {
  no_time = """
    window  limit  mean saved  share  faults  worst slot  slots over  meets
    30m         0           -      -       0           0           0    yes

    Budget: 0 in 30m
    Slots: 1, of which 0 may be over
    Short containers, left out of the tolerance: 1
    Best: --fault-limit 0 --period 2m --window 30m

    """

  with_tool(() => {
    (input, stdout) = each(("", "The trace has no containers.\n"), ("7 start a 1", no_time))
    expect run_command("--budget 0 --fault-limit 0", input) == CommandResult { stdout }
  })
}

// web is used every ten minutes, and cron every hour.
fn hourly_trace() -> Text {
  var trace = "0 start web 262144\n0 start cron 131072\n"
  for time in 5..21_599 by 600 {
    trace.add("{time} touch web 0-299\n")
    if time % 3600 == 3005 { trace.add("{time} touch cron 0-19999\n") }
  }

  trace + "21599 stop cron\n"
}

test "every pairing has a row, by window and then by limit" with scenarios {
  expected = """
    window  limit  mean saved  share   faults  worst slot  slots over  meets
    30m         0     1.3 GiB  89.2%  120,000      20,000           6     no
    30m     1,000     1.3 GiB  89.2%  129,900      20,000          17     no
    1h          0     1.2 GiB  79.1%   20,000      20,000           1     no
    1h      1,000     1.2 GiB  79.1%   20,000      20,000           1     no
    2h          0   971.1 MiB  63.2%        0           0           0    yes
    2h      1,000   971.1 MiB  63.2%        0           0           0    yes

    Budget: 500 in 30m
    Slots: 24, of which 0 may be over
    Best: --fault-limit 0 --period 2m --window 2h

    """

  with_tool(() => {
    write_file("day.trace", hourly_trace())
    options = "--budget 500 --fault-limit 0,1000 --window 30m,1h,2h"
    expect run_command("day.trace {options}") == CommandResult { stdout: expected }
    expect run_command(options, input: hourly_trace()) == CommandResult { stdout: expected }
  })
}

test "savings that look the same are compared exactly, and a tie goes to the earlier"
    with scenarios {
  expected = """
    window  limit  mean saved  share  faults  worst slot  slots over  meets
    2m          0     3.1 GiB  79.9%       0           0           0    yes
    2m          9     3.1 GiB  79.9%      16          10           0    yes
    2m          5     3.1 GiB  79.9%      16          10           0    yes
    1m          0     3.4 GiB  89.9%       0           0           0    yes
    1m          9     3.4 GiB  89.9%      18          10           0    yes
    1m          5     3.4 GiB  89.9%      18          10           0    yes

    Budget: 100 in 5m
    Slots: 3, of which 0 may be over
    Best: --fault-limit 9 --period 10s --window 1m

    """

  with_tool(() => {
    touches = List.filled_by(20, i => "{30 * i} touch big 0\n").join("")
    options = "--budget 100 --slot 5m --period 10s --window 2m,1m --fault-limit 0,9,5"
    expect run_command(options, input: "0 start big 1000000\n{touches}600 stop big\n")
      == CommandResult { stdout: expected }
  })
}

test "of two settings that save the same, the best has fewer faults" with scenarios {
  expected = """
    window  limit  mean saved  share  faults  worst slot  slots over  meets
    40s         5     7.2 KiB  45.0%       4           2           0    yes
    40s         0     7.2 KiB  45.0%       0           0           0    yes

    Budget: 10 in 50s
    Slots: 3, of which 0 may be over
    Best: --fault-limit 0 --period 10s --window 40s

    """

  with_tool(() => {
    touches = List.filled_by(6, i => "{20 * i} touch a 0\n").join("")
    options = "--budget 10 --slot 50s --period 10s --window 40s --fault-limit 5,0"
    expect run_command(options, input: "0 start a 4\n{touches}")
      == CommandResult { stdout: expected }
  })
}

test "--only chooses the names that begin with exactly its text" with scenarios {
  trace = """
    0 start web-1 1024
    0 start database-primary 4096
    0 start web-2 2048
    0 start myweb-1 256
    0 start Web-3 256
    0 start web 256
    2400 touch web-1 0-199
    2500 touch database-primary 0-4095
    3000 touch web-2 0-9
    3000 touch myweb-1 0-255
    3600 stop web-1

    """

  expected = """
    container   memory  threshold  slow at end  mean saved  share  faults  worst window
    web-1      4.0 MiB        40m      3.2 MiB     1.7 MiB  43.4%     200           200
    web-2      8.0 MiB         2m      8.0 MiB     4.0 MiB  49.9%      10            10

    Saved: 5.7 MiB of 12.0 MiB (47.8%), on average over 1h
    Faults: 210
    Containers that went over the limit of 100 in 30m: 1 of 2

    """

  with_tool(() => {
    write_file("host.trace", trace)
    options = "--fault-limit 100 --only web-"
    expect run_command("host.trace {options}") == CommandResult { stdout: expected }
    expect run_command(options, input: trace) == CommandResult { stdout: expected }
  })
}

test "with --only, the clock is still the whole trace's" with scenarios {
  expected = """
    container   memory  threshold  slow at end  mean saved  share  faults  worst window
    web        1.0 MiB        10s      1.0 MiB   938.7 KiB  91.6%      64            64

    Saved: 704.0 KiB of 768.0 KiB (91.6%), on average over 6m40s
    Faults: 64
    Containers that went over the limit of 100 in 20s: 0 of 1

    """

  with_tool(() => {
    options = "--fault-limit 100 --period 10s --window 20s --only web"
    expect run_command(options, input: web_within_db) == CommandResult { stdout: expected }
  })
}

test "the chosen containers' decisions and rows are in the order of their starts" with scenarios {
  trace = """
    0 start job-b 10
    0 start db 50
    0 start job-a 20
    35 touch job-a 0-4
    35 touch db 0-9
    45 stop job-b
    50 start job-b 8
    90 stop db

    """

  decisions = """
    time\tcontainer\tthreshold\tmoved\tfast\tslow
    20\tjob-b\t10\t10\t0\t10
    20\tjob-a\t10\t20\t0\t20
    40\tjob-a\t30\t0\t5\t15
    60\tjob-a\t10\t5\t0\t20
    70\tjob-b\t10\t8\t0\t8

    """

  rows = """
    container    memory  threshold  slow at end  mean saved  share  faults  worst window
    job-b      40.0 KiB        10s     40.0 KiB    22.2 KiB  55.5%       0             0
    job-b      32.0 KiB        10s     32.0 KiB    16.0 KiB  50.0%       0             0

    Saved: 18.2 KiB of 34.2 KiB (53.2%), on average over 1m30s
    Faults: 0
    Containers that went over the limit of 0 in 20s: 0 of 2

    """

  with_tool(() => {
    (options, stdout) = each(("--decisions --only job", decisions), ("--only job-b", rows))
    expect run_command("{small_options} {options}", input: trace) == CommandResult { stdout }
  })
}

test "a neighbor that isn't chosen has no say in the best setting" with scenarios {
  trace = """
    0 start web 2560
    0 start cron 2560
    600 touch web 0-9
    3000 touch cron 0-999
    4200 touch web 10-19
    6000 touch cron 0-999
    9000 touch cron 0-999
    10000 stop cron

    """

  expected = """
    window  limit  mean saved  share  faults  worst slot  slots over  meets
    30m         0     8.2 MiB  81.9%      10          10           0    yes
    30m       100     8.2 MiB  81.9%      10          10           0    yes
    1h          0     6.4 MiB  63.8%      10          10           0    yes
    1h        100     6.4 MiB  63.9%      10          10           0    yes

    Budget: 50 in 30m
    Slots: 6, of which 0 may be over
    Best: --fault-limit 100 --period 2m --window 30m

    """

  with_tool(() => {
    options = "--budget 50 --fault-limit 0,100 --window 30m,1h --only web"
    expect run_command(options, input: trace) == CommandResult { stdout: expected }
  })
}

test "no container matches, even in an empty trace" with scenarios {
  with_tool(() => {
    (options, stdout) = each(
      ("", "No container matches.\n"),
      ("--budget 5 --window 30m,1h", "No container matches.\n"),
      ("--decisions", report.decisions_header),
    )

    expect run_command("--fault-limit 100 {options} --only cache", input: each(web_within_db, ""))
      == CommandResult { stdout }
  })
}

test "the text of --only is no pattern or list, and isn't trimmed" with scenarios {
  with_tool(() => {
    only = each("w*", "w.b", "^web", "web,job", "web ", " ", "/")
    expect run_command("trace {small_options} --only '{only}'")
      == CommandResult { stdout: "No container matches.\n" }
    expect run_command("{small_options} --only é*", input: "0 start é*1 1\n0 start é1 1\n")
      == CommandResult { stdout: run_command(small_options, input: "0 start é*1 1\n").stdout }
  })
}
