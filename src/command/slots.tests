// How --budget counts slots, and how many of them it lets be over.
import server/scenarios { CommandResult, run_command }
import ../main { with_tool }

const slots_of_100s = "--budget 3 --slot 100s --period 10s --window 20s --fault-limit 1000"

// a has 5 slots, b has 4 and the second a has 2. Only a's from 300 is over: the faults at 199 and
// 200 are in different slots, and 3 isn't more than the budget.
const slotted_trace = """
  50 start a 100
  199 touch a 0-2
  200 touch a 3-5
  250 start b 10
  390 touch a 6-7
  399 touch a 8-9
  400 stop a
  400 start a 20
  500 touch b 0

  """

test "a setting meets the budget if its slots that are over are within the tolerance"
    with scenarios {
  met = """
    window  limit  mean saved  share  faults  worst slot  slots over  meets
    20s     1,000   327.0 KiB  93.1%      11           4           1    yes

    Budget: 3 in 1m40s
    Slots: 11, of which 1 may be over
    Best: --fault-limit 1000 --period 10s --window 20s

    """

  missed = """
    window  limit  mean saved  share  faults  worst slot  slots over  meets
    20s     1,000   327.0 KiB  93.1%      11           4           1     no

    Budget: 3 in 1m40s
    Slots: 11, of which 0 may be over
    Best: none

    """

  with_tool(() => {
    (tolerance, stdout) = each((10, met), (9, missed))
    expect run_command("{slots_of_100s} --tolerance {tolerance}", input: slotted_trace)
      == CommandResult { stdout }
  })
}

test "short jobs don't loosen the budget" with scenarios {
  expected = """
    window  limit  mean saved  share  faults  worst slot  slots over  meets
    10m       100     7.6 MiB  75.5%   1,000       1,000           1     no
    1h        100         0 B   0.0%       0           0           0    yes

    Budget: 100 in 30m
    Slots: 63, of which 0 may be over
    Short containers, left out of the tolerance: 60
    Best: --fault-limit 100 --period 2m --window 1h

    """

  with_tool(() => {
    jobs = List.filled_by(60, i => "{10 * i} start job{i} 1\n{10 * i + 5} stop job{i}\n").join("")
    input = "0 start db 2560\n{jobs}2400 touch db 0-999\n3600 stop db\n"
    expect run_command("--budget 100 --fault-limit 100 --window 10m,1h", input)
      == CommandResult { stdout: expected }
  })
}

// edge runs for exactly a slot. Each less runs for a second less, and late until the trace's end.
test "a container is short if it runs for less than a slot" with scenarios {
  trace = """
    0 start a 100
    50 start edge 10
    60 start less 10
    90 touch a 0-9
    150 stop edge
    159 stop less
    160 start less 10
    259 stop less
    260 start late 10
    299 touch a 0

    """

  expected = """
    window  limit  mean saved  share  faults  worst slot  slots over  meets
    20s     1,000   404.9 KiB  90.9%      11          10           1    yes

    Budget: 3 in 1m40s
    Slots: 10, of which 2 may be over
    Short containers, left out of the tolerance: 3
    Best: --fault-limit 1000 --period 10s --window 20s

    """

  with_tool(() => {
    expect run_command("{slots_of_100s} --tolerance 40", input: trace)
      == CommandResult { stdout: expected }
  })
}

test "the number of short containers has commas" with scenarios {
  with_tool(() => {
    input = List.filled_by(1000, _ => "0 start job 1\n0 stop job\n").join("")
    expect run_command(slots_of_100s, input).stdout.contains("left out of the tolerance: 1,000\n")
  })
}

test "a short container's slot can be over, whatever the tolerance" with scenarios {
  expected = """
    window  limit  mean saved  share  faults  worst slot  slots over  meets
    20s     1,000   302.2 KiB  75.5%      10          10           1     no

    Budget: 3 in 1m40s
    Slots: 1, of which 0 may be over
    Short containers, left out of the tolerance: 1
    Best: none

    """

  with_tool(() => {
    input = "0 start job 100\n60 touch job 0-9\n90 stop job\n"
    expect run_command("{slots_of_100s} --tolerance 100", input)
      == CommandResult { stdout: expected }
  })
}

test "only the chosen containers are counted as short" with scenarios {
  trace = """
    0 start web-1 100
    10 start job 1
    15 stop job
    20 start web-2 10
    25 stop web-2
    150 touch web-1 0-9
    200 stop web-1

    """

  expected = """
    window  limit  mean saved  share  faults  worst slot  slots over  meets
    20s     1,000   356.0 KiB  88.7%      10          10           1    yes

    Budget: 3 in 1m40s
    Slots: 4, of which 1 may be over
    Short containers, left out of the tolerance: 1
    Best: --fault-limit 1000 --period 10s --window 20s

    """

  with_tool(() => {
    expect run_command("{slots_of_100s} --tolerance 34 --only web-", input: trace)
      == CommandResult { stdout: expected }
  })
}

test "the slots of the longest silence are counted, and not visited" with scenarios {
  expected = """
    window  limit  mean saved  share  faults  worst slot  slots over  meets
    30m         0     1.0 MiB  99.9%      10          10           1    yes

    Budget: 9 in 30m
    Slots: 40,031,996,687,738, of which 800,639,933,754 may be over
    Best: --fault-limit 0 --period 2m --window 30m

    """

  with_tool(() => {
    input = "0 start a 256\n72057594037927936 touch a 0-9\n"
    expect run_command("--budget 9 --fault-limit 0", input) == CommandResult { stdout: expected }
  })
}

test "there can be more slots than fit in 64 bits" with scenarios {
  with_tool(() => {
    input = List.filled_by(300, i => "0 start c{i} 1\n").join("") + "{1 << 56} stop c0\n"
    result = run_command("--budget 1000 --slot 1s --period 1s --window 1s --fault-limit 0", input)
    expect result.stdout.contains("Budget: 1,000 in 1s\n")
    expect result.stdout.contains(
      "Slots: 21,617,278,211,378,381,100, of which 432,345,564,227,567,622 may be over\n"
    )
  })
}

test "a budget for a trace with no containers, or with no time" with scenarios {
  no_time = """
    window  limit  mean saved  share  faults  worst slot  slots over  meets
    30m         0           -      -       0           0           0    yes

    Budget: 0 in 30m
    Slots: 1, of which 0 may be over
    Short containers, left out of the tolerance: 1
    Best: --fault-limit 0 --period 2m --window 30m

    """

  with_tool(() => {
    (input, stdout) = each(("", "The trace has no containers.\n"), ("7 start a 1", no_time))
    expect run_command("--budget 0 --fault-limit 0", input) == CommandResult { stdout }
  })
}
