// How --budget lists several settings, and which it names as the best.
import server/scenarios { CommandResult, run_command, write_file }
import ../main { with_tool }

// web is used every ten minutes, and cron every hour.
fn hourly_trace() -> Text {
  var trace = "0 start web 262144\n0 start cron 131072\n"
  for time in 5..21_599 by 600 {
    trace.add("{time} touch web 0-299\n")
    if time % 3600 == 3005 { trace.add("{time} touch cron 0-19999\n") }
  }

  trace + "21599 stop cron\n"
}

test "every pairing has a row, by window and then by limit" with scenarios {
  expected = """
    window  limit  mean saved  share   faults  worst slot  slots over  meets
    30m         0     1.3 GiB  89.2%  120,000      20,000           6     no
    30m     1,000     1.3 GiB  89.2%  129,900      20,000          17     no
    1h          0     1.2 GiB  79.1%   20,000      20,000           1     no
    1h      1,000     1.2 GiB  79.1%   20,000      20,000           1     no
    2h          0   971.1 MiB  63.2%        0           0           0    yes
    2h      1,000   971.1 MiB  63.2%        0           0           0    yes

    Budget: 500 in 30m
    Slots: 24, of which 0 may be over
    Best: --fault-limit 0 --period 2m --window 2h

    """

  with_tool(() => {
    write_file("day.trace", hourly_trace())
    options = "--budget 500 --fault-limit 0,1000 --window 30m,1h,2h"
    expect run_command("day.trace {options}") == CommandResult { stdout: expected }
    expect run_command(options, input: hourly_trace()) == CommandResult { stdout: expected }
  })
}

test "savings that look the same are compared exactly, and a tie goes to the earlier"
    with scenarios {
  expected = """
    window  limit  mean saved  share  faults  worst slot  slots over  meets
    2m          0     3.1 GiB  79.9%       0           0           0    yes
    2m          9     3.1 GiB  79.9%      16          10           0    yes
    2m          5     3.1 GiB  79.9%      16          10           0    yes
    1m          0     3.4 GiB  89.9%       0           0           0    yes
    1m          9     3.4 GiB  89.9%      18          10           0    yes
    1m          5     3.4 GiB  89.9%      18          10           0    yes

    Budget: 100 in 5m
    Slots: 3, of which 0 may be over
    Best: --fault-limit 9 --period 10s --window 1m

    """

  with_tool(() => {
    touches = List.filled_by(20, i => "{30 * i} touch big 0\n").join("")
    options = "--budget 100 --slot 5m --period 10s --window 2m,1m --fault-limit 0,9,5"
    expect run_command(options, input: "0 start big 1000000\n{touches}600 stop big\n")
      == CommandResult { stdout: expected }
  })
}

test "of two settings that save the same, the best has fewer faults" with scenarios {
  expected = """
    window  limit  mean saved  share  faults  worst slot  slots over  meets
    40s         5     7.2 KiB  45.0%       4           2           0    yes
    40s         0     7.2 KiB  45.0%       0           0           0    yes

    Budget: 10 in 50s
    Slots: 3, of which 0 may be over
    Best: --fault-limit 0 --period 10s --window 40s

    """

  with_tool(() => {
    touches = List.filled_by(6, i => "{20 * i} touch a 0\n").join("")
    options = "--budget 10 --slot 50s --period 10s --window 40s --fault-limit 5,0"
    expect run_command(options, input: "0 start a 4\n{touches}")
      == CommandResult { stdout: expected }
  })
}

test "a comma always parts two limits" with scenarios {
  expected = """
    window  limit  mean saved  share  faults  worst slot  slots over  meets
    30m         1     7.3 MiB  72.9%     200         100           0    yes
    30m       500     7.5 MiB  74.7%     200         100           0    yes

    Budget: 100 in 30m
    Slots: 5, of which 0 may be over
    Best: --fault-limit 500 --period 2m --window 30m

    """

  with_tool(() => {
    options = "--budget 100 --fault-limit 1,500"
    input = "0 start web 2560\n2400 touch web 0-99\n4800 touch web 0-99\n7200 stop web\n"
    expect run_command(options, input) == CommandResult { stdout: expected }
  })
}
