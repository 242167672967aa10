// The help, and which command lines are refused.
import server/scenarios { CommandResult, run_command }
import ../main { refusal, small_options, web_within_db, with_tool }

test "the help" with scenarios {
  expected = """
    usage: coldtune [options] [TRACE]
    Replays a trace of page accesses, learns how long each container's pages should sit idle before
    they move to slow memory, and reports the memory saved against the faults suffered.
      TRACE            the trace, or standard input if it's left out
      --fault-limit N  the most faults that a container should suffer in one window (required)
      --period TIME    the time between scans (120s by default)
      --window TIME    how far back each decision looks (30m by default)
      --budget N       compare lists of limits and windows, as in 30m,1h, against N faults in a slot (at least 0)
      --slot TIME      with --budget, the time over which faults are counted (30m by default)
      --tolerance N    with --budget, the percentage of slots that may be over, 2 by default (0 to 100)
      --only TEXT      replay just the containers whose names begin with TEXT
      --decisions      list the decisions as tab-separated lines, in place of the report
      -h, --help

    """

  with_tool(() => {
    expect run_command(each("--help", "-h")) == CommandResult { stdout: expected }
  })
}

test "a wrong command line" with scenarios {
  with_tool(() => {
    for (arguments, message) in [
      ("", "--fault-limit"),
      ("--fault-limit -1", "--fault-limit"),
      ("--fault-limit 1 --period 0s", "whole number of seconds"),
      ("--fault-limit 1 --period 1500ms", "whole number of seconds"),
      ("--fault-limit 1 --window 0s", "whole number of seconds"),
      ("--fault-limit 1 --window 1m", "multiple of --period"),
      ("--fault-limit 1 --window 5m", "multiple of --period"),
    ] {
      result = run_command("trace {arguments}")
      expect result.exit_code == 2 and result.stdout == "" and result.stderr.contains(message)
    }
  })
}

test "a wrong budget, slot or tolerance" with scenarios {
  with_tool(() => {
    for (arguments, message) in [
      ("--budget -1", "--budget must be at least 0, and not too large"),
      ("--budget 1 --decisions", "--budget can't be used with --decisions"),
      ("--slot 30m", "--slot needs --budget"),
      ("--tolerance 2", "--tolerance needs --budget"),
      ("--budget 1 --slot 0s", "--slot: must be a whole number of seconds, and at least 1s"),
      ("--budget 1 --slot 1m", "--slot must be a multiple of --period"),
      ("--budget 1 --period 7m --window 14m", "--slot must be a multiple of --period"),
      ("--budget 1 --tolerance -1", "--tolerance must be 0 to 100"),
      ("--budget 1 --tolerance 101", "--tolerance must be 0 to 100"),
      ("--budget 1 --tolerance 2.5", "--tolerance has to be an integer"),
    ] {
      expect run_command("trace --fault-limit 1 {arguments}")
        == refusal(2, "{message} (see --help)")
    }

    // The default slot only has to suit the period if there's a budget.
    expect run_command("trace --fault-limit 1 --period 7m --window 14m").exit_code == 0
  })
}

fn numbers_up_to(last: Int) -> Text { List.filled_by(last, i => "{i + 1}").join(",") }

test "a wrong list" with scenarios {
  too_many = "--fault-limit and --window make more than 32 settings"
  leading_zero = "--fault-limit lists a number with a leading zero: write 1000, and not 1,000"
  no_window = "--window has to be a length of time, such as 250ms, 30s or 1h30m"
  with_tool(() => {
    for (arguments, message) in [
      ("--fault-limit {numbers_up_to(33)}", too_many),
      ("--fault-limit {numbers_up_to(11)} --window 2m,4m,6m", too_many),
      ("--fault-limit 1,000", leading_zero),
      ("--fault-limit 01,2", leading_zero),
      ("--fault-limit 1,+05", leading_zero),
      ("--fault-limit 1,", "--fault-limit has to be an integer"),
      ("--fault-limit 1,,2", "--fault-limit has to be an integer"),
      ("--fault-limit 1,x", "--fault-limit has to be an integer"),
      ("--fault-limit 1,-2", "--fault-limit must be at least 0, and not too large"),
      ("--fault-limit 1,2,+1", "--fault-limit lists the same limit twice"),
      ("--fault-limit 1 --window ,1h", no_window),
      ("--fault-limit 1 --window 1h,30", no_window),
      (
        "--fault-limit 1 --window 1h,0s",
        "--window: must be a whole number of seconds, and at least 1s",
      ),
      ("--fault-limit 1 --window 1h,5m", "--window must be a multiple of --period"),
      ("--fault-limit 1 --window 60m,30m,1h", "--window lists the same window twice"),
    ] {
      expect run_command("trace --budget 500 {arguments}") == refusal(2, "{message} (see --help)")
    }

    expect run_command("trace --fault-limit 0,1")
      == refusal(2, "--fault-limit can only be a list with --budget (see --help)")
    expect run_command("trace --fault-limit 0 --window 30m,1h")
      == refusal(2, "--window can only be a list with --budget (see --help)")
  })
}

test "32 settings are allowed, and so are a single limit's leading zeros" with scenarios {
  with_tool(() => {
    most = run_command("trace --budget 0 --fault-limit {numbers_up_to(16)} --window 2m,4m")
    expect most.exit_code == 0 and most.stdout.count(" yes\n") == 32

    options = "trace {each("", "--budget 0")} --fault-limit"
    expect run_command("{options} 007")
      == CommandResult { stdout: run_command("{options} 7").stdout }
  })
}

test "an empty --only is refused" with scenarios {
  with_tool(() => {
    expect run_command("--fault-limit 100 {each("--only ''", "--only=")}", input: web_within_db)
      == refusal(2, "--only: can't be empty (see --help)")
  })
}

const second_only = "--only: can only be given once (see --help)"

test "a second --only is refused, even with the same text" with scenarios {
  with_tool(() => {
    options = each(
      "--budget 100 --fault-limit 100 --only batch --only web",
      "--fault-limit 100 --decisions --only web --only web",
    )

    expect run_command(options, input: "0 start web 10\n0 start batch 10\n3600 stop web\n")
      == refusal(2, second_only)
  })
}

// One --only, and how many of the other arguments come before it.
data Only { is_web: Bool, is_joined: Bool, place: u8 }
type Onlys = List<Only> where 1 <= it.size <= 4

test "no --only is ever dropped, however and wherever it's written" (onlys: Onlys) with scenarios {
  others: List<Text> = ["trace", small_options, each("", "--decisions", "--budget 1")]
  var arguments = copy others
  for only in onlys {
    text = if only.is_web { "web" } else { "job" }
    written = if only.is_joined { "--only={text}" } else { "--only {text}" }
    arguments.insert(only.place % (arguments.size + 1), written)
  }

  with_tool(() => {
    result = run_command(arguments.join(" "))
    if onlys.size > 1 {
      expect result == refusal(2, second_only)
    } else {
      alone = "{others.join(" ")} --only {if onlys[0].is_web { "web" } else { "job" }}"
      expect result == CommandResult { stdout: run_command(alone).stdout }
    }
  })
}

test "of any other option that's repeated, the last counts" with scenarios {
  with_tool(() => {
    earlier = "--fault-limit 9 --period 5s --window 5s --budget 9 --slot 5s --tolerance 9"
    options = "{small_options} --budget 0 --slot 10s --tolerance 50"
    expect run_command("trace {earlier} {options}")
      == CommandResult { stdout: run_command("trace {options}").stdout }
  })
}
