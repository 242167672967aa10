// What --only chooses, and what the command prints then.
import server/scenarios { CommandResult, run_command, write_file }
import ../main { small_options, web_within_db, with_tool }
import ../report

test "--only chooses the names that begin with exactly its text" with scenarios {
  trace = """
    0 start web-1 1024
    0 start database-primary 4096
    0 start web-2 2048
    0 start myweb-1 256
    0 start Web-3 256
    0 start web 256
    2400 touch web-1 0-199
    2500 touch database-primary 0-4095
    3000 touch web-2 0-9
    3000 touch myweb-1 0-255
    3600 stop web-1

    """

  expected = """
    container   memory  threshold  slow at end  mean saved  share  faults  worst window
    web-1      4.0 MiB        40m      3.2 MiB     1.7 MiB  43.4%     200           200
    web-2      8.0 MiB         2m      8.0 MiB     4.0 MiB  49.9%      10            10

    Saved: 5.7 MiB of 12.0 MiB (47.8%), on average over 1h
    Faults: 210
    Containers that went over the limit of 100 in 30m: 1 of 2

    """

  with_tool(() => {
    write_file("host.trace", trace)
    options = "--fault-limit 100 --only web-"
    expect run_command("host.trace {options}") == CommandResult { stdout: expected }
    expect run_command(options, input: trace) == CommandResult { stdout: expected }
  })
}

test "with --only, the clock is still the whole trace's" with scenarios {
  expected = """
    container   memory  threshold  slow at end  mean saved  share  faults  worst window
    web        1.0 MiB        10s      1.0 MiB   938.7 KiB  91.6%      64            64

    Saved: 704.0 KiB of 768.0 KiB (91.6%), on average over 6m40s
    Faults: 64
    Containers that went over the limit of 100 in 20s: 0 of 1

    """

  with_tool(() => {
    options = "--fault-limit 100 --period 10s --window 20s --only web"
    expect run_command(options, input: web_within_db) == CommandResult { stdout: expected }
  })
}

test "the chosen containers' decisions and rows are in the order of their starts" with scenarios {
  trace = """
    0 start job-b 10
    0 start db 50
    0 start job-a 20
    35 touch job-a 0-4
    35 touch db 0-9
    45 stop job-b
    50 start job-b 8
    90 stop db

    """

  decisions = """
    time\tcontainer\tthreshold\tmoved\tfast\tslow
    20\tjob-b\t10\t10\t0\t10
    20\tjob-a\t10\t20\t0\t20
    40\tjob-a\t30\t0\t5\t15
    60\tjob-a\t10\t5\t0\t20
    70\tjob-b\t10\t8\t0\t8

    """

  rows = """
    container    memory  threshold  slow at end  mean saved  share  faults  worst window
    job-b      40.0 KiB        10s     40.0 KiB    22.2 KiB  55.5%       0             0
    job-b      32.0 KiB        10s     32.0 KiB    16.0 KiB  50.0%       0             0

    Saved: 18.2 KiB of 34.2 KiB (53.2%), on average over 1m30s
    Faults: 0
    Containers that went over the limit of 0 in 20s: 0 of 2

    """

  with_tool(() => {
    (options, stdout) = each(("--decisions --only job", decisions), ("--only job-b", rows))
    expect run_command("{small_options} {options}", input: trace) == CommandResult { stdout }
  })
}

test "a neighbor that isn't chosen has no say in the best setting" with scenarios {
  trace = """
    0 start web 2560
    0 start cron 2560
    600 touch web 0-9
    3000 touch cron 0-999
    4200 touch web 10-19
    6000 touch cron 0-999
    9000 touch cron 0-999
    10000 stop cron

    """

  expected = """
    window  limit  mean saved  share  faults  worst slot  slots over  meets
    30m         0     8.2 MiB  81.9%      10          10           0    yes
    30m       100     8.2 MiB  81.9%      10          10           0    yes
    1h          0     6.4 MiB  63.8%      10          10           0    yes
    1h        100     6.4 MiB  63.9%      10          10           0    yes

    Budget: 50 in 30m
    Slots: 6, of which 0 may be over
    Best: --fault-limit 100 --period 2m --window 30m

    """

  with_tool(() => {
    options = "--budget 50 --fault-limit 0,100 --window 30m,1h --only web"
    expect run_command(options, input: trace) == CommandResult { stdout: expected }
  })
}

test "no container matches, even in an empty trace" with scenarios {
  with_tool(() => {
    (options, stdout) = each(
      ("", "No container matches.\n"),
      ("--budget 5 --window 30m,1h", "No container matches.\n"),
      ("--decisions", report.decisions_header),
    )

    expect run_command("--fault-limit 100 {options} --only cache", input: each(web_within_db, ""))
      == CommandResult { stdout }
  })
}

test "the text of --only is no pattern or list, and isn't trimmed" with scenarios {
  with_tool(() => {
    only = each("w*", "w.b", "^web", "web,job", "web ", " ", "/")
    expect run_command("trace {small_options} --only '{only}'")
      == CommandResult { stdout: "No container matches.\n" }
    expect run_command("{small_options} --only é*", input: "0 start é*1 1\n0 start é1 1\n")
      == CommandResult { stdout: run_command(small_options, input: "0 start é*1 1\n").stdout }
  })
}
