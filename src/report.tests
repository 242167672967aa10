const ten_minutes = Policy { period: 60, window: 600, fault_limit: 1000 }

// No two of the numbers are alike, so none can stand in for another. Both containers have more
// faults than the limit, but web's worst window just meets it.
const web = Summary {
  name: "web",
  pages: 1024,
  lifetime: 4000,
  threshold: 3,
  slow_pages: 768,
  slow_page_seconds: 512 * 4000,
  faults: 2500,
  worst_window: 1000,
}

const job = Summary {
  name: "job",
  pages: 4096,
  lifetime: 1000,
  threshold: none,
  slow_pages: 256,
  slow_page_seconds: 3072 * 1000,
  faults: 1700,
  worst_window: 1001,
}

// Over the 5,000 seconds they save 5,120,000 of their 8,192,000 page-seconds.
test "each column and total has its own number" {
  expected = """
    container    memory  threshold  slow at end  mean saved  share  faults  worst window
    web         4.0 MiB         3m      3.0 MiB     2.0 MiB  50.0%   2,500         1,000
    job        16.0 MiB       none      1.0 MiB    12.0 MiB  75.0%   1,700         1,001

    Saved: 4.0 MiB of 6.4 MiB (62.5%), on average over 1h23m20s
    Faults: 4,200
    Containers that went over the limit of 1,000 in 10m: 1 of 2

    """

  expect text(Outcome { policy: ten_minutes, duration: 5000, containers: [web, job] }) == expected
}

test "a decision to have no threshold" {
  decision = Decision { time: 120, threshold: none, moved: 0, fast: 5, slow: 7 }
  expect decision_line("web", decision, ten_minutes) == "120\tweb\tnone\t0\t5\t7\n"
}
