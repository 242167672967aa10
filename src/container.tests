fn page(number: Size) -> List<Range> { [Range { first: number, last: number }] }

fn started(pages: PageCount, window: Seconds, fault_limit: Size) -> Container {
  Container.new("web", pages, 0, Policy { period: 10, window, fault_limit })
}

test "nothing moves until the container has run for a whole window" {
  var web = started(4, window: 30, fault_limit: 0)
  expect web.scan(10) == 0 and web.threshold is none
  expect web.scan(20) == 0 and web.threshold is none
  expect web.scan(30) == 4 and web.threshold == 1
}

test "a fault raises the threshold until it has left the window" {
  var web = started(4, window: 20, fault_limit: 0)
  _ = web.scan(10)
  expect web.scan(20) == 4
  web.touch(25, page(0))
  expect web.scan(30) == 0 and web.threshold == 2
  expect web.scan(40) == 0 and web.threshold == 2
  expect web.scan(50) == 1 and web.threshold == 1
}

test "when no threshold would do, no page moves either way" {
  var web = started(4, window: 30, fault_limit: 0)
  for scan in 1..=300 { _ = web.scan(scan * 10) }
  web.touch(3000, page(0))
  for now in [3010, 3020, 3030] {
    expect web.scan(now) == 0 and web.threshold is none
    expect web.pages.slow == 3
  }

  expect web.scan(3040) == 1
}

test "a page faults once, and is saved only until then" {
  var web = started(4, window: 20, fault_limit: 0)
  _ = web.scan(10)
  _ = web.scan(20)
  web.touch(23, page(0) + page(0))
  web.touch(24, page(0))
  expect web.stop(27) == Summary {
    name: "web",
    pages: 4,
    lifetime: 27,
    threshold: 1,
    slow_pages: 3,
    slow_page_seconds: 4 * 3 + 3 * 4,
    faults: 1,
    worst_window: 1,
  }
}
