// The claims say that it has no page that it shouldn't. This also tries that it forgets none, and
// gives each run of them whole, so that a walk can skip that in one step.
test "it agrees with a flag for each page" (added: List<(u8, u8)>) {
  var visited = Visited.new(), flags = List.filled(300, false)
  for (first, more) in added {
    last = Int(first) + more % 16
    visited.add(Range { first, last })
    flags[first..=last].fill(true)
  }

  for page in 0..flags.size {
    next = flags[page..].find(true).map(distance => page + distance)
    expect visited.next_from(page) == next.map(at => Range {
      first: (flags[..at].find_last_where(flag => not flag) else -1) + 1,
      last: at + (flags[at..].find(false) else panic("the last flags are never set")) - 1,
    })
  }
}
