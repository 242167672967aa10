// Each touch is a time and its faults. A slot is 100s, and is over with more than 3 faults.
fn tally_of(started: Seconds, touches: [(Seconds, Size)], stopped: Seconds) -> Tally {
  var slots = Slots.new(Budget { faults: 3, slot: 100, tolerance: 0 }, started)
  for (time, faults) in touches { slots.add(time, faults) }
  slots.tally(stopped)
}

test "a slot includes its first second, and goes by the trace's clock" {
  expect tally_of(50, [(199, 3), (200, 3)], 250) == Tally { count: 3, over: 0, worst: 3 }
  expect tally_of(50, [(100, 3), (199, 3)], 250) == Tally { count: 3, over: 1, worst: 6 }
}

test "a slot is over once, however many more faults it gets" {
  expect tally_of(0, [(1, 3), (2, 1), (2, 0), (3, 5), (100, 4)], 100)
    == Tally { count: 2, over: 2, worst: 9 }
}

test "the slots run from that of the start to that of the stop, silent or not" {
  expect tally_of(100, [], 100).count == 1 and tally_of(100, [], 199).count == 1
  expect tally_of(99, [], 100).count == 2 and tally_of(99, [], 1000).count == 11
}
