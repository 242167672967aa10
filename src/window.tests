type ShortLength = Int where 1 <= it <= 4
type Happened { ages: List<u8>, faults: u8 }

test "the totals are those of the latest periods" (length: ShortLength, history: List<Happened>) {
  var window = Window.new(length)
  for i, period in history {
    var reuses = empty_histogram
    for age in period.ages { reuses[age] += 1 }
    window.add(reuses, period.faults)

    latest = history[..i + 1].last_items(length)
    ages = latest.flat_map(each => each.ages)
    expect window.faults == latest.sum(each => Int(each.faults))
    expect window.reuses.sum() == ages.size
    for age in ages {
      expect window.reuses[age] == ages.count(other => other == age)
    }
  }
}
