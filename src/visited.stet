// Ranges of one container's pages that have all been used since the last scan, so that a range
// which is repeated needn't visit them again. It can leave any out, which only costs time.
import sorted
import ./pages { Range }

// Each range's first page, by its last. Those that overlap or adjoin are kept as one.
pub type Visited { firsts: sorted.SortedMap<Int, Size> }
  claim @firsts.is_valid()

pub spec fn Visited.has(self, page: Int) -> Bool {
  any entry in @firsts.entries() { entry.value <= page <= entry.key }
}

pub fn Visited.new() -> Visited {
  claim every page: Int { not result.has(page) }

  Visited { firsts: sorted.SortedMap.new() }
}

// Returns the range that has the page, or else the next one after it.
pub inline fn Visited.next_from(self, page: Int) -> Range? {
  claim if result is some(range) {
    page <= range.last and every other in range.first..=range.last { @has(other) }
  }

  if @firsts.is_empty() { return none }
  var later = @firsts.iter().at_least(page)
  entry = try later.next()
  Range { first: entry.value, last: Size(entry.key) }
}

pub fn Visited.add(edit self, range: Range) {
  claim every page: Int { not @has(page) or (old self).has(page) or range.has(page) }

  var joined = range
  while @next_from(joined.first - 1) is some(other) and other.first <= joined.last + 1 {
    invariant every page: Int {
      if @has(page) or joined.has(page) { (old self).has(page) or range.has(page) }
    }

    joined = Range { first: min(joined.first, other.first), last: max(joined.last, other.last) }
    _ = @firsts.remove(other.last)
  }

  _ = @firsts.put(joined.last, joined.first)
}
