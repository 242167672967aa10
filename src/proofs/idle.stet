// Why catching up with many scans at once does to a page what those scans would have done in turn.
part of idle

// What a stored page stands for now.
pub spec fn Scans.caught_up(self, saved: Saved) -> Page {
  (page, missed) = (saved.page, @count - saved.scan_count)
  idle_for = if page.is_used { max(missed - 1, 0) } else { page.age + missed }
  Page {
    age: min(idle_for, max_age),
    is_used: page.is_used and missed == 0,
    is_slow: idle_for >= @slow_after or (page.is_slow and @slow_after > max_age),
  }
}

// How the page is stored once it has caught up.
pub spec fn Scans.brought_up(self, saved: Saved) -> Saved {
  Saved { page: @caught_up(saved), scan_count: @count }
}

// True if these scans could have come after the page was stored like this.
pub spec fn Scans.explains(self, saved: Saved) -> Bool {
  (page, missed) = (saved.page, @count - saved.scan_count)
  0 <= saved.scan_count <= @count
    and 0 <= page.age <= max_age
    and (not page.is_used or (page.age == 0 and not page.is_slow))
    and (not page.is_slow or page.age + missed >= min(@slow_after, max_age))
}

// Catching up doesn't change what a page stands for, and a page that's used then stands for itself.
pub proof fn stays_caught_up(scans: Scans, saved: Saved) {
  require scans.explains(saved)
  claim scans.explains(scans.brought_up(saved))
  claim scans.caught_up(scans.brought_up(saved)) == scans.caught_up(saved)
  claim scans.explains(Saved { page: rules.just_used(), scan_count: scans.count })
  claim scans.caught_up(Saved { page: rules.just_used(), scan_count: scans.count })
    == rules.just_used()
}
