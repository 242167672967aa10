// Why catching up with many scans at once does to a page what those scans would have done in turn.
part of idle

// What a stored page stands for now.
pub spec fn Scans.caught_up(self, stored: Stored) -> Page {
  (page, missed) = (stored.page, @count - stored.scan_count)
  idle_for = if page.is_used { max(missed - 1, 0) } else { page.age + missed }
  Page {
    age: min(idle_for, max_age),
    is_used: page.is_used and missed == 0,
    is_slow: idle_for >= @slow_after or (page.is_slow and @slow_after > max_age),
  }
}

// How the page is stored once it has caught up.
pub spec fn Scans.brought_up(self, stored: Stored) -> Stored {
  Stored { page: @caught_up(stored), scan_count: @count }
}

// True if these scans could have come after the page was stored like this.
pub spec fn Scans.explains(self, stored: Stored) -> Bool {
  (page, missed) = (stored.page, @count - stored.scan_count)
  0 <= stored.scan_count <= @count
    and 0 <= page.age <= max_age
    and (not page.is_used or (page.age == 0 and not page.is_slow))
    and (not page.is_slow or page.age + missed >= min(@slow_after, max_age))
}

// Catching up doesn't change what a page stands for, and a page that's used then stands for itself.
pub proof fn stays_caught_up(scans: Scans, stored: Stored) {
  require scans.explains(stored)
  claim scans.explains(scans.brought_up(stored))
  claim scans.caught_up(scans.brought_up(stored)) == scans.caught_up(stored)
  claim scans.explains(Stored { page: rules.just_used(), scan_count: scans.count })
  claim scans.caught_up(Stored { page: rules.just_used(), scan_count: scans.count })
    == rules.just_used()
}
