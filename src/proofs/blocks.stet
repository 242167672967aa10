// Why a mask's set bits count the pages that it stands for.
part of blocks

// The mask has a bit for each of the pages that passes the test, starting at bit `from`.
proof fn mask_counts(mask: u64, pages: [Page], from: Int, test: fn(Page) -> Bool) {
  require 0 <= from, from + pages.size <= 64
  require every k in 0..64 {
    has_bit(mask, k) == (from <= k < from + pages.size and test(pages[k - from]))
  }

  claim mask.count_ones() == pages.count(test)

  prove every k in 0..=64 {
    count_ones(mask, k) == pages[..min(max(k - from, 0), pages.size)].count(test)
  }
}
