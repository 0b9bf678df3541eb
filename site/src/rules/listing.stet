// Which of a gallery's entries are listed, whether they're album pages or finished lace. Their
// pictures take too much memory to list them all.
pub const entries_at_a_time = 20

// The entries from `start` up to but not including `end`, where the newest is entry 0.
pub data Listing { start: Int, end: Int }

// The list that has this entry, or the last list if the gallery doesn't go that far.
pub fn listing_with(entry: Size, count: Size) -> Listing {
  claim 0 <= result.start <= result.end <= count and result.end - result.start <= 20
  claim if entry < count { result.start <= entry < result.end } else { result.end == count }

  // Only the last list is short, and only an empty gallery's is empty.
  claim result.start % 20 == 0 and (result.end == result.start + 20 or result.end == count)
  claim (result.start == result.end) == (count == 0)

  nearest = min(entry, max(0, count - 1))
  start = nearest - nearest % entries_at_a_time
  Listing { start, end: min(start + entries_at_a_time, count) }
}
