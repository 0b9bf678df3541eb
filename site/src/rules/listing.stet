// Which of the album's pages are listed. Their pictures take too much memory to list them all.
pub const pages_at_a_time = 20

// The pages from `start` up to but not including `end`, where the newest is page 0.
pub data Listing { start: Int, end: Int }

// The list that has this page, or the last list if the album doesn't go that far.
pub fn listing_with(page: Size, page_count: Size) -> Listing {
  claim 0 <= result.start <= result.end <= page_count and result.end - result.start <= 20
  claim if page < page_count { result.start <= page < result.end } else { result.end == page_count }

  // Only the last list is short, and only an empty album's is empty.
  claim result.start % 20 == 0 and (result.end == result.start + 20 or result.end == page_count)
  claim (result.start == result.end) == (page_count == 0)

  nearest = min(page, max(0, page_count - 1))
  start = nearest - nearest % pages_at_a_time
  Listing { start, end: min(start + pages_at_a_time, page_count) }
}
