// Chooses segments to merge as batches are added, so that a search never has many small ones to
// open. Only segments of similar size are merged, so a transcription is rewritten only a few times.
import ./catalog { SegmentId }

const group_size = 8

// Returns a group that's due to be merged, given the bytes of current text in each segment. The
// group fits in one segment of `segment_bytes`, so merging it leaves fewer segments.
pub fn due_group(sizes: Map<SegmentId, Size>, segment_bytes: Size) -> List<SegmentId>? {
  var tiers = Map<Int, List<SegmentId>>()
  for id, size in sizes {
    if size > segment_bytes / group_size { continue }
    edit group = tiers.get_or_insert(tier_of(size), [])
    group.push(id)
    if group.size == group_size { return group }
  }

  none
}

// Each tier's sizes are `group_size` times those of the tier below.
fn tier_of(size: Size) -> Int {
  if size < group_size { 0 } else { 1 + tier_of(size / group_size) }
}
