// Judges a fresh fix for a nest against the one that it has.

must not panic

import ./average { Fix, Quality }

// Fixes that are further apart than this, and both of their errors, are probably of two nests.
const same_nest_cm = 3000

// What became of a retake's fix. Only `replaced` changes the log.
pub type Verdict =
  | too_far    // It's probably of another nest.
  | kept       // It's no better, so the nest keeps the fix that it had.
  | not_saved  // It's better, but the memory won't take it.
  | replaced

// Why a fresh fix shouldn't replace the saved one, or none if it should.
pub fn objection(saved: Fix, fresh: Fix) -> Verdict? {
  spec is_near = average.distance_cm(saved, fresh) <= 3000 + saved.error_cm + fresh.error_cm
  spec is_better = match (saved.quality, fresh.quality) {
    (:poor, :fair | :good) | (:fair, :good) => true
    else => fresh.quality == saved.quality and fresh.error_cm < saved.error_cm
  }

  claim result
    == if not is_near {
      some(Verdict.too_far)
    } else if is_better {
      none
    } else {
      some(Verdict.kept)
    }

  limit_cm = i128(same_nest_cm) + saved.error_cm + fresh.error_cm
  if average.distance_cm(saved, fresh) > limit_cm { return :too_far }

  is_improved = if fresh.quality == saved.quality {
    fresh.error_cm < saved.error_cm
  } else {
    rank(fresh.quality) > rank(saved.quality)
  }

  if is_improved { none } else { :kept }
}

table rank(quality: Quality) -> Int {
  :poor => 0
  :fair => 1
  :good => 2
}
