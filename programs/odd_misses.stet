// In each kind of photo, at most 1 label in 200 may have an outline that's out of place, and at
// most 1 in 200 may be listed twice.

import parallel
import ../drawing/trials { Kind, faults_in }

const photos_per_kind = 600

const kinds: List<Kind> = [
  :dark,
  :noisy,
  :shaken,
  :trimmed,
  :soft,
  :steep,
  :edge_on,
  :penned,
  :scored,
  :crumpled,
]

fn main() -> u8 {
  var status: u8 = 0
  for kind in kinds {
    faults = parallel.filled_by(photos_per_kind, seed => faults_in(kind, seed)).flatten()
    read_count = photos_per_kind - faults.count(fault => fault is :not_read | :not_listed)
    misplaced = faults.count(fault => fault is :loose_corner | :stray_outline)
    twice = faults.count(fault => fault is :listed_twice | :stray_label)
    Console.print("{kind.name}: {read_count} read, {misplaced} misplaced, {twice} listed twice")
    if 200 * twice > photos_per_kind { status = 1 }
    if 200 * misplaced > read_count or 2 * read_count < photos_per_kind { status = 1 }
  }

  status
}
