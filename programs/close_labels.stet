// Counts the faults in photos of labels that lie close together. In each kind, at most 1 photo in
// 100 may have a label overlooked, and none may give a wrong number.

import parallel
import ../drawing/neighbors { Kind }

const photos_per_kind = 500

fn main() -> u8 {
  var status: u8 = 0
  for kind in Kind.all {
    faults = parallel.filled_by(photos_per_kind, seed => neighbors.faults_in(kind, seed)).flatten()
    missed = faults.count(fault => fault is :missed)
    Console.print("{kind.name}: {missed} missed, {faults.size - missed} wrong numbers")
    if 100 * missed > photos_per_kind or faults.size > missed { status = 1 }
  }

  status
}
