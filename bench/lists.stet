// Prints the faults in the lists of made-up photos of several kinds, and how often the single read
// gives a number that the list leaves out.

import parallel
import smudge
import ../drawing/trials { Kind }

const photos_per_kind = 1000

fn outcome(kind: Kind, seed: Int) -> List<Text> {
  trial = trials.draw(kind, seed)
  listing = smudge.list(trial.picture)
  var names = trial.faults(listing).map(fault => "{fault.name}")
  names.grow_by(trial.labels.size, "labels")
  has_number = listing is :labels(numbered, _) and not numbered.is_empty()
  if smudge.read(trial.picture) is :number(_) and not has_number { names.push("only_read_singly") }
  names
}

fn main() {
  for kind in Kind.all {
    var counts = Map<Text, Int>()
    outcomes = parallel.filled_by(photos_per_kind, seed => outcome(kind, seed))
    for name in outcomes.flatten().sorted() { counts.increment(name) }
    Console.print(
      "{kind.name.pad_end(9)} {counts.map((name, count) => "{name} {count}").join(", ")}"
    )
  }
}
