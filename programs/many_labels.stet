// Lists photos with many labels: forty that lie apart in 12 megapixels, and a column of 480.
// It times the list, so test/many_labels.sh runs an optimized build of it.

import parallel
import random
import smudge { Number, Photo }
import ../drawing/retouch
import ../drawing/sheets
import ../drawing/trials { Trial }
import ../sample { Label, Scene }

fn forty(seed: Int) -> Trial {
  var rng = random.new(seed)
  scene = Scene { labels: [], width: 4000, height: 3000 }
  labels =
    trials.scatter(edit rng, 40, scene, 180.0).map(label => Label { ..label, module_size: 3.0 })
  Trial.of(labels, sample.draw(Scene { ..scene, labels }))
}

fn check_forty(trial: Trial) {
  if trial.labels.size != 40 { panic("only {trial.labels.size} labels were drawn") }
  if trial.faults(smudge.list(trial.picture)) is [first, ..] { panic("forty labels gave {first}") }

  for picture in [trial.picture, trial.picture.upside_down()] {
    :labels(numbered, []) = smudge.list(picture) else panic("forty labels weren't all read")
    if numbered.map(label => label.number) != trial.labels.map(label => label.number) {
      panic("forty labels gave other numbers")
    }
  }
}

// On one core, the list takes 1.2 to 1.8 times as long as a hash of the photo's pixels.
const max_hashes = 5.0

// A slow or busy machine delays both alike, and the best of many turns leaves out chance.
fn check_time(picture: Photo) {
  var to_list = F64.infinity(), to_hash = F64.infinity(), hash: u64 = 0
  for _ in 0..20 {
    start = Clock.monotonic()
    if smudge.list(picture) is :retake(_) { panic("forty labels weren't listed") }
    middle = Clock.monotonic()
    for gray in picture.pixels { hash = (hash ^ gray) *% 0x100_0000_01b3 }
    to_hash = min(to_hash, (Clock.monotonic() - middle).float_seconds())
    to_list = min(to_list, (middle - start).float_seconds())
  }

  // Printing the hash keeps it from being optimized away.
  Console.print("{to_list.to_fixed(3)} s to list, and {to_hash.to_fixed(3)} s to hash as {hash}")
  if to_list > min(max_hashes * to_hash, 0.5) { panic("forty labels took too long") }
}

// One of its sweeps runs far askew.
fn check_column() {
  numbers = List.filled_by(480, at => Number(123_456_000 + at))
  column = sheets.column(numbers)
  :labels(numbered, []) = smudge.list(column) else panic("the column wasn't all read")
  if numbered.map(label => label.number) != numbers { panic("the column gave other numbers") }

  // Its center is where two labels meet.
  if smudge.read_aimed(column) != :retake(:several_labels) { panic("the column gave one number") }

  strapped = retouch.strapped(column, 260, 20)
  :labels([], unread) = smudge.list(strapped) else panic("the strapped column was read")
  rows = unread.map(label => label.outline.corners.sum(corner => corner.y) / 4 / 60).sorted()
  if rows != List.filled_by(480, at => at) { panic("the strapped column gave the rows {rows}") }
  if smudge.read_aimed(strapped) != :retake(:obscured) { panic("the strap wasn't reported") }
}

// With `time`, it only times the lists of forty.
fn main() {
  all = parallel.filled_by(4, forty)
  if Env.args() is ["time"] {
    for trial in all {
      check_time(trial.picture)
      check_time(trial.picture.upside_down())
    }
  } else {
    for trial in all { check_forty(trial) }
    check_column()
  }
}
