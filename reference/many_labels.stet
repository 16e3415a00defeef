// Lists photos with many labels: forty that lie apart in 12 megapixels, and a column of 480.
// It times the list, so test/many_labels.sh runs an optimized build of it.

import parallel
import random
import smudge { Number }
import ../sample { Label, Scene }
import ./sheets
import ./trials { Trial }

fn forty(seed: Int) -> Trial {
  var rng = random.new(seed)
  scene = Scene { labels: [], width: 4000, height: 3000 }
  labels =
    trials.scatter(edit rng, 40, scene, 180.0).map(label => Label { ..label, module_size: 3.0 })
  Trial.of(:scattered, labels, sample.draw(Scene { ..scene, labels }))
}

fn check_forty(trial: Trial) {
  if trial.labels.size != 40 { panic("only {trial.labels.size} labels were drawn") }
  if trial.faults(smudge.list(trial.picture)) is [first, ..] { panic("forty labels gave {first}") }

  for picture in [trial.picture, trial.picture.upside_down()] {
    start = Clock.monotonic()
    :labels(numbered, []) = smudge.list(picture) else panic("forty labels weren't all read")
    if Clock.monotonic() - start > 500ms { panic("forty labels took too long") }
    if numbered.map(label => label.number) != trial.labels.map(label => label.number) {
      panic("forty labels gave other numbers")
    }
  }
}

// One of its sweeps runs far askew.
fn check_column() {
  numbers = List.filled_by(480, at => Number(123_456_000 + at))
  column = sheets.column(numbers)
  :labels(numbered, []) = smudge.list(column) else panic("the column wasn't all read")
  if numbered.map(label => label.number) != numbers { panic("the column gave other numbers") }

  // Its center is where two labels meet.
  if smudge.read_aimed(column) != :retake(:several_labels) { panic("the column gave one number") }

  strapped = sheets.painted(column, 260, 0, 280, column.height, 0)
  :labels([], unread) = smudge.list(strapped) else panic("the strapped column was read")
  rows = unread.map(label => label.outline.corners.sum(corner => corner.y) / 4 / 60).sorted()
  if rows != List.filled_by(480, at => at) { panic("the strapped column gave the rows {rows}") }
  if smudge.read_aimed(strapped) != :retake(:obscured) { panic("the strap wasn't reported") }
}

fn main() {
  for trial in parallel.filled_by(4, forty) { check_forty(trial) }
  check_column()
}
