// Tests that each label has one entry, and that it's apart from its neighbors'.

import random
import ../demo/pgm
import ../drawing/marks { strap }
import ../drawing/neighbors
import ../drawing/retouch
import ../drawing/sheets
import ../drawing/trials { Kind, Truth, faults_in }
import ../sample { Label, Scene }
import ../smudge { Number, Outline, Photo }
import ./checks { is_centered_in, is_near, listed, neighbor, numbers_in, parcel, row }
import ./distance
import ./listing { view_of }

// One label is listed once.

test "a label counts once if five symbols show, though a wide strap divides them" {
  size = each(3, 12)
  picture = retouch.strapped(sample.clean(parcel, size), 54 * size, 40 * size)
  (numbered, unread) = listed(picture)
  expect numbered == [] and unread.map(label => label.advice) == [:obscured]
}

const steep: [u8] = embed "../test/photos/steep.pgm"
const pen: [u8] = embed "../test/photos/pen.pgm"

test "a steeply slanted label that wasn't read is listed once" {
  expect listed(pgm.decode(steep)) is ([], [only])
    and only.advice == :too_far
    and is_centered_in(only.outline, [(533, 441), (316, 397), (279, 258), (497, 331)])
}

test "a label with a pen stroke down it is listed once" {
  expect listed(pgm.decode(pen)) is ([], [only])
    and only.advice == :obscured
    and is_centered_in(only.outline, [(431, 571), (250, 239), (372, 173), (550, 510)])
}

test "a label is listed once, however differently its bands are misread" {
  set_time_limit(120s)
  expect not faults_in(each(Kind.edge_on, Kind.penned, Kind.crumpled), each(0..100))
    .has(:listed_twice)
}

test "a steeply slanted label is listed once, though a pen stroke breaks one of its few symbols" {
  expect faults_in(:scored, each(1362, 1792)) == [:not_read]
}

test "a garbled band of a label isn't listed as another" {
  set_time_limit(120s)
  (kind, seed) = each((Kind.wavy, 8), (Kind.wavy, 46), (Kind.smudged, 482), (Kind.divided, 515))
  expect faults_in(kind, seed) == []
}

// Copies keep an outline each.

test "copies with another label between them have an outline each" {
  found = numbers_in(sheets.column([parcel, Number(123_456_790), parcel]))
  expect found.size == 2 and found[0].outlines.size == 2
  for at in [0, 2] {
    expect found[0].outlines.any(outline => is_near(outline, row(at)))
  }
}

test "two copies in line keep an outline each in very dim light" {
  set_time_limit(120s)
  both = [-90.0, 90.0].map(y => Label { number: parcel, y })
  picture =
    sample.draw(Scene { labels: both, light: 0.09, blur: 0.6, noise: 5.0, seed: each(0..40) })
  expect trials.Trial.of(both, picture).faults(smudge.list(picture)) == []
}

test "sweeps that run askew neither split a label nor join two copies" {
  set_time_limit(120s)
  (kind, seed) = each((Kind.slanted, 151), (Kind.wavy, 45), (Kind.copies, 0), (Kind.copies, 205))
  expect faults_in(kind, seed) == []
}

// Neighbors keep an entry each.

test "an unread row is told from neighbors that share four of its symbols" {
  column = sheets.column(List.filled_by(5, at => Number(123_456_780 + at)))
  at = each(0..5)
  (numbered, unread) = listed(sheets.strap_row(column, at, 260, 20))
  expect numbered.size == 4 and unread is [only] and is_centered_in(only.outline, row(at))
}

test "each row of a column is listed once when a strap hides part of them all" {
  column = sheets.column(List.filled_by(30, at => Number(123_456_780 + at)))
  left = each(60, 260)
  (numbered, others) = listed(retouch.strapped(column, left, 20))
  expect numbered == [] and others.size == 30
  for at in 0..30 {
    expect others.any(label => is_centered_in(label.outline, row(at)))
  }
}

test "each row of a slanted, strapped column is listed once, though only two symbols differ" {
  set_time_limit(120s)
  var rng = random.new(each(0..12))
  column = sheets.column(List.filled_by(5, at => Number(123_456_780 + at)))
  pose = trials.any_pose(edit rng, 640, 30.0)
  picture = pose.shoot(retouch.strapped(column, 195, 87), trials.gray(640), edit rng)
  (numbered, others) = listed(picture)
  expect numbered == [] and others.size == 5
  for at in -2..=2 {
    truth = Truth {
      number: parcel,
      corners: pose.corners(0.0, 20.0 * F64(at), 20.0),
      module_size: pose.module_size,
    }

    expect others.any(label => truth.has_center_of(label.outline))
  }
}

test "labels of very different sizes are listed, even if one lies on the other" {
  set_time_limit(120s)
  small = Label { number: Number(123_456_780), module_size: 2.5, y: each(60.0, 260.0), turn: 5.0 }
  both = [Label { number: parcel, module_size: 7.0 }, small].list()
  found = numbers_in(sample.draw(Scene { labels: both, width: 1000, height: 720 }))
  expect found.map(label => (label.number, label.outlines.size)) == [(small.number, 1), (parcel, 1)]
}

test "a slanted label is read beside one that faces the camera" {
  set_time_limit(120s)
  (slant, x, y) = each((45.0, 280.0, 230.0), (35.0, 80.0, 370.0))
  both = [
    Label { number: parcel, module_size: 4.0, turn: -20.0, yaw: slant, pitch: slant },
    Label { number: neighbor, module_size: 4.0, x, y },
  ].list()
  picture = sample.draw(Scene { labels: both, width: 1200, height: 1000 })
  expect numbers_in(picture).map(label => (label.number, label.outlines.size))
    == [(parcel, 1), (neighbor, 1)]
  expect smudge.read(picture) == :retake(:several_labels)
  expect smudge.read_aimed(picture) == :number(parcel)
}

// Checks that the list has this number, and then one hidden label at the center. Returns the
// number's outlines.
fn check_hidden_beside(number: Number, picture: Photo) -> List<Outline> {
  (numbered, others) = listed(picture)
  expect numbered.map(label => label.number) == [number]
  expect others.map(label => label.advice) == [:obscured]
  expect distance.from_center(others[0].outline, view_of(picture)) == 0
  expect smudge.read_aimed(picture) == :retake(:obscured)
  expect smudge.read(picture) == :number(number)
  numbered[0].outlines
}

fn edge_to_edge(upper: Label, lower: Number, blur: F64) -> Photo {
  both = [Label { ..upper, turn: 5.0 }, Label { number: lower, x: -14.0, y: 155.0, turn: 5.0 }]
  sample.draw(Scene { labels: both.list(), width: 640, height: 640, blur })
}

test "a strapped label has its own entry, edge to edge with a legible one" {
  (upper, lower) =
    (Label { number: Number(942_965_836), smudges: [strap(29.0, 6.0)] }, Number(942_965_838))
  expect check_hidden_beside(lower, edge_to_edge(upper, lower, 0.6)).size == 1
}

test "a strapped label has its own entry, stuck over an old one" {
  (under, serial, x) = each(
    (Label { number: Number(21_533_178), x: -10.0, y: 35.0 }, 924_553_016, -5.0),
    (Label { number: parcel, module_size: 4.0 }, 555_000_111, 0.0),
  )
  both = [under, Label { number: Number(serial), smudges: [strap(x, 8.0)] }].list()
  expect check_hidden_beside(under.number, sample.draw(Scene { labels: both })).size == 1
}

const short: [u8] = embed "../test/photos/short.pgm"

test "a strapped label has its own entry, between two short copies of another" {
  expect check_hidden_beside(parcel, pgm.decode(short)).size <= 2
}

// The strap leaves the upper label's last symbol looking like the lower one's.
test "a strapped label is only a copy of its neighbor if it shows no other symbol" {
  (upper, lower) =
    (Label { number: Number(871_211_232), smudges: [strap(29.0, 20.0)] }, Number(871_211_231))
  expect check_hidden_beside(lower, edge_to_edge(upper, lower, 0.0)) is [only]
    and is_near(only, [(128, 393), (496, 425), (484, 557), (116, 525)])

  copies = edge_to_edge(Label { ..upper, number: lower }, lower, 0.0)
  expect numbers_in(copies).map(label => (label.number, label.outlines.size)) == [(lower, 2)]
  expect smudge.read_aimed(copies) == :number(lower)
}

// Glare hides the rest of it, and lines that run askew carry the neighbor's number onto it.
test "a label isn't a copy of its neighbor if it only shows the symbols that they share" {
  set_time_limit(120s)
  expect neighbors.faults_in(:in_glare, each(39, 97)) == []
}
