// Draws photos whose labels are known, and finds the faults in their lists.

import random { Rng }
import ../code/number { Number }
import ../code/symbols { encode, place_count }
import ../reader/photo { Photo }
import ../reader/vector { Vector }
import ../sample { Label, Scene, Smudge }
import ../smudge { Listing, Outline }
import ./backdrops { Backdrop }
import ./chance { between, within }
import ./marks { pen_stroke }
import ./mixable
import ./poses { Pose }
import ./retouch { shaken }
import ./sheets

// `is_whole` says that the labels are whole, flat and undamaged, and so have exact outlines.
pub table Kind | is_whole: Bool {
  sharp        | true
  large        | true
  slanted      | true
  steep        | true
  edge_on      | true
  dim          | true
  dark         | true
  noisy        | true
  shaken       | true
  trimmed      | true
  backdrop     | true
  small        | false
  soft         | true
  smudged      | false
  divided      | false
  wavy         | false
  crumpled     | false
  strapped     | false
  penned       | false
  scored       | false
  cropped      | false
  copies       | true
  scattered    | true
  huddled      | true
  sheet        | true
  column       | true
  askew        | true
  mixed        | false
  foreign      | false
  mat          | false
  print        | false
}

pub data Truth { number: Number, corners: List<Vector>, module_size: F64 }

// Corners are only checked if `is_whole`.
pub data Trial { picture: Photo, labels: List<Truth>, is_whole: Bool }

pub fn draw(kind: Kind, seed: Int) -> Trial {
  var rng = random.new(seed)
  if kind is :sheet | :column | :askew | :mixed { return sheet_of(kind, edit rng) }
  if kind is :foreign | :mat {
    return Trial { picture: stripes(kind, edit rng), labels: [], is_whole: kind.is_whole }
  }

  scene = scene_of(kind, edit rng)
  picture = if kind is :backdrop {
    backdrops.draw(edit rng, scene.labels[0], Backdrop.all[rng.below(Backdrop.all.size)], 15.0)
  } else if kind is :shaken {
    shaken(sample.draw(scene), between(edit rng, 1.5, 2.5) * scene.labels[0].module_size, edit rng)
  } else {
    sample.draw(scene)
  }

  Trial.of(scene.labels, picture, kind.is_whole, if kind is :trimmed { 20.0 } else { 44.0 })
}

// `height` is how many modules of each label's bars show.
pub fn Trial.of(
  drawn: [Label],
  take picture: Photo,
  is_whole: Bool = true,
  height: F64 = 44.0,
) -> Trial {
  labels = drawn.map(label => Truth {
    number: label.number,
    corners: Pose.of(label, picture).corners(0.0, 0.0, height),
    module_size: label.module_size,
  })

  Trial { picture, labels, is_whole }
}

fn scene_of(kind: Kind, edit rng: Rng) -> Scene {
  var label = backdrops.any_label(edit rng, if kind is :slanted { 50.0 } else { 30.0 })
  var scene = Scene {
    labels: [],
    width: 800,
    height: 800,
    clutter: 10,
    blur: 0.6,
    noise: 2.0,
    seed: rng.below(1 << 30),
  }

  band = Smudge { length: 400.0, width: between(edit rng, 5.0, 25.0), shade: rng.float() }
  if kind is :steep | :edge_on | :scored | :dark | :noisy | :shaken | :trimmed {
    label = Label { ..label, x: label.x / 3.0, y: label.y / 3.0 }
    label.module_size = between(edit rng, 3.0, 4.0)
  }

  match kind {
    :large =>
      (label.module_size, scene.width, scene.height) = (between(edit rng, 4.0, 11.0), 2000, 2000)
    :steep | :edge_on => {
      label.yaw = between(edit rng, 50.0, 65.0) * if label.yaw < 0.0 { -1.0 } else { 1.0 }
      label.pitch *= if kind is :steep { 2.0 } else { 0.5 }
    }
    :dim => (scene.light, scene.shadow, scene.noise) = (0.15, 0.4, 4.0)
    :dark => (scene.light, scene.noise) = (0.09, 5.0)
    :noisy => (scene.light, scene.noise, scene.blur) = (0.22, 8.0, 1.1)
    :trimmed => {
      (scene.light, scene.noise) = (0.09, 5.0)
      label.smudges = [-19.0, 19.0].map(y => Smudge { y, length: 9000.0, width: 20.0, shade: 0.92 })
    }
    :small => label.module_size = between(edit rng, 1.6, 2.2)
    :soft => scene.blur = label.module_size * between(edit rng, 0.4, 0.65)
    :smudged => label.smudges = List.filled_by(3, _ => Smudge {
      x: within(edit rng, 45.0),
      y: within(edit rng, 15.0),
      length: between(edit rng, 30.0, 90.0),
      turn: within(edit rng, 50.0),
      shade: rng.float(),
    })
    :divided => label.smudges = [Smudge { ..band, turn: within(edit rng, 10.0) }]
    :wavy => label.ripple = between(edit rng, 1.0, 3.5)
    :crumpled =>
      (label.ripple, label.yaw) = (between(edit rng, 2.0, 3.0), between(edit rng, 40.0, 60.0))
    :strapped => label.smudges = [marks.strap(within(edit rng, 40.0), band.width, band.shade)]
    :penned => label.smudges = [pen_stroke(edit rng, 5.0)]
    :scored =>
      (label.smudges, label.yaw) = ([pen_stroke(edit rng, 15.0)], between(edit rng, 50.0, 65.0))
    :cropped => (label.x, label.turn) = (between(edit rng, 310.0, 340.0), within(edit rng, 20.0))
    :copies => {
      (label.x, label.y) = (0.0, 0.0)
      (apart, turn) = (between(edit rng, 60.0, 80.0) * label.module_size, label.turn.to_radians())
      scene.labels.push(Label { ..label, x: -apart * turn.sin(), y: apart * turn.cos() })
    }
    :scattered | :huddled => {
      (scene.width, scene.height) = (1400, 1200)
      turns = if kind is :huddled { 20.0 } else { 180.0 }
      return Scene { ..scene, labels: scatter(edit rng, 8, scene, turns) }
    }
    :print => return Scene { ..scene, clutter: 80 }
    else => {}
  }

  scene.labels.push(label)
  scene
}

// Returns labels from one run of serials, which are all in view and don't touch. They're within
// `turns` degrees of one direction.
pub fn scatter(edit rng: Rng, count: Int, scene: Scene, turns: F64) -> List<Label> {
  var all = List<Label>(), serial = 1000 * rng.below(1_000_000)
  direction = within(edit rng, 180.0)
  for _ in 0..10_000 {
    label = Label {
      ..backdrops.any_label(edit rng, 30.0),
      number: Number(serial),
      x: within(edit rng, F64(scene.width) / 2.0 - 260.0),
      y: within(edit rng, F64(scene.height) / 2.0 - 260.0),
      turn: direction + within(edit rng, turns),
    }

    if all.any(other => may_touch(label, other)) { continue }
    all.push(label)
    if all.size == count { break }
    serial += 1 + rng.below(20)
  }

  all
}

fn may_touch(one: Label, other: Label) -> Bool {
  reach = 29.0 * (one.module_size + other.module_size)
  others = spine(other)
  spine(one).any(point => others.any(near => near.minus(point).length() < reach))
}

// Points along the label's middle.
fn spine(label: Label) -> List<Vector> {
  ends = Pose.of(label, photo.of(0, 0, [])).corners(0.0, 0.0, 0.0)
  List.filled_by(9, at => ends[0].plus(ends[1].minus(ends[0]).times(F64(at) / 8.0)))
}

pub fn any_pose(edit rng: Rng, size: Size, slant: F64) -> Pose {
  Pose {
    center: Vector { x: F64(size) / 2.0, y: F64(size) / 2.0 },
    module_size: between(edit rng, 2.5, 3.2),
    turn: within(edit rng, 180.0),
    yaw: within(edit rng, slant),
    pitch: within(edit rng, slant),
    distance: 900.0,
  }
}

pub fn gray(size: Size) -> Photo { photo.of(size, size, List.filled(size * size, u8(140))) }

// A column has three labels that spell 1234567897 between them. One that's askew is on a mat, which
// hides its slant. A mixed one has just those three, and none of them is legible.
fn sheet_of(kind: Kind, edit rng: Rng) -> Trial {
  (first, extra) = (rng.below(999_999_000), if kind is :mixed { 0 } else { rng.below(8) })
  var numbers = List.filled_by(if kind is :sheet { 10 } else { extra }, at => Number(first + at))
  if kind is not :sheet {
    for at, part in mixable.parts { numbers.insert(extra / 2 + at, part) }
  }

  (columns, height, pitch, size) = if kind is :sheet {
    (2, 44.0, 52.0, 1400)
  } else {
    (1, 20.0, 20.0, 900)
  }

  print = match kind {
    :sheet => sheets.sheet(numbers, columns)
    :mixed => strapped_parts(numbers, edit rng)
    else => sheets.column(numbers)
  }

  pose = any_pose(edit rng, size, if kind is :askew { 50.0 } else { 30.0 })
  var backdrop = gray(size)
  if kind is :askew {
    ribs = photo.of(700, 700, List.filled_by(700, x => u8(60 + x / 9 % 2 * 80)).repeat(700))
    backdrop = Pose { ..pose, yaw: 0.0, pitch: 0.0 }.shoot(ribs, backdrop, edit rng)
  }

  labels = List.filled_by(numbers.size, at => {
    x = 139.0 * (F64(at % columns) - F64(columns - 1) / 2.0)
    y = pitch * (F64(at / columns) - F64(numbers.size / columns - 1) / 2.0)
    Truth {
      number: numbers[at],
      corners: pose.corners(x, y, height),
      module_size: pose.module_size,
    }
  })

  Trial { picture: pose.shoot(print, backdrop, edit rng), labels, is_whole: kind.is_whole }
}

// Puts the labels in any order, and hides up to three symbols of each that aren't in their mix.
fn strapped_parts(take parts: List<Number>, edit rng: Rng) -> Photo {
  rng.shuffle(edit parts)
  var print = sheets.column(parts)
  mix = encode(mixable.mix)
  for row, number in parts {
    own = List.filled_by(place_count, at => at).filter(at => encode(number)[at] != mix[at])
    for _ in 0..1 + rng.below(3) {
      left = 63 + 33 * own[rng.below(own.size)]
      print = sheets.strap_row(print, row, left, 21, gray: 30)
    }
  }

  print
}

// Another carrier's bar code is much like a label, with stripes of one to four modules and blank
// margins. A mat's stripes have any shade.
fn stripes(kind: Kind, edit rng: Rng) -> Photo {
  var row = List.filled(30, u8(255))
  if kind is :mat {
    width = 2 + rng.below(8)
    for shade in rng.bytes(700 / width) { row.grow_by(width, shade) }
  } else {
    for at in 0..51 + 2 * rng.below(20) {
      row.grow_by(3 * [1, 1, 1, 1, 2, 2, 2, 3, 3, 4][rng.below(10)], u8(at % 2 * 255))
    }
  }

  row.grow_by(30, 255)
  height = if kind is :mat { 600 } else { 120 }
  any_pose(edit rng, 800, 30.0)
    .shoot(photo.of(row.size, height, row.repeat(height)), gray(800), edit rng)
}

pub fn points_of(outline: Outline) -> List<Vector> {
  outline.corners.map(corner => Vector { x: F64(corner.x), y: F64(corner.y) })
}

pub fn Truth.has_center_of(self, outline: Outline) -> Bool {
  points = points_of(outline)
  center = Vector { x: points.sum(point => point.x) / 4.0, y: points.sum(point => point.y) / 4.0 }
  surrounds(@corners, center)
}

// The four corners go clockwise.
pub fn surrounds(corners: [Vector], point: Vector) -> Bool {
  [0, 1, 2, 3].all(at => {
    corners[(at + 1) % 4].minus(corners[at]).quarter_turn().dot(point.minus(corners[at])) > 0.0
  })
}

fn Truth.has_corners_of(self, outline: Outline) -> Bool {
  points = points_of(outline)
  @corners.all(corner => points.any(point => point.minus(corner).length() <= 6.0 * @module_size))
}

pub type Fault =
  | false_number
  | stray_outline
  | stray_label
  | listed_twice
  | loose_corner
  | not_read
  | not_listed

// Draws a photo, and returns the faults in its list.
pub fn faults_in(kind: Kind, seed: Int) -> List<Fault> {
  trial = draw(kind, seed)
  trial.faults(smudge.list(trial.picture))
}

// `:not_read` and `:not_listed` are no fault on a label that's illegible.
pub fn Trial.faults(self, listing: Listing) -> List<Fault> {
  :labels(numbered, unread) = listing else return @labels.map(_ => Fault.not_listed)
  var found = List<Fault>()
  for label in numbered {
    copies = @labels.filter(truth => truth.number == label.number)
    if copies.is_empty() { found.push(:false_number) }
    for outline in label.outlines {
      if not copies.any(truth => truth.has_center_of(outline)) {
        found.push(:stray_outline)
      } else if @is_whole and not copies.any(truth => truth.has_corners_of(outline)) {
        found.push(:loose_corner)
      }
    }
  }

  for label in unread {
    if not @labels.any(truth => truth.has_center_of(label.outline)) { found.push(:stray_label) }
  }

  for truth in @labels {
    read_count =
      numbered.sum(label => label.outlines.count(outline => truth.has_center_of(outline)))
    match (read_count, unread.count(label => truth.has_center_of(label.outline))) {
      (1, 0) => {}
      (0, 1) => found.push(:not_read)
      (0, 0) => found.push(:not_listed)
      else => found.push(:listed_twice)
    }
  }

  found
}
