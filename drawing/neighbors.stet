// Draws a label at the photo's center with others close by, and judges what the driver is told.

import math { pi }
import random { Rng }
import ../code/number { Number }
import ../code/stripes
import ../code/symbols
import ../reader/photo { Photo }
import ../reader/vector { Vector }
import ../sample { Label, Scene, Smudge }
import ../smudge { Listing, Outline }
import ./chance { between, either_way, within }
import ./marks { any_strap }
import ./mixable { mix }
import ./poses { Pose }
import ./trials { Trial }

// How the label at the center lies among the others.
pub type Kind =
  | slanted
  // These are strapped.
  | touching
  | stuck_over
  | stuck_under
  | on_larger
  | between_copies
  | lookalike
  // These may be unlisted, or have only a band for an outline.
  | in_glare
  | on_bag
  // It's the middle one of three undamaged labels that spell a fourth.
  | rippled_mix
  | slanted_mix

pub type Fault =
  // A call gave a number that's on no label.
  | false_number
  // The label at the center was listed, but the aimed read gave another's number.
  | wrong_parcel
  // A call overlooked a label.
  | missed

pub fn faults_in(kind: Kind, seed: Int) -> List<Fault> {
  var rng = random.new(seed)
  (scene, own) = scene_of(kind, edit rng)
  picture = sample.draw(scene)
  (single, listed, aimed) = (smudge.read(picture), smudge.list(picture), smudge.read_aimed(picture))
  in_list = Trial.of(scene.labels, picture, is_whole: kind is :slanted).faults(listed)

  var found = List<Fault>()
  is_false = single is :number(number) and not scene.labels.any(label => label.number == number)
  if is_false or in_list.has(:false_number) { found.push(:false_number) }
  if kind is :rippled_mix | :slanted_mix { return found }

  (outlines, bars) = (outlines_for(own.number, listed), Trial.of([own], picture).labels[0])
  is_listed = outlines.any(outline => bars.has_center_of(outline))
  is_misled = aimed is :number(number) and number != own.number
  if is_listed and is_misled { found.push(:wrong_parcel) }

  center = Vector { x: F64(picture.width) / 2.0, y: F64(picture.height) / 2.0 }
  is_missed = match kind {
    :slanted => single != :retake(:several_labels) or not in_list.is_empty()
    :in_glare | :on_bag => is_misled
    else => outlines.all(outline => not trials.surrounds(trials.points_of(outline), center))
  }

  if is_missed { found.push(:missed) }
  found
}

// Returns those that are listed with this number, or with none.
fn outlines_for(number: Number, listed: Listing) -> List<Outline> {
  :labels(numbered, unread) = listed else return []
  numbered.filter(label => label.number == number).flat_map(label => label.outlines)
    + unread.map(label => label.outline)
}

// Also returns the label whose bars are at the center.
fn scene_of(kind: Kind, edit rng: Rng) -> (Scene, Label) {
  serial = 10 + rng.below(999_999_980)
  var own = Label {
    number: Number(serial),
    module_size: between(edit rng, 2.5, 3.2),
    turn: within(edit rng, 180.0),
  }

  // Close serials share four symbols.
  close = serial + [-3, -2, -1, 1, 2, 3][rng.below(6)]
  var other = Label {
    ..own,
    number: Number(if rng.chance(0.5) { close } else { 999_999_999 - serial }),
  }

  if kind is not :slanted | :rippled_mix | :slanted_mix { own.smudges = [any_strap(edit rng)] }

  // This is the point on it that the camera is aimed at.
  var aim = Vector { x: within(edit rng, 55.0), y: within(edit rng, 18.0) }
  labels: List<Label> = match kind {
    :slanted => {
      own = Label {
        ..own,
        module_size: own.module_size + 0.8,
        yaw: steep(edit rng),
        pitch: steep(edit rng),
      }

      (other.module_size, other.turn) = (own.module_size, own.turn + within(edit rng, 30.0))
      [beside([own], other, between(edit rng, 1.0, 10.0), edit rng), own]
    }
    :touching => [
      moved(other, point_on(own, within(edit rng, 3.0), 52.0 * either_way(edit rng))),
      own,
    ]
    :stuck_over => {
      other.turn += within(edit rng, 5.0)
      down = between(edit rng, 10.0, 44.0) * either_way(edit rng)
      [moved(other, point_on(own, within(edit rng, 12.0), down)), own]
    }
    :stuck_under => {
      aim.y = -17.0
      [own, moved(other, point_on(own, within(edit rng, 12.0), between(edit rng, 16.0, 44.0)))]
    }
    :on_larger => {
      other.module_size *= between(edit rng, 1.3, 2.0)
      other.turn += within(edit rng, 10.0)
      [moved(other, point_on(own, within(edit rng, 10.0), within(edit rng, 10.0))), own]
    }
    :between_copies => {
      aim.y = -14.0
      step = point_on(own, 0.0, between(edit rng, 20.0, 30.0))
      blank = Label { ..other, smudges: [Smudge { length: 900.0, width: 900.0, shade: 0.55 }] }
      [moved(other, step.times(-1.0)), own, moved(other, step), moved(blank, step.times(2.0))]
    }
    :lookalike => {
      other.number = Number(close)
      own.smudges = misleading_strap(other.number, edit rng)
      down = between(edit rng, 12.0, 64.0) * either_way(edit rng)
      [moved(other, point_on(own, within(edit rng, 3.0), down)), own]
    }
    :in_glare | :on_bag => {
      if kind is :on_bag {
        own.ripple = between(edit rng, 2.0, 3.5)
      } else {
        own.smudges = [
          Smudge { ..any_strap(edit rng), x: within(edit rng, 10.0), width: 50.0, shade: 1.0 },
        ]
      }

      cover = own.smudges[0]
      while aim.x.is_near(cover.x, cover.width / 2.0 + 4.0) { aim.x = within(edit rng, 58.0) }
      [moved(other, point_on(own, within(edit rng, 20.0), 52.0 * either_way(edit rng))), own]
    }
    :rippled_mix => {
      own.ripple = between(edit rng, 2.8, 3.6)
      mixable_column(edit own, 52.0, edit rng)
    }
    :slanted_mix => {
      (own.yaw, own.pitch) = (steep(edit rng), steep(edit rng))
      (own.module_size, other.module_size) = (3.5, 3.5)
      three = mixable_column(edit own, between(edit rng, 22.0, 30.0), edit rng)
      three + [beside(three, other, between(edit rng, 0.0, 5.0), edit rng)]
    }
  }

  shift = point_on(own, aim.x, aim.y).times(-1.0)
  scene = in_view(labels.map(label => moved(label, shift)))

  // Other marks turn the sweeps askew, which is when they can see a mix.
  clutter = if kind is :rippled_mix | :slanted_mix { 40 } else { 0 }
  (Scene { ..scene, clutter, blur: 0.6, noise: 2.0, seed: serial }, moved(own, shift))
}

// Returns the smallest scene that shows all of the labels.
fn in_view(take labels: List<Label>) -> Scene {
  var width = 0, height = 0
  for corner in labels.flat_map(paper_of) {
    width = max(width, (2.0 * corner.x.abs()).to_int() else panic("too wide"))
    height = max(height, (2.0 * corner.y.abs()).to_int() else panic("too tall"))
  }

  Scene { labels, width, height }
}

// A strap's edge can make a symbol look like another. This one hides a symbol in a label's second
// half, and paints the one beside it as it is on the label of `number`.
fn misleading_strap(number: Number, edit rng: Rng) -> List<Smudge> {
  (hidden, painted) = [(4, 5), (5, 4), (6, 5), (6, 7), (7, 8), (8, 7)][rng.below(6)]
  var all = List<Smudge>(), x = 11.0 * F64(painted) - 50.5
  for at, modules in stripes.patterns[symbols.encode(number)[painted]] {
    // The extra width is for a smudge's soft rim.
    (width, shade) = (1.12 * F64(modules), if at % 2 == 0 { 0.08 } else { 0.92 })
    all.push(Smudge { x: x + F64(modules) / 2.0, length: 4000.0, width, turn: 90.0, shade })
    x += F64(modules)
  }

  all + [Smudge { ..any_strap(edit rng), x: 11.0 * F64(hidden) - 45.0, width: 7.0 }]
}

// Returns a column of three labels, `pitch` modules apart, that have all the symbols of one more
// between them. Each has four, which is the most that it can.
fn mixable_column(edit middle: Label, pitch: F64, edit rng: Rng) -> List<Label> {
  middle.number = sharing([3, 4, 5, 6], mix, edit rng)
  step = point_on(middle, 0.0, pitch)
  [
    moved(Label { ..middle, number: sharing([0, 1, 2, 3], mix, edit rng) }, step.times(-1.0)),
    middle,
    moved(Label { ..middle, number: sharing([5, 6, 7, 8], mix, edit rng) }, step),
  ]
}

// Returns another number with the same symbols in these places. The seal still holds if a
// polynomial of the fourth degree is added to them, and about one in ten keeps the check digit.
fn sharing(places: [Int; 4], number: Number, edit rng: Rng) -> Number {
  [a, b, c, d] = places
  loop {
    var changed = symbols.encode(number)
    factor = 1 + rng.below(100)
    for at in 0..changed.size {
      change = factor * (at - a) * (at - b) * (at - c) * (at - d)
      changed[at] = (changed[at] + change).floor_mod(symbols.symbol_count)
    }

    if symbols.decode(changed) is some(found) { return found }
  }
}

fn steep(edit rng: Rng) -> F64 { between(edit rng, 40.0, 50.0) * either_way(edit rng) }

// Takes a point in modules from a label's center to pixels from the photo's.
fn point_on(label: Label, x: F64, y: F64) -> Vector {
  Pose.of(label, photo.of(0, 0, [])).in_photo(Vector { x, y })
}

fn moved(label: Label, step: Vector) -> Label {
  Label { ..label, x: label.x + step.x, y: label.y + step.y }
}

fn paper_of(label: Label) -> List<Vector> {
  [(-69.5, -26.0), (69.5, -26.0), (69.5, 26.0), (-69.5, 26.0)].map(
    ((x, y)) => point_on(label, x, y)
  )
}

// Slides a label in any direction, until its paper is `gap` modules clear of the others'.
fn beside(others: [Label], label: Label, gap: F64, edit rng: Rng) -> Label {
  (turn, needed) = (within(edit rng, pi), gap * label.module_size)
  var placed = label
  while others.any(other => max(clearance(other, placed), clearance(placed, other)) < needed) {
    placed = moved(placed, Vector { x: turn.cos(), y: turn.sin() })
  }

  placed
}

// How many pixels all of the other's paper is beyond one side of this one's.
fn clearance(label: Label, other: Label) -> F64 {
  (own, corners) = (paper_of(label), paper_of(other))
  var most = -F64.infinity()
  for at, start in own {
    outward = start.minus(own[(at + 1) % 4]).quarter_turn()
    beyond = corners.map(corner => corner.minus(start).dot(outward) / outward.length())
    most = max(most, beyond.sorted()[0])
  }

  most
}
