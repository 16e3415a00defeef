import random
import ../code/number { Serial }
import ../demo/pgm
import ../drawing/chance { between, within }
import ../drawing/marks { strap, strap_over }
import ../drawing/trials { Kind }
import ../reader/advice { Advice }
import ../reader/photo { Photo }
import ../reader/survey
import ../reader/vector { Vector }
import ../sample { Label, Scene }
import ../smudge
import ./checks { aimed, parcel }
import ./region { Point }

fn number_of(text: Str) -> Reading { :number(Number.parse(text)) }

const pile: [u8] = embed "../test/photos/pile.pgm"
const tip: [u8] = embed "../test/photos/tip.pgm"
const hidden: [u8] = embed "../test/photos/hidden.pgm"
const aside: [u8] = embed "../test/photos/aside.pgm"
const level: [u8] = embed "../test/photos/level.pgm"
const twins: [u8] = embed "../test/photos/twins.pgm"
const roll: [u8] = embed "../test/photos/roll.pgm"

test "the label at the center of a pile is read" {
  expect aimed(pgm.decode(pile)) == number_of("4182607350")
  expect smudge.read(pgm.decode(pile)) == :retake(:several_labels)
}

test "a label whose tip is at the center is read, though another's middle is nearer" {
  expect aimed(pgm.decode(tip)) == number_of("9075142381")
}

test "a strapped label at the center gives its advice, and not its neighbor's number" {
  expect aimed(pgm.decode(hidden)) == :retake(:obscured)
  expect smudge.read(pgm.decode(hidden)) == number_of("1529038463")
}

test "if the center is on no label, the nearest is read" {
  expect aimed(pgm.decode(aside)) == number_of("9075142381")
}

test "two numbers that are equally near ask for a photo of one" {
  expect aimed(pgm.decode(level)) == :retake(:several_labels)
}

test "two copies that are equally near give their number" {
  expect aimed(pgm.decode(twins)) == number_of("9075142381")
}

test "the middle one of five labels that lie edge to edge is read" {
  expect aimed(pgm.decode(roll)) == number_of("6304182725")
}

test "a blank or empty photo gets the single read's advice" {
  (width, height, why) = each((640, 480, Advice.no_label), (0, 0, Advice.too_dark))
  picture = Photo(width, height, List.filled(width * height, u8(128)))
  expect aimed(picture) == :retake(why) and smudge.read(picture) == :retake(why)
}

const neighbor = Number(123_456_790)

test "a clean label is read" (serial: Serial) {
  expect aimed(sample.clean(Number(serial), 2 + serial % 3)) == :number(Number(serial))
}

test "a label that's read but not listed gives the single read's number" {
  trial = trials.draw(:shaken, each(249, 259))
  expect smudge.list(trial.picture) is :retake(_)
  expect aimed(trial.picture) == :number(trial.labels[0].number)
}

// The higher label is the lower one upside down.
test "two numbers that are equally near, above and below the center, ask for a photo of one" {
  labels = [Label { number: parcel, y: -100.0 }, Label { number: neighbor, y: 100.0 }].list()
  expect aimed(sample.draw(Scene { labels })) == :retake(:several_labels)
}

test "pointing anywhere on a strapped label never gives the number next to it" (seed: Int) {
  set_time_limit(120s)
  var rng = random.new(seed)
  (along, down, turn) =
    (280.0 * rng.float() - 140.0, 100.0 * rng.float() - 50.0, 360.0 * rng.float())
  (cos, sin) = (turn.to_radians().cos(), turn.to_radians().sin())

  // Their papers touch.
  var labels = [(parcel, down), (neighbor, down + 130.0)].map(((number, y)) => {
    Label { number, x: along * cos - y * sin, y: along * sin + y * cos, module_size: 2.5, turn }
  })

  labels[0].smudges = [strap_over(rng.below(9))]
  expect aimed(sample.draw(Scene { labels, width: 760, height: 760, noise: 2.0, seed }))
    != :number(neighbor)
}

const tape: [u8] = embed "../test/photos/tape.pgm"
const bag: [u8] = embed "../test/photos/bag.pgm"

test "pointing at bars that are in no outline doesn't give a neighbor's number" {
  set_time_limit(120s)
  glare = strap(0.0, 45.0, shade: 1.0)
  labels = [
    Label { number: parcel, x: -120.0, smudges: [glare] },
    Label { number: Number(555_000_111), x: 380.0, y: 320.0 },
  ].list()
  expect aimed(sample.draw(Scene { labels, width: 1200, height: 900 })) == :retake(:obscured)
  expect aimed(pgm.decode(tape)) == :retake(:obscured)
  expect aimed(pgm.decode(bag)) == :retake(:obscured)
}

// `numbered` are from the photo's list, which is the photo's own way up.
fn is_on_stripes(picture: Photo, numbered: List<ReadLabel> = []) -> Bool {
  seen = survey.survey(picture)
  listed = listing.Listing.labels(numbered, [])
  scanned = if seen.is_turned { listing.turned(listed, picture) } else { listed }
  scanned is :labels(labels, _) and has_stray(seen.center_stripes(picture), labels)
}

// It's sharp, soft, dim, noisy or in shadow.
fn in_any_light(take labels: List<Label>, seed: Int) -> Photo {
  (light, blur, noise, shadow) = [
    (1.0, 0.0, 0.0, 0.0),
    (1.0, 1.5, 2.0, 0.0),
    (0.12, 0.6, 4.0, 0.0),
    (1.0, 0.6, 20.0, 0.0),
    (0.5, 0.6, 2.0, 0.9),
  ][seed % 5]
  sample.draw(Scene { labels, width: 900, height: 800, light, blur, noise, shadow, seed })
}

test "a label's bars are stripes, at any size or angle, and in any light" {
  set_time_limit(120s)
  seed = each(0..40)
  var rng = random.new(seed)
  (module_size, turn) = (between(edit rng, 2.5, 7.0), 360.0 * rng.float())
  along = within(edit rng, 58.0) * module_size
  (x, y) = (along * turn.to_radians().cos(), along * turn.to_radians().sin())
  label = Label {
    number: Number(rng.below(1_000_000_000)),
    x,
    y,
    module_size,
    turn,
    ripple: 3.0 * rng.float(),
  }

  expect is_on_stripes(in_any_light([label], seed))
}

test "a plain surface isn't stripes, even on a label's margin or in a narrow gap between two" {
  set_time_limit(120s)
  seed = each(0..40)
  var rng = random.new(seed)
  (turn, gap, is_at_end) = (360.0 * rng.float(), between(edit rng, 5.0, 20.0), rng.chance(0.5))
  (apart, way) = if is_at_end { (61.5 + gap, turn) } else { (22.0 + gap, turn + 90.0) }
  copies = [-apart, apart + 6.0].map(modules => Label {
    number: parcel,
    x: 2.5 * modules * way.to_radians().cos(),
    y: 2.5 * modules * way.to_radians().sin(),
    module_size: 2.5,
    turn,
  })

  picture = in_any_light(copies.list(), seed)
  expect smudge.list(picture) is :labels(numbered, _) and not is_on_stripes(picture, numbered)
}

fn choose(
  numbered: [ReadLabel],
  unread: [UnreadLabel],
  view: View,
  stripes: [Stretch] = [],
) -> Reading? {
  answer(Layout { numbered, unread, view }, stripes)
}

test "stripes only take a number's place, and only beyond the margin" {
  stripes = [Stretch { from: Vector { x: 400.0, y: 280.0 }, to: Vector { x: 400.0, y: 320.0 } }]
  expect choose([legible(1, [beside(8)])], [], frame, stripes) == :number(Number(1))
  expect choose([legible(1, [beside(9)])], [], frame, stripes) == :retake(:obscured)
  expect choose([legible(1, [beside(9)])], [], frame, []) == :number(Number(1))
  expect choose([legible(1, [beside(30)]), legible(2, [beside(31)])], [], frame, stripes)
    == :retake(:several_labels)
  expect choose([], [UnreadLabel { advice: :blurred, outline: beside(30) }], frame, stripes)
    == :retake(:blurred)
  expect choose([], [], frame, stripes) is none
}

// The rule, a label at a time.
fn slow_choice(numbered: [ReadLabel], unread: [UnreadLabel], view: View) -> Reading? {
  to_numbered = numbered.map(label => {
    label.outlines.map(outline => distance.from_center(outline, view)).sorted()[0]
  })

  to_unread = unread.map(label => distance.from_center(label.outline, view))
  least = try (to_numbered + to_unread).sorted().first()
  limit = least + 10_000 * if view.width > view.height { view.width } else { view.height }
  for at, label in unread {
    if to_unread[at] <= limit { return :retake(label.advice) }
  }

  var numbers = List<Number>()
  for at, label in numbered {
    if to_numbered[at] <= limit { numbers.push_unique(label.number) }
  }

  if numbers is [only] { :number(only) } else { :retake(:several_labels) }
}

test "any photo's answer follows from its list, or is the single read's" (kind: Kind, seed: Int) {
  set_time_limit(120s)
  picture = trials.draw(kind, seed).picture
  reading = smudge.read_aimed(picture)
  if smudge.list(picture) is :labels(numbered, unread) {
    view = listing.view_of(picture)
    outlines = numbered.flat_map(label => label.outlines) + unread.map(label => label.outline)
    is_off =
      outlines.all(outline => from_center(outline, view) > 10_000 * max(view.width, view.height))
    chosen = slow_choice(numbered, unread, view)
    is_hidden = chosen is some(:number(_)) and is_off and is_on_stripes(picture, numbered)
    expect reading == if is_hidden { Reading.retake(:obscured) } else { chosen }
    expect reading != :retake(:several_labels) or numbered.size >= 2
  } else {
    expect reading == smudge.read(picture)
  }
}

// Its margin is 8 pixels.
const frame = View { width: 800, height: 600 }

// A square whose left side is `gap` pixels right of the center. Its top is `rise` pixels higher.
fn beside(gap: Int, rise: Int = 50, view: View = frame) -> Outline {
  (x, y) = (view.width / 2 + gap, view.height / 2 - rise)
  (right, bottom) = (x + 100, y + 100)
  Outline {
    corners: [
      Point { x, y },
      Point { x: right, y },
      Point { x: right, y: bottom },
      Point { x, y: bottom },
    ],
  }
}

fn legible(serial: Int, outlines: List<Outline>) -> ReadLabel {
  ReadLabel { number: Number(serial), outlines }
}

test "the margin is a hundredth of the longer side, unrounded, and includes its limit" {
  (width, height, most) = each((800, 600, 8), (600, 800, 8), (898, 600, 8), (900, 600, 9))
  view = View { width, height }
  for (further, answer) in [
    (most, Reading.retake(:several_labels)),
    (most + 1, Reading.number(Number(2))),
  ] {
    both = [legible(1, [beside(30 + further, 50, view)]), legible(2, [beside(30, 50, view)])]
    expect choose(both, [], view) == answer
  }

  odd = View { width: 851, height: 600 }
  expect choose([legible(1, [beside(-50, 50, odd)]), legible(2, [beside(9, 50, odd)])], [], odd)
    == :retake(:several_labels)
}

test "a label that wasn't read gives its advice, even if a legible one is a little nearer" {
  for (gap, answer) in [
    (-50, Reading.retake(:blurred)),
    (8, :retake(:blurred)),
    (9, :number(Number(1))),
  ] {
    unread = [UnreadLabel { advice: :blurred, outline: beside(gap) }]
    expect choose([legible(1, [beside(-50)])], unread, frame) == answer
  }
}

test "of equally near labels, the first unread one in the list gives the advice" {
  unread = [(Advice.too_dark, 39), (Advice.cut_off, 38), (Advice.blurred, 30)].map(
    ((why, gap)) => UnreadLabel { advice: why, outline: beside(gap) }
  )
  expect choose([], unread, frame) == :retake(:cut_off)
  expect choose([legible(1, [beside(31)]), legible(2, [beside(32)])], unread, frame)
    == :retake(:cut_off)
}

test "a label is as near as its nearest copy" {
  copies = legible(2, [beside(200), beside(10), beside(-300)])
  expect choose([legible(1, [beside(40)]), copies], [], frame) == :number(Number(2))
}

test "height doesn't choose between equally near numbers" {
  both = [legible(1, [beside(30, each(20, 80))]), legible(2, [beside(-130)])]
  expect choose(both, [], frame) == :retake(:several_labels)
}

test "any huddle of outlines gives the slow rule's answer" (seed: Int) {
  var rng = random.new(seed)
  numbered = List.filled_by(rng.below(4), serial => {
    legible(serial, List.filled_by(1 + rng.below(2), _ => beside(rng.below(40), rng.below(140))))
  })

  unread = List.filled_by(rng.below(3), at => UnreadLabel {
    advice: [Advice.cut_off, Advice.blurred][at],
    outline: beside(rng.below(60), rng.below(140)),
  })

  expect choose(numbered, unread, frame) == slow_choice(numbered, unread, frame)
}
