import random
import ./demo/pgm
import ./drawing/backdrops { Backdrop }
import ./drawing/marks { strap }
import ./drawing/retouch
import ./drawing/sheets
import ./reference/plain
import ./sample { Label, Scene, Smudge }

const parcel = Number(123_456_789)
const label = Label { number: parcel, module_size: 2.5 }
const scene = Scene { labels: [label], width: 400, height: 360 }

fn reading_of(shot: Scene) -> Reading { read(sample.draw(shot)) }

test "a clean label reads as its number, either way up" (serial: Serial) {
  picture = sample.clean(Number(serial), 2 + serial % 3)
  expect read(picture) == :number(Number(serial))
  expect read(picture.upside_down()) == :number(Number(serial))
}

test "a label is read at any angle" {
  turn = each(0.0, 17.0, 45.0, 90.0, 123.0, 180.0, 250.0, 315.0)
  expect reading_of(Scene { ..scene, labels: [Label { ..label, turn }] }) == :number(parcel)
}

test "a large label is read" { expect read(sample.clean(parcel, 13)) == :number(parcel) }

test "a slanted label is read in a dim, cluttered doorway" {
  labels = [Label { ..label, module_size: 3.0, turn: 25.0, yaw: 35.0, pitch: 30.0 }].list()
  doorway = Scene { ..scene, labels, clutter: 15, light: 0.25, shadow: 0.4, blur: 0.8, noise: 3.0 }
  expect reading_of(doorway) == :number(parcel)
}

test "a label is read though a streak crosses every line" {
  smudges = [Smudge { length: 140.0, width: 9.0, turn: 35.0, shade: each(0.1, 1.0) }].list()
  expect reading_of(Scene { ..scene, labels: [Label { ..label, smudges }] }) == :number(parcel)
}

test "an empty box has no label" {
  expect reading_of(Scene { ..scene, labels: [], noise: 5.0 }) == :retake(:no_label)
}

test "a label that's barely legible reads the same upside down" (seed: u8) {
  labels = [Label { ..label, module_size: 1.4 + F64(seed % 8) / 20.0, turn: F64(seed) }].list()
  picture = sample.draw(Scene { labels, width: 240, height: 220, blur: 0.6, noise: 4.0, seed })
  expect read(picture.upside_down()) == read(picture)
}

const neighbor = Number(123_456_790)

test "two labels in view get advice, and no number" {
  // The last of these has the two labels' bars touching, as if they were one tall label.
  (x, y, turn) = each((0.0, 150.0, 0.0), (20.0, 160.0, 170.0), (350.0, 0.0, 0.0), (0.0, 110.0, 0.0))
  labels = [
    Label { ..label, x: -x / 2.0, y: -y / 2.0 },
    Label { ..label, number: neighbor, x: x / 2.0, y: y / 2.0, turn },
  ].list()
  expect reading_of(Scene { labels, width: 720, height: 360 }) == :retake(:several_labels)
}

// Most lines misread one symbol of the smaller label, which used to hide it.
test "a second label counts even if it's barely legible" {
  labels = [
    Label { ..label, y: -80.0 },
    Label { number: Number(987_654_321), module_size: 2.15, y: 60.0, turn: 2.0 },
  ].list()
  blurred = Scene { labels, width: 400, height: 300, blur: 1.4, noise: 4.0, seed: 332 }
  expect reading_of(blurred) == :retake(:several_labels)
}

test "a stack of labels that one sweep crosses gets advice" {
  numbers = List.filled_by(each(3, 4, 9), at => Number(111_111_111 * at + 1_234_567))
  expect read(sheets.sheet(numbers, 1, module_size: 2)) == :retake(:several_labels)
}

// Returns the reading of a PGM file, which has to be the same upside down.
fn reading_of_file(file: [u8]) -> Reading {
  picture = pgm.decode(file)
  reading = read(picture)
  expect read(picture.upside_down()) == reading
  reading
}

const wavy: [u8] = embed "test/photos/wavy.pgm"
const wavy_again: [u8] = embed "test/photos/wavy-again.pgm"
const dim: [u8] = embed "test/photos/dim.pgm"
const on_mat: [u8] = embed "test/photos/mat.pgm"
const just_stripes: [u8] = embed "test/photos/stripes.pgm"

test "one label is read though its lines agree on many doubtful symbols too" {
  expect reading_of_file(wavy) == :number(Number.parse("5063347818"))
  expect reading_of_file(wavy_again) == :number(Number.parse("6290390985"))
  expect reading_of_file(dim) == :number(Number.parse("4134581919"))
  expect reading_of_file(on_mat) == :number(Number.parse("5914847180"))
}

test "stripes with no label aren't taken for several labels" {
  expect reading_of_file(just_stripes) is :retake(why) and why != :several_labels
}

// Adds a label below the photo, of which no line can see more than three symbols.
fn with_faint_label(picture: Photo) -> Photo {
  whole = sample.clean(neighbor, 3)
  strip = List.filled_by(picture.width * whole.height, at => {
    (x, y) = (at % picture.width, at / picture.width)
    is_hidden = 3 * 19 <= x < 3 * 118 and (x / 3 - 19) / 33 * 2 != 5 * y / whole.height
    if x >= whole.width { return u8(255) }

    // One wide bar and a space take a hidden symbol's place.
    if is_hidden {
      u8(if (x / 3 - 19) % 11 < 9 { 0 } else { 255 })
    } else {
      whole.pixels[y * whole.width + x]
    }
  })

  Photo(picture.width, picture.height + whole.height, picture.pixels + strip)
}

test "a number that's pieced together from scraps only counts if the photo isn't crowded" {
  plain_box = sample.draw(Scene { ..scene, width: 480 })
  expect read(with_faint_label(plain_box)) == :retake(:several_labels)
  expect read(with_faint_label(pgm.decode(wavy_again))) == :number(Number.parse("6290390985"))
}

fn wavy_label(edit rng: random.Rng) -> Label {
  Label {
    number: Number(rng.below(1_000_000_000)),
    turn: 360.0 * rng.float(),
    yaw: 60.0 * rng.float() - 30.0,
    pitch: 60.0 * rng.float() - 30.0,
    ripple: 1.0 + 1.5 * rng.float(),
  }
}

test "labels on soft bags are read" {
  set_time_limit(120s)
  for seed in 0..30 {
    var rng = random.new(seed)
    bagged = wavy_label(edit rng)
    shot = Scene { labels: [bagged], width: 460, height: 460, noise: 2.0, seed }
    expect reading_of(shot) == :number(bagged.number)
  }
}

test "one label is never several, or another number, however wavy or dim it is" (seed: Int) {
  set_time_limit(120s)
  var rng = random.new(seed)
  bagged = Label {
    ..wavy_label(edit rng),
    module_size: 2.0 + rng.float(),
    ripple: 5.0 * rng.float(),
  }

  light = 0.1 + 0.9 * rng.float()
  match reading_of(Scene { ..scene, labels: [bagged], clutter: 5, light, noise: 3.0, seed }) {
    :number(found) => expect found == bagged.number
    :retake(why) => expect why != :several_labels
  }
}

test "a column of labels at any angle gets advice, however many there are" {
  set_time_limit(120s)
  (count, turn) = (each(2, 3, 4, 6, 10), each(0, 17, 45, 90, 123, 160))
  var rng = random.new(1000 * count + turn)
  column = sheets.column(List.filled_by(count, _ => Number(rng.below(1_000_000_000))))
  picture = retouch.turned(column, F64(turn))
  expect read(picture) == :retake(:several_labels)
  expect read(picture.upside_down()) == :retake(:several_labels)
}

test "a column gets advice though a streak crosses every line of all but one label" {
  streak = Smudge { length: 140.0, width: 5.0, turn: each(30.0, 65.0) }
  labels = List.filled_by(5, at => Label {
    ..label,
    number: Number(111_111_111 * at + 1_234_567),
    y: 120.0 * F64(at - 2),
    smudges: if at == 0 { [] } else { [streak] },
  })

  expect reading_of(Scene { labels, width: 400, height: 640 }) == :retake(:several_labels)
}

test "if only one of two labels can be read, its number is returned" {
  streak = Smudge { ..strap(each(-30.0, 0.0, 25.0), 8.0, shade: 0.0), length: 200.0 }
  hidden = Label { ..label, number: neighbor, y: 90.0, smudges: [streak] }
  picture = sample.draw(Scene { ..scene, labels: [Label { ..label, y: -90.0 }, hidden] })
  expect read(picture) == :number(parcel)
  expect read(picture.upside_down()) == :number(parcel)
}

// A box with a dark tape down its left side.
fn taped(labels: List<Label>) -> Photo {
  box = sample.draw(Scene { labels, width: 900, height: 1000 })
  retouch.painted(box, 20, 0, 70, box.height, 70)
}

fn by_tape(y: F64) -> Label { Label { ..label, x: -200.0, y } }

test "a label beside a tape is read" {
  expect read(taped([by_tape(each(0.0, -380.0))])) == :number(parcel)
}

test "a label beside a tape counts as one of two" {
  other = Label { ..label, number: neighbor, x: 300.0, turn: 90.0 }
  expect read(taped([by_tape(each(0.0, -380.0)), other])) == :retake(:several_labels)
}

test "a sharp label is read, whatever edges run along its bars" (backdrop: Backdrop, seed: Int) {
  set_time_limit(120s)
  var rng = random.new(seed)
  stuck = backdrops.any_label(edit rng, 0.0)
  expect read(backdrops.draw(edit rng, stuck, backdrop, 15.0)) == :number(stuck.number)
}

test "a slanted label is read among edges that run askew to its bars" {
  set_time_limit(120s)
  (backdrop, seed) = (each(Backdrop.all), each(0..10))
  var rng = random.new(seed)
  stuck = backdrops.any_label(edit rng, 30.0)
  expect read(backdrops.draw(edit rng, stuck, backdrop, 30.0)) == :number(stuck.number)
}

test "two copies of one label give its number" {
  labels = [Label { ..label, y: -80.0 }, Label { ..label, y: 80.0, turn: 180.0 }].list()
  expect reading_of(Scene { ..scene, labels }) == :number(parcel)
}

// The left part of one clean label beside the right part of another, with no seam to see.
fn splice(left: Number, right: Number, modules: Size) -> Photo {
  (first, second) = (sample.clean(left, 2), sample.clean(right, 2))
  pixels = List.filled_by(first.pixels.size, at => {
    if at % first.width < 2 * modules { first.pixels[at] } else { second.pixels[at] }
  })

  Photo(first.width, first.height, pixels)
}

test "a label stuck over part of another is no third number, even if its check digit would hold" {
  other = Number.parse("9005111118")
  expect Number.parse("9005567897") succeeds  // These are the digits at a cut after two pairs.
  for modules in 19..130 by 11 {
    if read(splice(other, parcel, modules)) is :number(found) {
      expect found == parcel or found == other
    }
  }
}

test "two labels that are spliced anywhere give no third number" (
  first: Serial,
  step: u8,
  modules: u8,
) {
  (left, right) = (Number(first), Number((first + step) % 1_000_000_000))
  reading = read(splice(left, right, modules % 140))
  expect reading is :retake(_) or reading == :number(left) or reading == :number(right)
}

fn advice_for(seen: Label, shot: Scene = scene) -> Advice? {
  if reading_of(Scene { ..shot, labels: [seen] }) is :retake(why) { why } else { none }
}

test "the advice names what's wrong" {
  blot = Smudge { length: 120.0, width: 14.0, turn: 90.0 }
  expect advice_for(label, Scene { ..scene, light: 0.01, noise: 5.0 }) == :too_dark
  expect advice_for(Label { ..label, module_size: 0.9, turn: 10.0 }) == :too_far
  expect advice_for(Label { ..label, x: 150.0 }) == :cut_off
  expect advice_for(Label { ..label, module_size: 4.5 }) == :cut_off
  expect advice_for(label, Scene { ..scene, blur: 2.6 }) == :blurred
  expect advice_for(Label { ..label, smudges: [blot] }) == :obscured
}

test "a label that glare has washed out isn't called too dark" {
  glare = Smudge { length: 120.0, width: 14.0, turn: 90.0, shade: 1.0 }
  picture = sample.draw(Scene { ..scene, labels: [Label { ..label, smudges: [glare] }] })
  expect read(retouch.faded(picture, 220, 35)) == :retake(:obscured)
}

test "an even grille isn't taken for a label" {
  pixels = List.filled_by(300 * 200, at => u8(40 + at % 300 / 5 % 2 * 160))
  expect read(Photo(300, 200, pixels)) == :retake(:no_label)
}

expect "{Advice.blurred}" == "The photo is blurred. Hold still, and let the camera focus."

test "a photo with no room for a label gets advice at once" {
  for (width, height) in [(0, 0), (0, 1 << 50), (1 << 50, 0), (1, 1), (17, 900), (900, 18)] {
    expect read(Photo(width, height, List.filled(width * height, u8(128)))) is :retake(_)
  }
}

test "random stripes of any size and direction get advice" (
  width: u8,
  height: u8,
  right: i8,
  down: i8,
  seed: u8,
) {
  var rng = random.new(seed)
  shades = rng.bytes(256)
  pixels = List.filled_by(Int(width) * height, at => {
    shades[((at % width * right + at / width * down) / 100).floor_mod(256)]
  })

  expect read(Photo(width, height, pixels)) is :retake(why) and why != :several_labels
}

test "a label in any pose, with any smudge, gives its own number or advice" (seed: Int) {
  var rng = random.new(seed)
  smudge = Smudge {
    x: 100.0 * rng.float() - 50.0,
    length: 90.0,
    turn: 180.0 * rng.float(),
    shade: rng.float(),
  }

  posed = Label {
    number: Number(rng.below(1_000_000_000)),
    x: 100.0 * rng.float() - 50.0,
    module_size: 1.2 + 1.3 * rng.float(),
    turn: 360.0 * rng.float(),
    yaw: 120.0 * rng.float() - 60.0,
    pitch: 120.0 * rng.float() - 60.0,
    smudges: [smudge],
  }

  reading =
    reading_of(Scene { labels: [posed], width: 280, height: 240, clutter: 5, noise: 3.0, seed })
  expect reading is :retake(_) or reading == :number(posed.number)
}

// A clean label whose middle symbol is painted out, but for a slit of a few rows.
fn with_slit(top: Int, rows: Int) -> Photo {
  whole = sample.clean(parcel, 3)
  pixels = List.filled_by(whole.pixels.size, at => {
    is_hidden = 3 * 64 <= at % whole.width < 3 * 73 and not (top <= at / whole.width < top + rows)
    if is_hidden { u8(128) } else { whole.pixels[at] }
  })

  Photo(whole.width, whole.height, pixels)
}

test "a symbol that only one line can see gives no number" {
  top = each(70..74)
  expect read(with_slit(top, 1)) == :retake(:obscured)
  expect read(with_slit(top, 12)) == :number(parcel)
}

test "one guard is enough, a mirror changes nothing, and light on dark isn't read" {
  whole = sample.clean(parcel)
  expect read(retouch.strapped(whole, 0, 51)) == :number(parcel)
  expect read(retouch.mirrored(whole)) == :number(parcel)
  expect read(retouch.negative(whole)) is :retake(_)
}

fn any_label(edit rng: random.Rng) -> Label {
  Label {
    number: Number(rng.below(1_000_000_000)),
    x: 120.0 * rng.float() - 60.0,
    y: 160.0 * rng.float() - 80.0,
    module_size: 1.0 + 2.0 * rng.float(),
    turn: 360.0 * rng.float(),
    yaw: 100.0 * rng.float() - 50.0,
    pitch: 100.0 * rng.float() - 50.0,
    smudges: List.filled_by(rng.below(3), _ => Smudge { length: 90.0, turn: 180.0 * rng.float() }),
  }
}

// Its sides may be odd or even, at every scale.
fn any_photo(seed: Int) -> Photo {
  var rng = random.new(seed)
  sample.draw(Scene {
    labels: List.filled_by(rng.below(3), _ => any_label(edit rng)),
    width: 260 + rng.below(80),
    height: 200 + rng.below(80),
    clutter: rng.below(12),
    light: 0.1 + 0.5 * rng.float(),
    blur: 1.2 * rng.float(),
    noise: 5.0 * rng.float(),
    seed,
  })
}

test "a photo with no dark pixel is never too dark" (seed: Int) {
  set_time_limit(120s)
  var rng = random.new(seed)
  depth = rng.below(128)
  picture = retouch.faded(any_photo(seed), 128 + rng.below(128 - depth), depth)
  expect read(picture) != :retake(:too_dark)
}

test "the reader sees and answers exactly as the plain one does" (seed: Int) {
  set_time_limit(120s)
  picture = any_photo(seed)
  expect survey.survey(picture).describe(picture) == plain.describe(picture)
  expect read(picture) == plain.read(picture)
}

test "the reader sees as the plain one does at smaller scales, and in photos too thin for them" {
  set_time_limit(120s)
  var rng = random.new(1)
  labels = [Label { ..label, module_size: 7.0, turn: 188.0, yaw: 20.0 }].list()
  for picture in [
    sample.draw(Scene { labels, width: 1003, height: 301, light: 0.3, noise: 3.0 }),
    Photo(701, 35, rng.bytes(701).repeat(35)),
    Photo(19, 403, List.filled_by(19 * 403, at => u8(at / 19 * (at / 19) % 7 * 8))),
  ] {
    expected = plain.describe(picture)
    for twin in [picture, picture.upside_down()] {
      expect survey.survey(twin).describe(twin) == expected
    }
  }
}
