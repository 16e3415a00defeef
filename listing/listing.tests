import random
import ../demo/pgm
import ../drawing/marks { strap, strap_over }
import ../drawing/mixable { parts }
import ../drawing/neighbors
import ../drawing/poses { Pose }
import ../drawing/retouch
import ../drawing/sheets
import ../drawing/trials { Kind, Truth, faults_in }
import ../sample { Label, Scene, Smudge }
import ../smudge
import ./distance
import ./region { Point }

const parcel = Number(123_456_789)

fn turned(outline: Outline, picture: Photo) -> Outline {
  var corners = outline.corners
  for edit corner in corners {
    corner = Point { x: picture.width - corner.x, y: picture.height - corner.y }
  }

  Outline { corners }
}

// Returns a photo's labels, which have to turn exactly with it.
fn listed(picture: Photo) -> (List<ReadLabel>, List<UnreadLabel>) {
  :labels(numbered, unread) = smudge.list(picture) else panic("nothing was listed")
  expect smudge.list(picture.upside_down()) == :labels(
    numbered.map(label => {
      ReadLabel { ..label, outlines: label.outlines.map(outline => turned(outline, picture)) }
    }),
    unread.map(label => UnreadLabel { ..label, outline: turned(label.outline, picture) }),
  )
  (numbered, unread)
}

// The same, for a photo whose labels are all legible.
fn numbers_in(picture: Photo) -> List<ReadLabel> {
  (numbered, unread) = listed(picture)
  expect unread == []
  numbered
}

fn is_centered_in(outline: Outline, corners: [(Int, Int); 4]) -> Bool {
  (x, y) = (outline.corners.sum(at => at.x) / 4, outline.corners.sum(at => at.y) / 4)
  sides = List.filled_by(4, at => {
    (from, to) = (corners[at], corners[(at + 1) % 4])
    ((to.0 - from.0) * (y - from.1) - (to.1 - from.1) * (x - from.0)).sign()
  })

  sides.sum().abs() == 4
}

// Whether each corner is within 6 modules of the true one, from any corner and either way round.
fn is_near(outline: Outline, corners: [(Int, Int); 4], module_size: Int = 3) -> Bool {
  [0, 1, 2, 3].any(first => [1, 3].any(way => [0, 1, 2, 3].all(at => {
    (found, (x, y)) = (outline.corners[(first + way * at) % 4], corners[at])
    (found.x - x).pow(2) + (found.y - y).pow(2) <= (6 * module_size).pow(2)
  })))
}

fn is_at(label: ReadLabel, number: Str, corners: [(Int, Int); 4], module_size: Int = 3) -> Bool {
  "{label.number}" == number and label.outlines is [only] and is_near(only, corners, module_size)
}

fn row(at: Int) -> [(Int, Int); 4] {
  [(24, 60 * at), (393, 60 * at), (393, 60 * at + 60), (24, 60 * at + 60)]
}

test "a clean label has one outline, however large it is" {
  size = each(2, 3, 12, 20)
  corners = [
    (8 * size, 4 * size),
    (131 * size, 4 * size),
    (131 * size, 48 * size),
    (8 * size, 48 * size),
  ]
  expect numbers_in(sample.clean(parcel, size)) is [only]
    and is_at(only, "1234567897", corners, size)
}

const doorstep: [u8] = embed "../test/photos/doorstep.pgm"

test "three labels on a doorstep are listed, and another carrier's bar code isn't" {
  picture = pgm.decode(doorstep)
  found = numbers_in(picture)
  expect found.size == 3
  expect is_at(found[0], "2048573113", [(776, 484), (669, 190), (764, 148), (876, 456)])
  expect is_at(found[1], "5581209649", [(466, 518), (111, 555), (99, 418), (455, 392)])
  expect is_at(found[2], "7301946286", [(76, 71), (393, 145), (368, 259), (49, 198)])
  expect smudge.read(picture) == :retake(:several_labels)
}

// Checks that a column lists just its own numbers, in order, each on its own row.
fn check_column(numbers: [Number]) {
  found = numbers_in(sheets.column(numbers))
  expect found.map(label => label.number) == numbers.sorted_by(number => "{number}")
  for at, number in numbers { expect found.any(label => is_at(label, "{number}", row(at))) }
}

test "a number that a column's labels spell between them is only listed if it has a label too" {
  check_column(parts)
  check_column(parts + [parcel])
}

test "a column of thirty serials in a row is listed in full" {
  check_column(List.filled_by(30, at => Number(123_456_780 + at)))
}

test "copies with another label between them have an outline each" {
  found = numbers_in(sheets.column([parcel, Number(123_456_790), parcel]))
  expect found.size == 2 and found[0].outlines.size == 2
  for at in [0, 2] {
    expect found[0].outlines.any(outline => is_near(outline, row(at)))
  }
}

test "a label that a smudge divides has one outline" {
  picture = retouch.painted(sample.clean(parcel), 0, each(30, 70), 417, each(90, 125), each(0, 255))
  expect numbers_in(picture) is [only]
    and is_at(only, "1234567897", [(24, 12), (393, 12), (393, 144), (24, 144)])
}

test "a blank photo gets the single read's advice" {
  expect smudge.list(Photo(640, 480, List.filled(640 * 480, u8(128)))) == :retake(:no_label)
  expect smudge.list(Photo(640, 480, List.filled(640 * 480, u8(5)))) == :retake(:too_dark)
}

const strapped: [u8] = embed "../test/photos/strapped.pgm"

test "a label under a strap is listed as obscured" {
  picture = pgm.decode(strapped)
  (numbered, unread) = listed(picture)
  expect numbered is [only]
    and is_at(only, "2048573113", [(776, 484), (669, 190), (764, 148), (876, 456)])
  expect unread.map(label => label.advice) == [:obscured]
  expect is_centered_in(unread[0].outline, [(76, 71), (393, 145), (368, 259), (49, 198)])
  expect smudge.read(picture) == :number(numbered[0].number)
}

test "two copies share a number, and a label that runs out of the photo is cut off" {
  (numbered, unread) = listed(sample.draw(Scene {
    labels: [
      Label { number: parcel, x: -250.0, y: -200.0 },
      Label { number: parcel, x: -250.0, y: each(0.0, 200.0), turn: each(0.0, 180.0) },
      Label { number: Number.parse("5581209649"), x: 408.0 },
    ],
    width: 1000,
    height: 600,
  }))

  expect numbered is [only] and only.number == parcel and only.outlines.size == 2
  expect unread.map(label => label.advice) == [:cut_off]
  expect is_near(unread[0].outline, [(723, 234), (1000, 234), (1000, 366), (723, 366)])
}

test "each unread label has advice of its own" {
  smudges = [Smudge { ..strap(0.0, 8.0, 0.2), length: 200.0 }].list()
  (module_size, light, blur, why) = each(
    (3.0, 1.0, 0.6, Advice.obscured),
    (3.0, 0.12, 0.6, Advice.too_dark),
    (1.8, 1.0, 0.0, Advice.too_far),
    (3.0, 1.0, 1.6, Advice.blurred),
  )
  hidden = Label { number: Number(123_456_780), y: 85.0, module_size, smudges }
  both = [Label { number: parcel, y: -85.0 }, hidden].list()
  (numbered, unread) = listed(sample.draw(Scene { labels: both, light, blur, noise: 1.0 }))
  expect numbered.map(label => label.number) == [parcel]
  expect unread.map(label => label.advice) == [why]
}

test "a label counts once if five symbols show, though a wide strap divides them" {
  size = each(3, 12)
  picture = retouch.strapped(sample.clean(parcel, size), 54 * size, 40 * size)
  (numbered, unread) = listed(picture)
  expect numbered == [] and unread.map(label => label.advice) == [:obscured]
}

test "an unread row is told from neighbors that share four of its symbols" {
  column = sheets.column(List.filled_by(5, at => Number(123_456_780 + at)))
  at = each(0..5)
  (numbered, unread) = listed(sheets.strap_row(column, at, 260, 20))
  expect numbered.size == 4 and unread is [only] and is_centered_in(only.outline, row(at))
}

const doorway: [u8] = embed "../test/photos/doorway.pgm"
const dimmer: [u8] = embed "../test/photos/dimmer.pgm"
const shaken: [u8] = embed "../test/photos/shaken.pgm"
const trimmed: [u8] = embed "../test/photos/trimmed.pgm"

test "an outline covers all of a label in a noisy doorway" {
  expect numbers_in(pgm.decode(doorway)) is [only]
    and is_at(only, "0161873401", [(613, 438), (169, 448), (154, 317), (629, 307)])
}

test "an outline covers all of a label in very dim light" {
  expect numbers_in(pgm.decode(dimmer)) is [only]
    and is_at(only, "0443604012", [(223, 262), (586, 302), (573, 433), (200, 388)])
}

test "an outline covers all of a shaken label, though only the ends of its bars can be read" {
  expect numbers_in(pgm.decode(shaken)) is [only]
    and is_at(only, "5601697096", [(151, 311), (634, 240), (655, 410), (178, 490)], 4)
}

test "a dim label whose bars really are short has a short outline" {
  expect numbers_in(pgm.decode(trimmed)) is [only]
    and is_at(only, "5581209649", [(215, 257), (608, 400), (585, 463), (192, 320)])
}

const steep: [u8] = embed "../test/photos/steep.pgm"
const pen: [u8] = embed "../test/photos/pen.pgm"

test "a steeply slanted label that wasn't read is listed once" {
  expect listed(pgm.decode(steep)) is ([], [only])
    and only.advice == :too_far
    and is_centered_in(only.outline, [(533, 441), (316, 397), (279, 258), (497, 331)])
}

test "a label with a pen stroke down it is listed once" {
  expect listed(pgm.decode(pen)) is ([], [only])
    and only.advice == :obscured
    and is_centered_in(only.outline, [(431, 571), (250, 239), (372, 173), (550, 510)])
}

test "a list prints a line for each label, or else its advice" {
  (near, far) = (Point { x: 1, y: 2 }, Point { x: 30, y: 40 })
  outline = Outline { corners: [near, Point { x: 30, y: 2 }, far, Point { x: 1, y: 40 }] }
  corners = "(1, 2), (30, 2), (30, 40), (1, 40)"
  all = Listing.labels(
    [
      ReadLabel { number: Number(7), outlines: [outline] },
      ReadLabel { number: parcel, outlines: [outline, outline] },
    ],
    [UnreadLabel { advice: :too_dark, outline }],
  )

  expect "{all}".lines() == [
    "0000000075 at {corners}",
    "1234567897 at {corners} and at {corners}",
    "Not read at {corners}: It's too dark. Turn on the flash, or find more light.",
  ]
  expect "{Listing.retake(:no_label)}" == "{Advice.no_label}"
}

test "however poor the photo, a label's corners are where its bars end" {
  set_time_limit(120s)
  kind = each(Kind.dark, Kind.noisy, Kind.shaken, Kind.trimmed, Kind.soft, Kind.steep)
  expect faults_in(kind, each(0..30)).all(fault => fault is :not_read | :not_listed)
}

test "a label is listed once, however differently its bands are misread" {
  set_time_limit(120s)
  expect not faults_in(each(Kind.edge_on, Kind.penned, Kind.crumpled), each(0..100))
    .has(:listed_twice)
}

test "a steeply slanted label is listed once, though a pen stroke breaks one of its few symbols" {
  expect faults_in(:scored, each(1362, 1792)) == [:not_read]
}

test "two copies in line keep an outline each in very dim light" {
  set_time_limit(120s)
  both = [-90.0, 90.0].map(y => Label { number: parcel, y })
  picture =
    sample.draw(Scene { labels: both, light: 0.09, blur: 0.6, noise: 5.0, seed: each(0..40) })
  expect trials.Trial.of(both, picture).faults(smudge.list(picture)) == []
}

test "sweeps that run askew neither split a label nor join two copies" {
  set_time_limit(120s)
  (kind, seed) = each((Kind.slanted, 151), (Kind.wavy, 45), (Kind.copies, 0), (Kind.copies, 205))
  expect faults_in(kind, seed) == []
}

test "a label that shares its area is swept again, to read it and to place its corners" {
  set_time_limit(120s)
  (kind, seed) = each((Kind.sharp, 51), (Kind.backdrop, 74), (Kind.sheet, 0), (Kind.askew, 20))
  expect faults_in(kind, seed) == []
}

test "an outline doesn't run on into a neighbor that shares its first symbols" {
  set_time_limit(120s)
  (kind, seed) = each(
    (Kind.sheet, 6),
    (Kind.sheet, 9),
    (Kind.huddled, 104),
    (Kind.copies, 451),
    (Kind.askew, 33),
  )
  expect faults_in(kind, seed) == []
}

// Each of these has stripes in which two lines find a guard and five symbols.
test "other bar codes, mats and print aren't listed, and get the single read's advice" {
  set_time_limit(120s)
  (kind, seed) =
    each((Kind.foreign, 60), (Kind.foreign, 86), (Kind.mat, 5), (Kind.print, 2), (Kind.print, 91))
  picture = trials.draw(kind, seed).picture
  expect smudge.read(picture) is :retake(why) and smudge.list(picture) == :retake(why)
}

test "a garbled band of a label isn't listed as another" {
  set_time_limit(120s)
  (kind, seed) = each((Kind.wavy, 8), (Kind.wavy, 46), (Kind.smudged, 482), (Kind.divided, 515))
  expect faults_in(kind, seed) == []
}

test "each row of a column is listed once when a strap hides part of them all" {
  column = sheets.column(List.filled_by(30, at => Number(123_456_780 + at)))
  left = each(60, 260)
  (numbered, others) = listed(retouch.strapped(column, left, 20))
  expect numbered == [] and others.size == 30
  for at in 0..30 {
    expect others.any(label => is_centered_in(label.outline, row(at)))
  }
}

test "each row of a slanted, strapped column is listed once, though only two symbols differ" {
  set_time_limit(120s)
  var rng = random.new(each(0..12))
  column = sheets.column(List.filled_by(5, at => Number(123_456_780 + at)))
  pose = trials.any_pose(edit rng, 640, 30.0)
  picture = pose.shoot(retouch.strapped(column, 195, 87), trials.gray(640), edit rng)
  (numbered, others) = listed(picture)
  expect numbered == [] and others.size == 5
  for at in -2..=2 {
    truth = Truth {
      number: parcel,
      corners: pose.corners(0.0, 20.0 * F64(at), 20.0),
      module_size: pose.module_size,
    }

    expect others.any(label => truth.has_center_of(label.outline))
  }
}

test "a false guard doesn't cut an outline short" {
  set_time_limit(120s)
  (kind, seed) = each((Kind.slanted, 994), (Kind.huddled, 764))
  expect faults_in(kind, seed) == []
}

test "labels of very different sizes are listed, even if one lies on the other" {
  set_time_limit(120s)
  small = Label { number: Number(123_456_780), module_size: 2.5, y: each(60.0, 260.0), turn: 5.0 }
  both = [Label { number: parcel, module_size: 7.0 }, small].list()
  found = numbers_in(sample.draw(Scene { labels: both, width: 1000, height: 720 }))
  expect found.map(label => (label.number, label.outlines.size)) == [(small.number, 1), (parcel, 1)]
}

test "labels that only show the symbols of a mix don't give it" {
  var picture = sheets.column(parts)
  for at in 0..3 {
    picture = retouch.painted(picture, 60, 60 * at, 54 + 99 * at, 60 * at + 60, 0)
    picture = retouch.painted(picture, 159 + 99 * at, 60 * at, 351, 60 * at + 60, 0)
  }

  expect listed(picture).0 == []
}

const three_straps: [u8] = embed "../test/photos/three-straps.pgm"

test "no mix is read or listed from three labels that each have a symbol hidden" {
  picture = pgm.decode(three_straps)
  expect smudge.read(each(picture, picture.upside_down())) == :retake(:obscured)
  (numbered, others) = listed(picture)
  expect numbered == [] and others.map(label => label.advice) == [:obscured, :obscured, :obscured]
  for top in [270, 330, 390] {
    bars = [(216, top), (585, top), (585, top + 60), (216, top + 60)]
    expect others.any(label => is_centered_in(label.outline, bars))
  }
}

test "no mix is read or listed from three labels side by side, though each line sees all of it" {
  set_time_limit(120s)
  hidden = [each(3, 6), each(1, 7), each(1, 5)]
  strapped_labels = List.filled_by(3, at => Label {
    number: parts[at],
    x: 417.0 * F64(at - 1),
    smudges: [strap_over(hidden[at])],
  })

  picture = sample.draw(Scene { labels: strapped_labels, width: 1400, height: 240, blur: 0.6 })
  expect smudge.read(each(picture, picture.upside_down())) == :retake(:obscured)
  expect listed(picture) is ([], [_, _, _])
}

test "no mix is read or listed from ten legible labels, over which every line runs askew" {
  set_time_limit(120s)
  trial = trials.draw(:askew, 6)
  expect smudge.read(each(trial.picture, trial.picture.upside_down())) == :retake(:several_labels)
  expect Set.of(numbers_in(trial.picture).map(label => label.number))
    == Set.of(trial.labels.map(truth => truth.number))
}

test "a mix doesn't count as a second label, but its number is read if it has a label too" {
  (rows, straps, legible) = each(
    (parts, [(1, 60), (2, 60)].list(), parts[0]),
    (parts + [parcel], [(0, 260), (1, 60), (2, 60)].list(), parcel),
  )
  var picture = sheets.column(rows)
  for (at, left) in straps { picture = sheets.strap_row(picture, at, left, 25) }

  expect smudge.read(each(picture, picture.upside_down())) == :number(legible)
  expect listed(picture).0.map(label => label.number) == [legible]
}

// Bands of these are misread so steadily that they look like other labels.
test "a lone label keeps its answer, even where the list loses it to ripples" {
  set_time_limit(120s)
  (seed, is_lost) =
    each((5, true), (10, true), (211, true), (43, false), (699, false), (2912, false))
  trial = trials.draw(:crumpled, seed)
  expect smudge.read(trial.picture) == :number(trial.labels[0].number)
  expect listed(trial.picture).0.is_empty() == is_lost
}

test "in any photo, the read and the list agree on true numbers" (kind: Kind, seed: Int) {
  set_time_limit(120s)
  trial = trials.draw(kind, seed)
  reading = smudge.read(trial.picture)
  if reading is :number(only) { expect trial.labels.any(truth => truth.number == only) }
  if smudge.list(trial.picture) is :retake(why) {
    expect reading is :number(_) or reading == :retake(why)
  } else {
    (numbered, _) = listed(trial.picture)
    expect numbered.all(label => trial.labels.any(truth => truth.number == label.number))
    if reading is :number(only) { expect numbered.all(label => label.number == only) }
  }
}

const neighbor = Number(555_000_111)

test "a slanted label is read beside one that faces the camera" {
  set_time_limit(120s)
  (slant, x, y) = each((45.0, 280.0, 230.0), (35.0, 80.0, 370.0))
  both = [
    Label { number: parcel, module_size: 4.0, turn: -20.0, yaw: slant, pitch: slant },
    Label { number: neighbor, module_size: 4.0, x, y },
  ].list()
  picture = sample.draw(Scene { labels: both, width: 1200, height: 1000 })
  expect numbers_in(picture).map(label => (label.number, label.outlines.size))
    == [(parcel, 1), (neighbor, 1)]
  expect smudge.read(picture) == :retake(:several_labels)
  expect smudge.read_aimed(picture) == :number(parcel)
}

// Checks that the list has this number, and then one hidden label at the center. Returns the
// number's outlines.
fn check_hidden_beside(number: Number, picture: Photo) -> List<Outline> {
  (numbered, others) = listed(picture)
  expect numbered.map(label => label.number) == [number]
  expect others.map(label => label.advice) == [:obscured]
  expect distance.from_center(others[0].outline, view_of(picture)) == 0
  expect smudge.read_aimed(picture) == :retake(:obscured)
  expect smudge.read(picture) == :number(number)
  numbered[0].outlines
}

fn edge_to_edge(upper: Label, lower: Number, blur: F64) -> Photo {
  both = [Label { ..upper, turn: 5.0 }, Label { number: lower, x: -14.0, y: 155.0, turn: 5.0 }]
  sample.draw(Scene { labels: both.list(), width: 640, height: 640, blur })
}

test "a strapped label has its own entry, edge to edge with a legible one" {
  (upper, lower) =
    (Label { number: Number(942_965_836), smudges: [strap(29.0, 6.0)] }, Number(942_965_838))
  expect check_hidden_beside(lower, edge_to_edge(upper, lower, 0.6)).size == 1
}

test "a strapped label has its own entry, stuck over an old one" {
  (under, serial, x) = each(
    (Label { number: Number(21_533_178), x: -10.0, y: 35.0 }, 924_553_016, -5.0),
    (Label { number: parcel, module_size: 4.0 }, 555_000_111, 0.0),
  )
  both = [under, Label { number: Number(serial), smudges: [strap(x, 8.0)] }].list()
  expect check_hidden_beside(under.number, sample.draw(Scene { labels: both })).size == 1
}

const short: [u8] = embed "../test/photos/short.pgm"

test "a strapped label has its own entry, between two short copies of another" {
  expect check_hidden_beside(parcel, pgm.decode(short)).size <= 2
}

// The strap leaves the upper label's last symbol looking like the lower one's.
test "a strapped label is only a copy of its neighbor if it shows no other symbol" {
  (upper, lower) =
    (Label { number: Number(871_211_232), smudges: [strap(29.0, 20.0)] }, Number(871_211_231))
  expect check_hidden_beside(lower, edge_to_edge(upper, lower, 0.0)) is [only]
    and is_near(only, [(128, 393), (496, 425), (484, 557), (116, 525)])

  copies = edge_to_edge(Label { ..upper, number: lower }, lower, 0.0)
  expect numbers_in(copies).map(label => (label.number, label.outlines.size)) == [(lower, 2)]
  expect smudge.read_aimed(copies) == :number(lower)
}

// Glare hides the rest of it, and lines that run askew carry the neighbor's number onto it.
test "a label isn't a copy of its neighbor if it only shows the symbols that they share" {
  set_time_limit(120s)
  expect neighbors.faults_in(:in_glare, each(39, 97)) == []
}

test "three labels with no symbol hidden don't give their mix" {
  set_time_limit(120s)
  wavy = Label { number: parts[1], turn: 330.0, ripple: 3.5 }
  rippled = Scene {
    width: 900,
    height: 900,
    labels: [
      Label { ..wavy, number: parts[2], x: -79.0, y: -137.0 },
      wavy,
      Label { ..wavy, number: parts[0], x: 81.0, y: 140.0 },
    ],
  }

  slanted = Label { number: parts[1], module_size: 3.8, turn: 18.0, yaw: -31.0, pitch: -43.0 }
  flat = Scene {
    width: 1000,
    height: 1000,
    blur: 0.6,
    noise: 2.0,
    labels: [
      Label { ..slanted, number: parts[0], x: 21.0, y: -65.0 },
      slanted,
      Label { ..slanted, number: parts[2], x: -23.0, y: 72.0 },
      Label { number: neighbor, module_size: 3.8, x: -381.0, y: -299.0, turn: 28.0 },
    ],
  }

  scene = each(rippled, flat)
  (picture, drawn) = (sample.draw(scene), scene.labels.map(label => label.number))
  expect listed(picture).0.all(label => drawn.has(label.number))
  for reading in [smudge.read(picture), smudge.read_aimed(picture)] {
    if reading is :number(number) { expect drawn.has(number) }
  }
}

test "beside another label, a rippled one's outline is more than a band" {
  set_time_limit(120s)
  wavy = Label {
    number: parcel,
    ripple: 3.0,
    turn: each(0.0, 20.0, 45.0, 160.0),
    smudges: [strap(20.0, 10.0)],
  }

  picture = sample.draw(Scene { labels: [wavy, Label { number: neighbor, y: 300.0 }], height: 800 })
  near_rim = Pose.of(wavy, picture).in_photo(Vector { x: 0.0, y: each(-16.0, 16.0) })
  expect listed(picture).1 is [only] and trials.surrounds(trials.points_of(only.outline), near_rim)
}
