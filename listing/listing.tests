import ../demo/pgm
import ../reference/sheets
import ../sample { Label, Scene, Smudge }
import ../smudge
import ./region { Point }

const parcel = Number(123_456_789)

fn turned(outline: Outline, picture: Photo) -> Outline {
  var corners = outline.corners
  for edit corner in corners {
    corner = Point { x: picture.width - corner.x, y: picture.height - corner.y }
  }

  Outline { corners }
}

// Returns the labels that were read, which have to turn exactly with the photo.
fn numbers_in(picture: Photo) -> List<ReadLabel> {
  :labels(numbered) = smudge.list(picture) else panic("nothing was listed")
  expect smudge.list(picture.upside_down()) == :labels(numbered.map(label => {
    ReadLabel { ..label, outlines: label.outlines.map(outline => turned(outline, picture)) }
  }))

  numbered
}

// Whether each corner is within 6 modules of the true one, from any corner and either way round.
fn is_near(outline: Outline, corners: [(Int, Int); 4], module_size: Int = 3) -> Bool {
  [0, 1, 2, 3].any(first => [1, 3].any(way => [0, 1, 2, 3].all(at => {
    (found, (x, y)) = (outline.corners[(first + way * at) % 4], corners[at])
    (found.x - x).pow(2) + (found.y - y).pow(2) <= (6 * module_size).pow(2)
  })))
}

fn is_at(label: ReadLabel, number: Str, corners: [(Int, Int); 4], module_size: Int = 3) -> Bool {
  "{label.number}" == number and label.outlines is [only] and is_near(only, corners, module_size)
}

fn row(at: Int) -> [(Int, Int); 4] {
  [(24, 60 * at), (393, 60 * at), (393, 60 * at + 60), (24, 60 * at + 60)]
}

test "a clean label has one outline, however large it is" {
  size = each(2, 3, 12, 20)
  corners = [
    (8 * size, 4 * size),
    (131 * size, 4 * size),
    (131 * size, 48 * size),
    (8 * size, 48 * size),
  ]
  expect numbers_in(sample.clean(parcel, size)) is [only]
    and is_at(only, "1234567897", corners, size)
}

const doorstep: [u8] = embed "../test/photos/doorstep.pgm"

test "three labels on a doorstep are listed, and another carrier's bar code isn't" {
  picture = pgm.decode(doorstep)
  found = numbers_in(picture)
  expect found.size == 3
  expect is_at(found[0], "2048573113", [(776, 484), (669, 190), (764, 148), (876, 456)])
  expect is_at(found[1], "5581209649", [(466, 518), (111, 555), (99, 418), (455, 392)])
  expect is_at(found[2], "7301946286", [(76, 71), (393, 145), (368, 259), (49, 198)])
  expect smudge.read(picture) == :retake(:several_labels)
}

// Checks that a column lists just its own numbers, in order, each on its own row.
fn check_column(numbers: [Number]) {
  found = numbers_in(sheets.column(numbers))
  expect found.map(label => label.number) == numbers.sorted_by(number => "{number}")
  for at, number in numbers { expect found.any(label => is_at(label, "{number}", row(at))) }
}

// Between them, these have all the symbols of `parcel`.
const parts = ["1234561262", "8647457897", "3691267540"].map(text => Number.parse(text))

test "a number that a column's labels spell between them is only listed if it has a label too" {
  check_column(parts)
  check_column(parts + [parcel])
}

test "a column of thirty serials in a row is listed in full" {
  check_column(List.filled_by(30, at => Number(123_456_780 + at)))
}

test "copies with another label between them have an outline each" {
  found = numbers_in(sheets.column([parcel, Number(123_456_790), parcel]))
  expect found.size == 2 and found[0].outlines.size == 2
  for at in [0, 2] {
    expect found[0].outlines.any(outline => is_near(outline, row(at)))
  }
}

test "a label that a smudge divides has one outline" {
  picture = sheets.painted(sample.clean(parcel), 0, each(30, 70), 417, each(90, 125), each(0, 255))
  expect numbers_in(picture) is [only]
    and is_at(only, "1234567897", [(24, 12), (393, 12), (393, 144), (24, 144)])
}

test "a blank photo gets the single read's advice" {
  expect smudge.list(Photo(640, 480, List.filled(640 * 480, u8(128)))) == :retake(:no_label)
  expect smudge.list(Photo(640, 480, List.filled(640 * 480, u8(5)))) == :retake(:too_dark)
}
