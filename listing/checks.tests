// What the tests of whole lists share.

import ../drawing/sheets
import ../smudge { Number, Outline, Photo, Point, ReadLabel, Reading, UnreadLabel }

pub const parcel = Number(123_456_789)
pub const neighbor = Number(555_000_111)

// Returns a photo's single read, which has to be the same upside down.
pub fn single(picture: Photo) -> Reading {
  reading = smudge.read(picture)
  expect smudge.read(picture.upside_down()) == reading
  reading
}

// Returns a photo's aimed read, which has to be the same upside down.
pub fn aimed(picture: Photo) -> Reading {
  reading = smudge.read_aimed(picture)
  expect smudge.read_aimed(picture.upside_down()) == reading
  reading
}

fn turned(outline: Outline, picture: Photo) -> Outline {
  var corners = outline.corners
  for edit corner in corners {
    corner = Point { x: picture.width - corner.x, y: picture.height - corner.y }
  }

  Outline { corners }
}

// Returns a photo's labels, which have to turn exactly with it.
pub fn listed(picture: Photo) -> (List<ReadLabel>, List<UnreadLabel>) {
  :labels(numbered, unread) = smudge.list(picture) else panic("nothing was listed")
  expect smudge.list(picture.upside_down()) == :labels(
    numbered.map(label => {
      ReadLabel { ..label, outlines: label.outlines.map(outline => turned(outline, picture)) }
    }),
    unread.map(label => UnreadLabel { ..label, outline: turned(label.outline, picture) }),
  )
  (numbered, unread)
}

// The same, for a photo whose labels are all legible.
pub fn numbers_in(picture: Photo) -> List<ReadLabel> {
  (numbered, unread) = listed(picture)
  expect unread == []
  numbered
}

pub fn is_centered_in(outline: Outline, corners: [(Int, Int); 4]) -> Bool {
  (x, y) = (outline.corners.sum(at => at.x) / 4, outline.corners.sum(at => at.y) / 4)
  sides = List.filled_by(4, at => {
    (from, to) = (corners[at], corners[(at + 1) % 4])
    ((to.0 - from.0) * (y - from.1) - (to.1 - from.1) * (x - from.0)).sign()
  })

  sides.sum().abs() == 4
}

// Whether each corner is within 6 modules of the true one, from any corner and either way round.
pub fn is_near(outline: Outline, corners: [(Int, Int); 4], module_size: Int = 3) -> Bool {
  [0, 1, 2, 3].any(first => [1, 3].any(way => [0, 1, 2, 3].all(at => {
    (found, (x, y)) = (outline.corners[(first + way * at) % 4], corners[at])
    (found.x - x).pow(2) + (found.y - y).pow(2) <= (6 * module_size).pow(2)
  })))
}

pub fn is_at(
  label: ReadLabel,
  number: Str,
  corners: [(Int, Int); 4],
  module_size: Int = 3,
) -> Bool {
  "{label.number}" == number and label.outlines is [only] and is_near(only, corners, module_size)
}

// The corners of one of the labels in `sheets.column`.
pub fn row(at: Int) -> [(Int, Int); 4] {
  [(24, 60 * at), (393, 60 * at), (393, 60 * at + 60), (24, 60 * at + 60)]
}

// Checks that a column lists just its own numbers, in order, each on its own row.
pub fn check_column(numbers: [Number]) {
  found = numbers_in(sheets.column(numbers))
  expect found.map(label => label.number) == numbers.sorted_by(number => "{number}")
  for at, number in numbers { expect found.any(label => is_at(label, "{number}", row(at))) }
}
