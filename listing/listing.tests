// Tests of a list as a whole: its numbers, their order, its advice and how it prints.

import ../demo/pgm
import ../drawing/trials { Kind }
import ../smudge
import ./checks { check_column, is_at, listed, numbers_in, parcel }
import ./region { Point }

const doorstep: [u8] = embed "../test/photos/doorstep.pgm"

test "three labels on a doorstep are listed, and another carrier's bar code isn't" {
  picture = pgm.decode(doorstep)
  found = numbers_in(picture)
  expect found.size == 3
  expect is_at(found[0], "2048573113", [(776, 484), (669, 190), (764, 148), (876, 456)])
  expect is_at(found[1], "5581209649", [(466, 518), (111, 555), (99, 418), (455, 392)])
  expect is_at(found[2], "7301946286", [(76, 71), (393, 145), (368, 259), (49, 198)])
  expect smudge.read(picture) == :retake(:several_labels)
}

test "a column of thirty serials in a row is listed in full" {
  check_column(List.filled_by(30, at => Number(123_456_780 + at)))
}

test "a blank photo gets the single read's advice" {
  expect smudge.list(Photo(640, 480, List.filled(640 * 480, u8(128)))) == :retake(:no_label)
  expect smudge.list(Photo(640, 480, List.filled(640 * 480, u8(5)))) == :retake(:too_dark)
}

test "a list prints a line for each label, or else its advice" {
  (near, far) = (Point { x: 1, y: 2 }, Point { x: 30, y: 40 })
  outline = Outline { corners: [near, Point { x: 30, y: 2 }, far, Point { x: 1, y: 40 }] }
  corners = "(1, 2), (30, 2), (30, 40), (1, 40)"
  all = Listing.labels(
    [
      ReadLabel { number: Number(7), outlines: [outline] },
      ReadLabel { number: parcel, outlines: [outline, outline] },
    ],
    [UnreadLabel { advice: :too_dark, outline }],
  )

  expect "{all}".lines() == [
    "0000000075 at {corners}",
    "1234567897 at {corners} and at {corners}",
    "Not read at {corners}: It's too dark. Turn on the flash, or find more light.",
  ]
  expect "{Listing.retake(:no_label)}" == "{Advice.no_label}"
}

test "in any photo, the read and the list agree on true numbers" (kind: Kind, seed: Int) {
  set_time_limit(120s)
  trial = trials.draw(kind, seed)
  reading = smudge.read(trial.picture)
  if reading is :number(only) { expect trial.labels.any(truth => truth.number == only) }
  if smudge.list(trial.picture) is :retake(why) {
    expect reading is :number(_) or reading == :retake(why)
  } else {
    (numbered, _) = listed(trial.picture)
    expect numbered.all(label => trial.labels.any(truth => truth.number == label.number))
    if reading is :number(only) { expect numbered.all(label => label.number == only) }
  }
}
