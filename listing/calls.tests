// Tests of what all three calls say of one photo, both ways up.

import ../drawing/marks { strap }
import ../drawing/retouch
import ../drawing/sheets
import ../sample { Label, Scene }
import ../smudge { Advice, Number, Photo }
import ./checks { aimed, listed, neighbor, numbers_in, parcel, single }

// Returns how many outlines each number has, in a photo whose labels are all legible.
fn copies_in(picture: Photo) -> List<(Number, Size)> {
  numbers_in(picture).map(label => (label.number, label.outlines.size))
}

fn check_no_labels(picture: Photo, why: Advice) {
  for twin in [picture, picture.upside_down()] { expect smudge.list(twin) == :retake(why) }
  expect aimed(picture) == :retake(why)
}

test "a label that's mirrored, or whose head guard is hidden, is listed and aimed at as usual" {
  whole = sample.clean(parcel)
  picture = each(retouch.mirrored(whole), retouch.strapped(whole, 0, 51))
  expect copies_in(picture) == [(parcel, 1)]
  expect aimed(picture) == :number(parcel)
}

test "a label that's light on dark gets the same advice from every call" {
  picture = retouch.negative(sample.clean(parcel))
  :retake(why) = single(picture) else panic("it was read")
  check_no_labels(picture, why)
}

test "a faint, strapped label is obscured if it's washed out, and too dark if it's dim" {
  (darkest, why) = each((220, Advice.obscured), (0, Advice.too_dark))
  picture = retouch.faded(retouch.strapped(sample.clean(parcel), 260, 20), darkest, 35)
  expect listed(picture) is ([], [only]) and only.advice == why
  expect single(picture) == :retake(why) and aimed(picture) == :retake(why)
}

test "the smallest and largest numbers are listed in order, and the middle label is aimed at" {
  (high, zero, low) =
    (Number.parse("9999999999"), Number.parse("0000000000"), Number.parse("0000000075"))
  picture = sheets.sheet([high, zero, low], 1)
  expect copies_in(picture) == [(zero, 1), (low, 1), (high, 1)]
  expect single(picture) == :retake(:several_labels)
  expect aimed(picture) == :number(zero)
}

test "a gray photo that's too thin for a label has none to list or to aim at" {
  (width, height) = each((1, 1), (17, 900), (900, 18))
  check_no_labels(Photo(width, height, List.filled(width * height, u8(128))), :no_label)
}

test "a label with both guards strapped is unlisted, but aiming at it gives no other's number" {
  labels = [
    Label { number: parcel, smudges: [strap(-56.0, 14.0), strap(55.0, 16.0)] },
    Label { number: neighbor, x: 380.0, y: 320.0 },
  ].list()
  picture = sample.draw(Scene { labels, width: 1200, height: 900 })
  expect copies_in(picture) == [(neighbor, 1)]
  expect single(picture) == :number(neighbor)
  expect aimed(picture) == :retake(:obscured)
}

test "a label that's stuck over a larger one is listed with it, and is the one that's aimed at" {
  labels = [Label { number: parcel, module_size: 4.0 }, Label { number: neighbor }].list()
  picture = sample.draw(Scene { labels })
  expect numbers_in(picture).map(label => label.number) == [parcel, neighbor]
  expect single(picture) == :retake(:several_labels)
  expect aimed(picture) == :number(neighbor)
}
