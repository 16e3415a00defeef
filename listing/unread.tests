// Tests of which labels are listed as not read, and with what advice.

import ../demo/pgm
import ../drawing/marks { strap }
import ../drawing/trials { Kind }
import ../sample { Label, Scene, Smudge }
import ../smudge { Number }
import ./checks { is_at, is_centered_in, is_near, listed, parcel }

const strapped: [u8] = embed "../test/photos/strapped.pgm"

test "a label under a strap is listed as obscured" {
  picture = pgm.decode(strapped)
  (numbered, unread) = listed(picture)
  expect numbered is [only]
    and is_at(only, "2048573113", [(776, 484), (669, 190), (764, 148), (876, 456)])
  expect unread.map(label => label.advice) == [:obscured]
  expect is_centered_in(unread[0].outline, [(76, 71), (393, 145), (368, 259), (49, 198)])
  expect smudge.read(picture) == :number(numbered[0].number)
}

test "two copies share a number, and a label that runs out of the photo is cut off" {
  (numbered, unread) = listed(sample.draw(Scene {
    labels: [
      Label { number: parcel, x: -250.0, y: -200.0 },
      Label { number: parcel, x: -250.0, y: each(0.0, 200.0), turn: each(0.0, 180.0) },
      Label { number: Number.parse("5581209649"), x: 408.0 },
    ],
    width: 1000,
    height: 600,
  }))

  expect numbered is [only] and only.number == parcel and only.outlines.size == 2
  expect unread.map(label => label.advice) == [:cut_off]
  expect is_near(unread[0].outline, [(723, 234), (1000, 234), (1000, 366), (723, 366)])
}

test "each unread label has advice of its own" {
  smudges = [Smudge { ..strap(0.0, 8.0, 0.2), length: 200.0 }].list()
  (module_size, light, blur, why) = each(
    (3.0, 1.0, 0.6, Advice.obscured),
    (3.0, 0.12, 0.6, Advice.too_dark),
    (1.8, 1.0, 0.0, Advice.too_far),
    (3.0, 1.0, 1.6, Advice.blurred),
  )
  hidden = Label { number: Number(123_456_780), y: 85.0, module_size, smudges }
  both = [Label { number: parcel, y: -85.0 }, hidden].list()
  (numbered, unread) = listed(sample.draw(Scene { labels: both, light, blur, noise: 1.0 }))
  expect numbered.map(label => label.number) == [parcel]
  expect unread.map(label => label.advice) == [why]
}

// Each of these has stripes in which two lines find a guard and five symbols.
test "other bar codes, mats and print aren't listed, and get the single read's advice" {
  set_time_limit(120s)
  (kind, seed) =
    each((Kind.foreign, 60), (Kind.foreign, 86), (Kind.mat, 5), (Kind.print, 2), (Kind.print, 91))
  picture = trials.draw(kind, seed).picture
  expect smudge.read(picture) is :retake(why) and smudge.list(picture) == :retake(why)
}
