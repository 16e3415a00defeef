// Tests that a label's outline is where its bars are.

import ../demo/pgm
import ../drawing/marks { strap }
import ../drawing/poses { Pose }
import ../drawing/retouch
import ../drawing/trials { Kind, faults_in }
import ../reader/vector { Vector }
import ../sample { Label, Scene }
import ./checks { is_at, listed, neighbor, numbers_in, parcel }

test "a clean label has one outline, however large it is" {
  size = each(2, 3, 12, 20)
  corners = [
    (8 * size, 4 * size),
    (131 * size, 4 * size),
    (131 * size, 48 * size),
    (8 * size, 48 * size),
  ]
  expect numbers_in(sample.clean(parcel, size)) is [only]
    and is_at(only, "1234567897", corners, size)
}

test "a label that a smudge divides has one outline" {
  picture = retouch.painted(sample.clean(parcel), 0, each(30, 70), 417, each(90, 125), each(0, 255))
  expect numbers_in(picture) is [only]
    and is_at(only, "1234567897", [(24, 12), (393, 12), (393, 144), (24, 144)])
}

const doorway: [u8] = embed "../test/photos/doorway.pgm"
const dimmer: [u8] = embed "../test/photos/dimmer.pgm"
const shaken: [u8] = embed "../test/photos/shaken.pgm"
const trimmed: [u8] = embed "../test/photos/trimmed.pgm"

test "an outline covers all of a label in a noisy doorway" {
  expect numbers_in(pgm.decode(doorway)) is [only]
    and is_at(only, "0161873401", [(613, 438), (169, 448), (154, 317), (629, 307)])
}

test "an outline covers all of a label in very dim light" {
  expect numbers_in(pgm.decode(dimmer)) is [only]
    and is_at(only, "0443604012", [(223, 262), (586, 302), (573, 433), (200, 388)])
}

test "an outline covers all of a shaken label, though only the ends of its bars can be read" {
  expect numbers_in(pgm.decode(shaken)) is [only]
    and is_at(only, "5601697096", [(151, 311), (634, 240), (655, 410), (178, 490)], 4)
}

test "a dim label whose bars really are short has a short outline" {
  expect numbers_in(pgm.decode(trimmed)) is [only]
    and is_at(only, "5581209649", [(215, 257), (608, 400), (585, 463), (192, 320)])
}

test "however poor the photo, a label's corners are where its bars end" {
  set_time_limit(120s)
  kind = each(Kind.dark, Kind.noisy, Kind.shaken, Kind.trimmed, Kind.soft, Kind.steep)
  expect faults_in(kind, each(0..30)).all(fault => fault is :not_read | :not_listed)
}

test "a label that shares its area is swept again, to read it and to place its corners" {
  set_time_limit(120s)
  (kind, seed) = each((Kind.sharp, 51), (Kind.backdrop, 74), (Kind.sheet, 0), (Kind.askew, 20))
  expect faults_in(kind, seed) == []
}

test "an outline doesn't run on into a neighbor that shares its first symbols" {
  set_time_limit(120s)
  (kind, seed) = each(
    (Kind.sheet, 6),
    (Kind.sheet, 9),
    (Kind.huddled, 104),
    (Kind.copies, 451),
    (Kind.askew, 33),
  )
  expect faults_in(kind, seed) == []
}

test "a false guard doesn't cut an outline short" {
  set_time_limit(120s)
  (kind, seed) = each((Kind.slanted, 994), (Kind.huddled, 764))
  expect faults_in(kind, seed) == []
}

test "beside another label, a rippled one's outline is more than a band" {
  set_time_limit(120s)
  wavy = Label {
    number: parcel,
    ripple: 3.0,
    turn: each(0.0, 20.0, 45.0, 160.0),
    smudges: [strap(20.0, 10.0)],
  }

  picture = sample.draw(Scene { labels: [wavy, Label { number: neighbor, y: 300.0 }], height: 800 })
  near_rim = Pose.of(wavy, picture).in_photo(Vector { x: 0.0, y: each(-16.0, 16.0) })
  expect listed(picture).1 is [only] and trials.surrounds(trials.points_of(only.outline), near_rim)
}
