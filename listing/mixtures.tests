// Tests that no call gives a number which three labels spell between them.

import ../demo/pgm
import ../drawing/marks { strap_over }
import ../drawing/mixable { mix, parts }
import ../drawing/retouch
import ../drawing/sheets
import ../drawing/trials
import ../sample { Label, Scene }
import ../smudge
import ./checks { check_column, is_centered_in, listed, neighbor, numbers_in }

test "a number that a column's labels spell between them is only listed if it has a label too" {
  check_column(parts)
  check_column(parts + [mix])
}

test "labels that only show the symbols of a mix don't give it" {
  var picture = sheets.column(parts)
  for at in 0..3 {
    picture = retouch.painted(picture, 60, 60 * at, 54 + 99 * at, 60 * at + 60, 0)
    picture = retouch.painted(picture, 159 + 99 * at, 60 * at, 351, 60 * at + 60, 0)
  }

  expect listed(picture).0 == []
}

const three_straps: [u8] = embed "../test/photos/three-straps.pgm"

test "no mix is read or listed from three labels that each have a symbol hidden" {
  picture = pgm.decode(three_straps)
  expect smudge.read(each(picture, picture.upside_down())) == :retake(:obscured)
  (numbered, others) = listed(picture)
  expect numbered == [] and others.map(label => label.advice) == [:obscured, :obscured, :obscured]
  for top in [270, 330, 390] {
    bars = [(216, top), (585, top), (585, top + 60), (216, top + 60)]
    expect others.any(label => is_centered_in(label.outline, bars))
  }
}

test "no mix is read or listed from three labels side by side, though each line sees all of it" {
  set_time_limit(120s)
  hidden = [each(3, 6), each(1, 7), each(1, 5)]
  strapped_labels = List.filled_by(3, at => Label {
    number: parts[at],
    x: 417.0 * F64(at - 1),
    smudges: [strap_over(hidden[at])],
  })

  picture = sample.draw(Scene { labels: strapped_labels, width: 1400, height: 240, blur: 0.6 })
  expect smudge.read(each(picture, picture.upside_down())) == :retake(:obscured)
  expect listed(picture) is ([], [_, _, _])
}

test "no mix is read or listed from ten legible labels, over which every line runs askew" {
  set_time_limit(120s)
  trial = trials.draw(:askew, 6)
  expect smudge.read(each(trial.picture, trial.picture.upside_down())) == :retake(:several_labels)
  expect Set.of(numbers_in(trial.picture).map(label => label.number))
    == Set.of(trial.labels.map(truth => truth.number))
}

test "three labels with no symbol hidden don't give their mix" {
  set_time_limit(120s)
  wavy = Label { number: parts[1], turn: 330.0, ripple: 3.5 }
  rippled = Scene {
    width: 900,
    height: 900,
    labels: [
      Label { ..wavy, number: parts[2], x: -79.0, y: -137.0 },
      wavy,
      Label { ..wavy, number: parts[0], x: 81.0, y: 140.0 },
    ],
  }

  slanted = Label { number: parts[1], module_size: 3.8, turn: 18.0, yaw: -31.0, pitch: -43.0 }
  flat = Scene {
    width: 1000,
    height: 1000,
    blur: 0.6,
    noise: 2.0,
    labels: [
      Label { ..slanted, number: parts[0], x: 21.0, y: -65.0 },
      slanted,
      Label { ..slanted, number: parts[2], x: -23.0, y: 72.0 },
      Label { number: neighbor, module_size: 3.8, x: -381.0, y: -299.0, turn: 28.0 },
    ],
  }

  scene = each(rippled, flat)
  (picture, drawn) = (sample.draw(scene), scene.labels.map(label => label.number))
  expect listed(picture).0.all(label => drawn.has(label.number))
  for reading in [smudge.read(picture), smudge.read_aimed(picture)] {
    if reading is :number(number) { expect drawn.has(number) }
  }
}

test "a mix doesn't count as a second label, but its number is read if it has a label too" {
  (rows, straps, legible) = each(
    (parts, [(1, 60), (2, 60)].list(), parts[0]),
    (parts + [mix], [(0, 260), (1, 60), (2, 60)].list(), mix),
  )
  var picture = sheets.column(rows)
  for (at, left) in straps { picture = sheets.strap_row(picture, at, left, 25) }

  expect smudge.read(each(picture, picture.upside_down())) == :number(legible)
  expect listed(picture).0.map(label => label.number) == [legible]
}

// Bands of these are misread so steadily that they look like other labels.
test "a lone label keeps its answer, even where the list loses it to ripples" {
  set_time_limit(120s)
  (seed, is_lost) =
    each((5, true), (10, true), (211, true), (43, false), (699, false), (2912, false))
  trial = trials.draw(:crumpled, seed)
  expect smudge.read(trial.picture) == :number(trial.labels[0].number)
  expect listed(trial.picture).0.is_empty() == is_lost
}
