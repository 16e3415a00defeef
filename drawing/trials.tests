import ../smudge { Point, ReadLabel, UnreadLabel }

fn box(top: Int, bottom: Int) -> Outline {
  (left, right) = (24, 393)
  Outline {
    corners: [
      Point { x: left, y: top },
      Point { x: right, y: top },
      Point { x: right, y: bottom },
      Point { x: left, y: bottom },
    ],
  }
}

test "each fault in a list is found" {
  number = Number(123_456_789)
  trial = Trial.of([Label { number }], sample.clean(number))
  right = ReadLabel { number, outlines: [box(12, 144)] }
  unread = UnreadLabel { advice: :obscured, outline: box(12, 144) }
  expect trial.faults(:labels([right], [])) == []
  expect trial.faults(:labels([ReadLabel { ..right, number: Number(1) }], [])).has(:false_number)
  expect trial.faults(:labels([ReadLabel { number, outlines: [box(31, 144)] }], []))
    == [:loose_corner]
  expect trial.faults(:labels([right], [unread])) == [:listed_twice]
  expect trial.faults(:labels([], [unread])) == [:not_read]
  expect trial.faults(:labels([], [UnreadLabel { ..unread, outline: box(0, 9) }]))
    == [:stray_label, :not_listed]
}
