// Answers for the listed label that's nearest the photo's center.

part proofs/aim

import ../code/number { Number }
import ../reader/advice { Reading }
import ../reader/center { Stretch }
import ../reader/photo { Photo }
import ./distance { Distance, from_center, one_pixel }
import ./listing { ReadLabel, UnreadLabel }
import ./region { Outline, View }
import ./strays { has_stray }

// A list's labels, and the size of the photo that they're in.
pub data Layout { numbered: List<ReadLabel>, unread: List<UnreadLabel>, view: View }

pub spec fn Layout.is_in_view(self) -> Bool { are_in_view(@numbered, @unread, @view) }

spec fn are_in_view(numbered: [ReadLabel], unread: [UnreadLabel], view: View) -> Bool {
  (every label in numbered {
    every outline in label.outlines { view.holds(outline) }
  }) and every label in unread { view.holds(label.outline) }
}

pub spec fn Layout.is_empty(self) -> Bool {
  @unread.is_empty() and every label in @numbered { label.outlines.is_empty() }
}

// Whether every other label is further off than one of the number's outlines, by more than a
// hundredth of the photo's longer side.
pub spec fn Layout.stands_out(self, number: Number) -> Bool {
  @is_in_view() and any own in @numbered {
    own.number == number
      and any nearest in own.outlines { @is_alone(number, from_center(nearest, @view)) }
  }
}

spec fn Layout.is_alone(self, number: Number, near: Int) -> Bool {
  @is_in_view()
    and (every label in @unread { is_further(from_center(label.outline, @view), near, @view) })
    and every label in @numbered {
      label.number == number
        or every outline in label.outlines { is_further(from_center(outline, @view), near, @view) }
    }
}

// Whether the center is more than the margin from every outline.
pub spec fn Layout.is_off_all(self) -> Bool {
  @is_in_view()
    and (every label in @unread { is_further(from_center(label.outline, @view), 0, @view) })
    and every label in @numbered {
      every outline in label.outlines { is_further(from_center(outline, @view), 0, @view) }
    }
}

spec fn is_further(far: Int, near: Int, view: View) -> Bool {
  100 * (far - near) > max(view.width, view.height) * one_pixel
}

// Returns none if there are no labels. `stripes` are the rows of them at the center. If they're in
// no outline, they may be a label's that's unlisted, or of which only a band is.
pub fn answer(layout: Layout, stripes: [Stretch]) -> Reading? {
  proved require layout.is_in_view()

  spec is_misaimed = layout.is_off_all() and has_stray(stripes, layout.numbered)

  claim (result is none) == layout.is_empty()
  claim if result is some(:number(number)) { layout.stands_out(number) }
  claim every number: Number {
    if layout.stands_out(number) {
      result is some(given)
        and given == if is_misaimed { Reading.retake(:obscured) } else { Reading.number(number) }
    }
  }

  claim if result is some(:retake(why)) {
    (any label in layout.unread { label.advice == why })
      or why == :obscured and is_misaimed
      or why == :several_labels and any one in layout.numbered {
        any other in layout.numbered { one.number != other.number }
      }
  }

  all = read_targets(layout.numbered, layout.view) + unread_targets(layout.unread, layout.view)

  // This keeps the search short enough for `stet add`.
  prove every own in layout.numbered {
    every outline in own.outlines {
      all.has(Target.of(:number(own.number), outline, layout.view))
        and is_clear(Target.of(:number(own.number), outline, layout.view), all, layout.view)
          == layout.is_alone(own.number, from_center(outline, layout.view))
    }
  }

  nearest = try pick(all, layout.view)
  is_off_all = all.all(target => target.distance > margin(layout.view))
  if nearest is :number(_) and is_off_all and has_stray(stripes, layout.numbered) {
    :retake(:obscured)
  } else {
    nearest
  }
}

// One outline, with its label's number or advice. A label is as near as the nearest of its targets.
data Target { answer: Reading, distance: Distance }

fn pick(all: [Target], view: View) -> Reading? {
  claim (result is none) == all.is_empty()
  claim if result is some(:number(number)) {
    any nearest in all {
      nearest.answer == :number(number) and is_clear(nearest, all, view)
    }
  }

  claim every target in all {
    if target.answer is :number(_) and is_clear(target, all, view) { result == target.answer }
  }

  claim if result is some(:retake(why)) {
    (any target in all { target.answer == :retake(why) })
      or why == :several_labels and any one in all {
        any other in all {
          one.answer is :number(_) and other.answer is :number(_) and one.answer != other.answer
        }
      }
  }

  nearest = try all.min_by(target => target.distance)
  near = all.filter(target => target.distance - nearest.distance <= margin(view))
  if near.first_where(target => target.answer is :retake(_)) is some(first) { return first.answer }

  // Height mustn't choose between numbers. The highest label is the lowest upside down, and a photo
  // has to give the same answer both ways up.
  if near.all(target => target.answer == nearest.answer) {
    nearest.answer
  } else {
    :retake(:several_labels)
  }
}

spec fn is_clear(target: Target, all: [Target], view: View) -> Bool {
  every other in all {
    other.answer == target.answer or is_further(other.distance, target.distance, view)
  }
}

// Labels that are at most this much further off than the nearest are equally near.
fn margin(view: View) -> i128 { i128(max(view.width, view.height)) * (one_pixel / 100) }

fn read_targets(numbered: [ReadLabel], view: View) -> List<Target> {
  proved require are_in_view(numbered, [], view)

  claim every target in result {
    any label in numbered {
      any outline in label.outlines { target == Target.of(:number(label.number), outline, view) }
    }
  }

  claim every label in numbered {
    every outline in label.outlines { result.has(Target.of(:number(label.number), outline, view)) }
  }

  targets_by_label(numbered, view).flatten()
}

fn targets_by_label(numbered: [ReadLabel], view: View) -> List<List<Target>> {
  proved require are_in_view(numbered, [], view)

  claim result.size == numbered.size
  claim every at, label in numbered {
    label_targets(label, view) returns _ and identical(result[at], label_targets(label, view))
  }

  numbered.map(label => label_targets(label, view))
}

fn label_targets(label: ReadLabel, view: View) -> List<Target> {
  proved require every outline in label.outlines { view.holds(outline) }

  claim result.size == label.outlines.size
  claim every at, outline in label.outlines {
    result[at] == Target.of(:number(label.number), outline, view)
  }

  label.outlines.map(outline => Target.of(:number(label.number), outline, view))
}

fn unread_targets(unread: [UnreadLabel], view: View) -> List<Target> {
  proved require are_in_view([], unread, view)

  claim result.size == unread.size
  claim every at, label in unread {
    result[at] == Target.of(:retake(label.advice), label.outline, view)
  }

  unread.map(label => Target.of(:retake(label.advice), label.outline, view))
}

fn Target.of(answer: Reading, outline: Outline, view: View) -> Target {
  proved require view.holds(outline)

  Target { answer, distance: from_center(outline, view) }
}
