// Answers for the listed label that's nearest the photo's center.

import ../reader/advice { Reading }
import ./distance
import ./listing { ReadLabel, UnreadLabel }
import ./region { Outline, View }

// One outline, with its label's number or advice. A label is as near as the nearest of its targets.
data Target { answer: Reading, distance: F64 }

// Returns none if there are no labels.
pub fn choose(numbered: [ReadLabel], unread: [UnreadLabel], view: View) -> Reading? {
  all = targets(numbered, unread, view)
  nearest = try all.min_by(target => target.distance)
  near = all.filter(target => target.distance <= nearest.distance + margin(view))
  if near.first_where(target => target.answer is :retake(_)) is some(first) { return first.answer }

  // Height mustn't choose between numbers. The highest label is the lowest upside down, and a photo
  // has to give the same answer both ways up.
  if near.all(target => target.answer == nearest.answer) {
    nearest.answer
  } else {
    :retake(:several_labels)
  }
}

// Labels that are at most this many pixels further off than the nearest are equally near.
fn margin(view: View) -> F64 { F64(max(view.width, view.height)) / 100.0 }

// They're in the list's order.
fn targets(numbered: [ReadLabel], unread: [UnreadLabel], view: View) -> List<Target> {
  numbered.flat_map(label => {
    label.outlines.map(outline => Target.of(:number(label.number), outline, view))
  }) + unread.map(label => Target.of(:retake(label.advice), label.outline, view))
}

fn Target.of(answer: Reading, outline: Outline, view: View) -> Target {
  Target { answer, distance: distance.from_center(outline, view) }
}
