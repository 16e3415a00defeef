// Lists the labels that a survey saw.

import parallel
import ../code/number { Number }
import ../reader/advice { Advice }
import ../reader/photo { Photo }
import ../reader/survey { Survey }
import ../reader/sweep { Sweep }
import ./doubt
import ./labels
import ./patches { Patch }
import ./region { Outline, View }

// It has an outline for each copy of the label that's in view.
pub data ReadLabel { number: Number, outlines: List<Outline> }

// The numbers are in order, smallest first, and there's at least one label.
pub type Listing = labels(List<ReadLabel>) | retake(Advice)

// `singles` has the numbers that the single read goes by, with any repeats.
pub fn make(seen: Survey, picture: Photo, singles: [Number]) -> Listing {
  view = View { width: picture.width, height: picture.height, is_turned: seen.is_turned }
  numbered = by_number(labels_in(seen.sweeps, singles), view)
  if not numbered.is_empty() { return :labels(numbered) }

  if singles.first() is some(first) and singles.any(other => other != first) {
    :retake(:several_labels)
  } else {
    :retake(advice.explain(seen.describe(picture)))
  }
}

fn labels_in(sweeps: [Sweep], singles: [Number]) -> List<Patch> {
  var all = patches.find(sweeps, singles)
  settled = parallel.map(all, patch => doubt.settle(patch, all, sweeps))
  for at, number in settled {
    all[at].number = if number is some(found) and is_allowed(found, singles) { found } else { none }
  }

  labels.gather(all.filter(patch => patch.number is not none))
}

// If the single read gives a number, the list has no other.
fn is_allowed(number: Number, singles: [Number]) -> Bool {
  first = singles.first() else return true
  number == first or singles.any(other => other != first)
}

fn by_number(found: [Patch], view: View) -> List<ReadLabel> {
  numbers = Set.of(found.filter_map(label => label.number)).keys()
  numbers.sorted_by(number => number.serial()).map(number => ReadLabel {
    number,
    outlines: found.filter_map(label => if label.number == number {
      label.region.outline(view)
    } else {
      none
    }),
  })
}
