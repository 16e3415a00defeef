// Lists the labels that a survey saw.

import parallel
import ../code/number { Number }
import ../code/symbols { place_count }
import ../reader/advice { Advice }
import ../reader/look { Look }
import ../reader/photo { Photo }
import ../reader/survey { Survey }
import ../reader/sweep { Sweep }
import ./closeups
import ./doubt
import ./frame
import ./labels
import ./patches { Patch }
import ./region { Outline, View }

// It has an outline for each copy of the label that's in view.
pub data ReadLabel { number: Number, outlines: List<Outline> }

// The advice is `:too_dark`, `:too_far`, `:cut_off`, `:blurred` or `:obscured`.
pub data UnreadLabel { advice: Advice, outline: Outline }

// The numbers are in order, smallest first, and there's at least one label.
pub type Listing = labels(List<ReadLabel>, List<UnreadLabel>) | retake(Advice)

// A line for each label, or else the advice.
pub Listing is Shown {
  fn text(self) -> Text {
    match self {
      :labels(numbered, unread) =>
        (numbered.map(label => "{label}") + unread.map(label => "{label}")).join("\n")
      :retake(why) => "{why}"
    }
  }
}

pub ReadLabel is Shown {
  fn text(self) -> Text {
    "{@number} at {@outlines.map(outline => "{outline}").join(" and at ")}"
  }
}

pub UnreadLabel is Shown {
  fn text(self) -> Text { "Not read at {@outline}: {@advice}" }
}

// `singles` has the numbers that the single read goes by, with any repeats.
pub fn make(take surveyed: Survey, picture: Photo, singles: [Number]) -> Listing {
  var seen = surveyed, all = patches.find(seen.sweeps, singles)
  var found = labels_in(all, seen.sweeps, singles)
  plans =
    found.filter_map(label => if label.is_coarse { closeups.plan(label.region) } else { none })
  more = seen.sweep_more(picture, plans)
  if not more.is_empty() {
    first = seen.sweeps.size
    seen.add(more)
    all.append(patches.find(seen.sweeps, singles, first))
    found = labels_in(all, seen.sweeps, singles)
  }

  view = View { width: picture.width, height: picture.height, is_turned: seen.is_turned }
  numbered = by_number(found, view)
  unread = found.filter(label => label.number is none).map(label => UnreadLabel {
    advice: explain(label, seen, picture, view),
    outline: label.region.outline(view),
  })

  if not (numbered.is_empty() and unread.is_empty()) { return :labels(numbered, unread) }

  if singles.first() is some(first) and singles.any(other => other != first) {
    :retake(:several_labels)
  } else {
    :retake(advice.explain(seen.describe(picture)))
  }
}

fn labels_in(take all: List<Patch>, sweeps: [Sweep], singles: [Number]) -> List<Patch> {
  settled = parallel.map(all, patch => doubt.settle(patch, all, sweeps))
  for at, number in settled {
    all[at].number = if number is some(found) and is_allowed(found, singles) { found } else { none }
  }

  labels.gather(all)
}

// If the single read gives a number, the list has no other.
fn is_allowed(number: Number, singles: [Number]) -> Bool {
  first = singles.first() else return true
  number == first or singles.any(other => other != first)
}

fn by_number(found: [Patch], view: View) -> List<ReadLabel> {
  numbers = Set.of(found.filter_map(label => label.number)).keys()
  numbers.sorted_by(number => number.serial()).map(number => ReadLabel {
    number,
    outlines: found.filter_map(label => if label.number == number {
      label.region.outline(view)
    } else {
      none
    }),
  })
}

fn explain(label: Patch, seen: Survey, picture: Photo, view: View) -> Advice {
  proved require seen.is_of(picture)

  if is_cut_off(label, view) { return :cut_off }

  // The median period of so few stripes would depend on which symbols they are.
  period = 4.0 * label.region.module_size()
  looks = label.stretches.filter_map(((at, stretch)) => Look {
    ..try seen.look_along(picture, at, stretch),
    period,
  })

  // Symbols were read here, so stripes that the smooth filter can't part are too narrow.
  clearest = looks.first() else return :too_far
  advice.for_stripes(clearest, looks.all(advice.is_soft))
}

// A symbol can only be read if this many modules are in view to each side of its middle.
const symbol_reach = 10.0

// Whether a symbol that wasn't seen is out of view.
fn is_cut_off(label: Patch, view: View) -> Bool {
  for place in 0..place_count {
    x = frame.modules_to(place)
    is_in_view =
      [x - symbol_reach, x + symbol_reach].all(end => view.shows(label.region.midline(end)))
    if label.symbols[place] is none and not is_in_view { return true }
  }

  false
}
