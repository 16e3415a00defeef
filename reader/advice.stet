// Works out why no number was read, so that the driver knows what to change.

import ../code/number { Number }
import ../code/symbols { Place, place_count }
import ./look { Look }
import ./survey { Description }
import ./sweep { Sighting }
import ./votes

pub table Advice | message: Str {
  no_label       | "No label was found. Point the camera at its stripes."
  several_labels | "There's more than one label in view. Photograph just one."
  too_dark       | "It's too dark. Turn on the flash, or find more light."
  too_far        | "The label is too small. Move closer, and face it squarely."
  cut_off        | "Part of the label is out of view. Get all of it in the photo."
  blurred        | "The photo is blurred. Hold still, and let the camera focus."
  obscured       | "Part of the label is hidden. Wipe it, uncover it or tilt it away from glare."
}

pub Advice is Shown {
  fn text(self) -> Text { @message }
}

pub type Reading = number(Number) | retake(Advice)

// In gray levels: the least contrast that stands clear of a phone's noise, and the mean of a photo
// in which a label could go unseen.
const min_contrast = 40.0
const min_brightness = 25

// Faint stripes that are this light are washed out or faded, and more light wouldn't help.
const mid_gray = 128.0

// A bar and a space that take fewer pixels than this mean modules of under about two.
const min_period = 8.5

// The widest that a sharp edge is, as a share of a bar and a space.
const max_softness = 0.3

// Stripes that give no symbols are only taken for a label if there are this many of them, and they
// cover this many squares of a bar and a space. A whole label has 63, and covers about 350.
const min_stripes = 21
const min_size = 100.0

// Explains a photo whose sweeps bore out no number.
pub fn explain(seen: Description) -> Advice {
  claim result != :several_labels

  likely = seen.sightings.filter(looks_like_label)
  best = likely.max_by(sweep => sweep.look.stripe_count + 2 * places_read(sweep)) else {
    return if seen.brightness < min_brightness { :too_dark } else { :no_label }
  }

  if best.look.reaches_frame and not (is_read(best, 0) and is_read(best, place_count - 1)) {
    return :cut_off
  }

  // Halving a photo softens its edges, so the label is only blurred if it is at every scale.
  alike =
    likely.filter(sweep => sweep.look.period.is_near(best.look.period, 0.3 * best.look.period))
  for_stripes(best.look, alike.all(sweep => is_soft(sweep.look)))
}

// Explains a label that's all in view, from how its stripes look.
pub fn for_stripes(look: Look, is_blurred: Bool) -> Advice {
  claim result is :too_dark | :too_far | :blurred | :obscured

  if look.contrast < min_contrast {
    return if look.lightest < mid_gray { :too_dark } else { :obscured }
  }

  if look.period < min_period { return :too_far }
  if is_blurred { :blurred } else { :obscured }
}

pub fn is_soft(look: Look) -> Bool { look.edge_width > max_softness * look.period }

fn looks_like_label(sweep: Sighting) -> Bool {
  is_large =
    sweep.look.stripe_count >= min_stripes and sweep.size >= min_size * sweep.look.period.powi(2)
  sweep.look.is_irregular and (is_large or places_read(sweep) >= 3)
}

fn places_read(sweep: Sighting) -> Int {
  var count = 0
  for place in 0..place_count { count += Int(is_read(sweep, place)) }
  count
}

fn is_read(sweep: Sighting, place: Place) -> Bool {
  sweep.ballots.any(
    ballot => ballot.symbols[place] is some(symbol)
      and votes.has_two_lines(sweep.ballots, place, symbol)
  )
}
