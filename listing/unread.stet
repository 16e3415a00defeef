// Takes a closer look at a candidate with no number: whether it's a label, and why it wasn't read.

import ../code/partial { known_count }
import ../code/stripes { symbol_modules }
import ../code/symbols { min_symbols, place_count }
import ../reader/advice { Advice }
import ../reader/ballots { Span }
import ../reader/edges { EdgeFinder }
import ../reader/look { Look }
import ../reader/sweep { Profile }
import ./candidates { Candidate }
import ./face { Face }
import ./frame
import ./likeness
import ./region { View }
import ./stacks { Crossing }

// `is_sharp` says that it plainly shows five symbols, and they look as they're printed.
pub data Verdict { advice: Advice, is_sharp: Bool }

// Returns none if it isn't a label. It takes a profile for each of the candidate's witnesses.
pub fn explain(candidate: Candidate, profiles: [Profile?], view: View) -> Verdict? {
  claim if result is some(found) {
    found.advice is :too_dark | :too_far | :cut_off | :blurred | :obscured
  }

  face = candidate.face

  // The median period of so few stripes would depend on which symbols they are.
  period = 4.0 * face.region.module_size()
  var looks = List<Look>(), is_label = face.is_sealed(), is_sharp = false
  for at, (_, crossing) in candidate.witnesses {
    some(some(profile)) = profiles.get(at) else continue
    half = known_count(crossing.ballot.symbols).ceil_div(2)
    is_sharp =
      is_sharp or face.is_plain() and likeness.is_like_label(crossing, profile.levels, min_symbols)
    is_label = is_label or is_sharp or likeness.is_like_label(crossing, profile.levels, half)
    if look_at(crossing, profile) is some(measured) { looks.push(Look { ..measured, period }) }
  }

  if not is_label { return none }
  Verdict { advice: advice_for(face, looks, view), is_sharp }
}

fn advice_for(face: Face, looks: [Look], view: View) -> Advice {
  if is_cut_off(face, view) { return :cut_off }

  // Symbols were read here, so stripes that the smooth filter can't part are too narrow.
  clearest = looks.first() else return :too_far

  // Halving a photo softens its edges, so the label is only blurred if it is at every scale.
  advice.for_stripes(clearest, looks.all(advice.is_soft))
}

// Describes the stripes from the crossing's first symbol to its last.
fn look_at(crossing: Crossing, profile: Profile) -> Look? {
  Span { from, to, .. } = try crossing.ballot.span()
  reach = (to - from + F64(symbol_modules) * crossing.module_size).abs() / 2.0
  var finder = EdgeFinder()
  finder.run(profile.levels, :smooth)
  crossed = finder.edges().filter(edge => edge.is_near((from + to) / 2.0, reach))
  if crossed.size < 4 { return none }
  look.measure(profile.width, profile.height, profile.line, profile.levels, crossed, profile.scale)
}

// A symbol can only be read if this many modules are in view to each side of its middle.
const symbol_reach = 10.0

// Whether a symbol that wasn't seen is out of view.
fn is_cut_off(face: Face, view: View) -> Bool {
  for place in 0..place_count {
    x = frame.modules_to(place)
    is_in_view =
      [x - symbol_reach, x + symbol_reach].all(end => view.shows(face.region.midline(end)))
    if face.symbols[place] is none and not is_in_view { return true }
  }

  false
}
