// What scan lines made out of a label's face, or of a band of it, and how far that can be trusted.

import ../code/partial { Partial, known_count, number_of }
import ../code/symbols { min_symbols, place_count }
import ./region { Region }

pub data Face {
  // The symbols of the number that was guessed, or else those that two lines saw.
  symbols: Partial,
  // Those of them that it shows plainly, over most of its height.
  shown: Partial,
  region: Region,
  // Whether its sweep was too sparse, too askew or too narrow to place it well.
  is_coarse: Bool,
  // It only ranks faces. It's higher for more symbols, if they fill the region, few others were
  // seen there, and it isn't coarse.
  clarity: F64,
  // Whether its lines mostly saw the same, for further than they would on a ripple.
  is_steady: Bool,
  // Whether many of the symbols that they saw don't fit it, as on a ripple.
  is_garbled: Bool,
  // Whether a closer look failed to find five symbols that look as they're printed, so that what it
  // shows can't tell it from another label. Only a face with no number gets that look.
  is_indistinct: Bool = false,
}

pub trait HasFace { its_face(self) -> read Face }

// For each place, how many lines saw the face's symbol, and how many saw another.
pub data Tally {
  fits: [F64; place_count] = [0.0; place_count],
  misfits: [F64; place_count] = [0.0; place_count],
}

// A ripple can garble a band of a label that's up to this many modules tall.
pub const max_garbled = 14.0

// The next four are rules of thumb, and bench/lists.stet shows what a change to one does.
//
// A smudge can leave a gap on any label, but a different symbol means a ripple or another label. So
// each misfit cancels several fits.
const misfit_cost = 3.0

// A coarse face has corners that may be far out, so a closer sweep's should outrank it, even with
// fewer symbols.
const coarse_weight = 0.3

// A steady face leaves room for a few lines to miss each symbol.
const min_steady_fill = 0.7

// A flat label has the odd misfit at a smudge's rim, but not this many for each fit that's left.
const max_misfit_share = 0.1

pub fn Face.of(symbols: Partial, take region: Region, tally: Tally, is_coarse: Bool) -> Face {
  net_fits = tally.fits.sum() - misfit_cost * tally.misfits.sum()

  // In modules, so that sweeps with different gaps between their lines can be compared.
  seen_height = net_fits * region.line_gap()

  // Lines that run askew over several labels see as much, but leave most of their region empty. The
  // share that's filled counts twice, so that their height can't make up for it.
  fill = seen_height / (region.height() * F64(known_count(symbols)))
  Face {
    symbols,
    shown: plainly_shown(symbols, tally, region),
    is_coarse,
    clarity: seen_height * fill * fill * if is_coarse { coarse_weight } else { 1.0 },
    is_steady: fill >= min_steady_fill and region.height() > max_garbled,
    is_garbled: tally.misfits.sum() > max_misfit_share * net_fits,
    region,
  }
}

// A symbol that's seen for fewer modules or lines than these may be the rim of a smudge.
const min_shown = 6.0
const min_lines = 3.0

fn plainly_shown(symbols: Partial, tally: Tally, bars: Region) -> Partial {
  needed = max(min_lines, max(min_shown, 0.5 * bars.height()) / bars.line_gap())
  var shown = symbols
  for place in 0..place_count {
    if not (tally.fits[place] - tally.misfits[place] >= needed) { shown[place] = none }
  }

  shown
}

// Whether its symbols spell a number, even one that can't be listed.
pub fn Face.is_sealed(self) -> Bool { number_of(@symbols) is not none }

// Whether it plainly shows more symbols than any two labels share.
pub fn Face.is_plain(self) -> Bool { not @is_indistinct and known_count(@shown) >= min_symbols }

// Returns the symbols that are sure enough to tell another face from it, if any are.
pub fn Face.sure_symbols(self) -> Partial? {
  if @is_sealed() { @symbols } else if @is_indistinct { none } else { @shown }
}
