// Keeps the single read from giving a number that's pieced together from three or more labels.
//
// It takes a list to tell, which can cost as much as the read. So one is only made if the ballots
// raise a doubt.

import ../code/number { Number }
import ../code/stripes { symbol_modules }
import ../code/symbols { Place, Symbol, Symbols, encode, place_count, symbol_count }
import ./ballots { Ballot }
import ./leads { min_symbols }
import ./sweep { Sweep }
import ./votes

// What a list found: its numbers, and the symbols of each of its labels, whether read or not.
pub data Lineup { numbers: List<Number> = [], labels: List<[Symbol?; place_count]> = [] }

const places: [Place; place_count] = [0, 1, 2, 3, 4, 5, 6, 7, 8]

// Whether the list leaves the number out, and has other labels with five of its symbols between
// them. No one other label has that many.
pub fn Lineup.is_mix(self, number: Number) -> Bool {
  claim if result { @labels.size >= 2 and not @numbers.has(number) }

  if @labels.size < 2 or @numbers.has(number) { return false }

  own = encode(number)
  others = @labels.filter(label => places.count(place => label[place] == own[place]) < min_symbols)
  places.count(place => others.any(label => label[place] == own[place])) >= min_symbols
}

// These are in modules along the bars. Lines that run askew over a column can see all of a mix, but
// only in a narrow band. A ripple can make them misread a symbol in a wider one.
const min_whole = 8.0
const min_band = 12.0

// Two labels differ in five places, though some of those may be hidden.
const min_contested = 3

// Whether any of the numbers could be a mix. That doesn't matter once two others are beyond doubt.
pub fn raise_doubt(numbers: [Number], sweeps: [Sweep]) -> Bool {
  var sure = List<Number>(), doubtful = List<Number>()
  for number in numbers {
    if sure.has(number) or doubtful.has(number) { continue }
    if is_doubtful(number, sweeps) { doubtful.push(number) } else { sure.push(number) }
    if sure.size == 2 { return false }
  }

  not doubtful.is_empty()
}

// Whether few lines saw all of the number, and a sweep that supports it crossed other labels too.
fn is_doubtful(number: Number, sweeps: [Sweep]) -> Bool {
  own = encode(number)
  not sweeps.any(swept => is_seen_plainly(own, swept))
    and sweeps.any(swept => votes.is_supported(swept.ballots, number) and is_contested(own, swept))
}

fn is_seen_plainly(own: Symbols, swept: Sweep) -> Bool {
  var height = 0.0
  for cast in swept.ballots.chunks_by(ballot => ballot.line) {
    if places.all(place => has_seen(cast, place, own[place])) {
      height += line_gap(own, cast, swept)
    }

    if height >= min_whole { return true }
  }

  false
}

fn has_seen(cast: [Ballot], place: Place, symbol: Symbol) -> Bool {
  cast.any(ballot => ballot.symbols[place] == symbol)
}

// A place is contested if a band of lines saw its own symbol, and a band of others saw one rival.
fn is_contested(own: Symbols, swept: Sweep) -> Bool {
  gap = line_gap(own, swept.ballots, swept)
  places.count(place => {
    heights = heights_in(swept.ballots, place, own[place], gap)
    heights[own[place]] >= min_band and heights.count(height => height >= min_band) >= 2
  }) >= min_contested
}

// Returns how far each symbol was seen in this place. A line that saw `own` counts for no other.
fn heights_in(ballots: [Ballot], place: Place, own: Symbol, gap: F64) -> [F64; symbol_count] {
  var heights = [0.0; symbol_count]
  for cast in ballots.chunks_by(ballot => ballot.line) {
    if has_seen(cast, place, own) {
      heights[own] += gap
    } else if cast.first_where(ballot => ballot.symbols[place] is not none) is some(first) {
      heights[first.symbols[place] else continue] += gap
    }
  }

  heights
}

// How many modules apart the sweep's lines are, by the ballot that has most of these symbols.
fn line_gap(own: Symbols, cast: [Ballot], swept: Sweep) -> F64 {
  best = cast.max_by(ballot => places.count(place => ballot.symbols[place] == own[place]))
    else return 0.0
  first = best.symbols.find_where(symbol => symbol is not none) else return 0.0
  last = best.symbols.find_last_where(symbol => symbol is not none) else return 0.0
  samples = (F64(best.samples[last]) - F64(best.samples[first])).abs()
  swept.spacing() * F64((last - first) * symbol_modules) / samples
}
