// Keeps the single read from giving a number that's pieced together from three or more labels.
//
// It takes a list to tell, which can cost as much as the read. So one is only made if the ballots
// raise a doubt.

import ../code/number { Number }
import ../code/partial { Partial }
import ../code/stripes { label_modules, max_slanted_height }
import ../code/symbols { Place, Symbol, Symbols, encode, min_symbols, place_count, symbol_count }
import ./ballots { Ballot }
import ./sweep { Sweep }
import ./votes

// What a list found: its numbers, and the symbols of each of its labels, whether read or not.
pub data Lineup { numbers: List<Number> = [], labels: List<Partial> = [] }

const places: [Place; place_count] = [0, 1, 2, 3, 4, 5, 6, 7, 8]

// Whether the list leaves the number out, and has other labels with five of its symbols between
// them. No one other label has that many.
pub fn Lineup.is_mix(self, number: Number) -> Bool {
  claim if result { @labels.size >= 2 and not @numbers.has(number) }

  if @labels.size < 2 or @numbers.has(number) { return false }

  own = encode(number)
  others = @labels.filter(label => own_count(label, own) < min_symbols)
  places.count(place => others.any(label => label[place] == own[place])) >= min_symbols
}

// These are in modules along the bars. Lines that run askew over a column can see all of a mix, but
// only in a narrow band. A ripple can make them misread a symbol in a wider one.
const min_whole = 8.0
const min_band = 12.0

// Two labels differ in five places, though some of those may be hidden.
const min_contested = 3

// Whether any of the numbers could be a mix. That doesn't matter once two others are beyond doubt.
pub fn raise_doubt(numbers: [Number], sweeps: [Sweep]) -> Bool {
  var sure = List<Number>(), doubtful = List<Number>()
  for number in numbers {
    if sure.has(number) or doubtful.has(number) { continue }
    if is_doubtful(number, sweeps) { doubtful.push(number) } else { sure.push(number) }
    if sure.size == 2 { return false }
  }

  not doubtful.is_empty()
}

// Whether few walks saw all of the number, and the lines that saw parts of it crossed other labels.
fn is_doubtful(number: Number, sweeps: [Sweep]) -> Bool {
  own = encode(number)
  not sweeps.any(swept => is_seen_plainly(own, swept)) and sweeps.any(swept => {
    is_scattered(own, swept)
      or votes.is_supported(swept.ballots, number) and is_contested(own, swept)
  })
}

// Whether its symbols were seen on lines that are too far apart for one label.
fn is_scattered(own: Symbols, swept: Sweep) -> Bool {
  first = swept.ballots.first_where(ballot => own_count(ballot.symbols, own) >= 2) else return false
  last = swept.ballots.last_where(ballot => own_count(ballot.symbols, own) >= 2) else return false
  (F64(last.line) - F64(first.line)) * swept.spacing()
    > max_slanted_height * (first.span() else return false).module_size()
}

fn is_seen_plainly(own: Symbols, swept: Sweep) -> Bool {
  var height = 0.0
  for cast in swept.ballots.chunks_by(ballot => ballot.line) {
    whole = cast.first_where(ballot => own_count(ballot.symbols, own) == place_count) else continue
    height += swept.spacing() / (whole.span() else continue).module_size()
    if height >= min_whole { return true }
  }

  false
}

// A place is contested if a band of lines saw its own symbol, and a band saw one rival.
fn is_contested(own: Symbols, swept: Sweep) -> Bool {
  best = swept.ballots.max_by(ballot => own_count(ballot.symbols, own)) else return false
  size = (best.span() else return false).module_size()
  needed = min_band * size / swept.spacing()
  contested = places.count(place => {
    counts = line_counts(swept.ballots, place, own[place], F64(label_modules) / 2.0 * size)
    counts[own[place]] >= needed and counts.count(count => count >= needed) >= 2
  })

  contested >= min_contested
}

// Returns how many lines saw each symbol in this place. It leaves out a rival that's within `reach`
// samples of where its line saw `own`, since that's the same stripes misread.
fn line_counts(ballots: [Ballot], place: Place, own: Symbol, reach: F64) -> [F64; symbol_count] {
  var counts = [0.0; symbol_count]
  for cast in ballots.chunks_by(ballot => ballot.line) {
    var own_sample = F64.infinity()
    if cast.first_where(ballot => ballot.symbols[place] == own) is some(ballot) {
      counts[own] += 1.0
      own_sample = F64(ballot.samples[place])
    }

    for ballot in cast {
      symbol = ballot.symbols[place] else continue
      if symbol == own or (F64(ballot.samples[place]) - own_sample).abs() < reach { continue }
      counts[symbol] += 1.0
      break
    }
  }

  counts
}

fn own_count(seen: Partial, own: Symbols) -> Size {
  places.count(place => seen[place] == own[place])
}
