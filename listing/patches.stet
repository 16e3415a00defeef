// Divides a sweep's stacks into patches, each of which is one label or a band of one.

import parallel
import ../code/number { Number }
import ../code/partial { Comparison, Partial, compare, known_count, number_of, rules_out, spelling }
import ../code/symbols { Place, Symbol, min_symbols, place_count, symbol_count }
import ../reader/advice { Advice }
import ../reader/lines { Line }
import ../reader/sweep { Sweep }
import ./frame { Spot }
import ./region { Region }
import ./rows
import ./stacks { Crossing, max_gap }

// Neighboring lines of one sweep that saw the same label.
pub data Patch {
  // A guess at its number, which hasn't been checked.
  number: Number?,
  // That number's symbols, or else those that two of its lines saw.
  symbols: Partial,
  // Those of them that it shows plainly, over most of its height.
  shown: Partial,
  region: Region,
  // Whether each of that number's symbols fails to lie beside the one before.
  steps: [Bool; place_count],
  // Whether its sweep was too sparse, too askew or too narrow to place it well.
  is_coarse: Bool,
  // It's higher for more symbols, if they fill the region, few others were seen there, and the
  // patch isn't coarse.
  clarity: F64,
  // Whether its lines mostly saw the same, for further than they would on a ripple.
  is_steady: Bool,
  // Whether many of the symbols that they saw don't fit it, as on a ripple.
  is_garbled: Bool,
  // Which of the photo's sweeps it's in, and which of that sweep's lines it starts and ends at.
  sweep: Size,
  first_line: Int,
  last_line: Int,
  // Where to take a closer look at its stripes. Each is in the sweep with that index.
  witnesses: List<(Size, Crossing)>,
  // Why it wasn't read, once that look has found it to be a label.
  advice: Advice? = none,
}

// Returns the patches of the sweeps from `first` on. `singles` are the numbers that the single read
// found, which stand in for a sweep's own if it was too crowded to pool.
pub fn find(sweeps: [Sweep], singles: [Number], first: Size = 0) -> List<Patch> {
  require first <= sweeps.size

  parallel
    .filled_by(sweeps.size - first, at => find_in(sweeps[first + at], first + at, singles))
    .flatten()
}

fn find_in(swept: Sweep, index: Size, singles: [Number]) -> List<Patch> {
  likely = if swept.numbers is some(pooled) { pooled[..] } else { singles }
  var all = List<Patch>()
  for stack in stacks.find(swept) {
    // A ripple's misread symbols can pass for rows, so the stack is taken both ways.
    all.append(divide(stack, stack, swept, index, likely))
    if rows.straighten(stack, swept.spacing()) is some(straight) {
      all.append(divide(straight, stack, swept, index, likely))
    }
  }

  all
}

// Each patch grows from the fullest crossing that's left. Those with a number go first, so that a
// misread crossing can't take their lines.
fn divide(
  stack: [Crossing],
  scanned: [Crossing],
  swept: Sweep,
  index: Size,
  likely: [Number],
) -> List<Patch> {
  var seeds = List.filled_by(stack.size, at => at)
  seeds.sort_by_int(at => -known_count(stack[at].ballot.symbols))

  var known = likely.map(spelling), is_taken = List.filled(stack.size, false), all = List<Patch>()
  var guesses = List<Partial?>.filled(stack.size, none)
  for needs_number in [true, false] {
    var failed: Partial = [none; place_count]
    for seed in seeds {
      seen = stack[seed].ballot.symbols
      if is_taken[seed] { continue }
      if needs_number and (known_count(seen) < min_symbols or seen == failed) { continue }

      match_found = known.first_where(label => compare(label, seen).same >= min_symbols)
      symbols = match_found else guesses[seed] else complete(stack[seed], stack)
      guesses[seed] = symbols
      if number_of(symbols) is not none {
        known.push_unique(symbols)
      } else if needs_number {
        failed = seen
        continue
      }

      members = grow(stack, seed, symbols, swept.lines, edit is_taken)
      for (band, guess) in parted(members, symbols) {
        if Patch.of(band, guess, scanned, swept, index) is some(patch) { all.push(patch) }
      }
    }
  }

  all
}

// Whether its symbols spell a number, even one that can't be listed.
pub fn Patch.is_sealed(self) -> Bool { number_of(@symbols) is not none }

// Whether it plainly shows more symbols than any two labels share.
pub fn Patch.is_plain(self) -> Bool { known_count(@shown) >= min_symbols }

// Whether the two could be one label, with a misread symbol or two if enough of the rest match.
fn agree(one: Partial, other: Partial) -> Bool {
  Comparison { same, different } = compare(one, other)
  different == 0 or same >= min_symbols
}

// Makes one guess at a crossing's label, from those near it that agree with it. The seal plays no
// part in that, so the guess has one chance in a billion of being a false number.
fn complete(seed: Crossing, stack: [Crossing]) -> Partial {
  commonest_where(stack, other => {
    seed.gap_to(other) <= max_gap and agree(seed.ballot.symbols, other.ballot.symbols)
  })
}

fn commonest(crossings: [Crossing]) -> Partial { commonest_where(crossings, _ => true) }

// Returns the symbol that most of the chosen lines saw in each place, if two did. The crossings are
// in the order of their lines.
fn commonest_where(crossings: [Crossing], is_chosen: fn(Crossing) -> Bool) -> Partial {
  var symbols: Partial = [none; place_count], most = [F32(1.0); place_count]
  var counts = [[F32(0.0); symbol_count]; place_count]

  // There's a bit for each symbol that this line has been counted for.
  var line: Int? = none, counted = [[u64(0); 2]; place_count]
  for crossing in crossings {
    if not is_chosen(crossing) { continue }
    if line != crossing.ballot.line {
      (line, counted) = (crossing.ballot.line, [[0; 2]; place_count])
    }

    for place in 0..place_count {
      symbol = crossing.ballot.symbols[place] else continue
      (word, bit) = (symbol / 64, u64(1) << (symbol % 64))
      if counted[place][word] & bit != 0 { continue }
      counted[place][word] |= bit
      counts[place][symbol] += 1.0
      if counts[place][symbol] > most[place] {
        (symbols[place], most[place]) = (symbol, counts[place][symbol])
      }
    }
  }

  symbols
}

// A patch ends at a gap of this many modules. The margins of two labels that touch are wider.
const max_band_gap = 5.0

// Takes the crossings to each side of the seed that have these symbols, as far as the first gap.
fn grow(
  stack: [Crossing],
  seed: Size,
  symbols: Partial,
  lines: [Line],
  edit is_taken: [Bool],
) -> List<Crossing> {
  require seed < stack.size, is_taken.size == stack.size

  var members: List<Crossing> = [stack[seed]]
  is_taken[seed] = true
  for is_upward in [true, false] {
    var last = stack[seed]
    for distance in 1..if is_upward { seed + 1 } else { stack.size - seed } {
      at = if is_upward { seed - distance } else { seed + distance }
      next = stack[at]
      is_next_line = (i128(next.ballot.line) - i128(last.ballot.line)).abs() <= 1
      if not is_next_line and last.gap_to(next) > max_band_gap { break }

      // A line that runs from one label into the next can be in both patches.
      Comparison { same, different } = compare(symbols, next.ballot.symbols)
      is_part = same > 0 and different == 0 and not is_taken[at]
      if same >= min_symbols or is_part and last.is_in_step_with(next, lines) {
        members.push(next)
        is_taken[at] = true
        last = next
      }
    }

    if is_upward { members.reverse() }
  }

  members
}

// A ripple can garble a band of a label that's up to this many modules tall.
const max_garbled = 14.0

// A strapped neighbor may seem to have five of a number's symbols. This parts any band that rules
// the number out from what's above and below it, and returns each with the guess at its symbols.
fn parted(members: [Crossing], guess: Partial) -> List<([Crossing], Partial)> {
  if number_of(guess) is none { return [(members, guess)] }

  for place in 0..place_count {
    (from, to) = rival_run(members, place, guess[place]) else continue
    seen = commonest(members[from..to])
    if rules_out(seen, guess) {
      return [(members[..from], guess), (members[from..to], seen), (members[to..], guess)]
    }
  }

  [(members, guess)]
}

// Returns the first range in which one symbol takes the place of `own`, for too far to be garbled.
fn rival_run(members: [Crossing], place: Place, own: Symbol?) -> (Size, Size)? {
  claim if result is some((from, to)) { from <= to <= members.size }

  var found: (Size, Size)? = none, start = 0
  for at, member in members {
    symbol = member.ballot.symbols[place] else continue
    if symbol != members[start].ballot.symbols[place] {
      if found is not none { break }
      start = at
    }

    if symbol != own and members[start].gap_to(member) > max_garbled { found = (start, at + 1) }
  }

  found
}

// Returns none unless two lines agree on two of the symbols. `scanned` is the members' stack as it
// was before any regrouping.
fn Patch.of(
  members: [Crossing],
  guess: Partial,
  scanned: [Crossing],
  swept: Sweep,
  index: Size,
) -> Patch? {
  if members.size < 2 { return none }

  (number, seen) = (number_of(guess), commonest(members))
  if compare(seen, guess).same < 2 { return none }

  symbols = if number is none { seen } else { guess }
  var spots = List<Spot>(), first_line = swept.lines.size, last_line = 0
  var fits = [0.0; place_count], misfits = [0.0; place_count]
  for place in 0..place_count {
    (top, bottom) = own_span(members, place, symbols[place] else continue)
    var counted: Int? = none
    for member in members {
      if member.ballot.symbols[place] is none { continue }
      if member.ballot.symbols[place] != symbols[place] {
        misfits[place] += 1.0
      } else if top <= member.y <= bottom and counted != member.ballot.line {
        counted = member.ballot.line
        line = stacks.drifted(member.ballot.line, place, member.drift)
        (first_line, last_line) = (min(first_line, line), max(last_line, line))
        point =
          stacks.point_at(try swept.lines.get(line), swept.depth, member.ballot.samples[place])
        spots.push(Spot { place, point })
        fits[place] += 1.0
      }
    }
  }

  // Its first lines may only graze the bars.
  middle_line = min((try members.get(members.size / 2)).ballot.line, last_line)
  later = scanned[scanned.partition_point(crossing => crossing.ballot.line < middle_line)..]
  typical = try later[
    ..later.partition_point(crossing => crossing.ballot.line <= last_line)
  ].max_by(crossing => compare(crossing.ballot.symbols, symbols).same)
  (line, scale) = (try swept.lines.first(), F64(1 << swept.depth))
  across = line.step.times(1.0 / (line.step.dot(line.step) * typical.module_size * scale))
  score = F64(spots.size) - 3.0 * misfits.sum()
  region = Region.fit(spots, across, line.side.times(swept.spacing() * scale))

  nearby = scanned.filter(other => number is not none and typical.gap_to(other) <= max_gap)
  along = region.across().quarter_turn().times(scale / region.module_size())
  may_go_on = (first_line == 0 or last_line == swept.lines.size - 1) and region.is_short()
  is_coarse = may_go_on or region.is_coarse(line.step)
  seen_height = score * region.line_gap()
  fill = seen_height / (region.height() * F64(known_count(symbols)))
  Patch {
    number,
    symbols,
    shown: plainly_shown(symbols, fits, misfits, region),
    region,
    steps: stacks.steps_in(nearby, symbols, swept.lines, along),
    is_coarse,
    clarity: seen_height * fill * fill * if is_coarse { 0.3 } else { 1.0 },
    is_steady: fill >= 0.7 and region.height() > max_garbled,
    is_garbled: misfits.sum() > 0.1 * score,
    sweep: index,
    first_line,
    last_line,
    witnesses: [(index, typical)],
  }
}

// A symbol that's seen for fewer modules or lines than these may be the rim of a smudge.
const min_shown = 6.0
const min_lines = 3.0

// `fits` has how many lines saw each symbol, and `misfits` how many saw another in its place.
fn plainly_shown(
  symbols: Partial,
  fits: [F64; place_count],
  misfits: [F64; place_count],
  bars: Region,
) -> Partial {
  needed = max(min_lines, max(min_shown, 0.5 * bars.height()) / bars.line_gap())
  var shown = symbols
  for place in 0..place_count {
    if not (fits[place] - misfits[place] >= needed) { shown[place] = none }
  }

  shown
}

// A symbol that's seen without a gap for this many modules takes up most of its label's height.
const min_span = 26.0

// Returns the range of y in which the symbol is this label's own. Labels with close serials share
// their first symbols, so what's past the end of a long run may be the next label's.
fn own_span(members: [Crossing], place: Place, symbol: Symbol) -> (F64, F64) {
  var top = -F64.infinity(), bottom = -F64.infinity(), is_long = false
  for member in members {
    if member.ballot.symbols[place] != symbol { continue }
    if member.y - bottom > max_band_gap * member.module_size.abs() {
      if is_long { break }
      top = member.y
    }

    bottom = member.y
    is_long = bottom - top >= min_span * member.module_size.abs()
  }

  if is_long { (top, bottom) } else { (-F64.infinity(), F64.infinity()) }
}
