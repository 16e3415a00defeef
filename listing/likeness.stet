// Tells a label that can't be read from other stripes. A walk forgives so much that print, mats and
// other bar codes often give a guard and five symbols, and there's no seal to check those by.

import ../code/stripes { head_guard, label_modules, patterns, tail_guard }
import ../reader/ballots { Span }
import ../reader/edges { EdgeFinder, Filter }
import ../reader/interpolate { Level }
import ./frame { modules_to }
import ./stacks { Crossing }

// The share of the levels' variance that a part's true pattern has to explain. At 0.85, print
// passes in one photo in 50. At 0.93, one dim label in ten fails.
const min_likeness = 0.89

// Whether a guard and this many of the crossing's symbols look as they're printed.
pub fn is_like_label(crossing: Crossing, levels: [Level], needed: Int) -> Bool {
  require levels.size <= 1 << 30

  var finder = EdgeFinder()
  for filter in Filter.all {
    finder.run(levels, filter)
    scan = Scan { levels, edges: finder.edges(), module_size: crossing.module_size }
    if scan.shows_guard_of(crossing) and scan.count_shown(crossing) >= needed { return true }
  }

  false
}

// `module_size` is negative if the line meets the label's tail first.
type Scan { levels: [Level], edges: [F64], module_size: F64 }

const tail_widths = tail_guard.reversed()

fn Scan.shows_guard_of(self, crossing: Crossing) -> Bool {
  Span { first, last, from, to } = crossing.ballot.span() else return false
  to_head = F64(head_guard.sum()) / 2.0 - modules_to(first)
  to_tail = F64(label_modules) - F64(tail_guard.sum()) / 2.0 - modules_to(last)
  @shows(head_guard, from + to_head * @module_size)
    or @shows(tail_widths, to + to_tail * @module_size)
}

fn Scan.count_shown(self, crossing: Crossing) -> Int {
  var count = 0
  for place, seen in crossing.ballot.symbols {
    if seen is some(symbol) and @shows(patterns[symbol], F64(crossing.ballot.samples[place])) {
      count += 1
    }
  }

  count
}

// A part may be this many modules from where it's expected, and this much wider or narrower.
const max_shift = 5.0
const max_stretch = 0.3

// Whether stripes of these widths, from a bar toward the tail, are centered near this sample.
fn Scan.shows(self, widths: [Int], middle: F64) -> Bool {
  length = widths.sum(width => F64(width)) * @module_size.abs()
  for at in widths.size..@edges.size {
    (from, to) = (@edges[at - widths.size], @edges[at])
    is_in_place = middle.is_near((from + to) / 2.0, max_shift * @module_size.abs())
      and length.is_near(to - from, max_stretch * length)
    if not is_in_place or @are_even(@edges[at - widths.size..at + 1]) { continue }

    (start, end) = if @module_size > 0.0 { (from, to) } else { (to, from) }
    if @likeness(widths, start, end) >= min_likeness { return true }
  }

  false
}

// Evenly spaced dashes are within half a module of one symbol's pattern. But in every part of a
// label, some bar and space together are a module wider than another two.
fn Scan.are_even(self, crossed: [F64]) -> Bool {
  var least = F64.infinity(), most = 0.0
  for at in 2..crossed.size {
    pair = crossed[at] - crossed[at - 2]
    (least, most) = (min(least, pair), max(most, pair))
  }

  most - least < 0.6 * @module_size.abs()
}

// Returns the share of the variance in the modules' levels that's explained by which are dark. Each
// module's neighbors count too, by whatever weight fits best, and that forgives blur.
fn Scan.likeness(self, widths: [Int], start: F64, end: F64) -> F64 {
  var ink: List<F64> = [0.0]
  for at, width in widths {
    for _ in 0..width { ink.push(F64(1 - at % 2)) }
  }

  ink.push(F64(1 - widths.size % 2))
  count = F64(ink.size - 2)
  var sums = [0.0; 3], products = [[0.0; 3]; 3]
  for at in 1..ink.size - 1 {
    level = @level_at(start + (end - start) * (F64(at) - 0.5) / count) else return 0.0
    terms = [ink[at], ink[at - 1] + ink[at + 1], level]
    for row in 0..3 {
      sums[row] += terms[row]
      for column in 0..3 { products[row][column] += terms[row] * terms[column] }
    }
  }

  for row in 0..3 {
    for column in 0..3 { products[row][column] -= sums[row] * sums[column] / count }
  }

  [[aa, ab, ay], [_, bb, by], [_, _, yy]] = products
  (bb * ay * ay - 2.0 * ab * ay * by + aa * by * by) / ((aa * bb - ab * ab) * yy)
}

fn Scan.level_at(self, position: F64) -> F64? {
  at = try position.to_int(0, 1 << 30)
  (before, after) = (F64(try @levels.get(at)), F64(try @levels.get(at + 1)))
  before + (after - before) * (position - F64(at))
}
