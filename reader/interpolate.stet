// Works out the gray levels of sixteen samples at once, from windows of 8 by 8 pixels.
//
// Lanes wrap on purpose, since a position only matters within its window.

import ./axis { fraction_bits }

// A level is the sum of three pixels, times 4.
pub const levels_per_gray = 12
pub type Level = i16 where 0 <= it <= levels_per_gray * 255

// A lane has no room for a position's last four bits. Leaving them out loses nothing, since a lane
// moves by sixteen steps at a time.
pub const lane_bits = fraction_bits - 4
const fraction_mask = (1 << lane_bits) - 1
pub const block_size = 16

// One for each four samples.
pub type Windows = [[u8; 64]; 4]

// For each sample of a block, the corner of its group, and how far each of its taps is from that.
pub data Lanes { corners: [u32; block_size], taps: [[u32; block_size]; 3] }

// Where a tap is in its window.
pub spec fn Lanes.place(self, tap: Int, k: Int) -> Int {
  if 0 <= tap < 3 and 0 <= k < block_size {
    @corners[k] % (1 << lane_bits) + @taps[tap][k]
  } else {
    0
  }
}

pub spec fn Lanes.fit(self) -> Bool {
  every tap in 0..3 {
    every k in 0..block_size { @place(tap, k) < 7 << lane_bits }
  }
}

// 256 times the value that's `share` 256ths of the way from one to the other.
pub spec fn mix(from: Int, to: Int, share: Int) -> Int {
  opaque

  (256 - share) * from + share * to
}

// 65,536 times the gray level between four pixels.
pub spec fn blend(a: Int, b: Int, c: Int, d: Int, right: Int, down: Int) -> Int {
  mix(mix(a, b, right), mix(c, d, right), down)
}

pub spec fn pixel_in(windows: Windows, window: Int, column: Int, row: Int) -> Int {
  if 0 <= window < 4 and 0 <= column < 8 and 0 <= row < 8 {
    windows[window][8 * row + column]
  } else {
    0
  }
}

pub spec fn tap_in(windows: Windows, window: Int, x: Int, y: Int) -> Int {
  (column, row) = (x >> lane_bits, y >> lane_bits)
  blend(
    pixel_in(windows, window, column, row),
    pixel_in(windows, window, column + 1, row),
    pixel_in(windows, window, column, row + 1),
    pixel_in(windows, window, column + 1, row + 1),
    (x >> (lane_bits - 8)).floor_mod(256),
    (y >> (lane_bits - 8)).floor_mod(256),
  )
}

pub spec fn tap_of(windows: Windows, across: Lanes, down: Lanes, tap: Int, k: Int) -> Int {
  tap_in(windows, k / 4, across.place(tap, k), down.place(tap, k))
}

// Sums each sample's three taps.
pub inline fn interpolate(windows: Windows, across: Lanes, down: Lanes, edit levels: [Level]) {
  require levels.size == block_size
  proved require across.fit() and down.fit()

  claim every k in 0..block_size {
    levels[k]
      == (
        tap_of(windows, across, down, 0, k)
          + tap_of(windows, across, down, 1, k)
          + tap_of(windows, across, down, 2, k)
      ) >> 14
  }

  // This puts back what `blend_tap` takes.
  var totals = [i32(3 << 23); block_size]
  for tap in 0..3 {
    blended = blend_tap(windows, across, down, tap)
    for k in 0..block_size { totals[k] = totals[k] +% blended[k] }
  }

  var narrow = [i16(0); block_size]
  for k in 0..block_size { narrow[k] = i16.wrap(totals[k] >> 14) }
  for k in 0..block_size { levels[k] = narrow[k] }
}

// Returns one tap of each sample, less 2^23.
inline fn blend_tap(windows: Windows, across: Lanes, down: Lanes, tap: Int) -> [i32; 16] {
  require 0 <= tap < 3
  proved require across.fit() and down.fit()

  claim every k in 0..16 {
    result[k] == tap_of(windows, across, down, tap, k) - (1 << 23)
  }

  claim every k in 0..16 { 0 <= result[k] + (1 << 23) <= 255 << 16 }

  // The low byte is the position's fraction, and the next is the place of its pixel in the window.
  var xs = [u32(0); 16], ys = [u32(0); 16]
  for k in 0..16 {
    x = (across.corners[k] & fraction_mask) +% across.taps[tap][k]
    y = (down.corners[k] & fraction_mask) +% down.taps[tap][k]
    xs[k] = pack(x, y)
    ys[k] = y >> (lane_bits - 8)
  }

  (x_bytes, y_bytes) = (bytes_of(xs), bytes_of(ys))
  picked = pick(windows, x_bytes)

  blend_picked(picked, x_bytes, y_bytes)
}

inline fn pack(x: u32, y: u32) -> u32 {
  claim if x < 7 << lane_bits and y < 7 << lane_bits {
    result % 256 == (x >> 18) % 256 and result / 256 == (x >> 26) + 8 * (y >> 26)
  }

  (x >> (lane_bits - 8)) | ((y >> (lane_bits - 11)) & 0x3800)
}

// Each sample picks its four pixels: the upper right and left, and then the lower.
inline fn pick(windows: Windows, x_bytes: [u8; 64]) -> [u8; 64] {
  claim every k in 0..16 {
    if x_bytes[4 * k + 1] <= 54 {
      result[4 * k] == windows[k / 4][x_bytes[4 * k + 1] + 1]
        and result[4 * k + 1] == windows[k / 4][x_bytes[4 * k + 1]]
        and result[4 * k + 2] == windows[k / 4][x_bytes[4 * k + 1] + 9]
        and result[4 * k + 3] == windows[k / 4][x_bytes[4 * k + 1] + 8]
    }
  }

  var places = [u8(0); 64], picked = [u8(0); 64]
  for k in 0..64 {
    places[k] = x_bytes[k / 4 * 4 + 1] +% u8(1 - k % 2 + k / 2 % 2 * 8)
  }

  for group in 0..4 {
    window = windows[group]
    for k in 0..64 {
      picked[k] = if k / 16 == group { window[Int(places[k] & 63)] } else { picked[k] }
    }
  }

  picked
}

inline fn blend_picked(picked: [u8; 64], x_bytes: [u8; 64], y_bytes: [u8; 64]) -> [i32; 16] {
  claim every k in 0..16 {
    result[k] + (1 << 23) == blend(
      picked[4 * k + 1],
      picked[4 * k],
      picked[4 * k + 3],
      picked[4 * k + 2],
      x_bytes[4 * k],
      y_bytes[4 * k],
    ) and 0 <= result[k] + (1 << 23) <= 255 << 16
  }

  var rows = [i16(0); 32], weights = [i16(0); 32]
  var pairs = [u16(0); 32], rights = [u16(0); 32], downs = [i16(0); 32]
  for k in 0..32 {
    pairs[k] = u16(picked[2 * k]) | (u16(picked[2 * k + 1]) << 8)
  }

  for k in 0..32 {
    (rights[k], downs[k]) = (u16(x_bytes[k / 2 * 4]), i16(y_bytes[k / 2 * 4]))
  }

  for k in 0..32 {
    rows[k] = blend_row(pairs[k], rights[k])
    weights[k] = if is_lower[k] == 1 { downs[k] } else { 256 -% downs[k] }
  }

  var blended = [i32(0); 16]
  for k in 0..16 {
    blended[k] = blend_rows(rows[2 * k], weights[2 * k], rows[2 * k + 1], weights[2 * k + 1])
  }

  prove every k in 0..32 {
    pairs[k] / 256 == picked[2 * k + 1] and pairs[k] % 256 == picked[2 * k]
  }

  prove every k in 0..16 {
    weights[2 * k] == 256 - y_bytes[4 * k] and weights[2 * k + 1] == y_bytes[4 * k]
  }

  prove every k in 0..16 {
    rows[2 * k] + 32_768 == mix(picked[4 * k + 1], picked[4 * k], x_bytes[4 * k])
      and rows[2 * k + 1] + 32_768 == mix(picked[4 * k + 3], picked[4 * k + 2], x_bytes[4 * k])
  }

  blended
}

// Blends a row to 256 times a gray level, less 2^15 so that it fits an i16.
inline fn blend_row(pair: u16, right: u16) -> i16 {
  claim if right < 256 {
    result + 32_768 == mix(pair / 256, pair % 256, right) and result + 32_768 <= 255 << 8
  }

  rise = (pair & 255) -% (pair >> 8)
  prove (pair & 0xff00) ^ 0x8000 == (256 * Int(pair / 256) + 32_768) % 65_536
  i16.wrap(((pair & 0xff00) ^ 0x8000) +% rise *% right)
}

inline fn blend_rows(upper: i16, upper_weight: i16, lower: i16, down: i16) -> i32 {
  claim if 0 <= down < 256
      and upper_weight == 256 - down
      and max(upper, lower) + 32_768 <= 255 << 8 {
    result + (1 << 23) == mix(upper + 32_768, lower + 32_768, down)
      and 0 <= result + (1 << 23) <= 255 << 16
  }

  i32(upper) * i32(upper_weight) +% i32(lower) * i32(down)
}

inline fn bytes_of(words: [u32; 16]) -> [u8; 64] {
  claim every k in 0..16 {
    result[4 * k] == words[k] % 256 and result[4 * k + 1] == words[k] / 256 % 256
  }

  var bytes = [u8(0); 64]
  for k in 0..16 {
    for j in 0..4 { bytes[4 * k + j] = u8.wrap(words[k] >> (8 * j)) }
  }

  bytes
}

// The compiler makes one masked instruction of a choice by this, and several of one by `k % 2`.
const is_lower: [i16; 32] = [
  0, 1, 0, 1, 0, 1, 0, 1, 0, 1, 0, 1, 0, 1, 0, 1, 0, 1, 0, 1, 0, 1, 0, 1, 0, 1, 0, 1, 0, 1, 0, 1,
]
