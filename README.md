# smudge
Finds and reads a striped parcel label in a poor photo: dim, noisy, slanted, smudged, at any angle and at any distance that leaves its narrowest stripe about two pixels wide. It answers with the parcel's number, or with advice for retaking the photo. The bar code is this package's own, so it also draws labels, both clean and damaged.

Add it to a program with `stet add PATH/TO/smudge depot/smudge`. It needs no permissions. A read shares its work among the idle cores, and gives the same answer on any number of them.

```stet
import depot/smudge { Number, Photo }
import depot/smudge/sample { Label, Scene }

fn main() {
  // Stand in for a camera: a slanted label in dim light.
  label = Label { number: Number(123_456_789), turn: 25.0, yaw: 35.0 }
  shot = sample.draw(Scene { labels: [label], light: 0.25, blur: 0.8, noise: 4.0 })

  // A photo is one gray byte for each pixel, row by row, such as a camera's Y plane.
  picture = Photo(shot.width, shot.height, shot.pixels)
  match smudge.read(picture) {
    :number(number) => Console.print("{number}")  // 1234567897
    :retake(advice) => Console.print("{advice}")
  }
}
```

| Call | What it does |
|-|-|
| `smudge.read(photo)` | Returns `:number(n)` or `:retake(advice)`. |
| `Photo(width, height, pixels)` | Makes a photo, and fails if the pixels don't fill it. Decoding a JPEG is up to you. |
| `Number(serial)` | Adds the check digit to a serial of up to nine digits. `serial()` gives that back. |
| `Number.parse(text)` | Reads ten typed digits, and fails if the check digit is wrong. |
| `sample.clean(number, module_size)` | Draws a label to print. Keep its white margins. |
| `sample.draw(scene)` | Draws labels on a box, with slant, smudges, clutter, shadow, blur and noise. |

The advice is `:no_label`, `:several_labels`, `:too_dark`, `:too_far`, `:cut_off`, `:blurred` or `:obscured`. Each prints as a sentence for the driver.

## The demo
    stet build demo/main.stet -o tmp/demo
    tmp/demo                              # draws five poor photos, and reads them
    tmp/demo save tmp/shots               # saves them as PGM files
    tmp/demo read tmp/shots/streaked.pgm  # reads any 8-bit binary PGM file

## The label
A number is nine digits and a Luhn check digit. Its five pairs of digits are the symbols `s[0]` to `s[4]`, and four more symbols seal them:

    s[p] = (p + s[p-5] - 5 s[p-4] + 10 s[p-3] - 10 s[p-2] + 5 s[p-1]) mod 101

Two different labels then share at most four of their nine symbols, which is why no mixture of two can pass for a third.

Widths are in modules, and bars and spaces take turns. A label is the stripes `5 2 2 2`, the nine symbols, and `2 2 5 2 2`, with 8 blank modules at each end. A symbol is six stripes of 1 to 4 modules, which add up to 11, with an odd number dark. Symbol 0 is the first of those in dictionary order, `1 1 1 1 3 4`, and so on.

## How it reads
1. It measures which way the edges face in each tile of 16 by 16 pixels, in the photo and in each halving of it (reader/tiles.stet, SIMD). Tiles that agree are joined into areas.
2. It lays scan lines across each area, following its slant, and filters them for bar edges (reader/lines.stet, and with SIMD reader/levels.stet and reader/edges.stet).
3. From each guard that a line crosses, it matches bar widths to symbols, and steps over any that are smudged (reader/ballots.stet).
4. It pools the lines' votes for each symbol, so no one line has to be whole (reader/votes.stet).

The photo is never copied. Turning it over, and every other halving, are only ways of looking at its pixels (reader/layer.stet). reference/plain.stet has the same reader with none of the tuning, and is the easier one to read.

## What's proved
- Every `Number` has a correct check digit, and a slip in one digit is always caught.
- A number is only returned if each of its nine symbols has the votes of two different scan lines.
- If each symbol that lines agree on is in that place on one of two labels, the answer is never a third number. That covers a label that's stuck exactly over part of another. It doesn't cover misread symbols, though it takes at least five wrong ones to turn a label into another.
- A number's symbols decode to that number.

These hold whenever `read` returns.

## What's only tested
- All that lies between pixels and votes: that labels are found and read at all, that stripes give the right symbols, and that scan lines are four pixels apart.
- That every photo gives exactly the same number or advice upside down. It's proved that a photo and its upside-down twin choose the same way up to be read, but not that reading one in place is the same as turning it first.
- That each stage, from tiles to pooled votes, gives exactly what the plain reader does.
- That two legible labels give `:several_labels`, and that the advice is apt.
- That no photo makes it panic or hang. Indexes are checked at run time.

It has only been tried on the photos that it draws, and never on a real camera's. Those don't have curved or creased labels, or JPEG artifacts. bench/rates.stet draws 200 of each kind, and none gave a wrong number:

| Photos | Read |
|-|-:|
| Sharp, or slanted by up to 50° on both axes, or at an eighth of daylight with heavy noise | 100% |
| Dim, noisy, slanted and streaked at once | 100% |
| Three streaks | 99% |
| Blurred by 0.4 to 0.7 modules | 96% |
| Modules of 1.5 to 2 pixels | 90% |

On its photos that can't be read, the advice names the true cause about nine times in ten, or six for a label that's far too small.

## Speed
bench/day.stet reads a day's photos from drivers, one call at a time. These are its times for each read, on a shared Xeon at 2.2 GHz:

| | 12 megapixels | 1920 by 1080 |
|-|-:|-:|
| Four cores | 2.2 ms | 0.9 ms |
| Four cores, without AVX-512 | 4.1 ms | 1.6 ms |
| One core | 7.1 ms | 2.5 ms |

A read of 12 megapixels takes about 3 MB besides the photo on one core. On four, what the threads keep for reuse brings that to about 15 MB.

bench/speed.stet times tiny and awkward photos. Its slowest, 12 megapixels that are all patches of stripes, takes about 70 ms on four cores.
