# smudge
Finds and reads a striped parcel label in a poor photo: dim, noisy, slanted, wavy, smudged, at any angle and at any distance that leaves its narrowest stripe about two pixels wide. It answers with the parcel's number, or with advice for retaking the photo. A second call lists every label in a photo, and where it is, and a third reads the one that the camera is pointed at. The bar code is this package's own, so it also draws labels, both clean and damaged.

Add it to a program with `stet add PATH/TO/smudge depot/smudge`. It needs no permissions. A read shares its work among the idle cores, and gives the same answer on any number of them.

```stet
import depot/smudge { Number, Photo }
import depot/smudge/sample { Label, Scene }

fn main() {
  // Stand in for a camera: a slanted label in dim light.
  label = Label { number: Number(123_456_789), turn: 25.0, yaw: 35.0 }
  shot = sample.draw(Scene { labels: [label], light: 0.25, blur: 0.8, noise: 4.0 })

  // A photo is one gray byte for each pixel, row by row, such as a camera's Y plane.
  picture = Photo(shot.width, shot.height, shot.pixels)
  match smudge.read(picture) {
    :number(number) => Console.print("{number}")  // 1234567897
    :retake(advice) => Console.print("{advice}")
  }
}
```

| Call | What it does |
|-|-|
| `smudge.read(photo)` | Returns `:number(n)` or `:retake(advice)`. |
| `smudge.list(photo)` | Returns `:labels(numbered, unread)` or `:retake(advice)`. See below. |
| `smudge.read_aimed(photo)` | Answers as `read` does, for the label at the photo's center. See below. |
| `Photo(width, height, pixels)` | Makes a photo, and fails if the pixels don't fill it. Decoding a JPEG is up to you. |
| `Number(serial)` | Adds the check digit to a serial of up to nine digits. `serial()` gives that back. |
| `Number.parse(text)` | Reads ten typed digits, and fails if the check digit is wrong. |
| `sample.clean(number, module_size)` | Draws a label to print. Keep its white margins. |
| `sample.draw(scene)` | Draws labels on a box, with slant, ripples, smudges, clutter, shadow, blur and noise. |

The advice is `:no_label`, `:several_labels`, `:too_dark`, `:too_far`, `:cut_off`, `:blurred` or `:obscured`. Each prints as a sentence for the driver.

## Listing every label
```stet
match smudge.list(picture) {
  :labels(numbered, unread) => {
    for label in numbered { tick_off(label.number, label.outlines) }
    for label in unread { point_out(label.advice, label.outline) }
  }
  :retake(advice) => Console.print("{advice}")
}
```

- **Numbers** come once each, smallest first, with an outline for each copy of the label. Copies that touch may share one. If `read` gives a number, the list has no other.
- **A damaged label is only a copy** if five of its symbols match, and it plainly shows none that the number doesn't have in that place.
- **An outline** has the four `corners` of the bars, in order round the rim. Each is a `Point` of whole pixels, from (0, 0) at the photo's top left to (width, height).
- **A label that wasn't read** has its own advice: `:too_dark`, `:too_far`, `:cut_off`, `:blurred` or `:obscured`. **It's only listed if separate lines saw one of its guards and at least five of its symbols.** To count as seen, the guard and half the symbols on one line also have to match their printed patterns closely, which keeps out mats, print and other bar codes. So a label that's half hidden, or very small, dim or blurred, may be left out. A flat, sharp one has its own entry even inside another's outline.
- **With nothing to list,** the advice is the same as `read`'s, wherever that finds no number.

The list prints as a line for each label, or as the advice:

    2048573113 at (774, 485), (668, 190), (768, 147), (878, 455)
    Not read at (76, 68), (393, 143), (368, 262), (48, 201): Part of the label is hidden. Wipe it, uncover it or tilt it away from glare.

### Doubt
Three labels can have all the symbols of a fourth between them. So **a number is only listed if one line saw five symbols that are its own.** They have to lie side by side, not in steps, and none may be inside the outline of another label that has the same symbol there. No two labels share five. A number that fails this is treated as a label that wasn't read.

Ripples, or lines that run askew, can keep the other labels from being made out. So if a number was only seen patchily, and there are other labels or scraps of them nearby, **one line also has to see seven of its symbols in a row.**

**`read` doesn't count a number that the list would leave out, if other labels in view have five of its symbols between them.** So a lone label keeps its answer. If it's the only number among several labels, scraps of them count too. It only makes a list to check if the scan lines crossed other labels' symbols, and few of them saw the number whole.

That rule only helps if the other labels can be made out. Each has to show a guard and five symbols, on bars that look at least 15 modules tall. If they're more hidden or thinner than that, `read` may still give their mix.

Any call may also give the mix of three steeply slanted labels that overlap, if one line crosses their margins without losing a symbol. With four of the mix's symbols on each, that happened in 1 of 2,000 cluttered photos. Three rippled labels gave it in none of 2,000.

The chance of a false number in a list is an estimated 4 in 10 million for each illegible label in view, and less for a legible one. That's twice the single read's, since a label may be swept once more. At worst it's 1 in 10,000 for each sweep, as in the single read.

## Reading the label that the driver points at
```stet
match smudge.read_aimed(picture) {
  :number(number) => Console.print("{number}")
  :retake(advice) => Console.print("{advice}")
}
```

It goes by the list, and answers for the nearest label: its number, or its own advice if it wasn't read. A label's distance is from the photo's center to its nearest outline, or zero if the center is inside one.

- **Labels are equally near** if they're at most a hundredth of the photo's longer side further off than the nearest.
- **If any of those wasn't read,** the first such in the list gives its advice.
- **If they have different numbers,** the advice is `:several_labels`. The highest isn't preferred, since the photo would then give another number upside down.
- **If the center is on stripes,** and is more than that margin from every outline, a number gives way to `:obscured`. They may be the bars of a label that's unlisted, or whose outline is only a band of it.
- **With no labels listed,** the answer is `read`'s.

The center is *on stripes* if it's on one of seven in a row that are parallel, of like widths, and clear of the noise. None may be wider than a twentieth of the photo's longer side, and the row mustn't run into the outline of a label that was read. A mat, another bar code or a line of print may count. A plain surface doesn't, however noisy, and nor does a shadow, a lone edge, or the margin of a label that was read.

**A neighbor's number can still slip through** in these ways:
- The center is in the glare itself, or on the strap, of a label that's unlisted or whose outline misses that spot. So it can be if fewer than seven stripes show there, or they're too blurred or small to part.
- The center is inside the neighbor's outline, or within the margin of it, and its own label is unlisted or has an outline that's clearly further off. That takes a label that's stuck on the neighbor, or a center at the very edge of a rippled one. The margin is 40 pixels at 12 megapixels, where that would happen to about 1 such center in 100, at 3 pixels a module.
- The label shows nothing but symbols that its neighbor has, and the neighbor's outline runs on over it.

These are 2,000 photos of each kind from drawing/neighbors.stet. A miss in the last two rows is a neighbor's number. In the others, it's a label that has no entry at the center, or in the first, one that isn't read and counted.

| The label at the center | Misses |
|-|-:|
| Slanted by 40° to 50° on both axes, 1 to 10 modules from another | 0 |
| Strapped, and touching another, stuck over it, or between two short copies | 0 |
| Strapped so that five symbols look like its neighbor's | 0 |
| Strapped, and stuck on a larger one | 2 |
| Strapped, and partly under another | 4 |
| Under a wide band of glare, touching another | 2 |
| Strapped and rippled, touching another | 1 |

It may also give advice where `read` gives a number: for a lone rippled label, a label that covers part of another, or a label that's off center on a striped mat.

## The demo
    stet build demo/main.stet -o tmp/demo
    tmp/demo                              # draws five poor photos, and reads them
    tmp/demo save tmp/shots               # saves them as PGM files
    tmp/demo read tmp/shots/streaked.pgm  # reads an 8-bit binary PGM file of one picture
    tmp/demo list tmp/shots/two.pgm       # lists all its labels
    tmp/demo aim tmp/shots/two.pgm        # reads the one nearest its center

## The label
A number is nine digits and a Luhn check digit. Its five pairs of digits are the symbols `s[0]` to `s[4]`, and four more symbols seal them:

    s[p] = (p + s[p-5] - 5 s[p-4] + 10 s[p-3] - 10 s[p-2] + 5 s[p-1]) mod 101

Two different labels then share at most four of their nine symbols, which is why no mixture of two can pass for a third.

Widths are in modules, and bars and spaces take turns. A label is the stripes `5 2 2 2`, the nine symbols, and `2 2 5 2 2`, with 8 blank modules at each end. A symbol is six stripes of 1 to 4 modules, which add up to 11, with an odd number dark. Symbol 0 is the first of those in dictionary order, `1 1 1 1 3 4`, and so on.

## How it reads
1. It measures which way the edges face in each tile of 16 by 16 pixels, in the photo and in each halving of it (reader/tiles.stet, and with SIMD reader/tensors.stet). Tiles that agree are joined into areas.
2. It sweeps each area with scan lines that follow its slant, and filters them for bar edges (reader/sweep.stet and reader/lines.stet, and with SIMD reader/levels.stet and reader/edges.stet). A tape or a shadow's edge that runs along the bars joins a label's area and gives it a false slant, so such an area is swept straight across too (reader/plans.stet). Another label can do the same, so an area that's bent or forked is also cut into pieces, and each that could be a label is swept at its own slant (reader/pieces.stet).
3. From each guard that a line crosses, it matches bar widths to symbols, and steps over any that are smudged (reader/ballots.stet).
4. It pools the lines' votes for each symbol, so no one line has to be whole (reader/votes.stet). A number is *supported* if two lines of one sweep saw each of its nine symbols.
5. If the photo is *crowded*, it only follows leads (reader/leads.stet). See below.
6. If a number could be a mix of three or more labels, it asks the list (reader/mixes.stet).

The photo is never copied. Turning it over, and every other halving, are only ways of looking at its pixels (reader/layer.stet). reference/plain.stet has the same reader with none of the tuning, and is the easier one to read.

### Crowded photos
A photo is crowded if the symbols that one sweep's lines agree on could be put together in over 100,000 ways. Ripples, dim light, other stripes or a stack of labels can do that. About one way in a billion is a label by chance, so trying them all could give a false number.

**In a crowded photo, a supported number only counts if one line saw at least five of its nine symbols, and the rest are the commonest among the lines that don't contradict that one.** So a faint second label may go unnoticed there, as an illegible one does, and the other label's number is returned.

### How it lists
1. It sorts each sweep's ballots into stacks that line up along the bars (listing/stacks.stet). If the lines run askew over a column of labels, it also regroups them by row (listing/rows.stet).
2. It divides each stack into patches of neighboring lines that agree, with one guess at each patch's number (listing/patches.stet). The places of a patch's symbols give its label's pose and outline (listing/frame.stet and listing/region.stet).
3. It checks each guess (listing/doubt.stet), joins the patches of one label (listing/labels.stet), and looks closely at those with no number (listing/unread.stet and listing/likeness.stet). One that plainly shows five symbols on bars of its own is a label, even inside another's outline (listing/apart.stet).
4. A label whose lines were sparse or askew gets a sweep of its own (listing/closeups.stet), and those steps are repeated once.
5. Lines may only have read a band of a label, so it follows each symbol's stripes by their look (reader/tracks.stet). The outline goes to the line where most of them end (listing/rims.stet), and entries that come to the same bars are one label.

## What's proved
A number is *supported* if each of its nine symbols was seen by two scan lines, in one sweep across part of the photo.

Of every photo's single read:
- **`read` ends, and never panics,** unless memory runs out.
- **It gives exactly the same number or advice upside down.**
- **A number is only returned if separate lines support it.** Each symbol was read from the photo, or from a smaller copy of it, along two parallel lines that are at least 3.999 pixels apart. That gap is checked for each line, and a line that's too near, or that sticks out of the photo, is left out.
- **`:several_labels` is only given if two different numbers are supported.**
- **A supported number is never overlooked.** The answer is that number, or `:several_labels`.
- **Two labels are never blended.** Their symbols alone never give a third number. That would take two lines that agree on a symbol which neither label has in that place, and it can't happen if either label is supported.

Those last two rules leave out a supported number in two cases: the photo is crowded and no line saw the number whole, or the reader takes it for a mix of three or more labels (see Doubt). It's only tested that the reader tells a mix from a true label, and never returns one or counts it as a second label.

Of every photo's list:
- **`list` ends, and never panics,** unless memory runs out.
- **Upside down, it has the same numbers and advice in the same order, and each outline turns exactly.** A photo that's identical upside down just gives the same list.
- **Separate lines support each listed number,** as above, and one line saw five of its symbols.
- **However many labels are in view, no listed number is a mix of theirs, so long as no line misreads a symbol or runs from one label into the next.** Photos in which lines do that are only tested.
- **If `read` gives a number, the list has no other.**
- **No corner is outside the photo.**

Of every photo's aimed read:
- **`read_aimed` ends, and never panics,** unless memory runs out.
- **It gives exactly the same number or advice upside down.**
- **It gives a listed number just when that number's outline is clearly the nearest, and it found no stray stripes at the center.** Every other entry in the list has to be further from the center, by more than a hundredth of the photo's longer side. Stripes are stray if the center is more than that from every outline, and then that number gives way to `:obscured`. Finding them is only tested. With no labels listed, it gives `read`'s answer.
- **It gives no number if a label that's listed as not read is at least as near as any that was read.**

**It isn't proved that the aimed read's number is on the label that the driver points at.** The list may leave that label out, or put its outline under a neighbor's number. Measuring the distances is only tested too.

Of the parts:
- Every `Number` has a correct check digit, and a slip in one digit is always caught. A number's symbols decode to that number.
- The vector code gives each tile's exact sums, each halved pixel's mean and each sample's interpolated level. A grid's tiles lie within its rows and columns.
- `sample.clean` and `sample.draw` pass all their own index and overflow checks. They panic if they're asked for a picture that no memory could hold.

The proofs stop at what the scan lines saw. A reader that found no stripes in any photo would pass them. They also take it that parallel work gives a plain loop's result, that the standard library's sorting works as it says, and that vector instructions do what their source says.

## What's only tested
- That labels are found and read at all, even clean ones, and that stripes give the right symbols. A label that isn't found isn't counted, so if there's another in view, that one's number is returned. drawing/backdrops.stet draws the tapes, shadows and mats that make one hard to find.
- That putting the bands of tiles and of the smaller scales together, joining tiles, finding edges and matching symbols give exactly what the plain reader does, and that one line leaves no trace in the buffers for the next. The two readers share the code that measures and cuts areas, lays lines, lists labels, raises doubt and chooses advice, which has tests of its own.
- That a crowded photo's label is read when no line saw all of it, and that a number which is only pieced together from its doubtful symbols isn't. The chance of a false number is an estimate.
- That the checks on scan lines never leave one out, and that the gap is measured rightly.
- That the built reader sees and answers as the plain one does on 1, 2, 3 and 8 cores, with and without AVX-512 where the machine has it. test/any_machine.sh tries 87 hard or awkward photos, both ways up.
- That the advice is apt.
- That the list has every legible label, once and in order, that its outlines are in the right places, and that other stripes stay out of it.
- That a mix is left out of the list when lines run askew from one label into the next.
- That `read` gives no mix of three or more labels, and doesn't take a lone label for one.
- That at most 1 label in 200 has a corner out of place, or is listed twice. test/odd_misses.sh counts those in ten harsh kinds of photo.
- That the aimed read's distances are right, what it takes for stripes, and which advice it gives for listed labels.
- That a label keeps its own entry beside, on or under another, and isn't taken for a copy of it. test/close_labels.sh allows 1 miss in 100.
- That a new program can add the package. `stet add` proves it again without the saved proofs, so run slow/add.sh after changing or pruning a proof.

It has only been tried on the photos that it draws and the 24 in test/photos, and never on a real camera's. Those don't have creased labels, or JPEG artifacts. bench/rates.stet draws 200 of each kind, and none gave a wrong number:

| Photos | Read |
|-|-:|
| Sharp, or slanted by up to 50° on both axes, or at an eighth of daylight with heavy noise | 100% |
| Dim, noisy, slanted and streaked at once | 100% |
| Rippled by 1 to 2.5 modules, and slanted by up to 30° on both axes | 100% |
| Three streaks | 100% |
| Blurred by 0.4 to 0.7 modules | 99% |
| Modules of 1.5 to 2 pixels | 96% |

On its photos that can't be read, the advice names the true cause about nine times in ten, or seven for a label that's far too small.

bench/lists.stet lists 1,000 photos of each of 31 kinds, with about 64,000 labels, and none gave a false number. These are its hardest kinds, and its worst. Corners are only checked on whole, flat labels that were read, and a stray entry is one whose center is on no label.

| Photos | Labels | Read | A corner over 6 modules out | Listed twice | Stray entries |
|-|-:|-:|-:|-:|-:|
| An eleventh of daylight, with heavy noise | 1,000 | 1,000 | 0 | 0 | 0 |
| A noisy doorway | 1,000 | 1,000 | 0 | 0 | 0 |
| Shaken by 1.5 to 2.5 modules | 1,000 | 656 | 0 | 0 | 0 |
| Slanted by 50° to 65° | 1,000 | 747 | 0 | 1 | 0 |
| The same, with a pen stroke | 1,000 | 667 | | 5 | 2 |
| Three streaks | 1,000 | 999 | | 0 | 0 |
| Rippled by 1 to 3.5 modules | 1,000 | 874 | | 0 | 0 |
| A column with no margins, on a striped mat and slanted by up to 50° | 6,437 | 6,118 | 3 | 0 | 0 |
| A strapped column of three that spell a fourth | 3,000 | 0 | | 9 | 0 |

It still falls short in these ways:
- A lone label is nearly always listed if `read` reads it. But 3 in 100 are lost at ripples of 1 to 3.5 modules, and 2 in 100 of the shaken ones.
- At ripples of 4 modules, where hardly any label is read, about 1 in 200 is listed twice.
- A number may have a stray outline that's on no label, in about 1 rippled photo in 1,000.
- A strapped copy that touches a legible one has no outline in about 1 photo in 100.
- A large label may have an outline on each side of a legible one that's stuck across it.
- `read` may give one of two rippled labels, with no word of the other. With ripples of 2 to 3.5 modules, it did for 4 touching pairs in 100.
- Other bar codes and mats each appear in 1 photo in 1,000, and print in none.
- Labels whose bars touch, and that share symbols next to a strap, may be taken for one. If three strapped labels spell a legible fourth that's in their column, its outline takes in some of theirs in about 1 photo in 6.

If three labels in a column show nothing but the three symbols that each shares with a fourth, that fourth number is listed in up to 1 photo in 100. `read` gives it every time. If each shows five symbols, `read` gave it in 2 photos of 400, and with six or more, in none of 1,300 that were slanted by up to 30°.

## Speed
bench/day.stet reads a day's photos from drivers, one call at a time. These are its times for each read, on a shared AMD EPYC:

| | 12 megapixels | 1920 by 1080 |
|-|-:|-:|
| Four cores | 1.2 ms | 0.5 ms |
| Four cores, without AVX-512 | 1.9 ms | 0.8 ms |
| One core | 3.8 ms | 1.3 ms |

A read of 12 megapixels takes about 3 MB besides the photo on one core. On four, what the threads keep for reuse brings that to about 15 MB.

bench/speed.stet times tiny and awkward photos. Its slowest, 12 megapixels that are all patches of stripes, takes about 35 ms on four cores. Following leads takes time that grows with the square of a sweep's ballots, so 12 megapixels of illegible labels, in one tall column, can take about 100 ms.

Checking for a mix adds under 5% to the average read of one label, in each kind of photo that was timed. But a few rippled or shaken labels in 100 raise a doubt, or over 1 in 10 that are both rippled and steep, and then that read takes as long as a list.

Listing a small photo of one label typically takes 1.3 to 1.7 times as long as reading it, and about twice as long in very dim light. The odd rippled or shaken one takes 3 to 5 times. Forty labels in 12 megapixels take about 5 ms. The time grows with the square of the number of labels, so a sheet of 400 takes 0.2 s, a column of 480 takes 0.5 s, and 3,700 in 107 megapixels take about 30 s.

Rippled sheets are far slower. With 338 rippled labels in 12 megapixels, a read takes 1 to 2 s, and a list 2 to 4 s.

An aimed read takes about as long as a list.
