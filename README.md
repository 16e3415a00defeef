# smudge
This Stet package finds and reads a striped parcel label in a poor photo, such as a delivery driver takes in a doorway. The photo may be dim, noisy, slanted or smudged, and the label may be wavy or at any angle. Its narrowest stripe, which is called a *module*, has to be about two pixels wide.

You get the parcel's number, or advice for retaking the photo. The bar code is this package's own, so the package also draws labels, both clean and damaged. It needs no permissions, and gives the same answer on any number of cores.

## Reading a photo
Add the package to a program with `stet add PATH/TO/smudge depot/smudge`. This program draws a photo in place of a camera, and reads it:

```stet
import depot/smudge { Number, Photo }
import depot/smudge/sample { Label, Scene }

fn main() {
  label = Label { number: Number(123_456_789), turn: 25.0, yaw: 35.0 }
  shot = sample.draw(Scene { labels: [label], light: 0.25, blur: 0.8, noise: 4.0 })

  // A photo is one gray byte for each pixel, row by row, such as a camera's Y plane.
  picture = Photo(shot.width, shot.height, shot.pixels)
  match smudge.read(picture) {
    :number(number) => Console.print("{number}")
    :retake(advice) => Console.print("{advice}")
  }
}
```
```text
1234567897
```

The advice is `:no_label`, `:several_labels`, `:too_dark`, `:too_far`, `:cut_off`, `:blurred` or `:obscured`. Each prints as a sentence for the driver.

| Call | What it does |
|-|-|
| `smudge.read(photo)` | Reads a photo of one label. This is the *single read*. |
| `smudge.list(photo)` | Lists every label in a photo, and where it is. |
| `smudge.read_aimed(photo)` | Reads the label that the camera is pointed at. |
| `Photo(width, height, pixels)` | Makes a photo, and fails if the pixels don't fill it. Decoding a JPEG is up to you. |
| `Number(serial)` | Adds the check digit to a serial of up to nine digits. `serial()` gives that back. |
| `Number.parse(text)` | Reads ten typed digits, and fails if the check digit is wrong. |
| `sample.clean(number, module_size)` | Draws a label to print. Keep its white margins. |
| `sample.draw(scene)` | Draws labels on a box, with slant, ripples, smudges, clutter, shadow, blur and noise. |

## Photos of several labels
Here the label at the center is legible, and a strap hides part of the one below it:

```stet
import depot/smudge { Number }
import depot/smudge/sample { Label, Scene, Smudge }

fn main() {
  strap = Smudge { length: 400.0, turn: 90.0 }
  legible = Label { number: Number(123_456_789) }
  strapped = Label { number: Number(555_000_111), y: 200.0, smudges: [strap] }
  picture = sample.draw(Scene { labels: [legible, strapped], height: 600 })

  match smudge.list(picture) {
    :labels(numbered, unread) => {
      for label in numbered { Console.print("{label.number} is at {label.outlines[0]}") }
      for label in unread { Console.print("{label.advice.name} at {label.outline}") }
    }
    :retake(advice) => Console.print("{advice}")
  }

  match smudge.read_aimed(picture) {
    :number(number) => Console.print("The camera is on {number}")
    :retake(advice) => Console.print("{advice}")
  }
}
```
```text
1234567897 is at (136, 231), (503, 236), (504, 371), (134, 367)
obscured at (135, 431), (503, 433), (504, 568), (134, 567)
The camera is on 1234567897
```

**The list** has each number once, smallest first, with an outline for each copy of its label. Copies that touch may share one. An outline has the four `corners` of the bars, in order round the rim, in whole pixels from the photo's top left. A label that wasn't read has its own outline and advice. With nothing to list, the advice is the same as `read`'s, wherever that finds no number. A list prints as a line for each label, or as its advice.

**The aimed read** answers for the listed label whose outline is nearest the photo's center. Others are equally near if they're further off by at most the *margin*, which is a hundredth of the photo's longer side.
- If any of those wasn't read, the first such in the list gives its advice.
- If they have different numbers, the advice is `:several_labels`.
- If the center is on stripes, and is beyond the margin of every outline, a number gives way to `:obscured`.
- With no labels listed, the answer is `read`'s.

## The demo
The demo tries the three calls on files. Run these commands in the package's folder:

    stet build demo/main.stet -o tmp/demo
    tmp/demo                              # draws five poor photos, and reads them
    tmp/demo save tmp/shots               # saves them as PGM files
    tmp/demo read tmp/shots/streaked.pgm  # reads an 8-bit binary PGM file of one picture
    tmp/demo list tmp/shots/two.pgm       # lists all its labels
    tmp/demo aim tmp/shots/two.pgm        # reads the one nearest its center

## What's proved
A label has a *guard* at each end, and nine *symbols* between them. The reader crosses it with *sweeps* of parallel scan lines. A number is *supported* if two lines of one sweep saw each of its symbols.

These hold of all three calls, on every photo:
- **Each call ends, and never panics,** unless memory runs out.
- **The numbers and advice are exactly the same upside down.** A list keeps its order, and each outline turns exactly. A photo that's identical upside down just gives the same list.
- **Every number has a correct check digit,** which always catches a slip in one digit.

These hold of the single read:
- **A number is only returned if separate lines support it.** Each symbol was read from the photo, or from a smaller copy of it, along two parallel lines at least 3.999 pixels apart. Each line is checked, and left out if it's too near another or sticks out of the photo.
- **`:several_labels` is only given if two different numbers are supported.**
- **A supported number is never overlooked.** The answer is that number, or `:several_labels`.
- **Two labels are never blended.** A third number would take two lines that agree on a symbol which neither label has in that place, and it can't be returned if either label is supported.

The last two leave out a supported number in two cases. The reader may take it for a *mix*, which is a number that three or more labels spell between them. Or the photo is *crowded*, with too many doubtful symbols to try, and no line saw the number whole.

These hold of the list:
- **Separate lines support each number,** and one line in the photo saw five of its symbols.
- **No number is a mix, so long as no line misreads a symbol or runs from one label into the next.**
- **If `read` gives a number, the list has no other.**
- **No corner is outside the photo.**

These hold of the aimed read:
- **It gives a listed number just when every other label is further off by more than the margin, and it found no stray stripes at the center.** Stripes only count beyond the margin of every outline, and then that number gives way to `:obscured`. With no labels listed, it gives `read`'s answer.
- **It gives no number if a label that's listed as not read is at least as near as any that was read.**

It's also proved that a number's symbols decode to that number, and that the vector code's sums, means and samples are exact. `sample.clean` and `sample.draw` pass their own index and overflow checks, but panic if no memory could hold the picture.

**The proofs stop at what the scan lines saw.** A reader that found no stripes would pass them, and it isn't proved that the aimed read's number is on the label that the driver points at. They also assume that parallel work gives a plain loop's result, and that sorting and vector instructions work as described.

## What's only tested
- Labels are found and read, even clean ones and those in crowded photos, and the advice is apt.
- No call gives a mix when lines run askew or misread. The single read tells a mix from a true label, and doesn't count it as a second one.
- A crowded photo gives no number that's only pieced together from doubtful symbols.
- The list has every legible label, once and in order, and no other stripes. Its outlines are in the right places, in all but 1 label in 200 (test/odd_misses.sh).
- A label keeps its own entry beside, on or under another, in all but 1 photo in 100 (test/close_labels.sh).
- The aimed read measures distances, finds stripes and picks its advice rightly.
- The gap between lines is measured rightly, and the checks on lines never leave one out.
- The tuned reader sees and answers exactly as reference/plain.stet does, on 1, 2, 3 and 8 cores, with and without AVX-512 (test/any_machine.sh). The two share the code that cuts areas, lays lines, lists labels, raises doubt and chooses advice, which has tests of its own.
- A new program can add the package, and the examples above print what's shown (slow/add.sh).

## Known limits
The package has only been tried on photos that it draws and the 24 in test/photos, and never on a real camera's. Those have no creased labels or JPEG artifacts. bench/README.md has the measured rates, for each kind of photo.

### A number that's on no label
- **Three partly hidden labels may give their mix.** `read` can only tell if each shows a guard and five symbols, on bars that look at least 15 modules tall. If three in a column show only the three symbols that each shares with a fourth, `read` gives that number every time, and the list has it in up to 1 photo in 100. With five symbols showing, `read` gave it in 2 photos of 400. With six or more, it did in none of 1,300 that were slanted by up to 30°.
- **Three steeply slanted labels that overlap may give their mix in any call.** With four of its symbols on each, that happened in 1 of 2,000 cluttered photos. Three rippled labels gave it in none of 2,000.
- **Misread stripes may spell a number by chance.** In a list, that's an estimated 4 in 10 million for each illegible label in view, and less for a legible one. It's half that in the single read. At worst it's 1 in 10,000 for each sweep.

### Another label's number
`read` may give one label's number, with no word of a second one:
- The second may be illegible or not found, or be faint in a crowded photo.
- Both may be rippled. At ripples of 2 to 3.5 modules, that happened to 4 touching pairs in 100.

The aimed read may give a neighbor's number. With the label at the center under glare, or strapped and rippled, it did in 3 photos of 4,000. It can happen in these ways:
- The center is in the glare or on the strap of a label that's unlisted, or whose outline misses that spot. Or fewer than seven stripes show there, or they're too blurred or small to part.
- The center is inside the neighbor's outline or within its margin, and its own label is unlisted or has an outline that's clearly further off. That takes a label that's stuck on the neighbor, or a center at the very edge of a rippled one. At 12 megapixels and 3 pixels a module, it would happen to about 1 such center in 100.
- The label shows only symbols that its neighbor has, and the neighbor's outline runs on over it.

### A missing or wrong entry in the list
- A label that's half hidden, or very small, dim or blurred, may be left out.
- A lone label that `read` reads is lost by the list 3 times in 100 at ripples of 1 to 3.5 modules, and 2 times in 100 if the camera shook.
- On a sheet of heavily rippled labels, about a tenth of the supported numbers are doubted, and left unread.
- A strapped label that's on a larger one, or partly under another, has no entry in up to 1 photo in 500. A strapped copy that touches a legible one has no outline in about 1 in 100.
- Labels whose bars touch, and that share symbols next to a strap, may be taken for one. If three strapped labels spell a legible fourth in their column, its outline takes in some of theirs in about 1 photo in 6.
- A large label may have an outline on each side of a legible one that's stuck across it.
- A label is listed twice about 1 time in 200 at ripples of 4 modules, or if it's steep and has a pen stroke. So are 3 in 1,000 in a strapped column that spells a mix.
- A number has a stray outline in about 1 rippled photo in 1,000. Other bar codes and mats each appear in 1 photo in 1,000, and print in none.

### Advice
- It names the true cause about nine times in ten, or seven for a label that's far too small.
- The aimed read may give advice where `read` gives a number: for a lone rippled label, a label that covers part of another, or one that's off center on a striped mat or on print.

### Time
On four cores, a read of 12 megapixels takes 1 to 2 ms and about 15 MB. A list or an aimed read of one label takes up to about twice as long, or 3 to 5 times for the odd rippled or shaken one. Some photos take far longer:
- A read of 12 megapixels that are all stripes or illegible labels takes 35 to 100 ms.
- A list's time grows with the square of the number of labels. Forty take about 5 ms, 400 take 0.2 s, and 3,700 take about 30 s.
- With 338 rippled labels in 12 megapixels, a read takes 1 to 2 s, and a list 2 to 4 s. With four times as many, they've taken 44 s and 90 s.

## Changing the package
DESIGN.md describes the bar code and how it's read. NOTES.md has the rules that must always hold, and the finer ones that this page leaves out.
