# Notes

## Open questions about the spec
- **Should the aimed read look at the stripes within the margin too?** Rule 11 can still fail if
  the center is on bars that their own outline misses, and is in or near a neighbor's. Its claims
  may only change for a center beyond the margin, so there it still goes by the outlines.
- **Is it worth some retakes to keep rule 7 on soft bags?** It's assumed so. On a sheet of heavily
  rippled labels, about a tenth of the numbers that lines support are doubted, and left unread.

## Rules that must always hold
1. I never get a number whose check digit is wrong.
2. I never get a number on the word of one scan line. Separate lines have seen every part of it.
3. A clean label reads as its own number, and any photo gives exactly the same answer upside down.
4. Two different labels in view never give me a number that's a mix of the two.
5. Whatever is in the photo, I get a number or advice for retaking it, and never a crash.
6. I'm only told that there's more than one label if two different numbers have been read.
7. However many legible labels are in view, no number in my list is a mix of theirs.
8. Every number in my list has a correct check digit, and separate lines have seen every part of it.
9. Any photo gives me a list or advice, never a crash, and the same labels upside down.
10. Neighboring labels keep their own entries and outlines, even edge to edge.
11. The aimed read never gives me a neighbor's number when I point at a listed label. I'm pointing
    at it if the center is on its bars, whatever its outline.
12. No call gives me a mix of legible labels.

README.md has the rare cases in which rules 7 and 10 to 12 still fail.

## Other rules
- In the single read, two or more legible labels, however many, ask for a photo of one. If only one
  can be read, its number is returned.
- A slanted label that reads alone is also listed, and counts in the single read, beside one that
  faces the camera. At 40° to 50° on both axes, with gaps of 1 to 10 modules, 1 pair in 100 may miss.
- A mix isn't a second label. Once the single read has dropped one, it also counts the list's numbers
  that its own lines support, so a column of legible labels still asks for a photo of one.
- Among several labels, a lone number that the list doubts may give advice in the single read too.
- Doubt alone isn't a second label, and doesn't cancel a number that was plainly read.
- A wrong number is worse than a retake. The limit of 100,000 choices holds a sweep's chance of a
  false number to 1 in 10,000, and that mustn't rise. The owner accepts the tiny chance that's added
  by guesses in a crowded photo, and by an area's second sweep.
- One label may supply symbols that are hidden on another, so long as the number is truly on a label
  in view.
- Two copies of the same label in view give its number.
- A symbol that's hidden from top to bottom gives advice, unless the sweep saw the same symbol in
  that place on other stripes. The seal isn't used to fill it in, since that would let a mixture of
  two labels through.
- One end's guard may be smudged or out of view, as long as the other and all nine symbols are seen.
  The guard's innermost stripe has to show too, since it marks where the symbols end.
- A label that's too faint to read is only `:too_dark` if its paper is darker than mid-gray. One
  that's washed out or faded is `:obscured`.
- A label that's mirrored reads as the same number. One that's light on dark isn't read.
- `sample.clean` needs modules of at least two pixels, so that all that it draws can be read.
- Checking for a mix may make the single read a tenth longer, on average for each kind of photo.
  Telling close labels apart may add a tenth to any call with one label, and a half with several.
- A photo that's over 67,108,864 pixels wide or tall isn't searched, and gets advice.

### The list
- It has every legible label's number once, smallest first. If the single read gives a number, the
  list has no other.
- A number has one outline for each copy of its label. Copies that touch may share one, and one
  label never has two. No corner is outside the photo.
- A label that wasn't read follows the numbers, with an outline and its own advice, if separate
  lines saw a guard and five of its symbols. A dim or blurred one may go unlisted.
- A flat, sharp label that shows that much has its own entry, even if it touches another, is stuck
  over it or lies inside its outline. 1 in 100 may miss that.
- A whole, flat label that's read has each corner within 6 modules, even in dim light, noise or
  shake. In any one kind of photo, 1 label in 200 may miss that, and 1 in 200 may be listed twice.
- A number that may be pieced together from its neighbors is left out, by README.md's rule. Such a
  label counts as one that wasn't read, and so does one whose number the single read rules out.
- A damaged copy of a label that was read gets an outline under that number if one sweep crossed
  both and saw five of its symbols. Otherwise it's a label that wasn't read.
- A label that plainly shows a symbol which the number doesn't have in that place isn't a copy. A
  symbol that's next to a hidden one isn't plain if six others match, since a strap's edge can
  change it. A copy on which a thin stroke turns one symbol into another counts as not read.
- A cut-off label's outline stops at the photo's rim. A damaged one's may cover only a band of it.
- Two short copies in line that could be one label with a band across it share an outline, and a
  label between them has its own entry.
- A number's copies print on one line.
- With nothing to list, the advice is the single read's, wherever that finds no number.

### The aimed read
- Rules 1 to 6 hold of it, as they do of the single read.
- Height never chooses between equally near labels, since that would break rule 3.
- Stripes at the center only take the place of a number. Any advice from the list stands.
- The center of an odd side is halfway between two whole points. Distances are rounded to a
  millionth of a pixel, and the margin isn't rounded.
- If the single read gives a number for a label that's listed as not read, the aimed read gives the
  list's advice.
