# Notes

## Open questions about the spec
- **Is a tiny chance of a false number all right in a crowded photo?** The chance mustn't rise, but
  only refusing every such photo would keep it at none. So they get at most one guess for each walk
  along a line, and about one guess in a billion is a label by chance. A wavy label takes a few
  dozen guesses, where one sweep of a photo that isn't crowded may take 100,000.
- **Is a second sweep worth a slightly higher chance of a false number?** Without it, a sharp label
  by a tape or on a mat is often missed, and another label's number may be returned. With it, an
  illegible label in such a place gives a false number an estimated 2 times in 10 million, against
  1.3. A lower limit on a sweep's choices could win that back, but more photos would be crowded.
- **May one label supply symbols that are hidden on another?** If only the left four symbols of
  1234567897 show, above the right five of 1234567814, the answer is 1234567814. That's truly the
  second label's number, but most of its digits were read from the first. Refusing it would also
  refuse one label that's smudged so that no line sees both halves.

## Rules that must always hold
1. I never get a number whose check digit is wrong.
2. I never get a number on the word of one scan line. Separate lines have seen every part of it.
3. A clean label reads as its own number, and any photo gives exactly the same answer upside down.
4. Two different labels in view never give me a number that's a mix of the two.
5. Whatever is in the photo, I get a number or advice for retaking it, and never a crash.
6. I'm only told that there's more than one label if two different numbers have been read.

## Other rules
- Two or more legible labels, however many, ask for a photo of one. If only one can be read, its
  number is returned.
- Doubt alone isn't a second label, and doesn't cancel a number that was plainly read.
- A wrong number is worse than a retake. The limit of 100,000 choices holds a sweep's chance of a
  false number to 1 in 10,000, and that mustn't rise.
- Two copies of the same label in view give its number.
- A symbol that's hidden from top to bottom gives advice, unless the sweep saw the same symbol in
  that place on other stripes. The seal isn't used to fill it in, since that would let a mixture of
  two labels through.
- One end's guard may be smudged or out of view, as long as the other and all nine symbols are seen.
  The guard's innermost stripe has to show too, since it marks where the symbols end.
- A label that's too faint to read is only `:too_dark` if its paper is darker than mid-gray. One
  that's washed out or faded is `:obscured`.
- A label that's mirrored reads as the same number. One that's light on dark isn't read.
- `sample.clean` needs modules of at least two pixels, so that all that it draws can be read.
- A photo that's over 67,108,864 pixels wide or tall isn't searched, and gets advice.
