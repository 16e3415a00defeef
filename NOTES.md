# Notes

## Open questions about the spec
- **What should a photo of two labels give?** The spec only says that they're never blended. If two
  different numbers can be read, the reader asks for a photo of one label, since it can't know which
  parcel is meant. If only one of them can be read, that number is returned.
- **Is a check digit meant to be the label's only check?** One check digit passes one blend in ten,
  as when a new label is stuck over half of an old one. So the label also carries four seal symbols,
  which make "never" true.
- **How much doubt is too much?** Any number whose nine symbols were each seen by two lines counts
  as read, even if more lines saw something else. Otherwise a faint second label can be missed. But
  about one in a billion ways to pick among such symbols is a label by chance. So if one sweep leaves
  over 100,000 ways, the reader asks for a photo of one label. Four labels in a stack do that, and so
  can a photo that's full of other stripes. Just under the limit, a sweep has one chance in 10,000 of
  a false number. A lower limit would refuse some single labels that can be read.

## Rules that must always hold
1. I never get a number whose check digit is wrong.
2. I never get a number on the word of one scan line. Separate lines have seen every part of it.
3. A clean label reads as its own number, and exactly the same upside down.
4. Two different labels in view never give me a number that's a mix of the two.
5. Whatever is in the photo, I get a number or advice for retaking it, and never a crash.

## Other rules
- Two copies of the same label in view give its number.
- A symbol that's hidden from top to bottom gives advice. The seal isn't used to fill it in, since
  that would let a mixture of two labels through.
- One end's guard may be smudged or out of view, as long as the other and all nine symbols are seen.
- A label that's mirrored reads as the same number. One that's light on dark isn't read.
- `sample.clean` needs modules of at least two pixels, so that all that it draws can be read.
- A photo that's over 67,108,864 pixels wide or tall isn't searched, and gets advice.
