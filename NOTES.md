# Notes

## Rules that must always hold
1. No call gives me a number whose check digit is wrong.
2. No call gives me a number on the word of one scan line. Separate lines have seen every part of
   it.
3. A clean label reads as its own number. Any photo gives exactly the same answers upside down, and
   its outlines turn with it.
4. No call gives me a mix of two different labels, or of any number of legible ones.
5. Whatever is in the photo, I get an answer or advice for retaking it, and never a crash.
6. I'm only told that there's more than one label if two different numbers have been read.
7. Neighboring labels keep their own entries and outlines, even edge to edge.
8. The aimed read never gives me a neighbor's number when I point at a listed label. I'm pointing
   at it if the center is on its bars, whatever its outline.

README.md's known limits have the rare cases in which rules 4, 7 and 8 still fail.

## Other rules
- A wrong number is worse than a retake, on soft bags too. A sweep's chance of a false number
  mustn't rise above 1 in 10,000. The owner accepts the tiny chance that's added by guesses in a
  crowded photo, and by an area's second sweep.
- A slanted label that reads alone is also listed, and counts in the single read, beside one that
  faces the camera. At 40° to 50° on both axes, with gaps of 1 to 10 modules, 1 pair in 100 may
  miss.
- A symbol that's hidden from top to bottom gives advice, unless the sweep saw the same symbol in
  that place on other stripes. So one label may supply what's hidden on another, if the number is
  truly on a label in view. The seal never fills a symbol in, since that would let a mix through.
- One end's guard may be smudged or out of view, as long as the other and all nine symbols are seen.
  The guard's innermost stripe has to show too, since it marks where the symbols end.
- A label that's too faint to read is only `:too_dark` if its paper is darker than mid-gray. One
  that's washed out or faded is `:obscured`.
- A label that's mirrored reads as the same number. One that's light on dark isn't read.
- `sample.clean` needs modules of at least two pixels, so that all that it draws can be read.
- A photo that's over 67,108,864 pixels wide or tall isn't searched, and gets advice.

### The single read
- Two or more legible labels ask for a photo of one, unless they're copies. If only one label can be
  read, its number is returned.
- A photo is crowded if the symbols that one sweep's lines agree on could be put together in over
  100,000 ways. Then a supported number only counts if one line saw five of its symbols, and the
  rest are the commonest among the lines that don't contradict that one.
- A number doesn't count if the list would leave it out, and other labels in view have five of its
  symbols between them. So a lone label keeps its answer. If it's the only number among several
  labels, scraps of them count too, and it may give way to advice.
- Neither a mix nor a doubt is a second label, or cancels a number that was plainly read. Once the
  single read has dropped a mix, it also counts the list's numbers that its own lines support, so a
  column of legible labels still asks for a photo of one.

### The list
- A number is only listed if one line saw five symbols that are its own. They have to lie side by
  side, not in steps, and none may be inside the outline of another label that has the same symbol
  there. If it was only seen patchily, with other labels or scraps nearby, one line also has to see
  seven in a row.
- A label whose number fails that, or is ruled out by the single read, counts as not read.
- A label that wasn't read is only listed if separate lines saw a guard and five of its symbols. On
  one line, the guard and half the symbols also have to match their printed patterns closely, which
  keeps out mats, print and other bar codes. Its advice is never `:no_label` or `:several_labels`.
- One label never has two outlines, except that a large one may have an outline on each side of a
  legible label that's stuck across it.
- Two short copies in line that could be one label with a band across it share an outline, and a
  label between them has its own entry.
- A flat, sharp label that shows a guard and five symbols has its own entry, even if it touches
  another, is stuck over it or lies inside its outline. 1 in 100 may miss that.
- A whole, flat label that's read has each corner within 6 modules, even in dim light, noise or
  shake. In any one kind of photo, 1 label in 200 may miss that, and 1 in 200 may be listed twice.
- A cut-off label's outline stops at the photo's rim. A damaged one's may cover only a band of it.
- A damaged label is only a copy of one that was read if one sweep crossed both, five of its symbols
  match, and it plainly shows none that the number doesn't have in that place. Otherwise it's a
  label that wasn't read.
- A symbol that's next to a hidden one doesn't keep a label from being a copy if six others match,
  since a strap's edge can change it. A copy on which a thin stroke turns one symbol into another
  counts as not read.
- A number's copies print on one line.

### The aimed read
- A label's distance is to its nearest outline, or zero if the center is inside one.
- The center is on stripes if it's on one of seven in a row that are parallel, of like widths, and
  clear of the noise. None may be wider than a twentieth of the photo's longer side, and the row
  mustn't run into the outline of a label that was read. A mat, another bar code or a line of print
  may count. A plain surface doesn't, however noisy, and nor does a shadow, a lone edge, or the
  blank edge of a label that was read.
- Within the margin of any outline, the outlines alone decide, as the owner has settled. Beyond it,
  stripes only take the place of a number, and never of the list's advice.
- If the single read gives a number for a label that's listed as not read, the aimed read gives the
  list's advice.
- The center of an odd side is halfway between two whole points. Distances are rounded to a
  millionth of a pixel, and the margin isn't rounded.
