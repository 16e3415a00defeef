# Reviews
These describe the code as it was then. The bugs below have since been mended, but for the stray outline, and the owner has answered the questions. README.md has the limits that remain.

## 2027-01-08
I ran `read`, `list` and `read_aimed` on over 30,000 photos that were drawn from known numbers. They had clean labels at 2 to 40 pixels a module, rows, sheets, runs of serials, copies and labels stuck over others, with straps, slant, ripples, blur and dim light. I also tried a mirrored label, labels on a tube, pure noise, photos one pixel wide or tall, and PGM files that were empty, cut short or doubled.

Nothing crashed, and every clean label read. No label's number was invented, apart from the known mix of three that's described below. Listing 1,050 labels in 12 megapixels took under 5 s.

### Bugs
Each photo is `sample.draw(scene)`. `strap(x, width)` stands for `Smudge { x, length: 400.0, width, turn: 90.0, shade: 0.1 }`.

**1. A strapped label is given its neighbor's number.** These two sharp, flat labels lie edge to edge, and their serials are consecutive. The photo's center is in the middle of the strapped one.

    Scene { width: 640, height: 640, labels: [
      Label { number: Number(871_211_232), turn: 5.0, smudges: [strap(29.0, 20.0)] },
      Label { number: Number(871_211_231), x: -14.0, y: 155.0, turn: 5.0 },
    ] }

- **Right:** the list has 8712112310 with one outline, and then an obscured label, and the aimed read says that part of the label is hidden (rules 10 and 11 in NOTES.md). The strapped label gets that advice when it's alone.
- **Seen:** the aimed read gives **8712112310**, the neighbor's number. The list has that number with two outlines, one on each label, and no label that wasn't read.
- It also happens with `strap(35.0, 6.0)`, or with the neighbor apart at (-16, 179). It takes certain serials and a strap in a certain place: 1 of 3,000 strapped labels in random runs of five, and 3 of 300 where the run's labels overlapped.

**2. A strapped label is missing from the list when a legible one is close, and the aimed read gives that one's number.** In each of these, the center is in the middle of the strapped label, which is flat and well lit, and shows both guards and at least seven symbols.

    // Edge to edge. The aimed read gives 9429658389.
    Scene { width: 640, height: 640, blur: 0.6, labels: [
      Label { number: Number(942_965_836), turn: 5.0, smudges: [strap(29.0, 6.0)] },
      Label { number: Number(942_965_838), x: -14.0, y: 155.0, turn: 5.0 },
    ] }

    // Stuck over an old label, a strip of which shows. It gives 0215331786.
    Scene { labels: [
      Label { number: Number(21_533_178), x: -10.0, y: 35.0 },
      Label { number: Number(924_553_016), smudges: [strap(-5.0, 8.0)] },
    ] }

    // Stuck on the middle of a larger one. It gives 1234567897.
    Scene { labels: [
      Label { number: Number(123_456_789), module_size: 4.0 },
      Label { number: Number(555_000_111), smudges: [strap(0.0, 8.0)] },
    ] }

- **Right:** the strapped label is listed as obscured, and the aimed read gives that advice. NOTES.md lists a label if lines saw a guard and five symbols, and rule 10 keeps a neighbor's entry. README.md only excuses a label that's half hidden, or very small, dim or blurred, or whose bars touch another's.
- **Seen:** the list has only the legible label, with no sign of the other.
- At random, it happened to 3 of 600 labels that were stuck over one of the same size, and 96 of 150 on a much larger one.

**3. A number gets a second outline that's a single point, on no label.** The scene is 1000 by 1000, with `blur: 0.6, noise: 2.0, seed: 72`. Its labels have the serials 444454112 to 444454116, at (-216, -145), (-108, -73), (0, 0), (108, 73) and (216, 145), each with `module_size: 2.5, turn: 304.0, ripple: 3.0`.

- **Right:** 4444541157 has one outline, since there's one copy of it.
- **Seen:** it has another, whose four corners are all (1000, 1000). That photo was one of 600 like it, and README.md admits to the odd stray entry, so this is a small bug.

### For the owner to decide
The first four are gaps that README.md or NOTES.md names, and the last two follow from the rules.
- **Should the aimed read give a number however far off its label is?** With glare 45 modules wide on the label at the center of a 1200 by 900 photo, it gives the number of a label in the corner, 310 pixels away. So it does if both of the central label's guards are strapped or out of view.
- **Is a mix of three acceptable in the single read?** Three whole-height labels of 1234561262, 8647457897 and 3691267540, each showing just three symbols, still read as 1234567897. The list and the aimed read said that part of the label is hidden.
- **May a thin outline mislead the aimed read?** With two undamaged labels edge to edge, and ripples of 3 modules, a center on one's bars gave the other's number in 5 of 600 photos.
- **May two short copies share an outline across another label?** In a column of 1234567897, a strapped 5550001118 and 1234567897 again, each 20 modules tall, one outline covers all three. Aiming at the middle one gives 1234567897.
- **Should a covered label stop the aimed read?** Draw 1234567897 at `y: 170.0, turn: 90.0`, and a clean 5550001118 over it at the center. The single read gives 5550001118. The aimed read says that part of the label is hidden, since the covered one's outline runs on underneath.
- **Should the highest of equally near labels win, as TICKET.md asks?** It doesn't: labels 100 pixels above and below the center give the advice about more than one. That keeps the answer the same upside down, and is the first question in NOTES.md.

## 2027-01-08, a second look
The code is the same as in the review above, so its bugs and questions still stand. I ran all three calls on over 65,000 more photos that were drawn from known numbers:
- Undamaged labels close together, each with its own size, angle and slant, and columns of three that spell a fourth.
- Serials with repeated digits or leading zeros, strapped guards, close-ups, and labels on the photo's rim.
- What a camera or a printer may add: JPEG loss, sharpening, gamma, overexposure, hard shadows, flicker, lens distortion, double images, speckle, spread ink and creases.
- Sheets of strapped, rippled or identical labels, up to 48 megapixels, and extreme values in a `Scene`.

Nothing crashed, and the camera's and printer's effects gave no wrong number. slow/add.sh passes.

### Bugs
Each photo is `sample.draw(scene)`, and I confirmed each with the committed demo.

**1. An undamaged, slanted label is lost when another is near, and both reads give the other's number.** These two are sharp, well lit and wholly in view, and they don't touch. The photo's center is in the middle of the slanted one.

    Scene { width: 1200, height: 1000, labels: [
      Label { number: Number(123_456_789), module_size: 4.0, turn: -20.0, yaw: 45.0, pitch: 45.0 },
      Label { number: Number(555_000_111), module_size: 4.0, x: 280.0, y: 230.0 },
    ] }

- **Right:** the aimed read gives 1234567897, the list has both numbers, and the single read says that there's more than one label. All three calls read the slanted label when it's alone, and README.md gives 100% for slants of up to 50°. NOTES.md says that the list has every legible label, and that two of them ask for a photo of one.
- **Seen:** the single read and the aimed read both give **5550001118**. The list has only that label.
- With a yaw and a pitch of 35, and the other label at (80, 370), the single read still gives 5550001118. The list and the aimed read say that part of the slanted label is hidden, though none is.
- It's common at steep slants. I drew 1,500 photos for each row of this table, with the slanted label at the center and the other facing the camera, turned within 30° of it.

| Slant on both axes | Gap, in modules | Single read gave the neighbor's number | So did the aimed read |
|-|-|-:|-:|
| 20° to 30° | under 10 | 0 | 0 |
| 30° to 35° | under 10 | 1 | 0 |
| 40° to 50° | under 10 | 226 | 75 |
| 40° to 50° | 10 to 25 | 68 | 27 |
| 40° to 50° | 25 to 60 | 3 | 3 |

**2. Three labels with no symbol hidden can give a number that's on none of them.** It's rare, and takes three serials that spell a fourth between them. These are 1234561262, 8647457897 and 3691267540, which the tests use.

    // Whole and rippled, edge to edge. The list and the aimed read give 1234567897.
    Scene { width: 900, height: 900, labels: [
      Label { number: Number(369_126_754), x: -79.0, y: -137.0, turn: 330.0, ripple: 3.5 },
      Label { number: Number(864_745_789), turn: 330.0, ripple: 3.5 },
      Label { number: Number(123_456_126), x: 81.0, y: 140.0, turn: 330.0, ripple: 3.5 },
    ] }

    // Flat, sharp and overlapping, with a cut-off label beside them. The single read gives it.
    slanted = Label { number: Number(864_745_789), module_size: 3.8, turn: 18.0, yaw: -31.0, pitch: -43.0 }
    Scene { width: 1000, height: 1000, blur: 0.6, noise: 2.0, labels: [
      Label { ..slanted, number: Number(123_456_126), x: 21.0, y: -65.0 },
      slanted,
      Label { ..slanted, number: Number(369_126_754), x: -23.0, y: 72.0 },
      Label { number: Number(555_000_111), module_size: 3.8, x: -381.0, y: -299.0, turn: 28.0 },
    ] }

- **Right:** neither photo gives 1234567897, since no label has it. README.md only excuses a mix of labels that are partly hidden, or whose bars look under 15 modules tall. Here each of the three shows both guards and all nine symbols, on bars that look about 17 modules tall or more.
- **Seen in the first:** the list has **1234567897**, with an outline that runs slantwise across all three labels, and the aimed read returns it. The single read rightly gives advice. That happened in 4 of 6,200 such photos, and in none of 5,000 with ripples of 2.5 or 3 modules.
- **Seen in the second:** the single read gives **1234567897**, and the list has no number at all. Without the fourth label, the list has all three true numbers, and the single read says that there's more than one label. That was 1 of 1,200 such photos.

### For the owner to decide
README.md or NOTES.md names the gap behind each of these.
- **May the single read take most of a minute on a large rippled sheet?** With 1,352 labels in 48 megapixels, at 2.2 pixels a module and ripples of 3, it took 44 s to say that there's more than one label, and the list took 90 s. The same sheet flat took 0.1 s and 5 s. With 338 rippled labels in 12 megapixels, the read took 3.6 s, where the slowest that README.md gives for that size is 100 ms. With 36 it took 0.1 s.
- **Should the aimed read refuse a lone label that the single read reads?** `Label { number: Number(276_173_590), turn: 87.0, ripple: 3.3 }`, in 640 by 640 with `blur: 0.6, noise: 2.0`, reads as 2761735907, but the aimed read says that part of it is hidden. That happened to 41 of the 1,765 lone labels that were read at ripples of 1 to 3.5 modules.
- **May the single read pick one of two rippled labels that each read alone?** It did in 10 of 1,500 pairs that lay close together, with ripples of 1 to 3 modules, and so gave no warning of the second parcel.
