# How smudge works
This page is for whoever changes the package. README.md says how to use it, and NOTES.md has the rules that a change has to keep.

## Where things are
| Path | What's there |
|-|-|
| smudge.stet, sample.stet | What callers import: the three calls with their claims, and the drawing of labels. |
| single_read.stet | The numbers that the single read goes by. It needs both the reader and the list. |
| code/ | Numbers, their symbols and their stripes. |
| reader/ | Scanning a photo, and counting what the lines saw. |
| listing/ | The list and the aimed read. |
| proofs/, in each folder | The steps of the longer proofs. |
| reference/plain.stet | The same reader with none of the tuning. Tests compare the two, and it's the easier one to read. |
| drawing/ | Made-up photos for tests and benchmarks, and the faults in their answers. Tests pin their seeds. |
| test/ | The gate's scripts, and some photos. |
| programs/ | The programs that those scripts build and run. |
| slow/add.sh | Adds the package to a new program, and runs README.md's examples. The gate leaves it out, so run it after changing a proof or an example. |
| bench/ | Programs that measure rates and speed, and their last results. |

Spec functions, the plain reader and the tests' slow models are kept apart from the code that they check, however alike they look.

## The label
A number is nine digits and a Luhn check digit. Its five pairs of digits are the symbols `s[0]` to `s[4]`, and four more symbols seal them:

    s[p] = (p + s[p-5] - 5 s[p-4] + 10 s[p-3] - 10 s[p-2] + 5 s[p-1]) mod 101

Two different labels then share at most four of their nine symbols, which is why no mixture of two can pass for a third.

Widths are in modules, and bars and spaces take turns. A label is the stripes `5 2 2 2`, the nine symbols, and `2 2 5 2 2`, with 8 blank modules at each end. A symbol is six stripes of 1 to 4 modules, which add up to 11, with an odd number dark. Symbol 0 is the first of those in dictionary order, `1 1 1 1 3 4`, and so on.

## How it reads
1. It measures which way the edges face in each tile of 16 by 16 pixels, in the photo and in each halving of it (reader/tiles.stet, and with SIMD reader/tensors.stet). Tiles that agree are joined into areas.
2. It sweeps each area with scan lines that follow its slant, and filters them for bar edges (reader/sweep.stet and reader/lines.stet, and with SIMD reader/levels.stet and reader/edges.stet). A tape or a shadow's edge that runs along the bars joins a label's area and gives it a false slant, so such an area is swept straight across too (reader/plans.stet). Another label can do the same, so an area that's bent or forked is also cut into pieces, and each that could be a label is swept at its own slant (reader/pieces.stet).
3. From each guard that a line crosses, it matches bar widths to symbols, and steps over any that are smudged (reader/ballots.stet).
4. It pools the lines' votes for each symbol, so no one line has to be whole (reader/votes.stet). A number is *supported* if two lines of one sweep saw each of its nine symbols.
5. If the photo is *crowded*, it only follows leads (reader/leads.stet). About one way in a billion to pick nine symbols is a label by chance, so trying every way could give a false number.
6. If a number could be a mix of three or more labels, it asks the list (reader/mixes.stet). It only makes one if the lines crossed other labels' symbols, and few of them saw the number whole.

A photo and its upside-down twin are both scanned the same way up, which is why they give the same answers. The photo is never copied. Turning it over, and every other halving, are only ways of looking at its pixels (reader/layer.stet).

## How it lists
1. It sorts each sweep's ballots into stacks that line up along the bars (listing/stacks.stet). If the lines run askew over a column of labels, it also regroups them by row (listing/rows.stet).
2. It divides each stack into *patches* of neighboring lines that agree, with one guess at each patch's number (listing/patches.stet). What the lines made out is the patch's *face* (listing/face.stet), and the places of its symbols give the label's pose and outline (listing/frame.stet and listing/region.stet).
3. It checks each guess (listing/doubt.stet), which makes the patch a *candidate*, and joins the candidates of one label (listing/candidates.stet).
4. It looks closely at each that has no number (listing/unread.stet and listing/likeness.stet). A candidate with a number or advice becomes an *entry* (listing/entries.stet).
5. A label whose lines were sparse or askew gets a sweep of its own (listing/closeups.stet), and those steps are repeated once.
6. Lines may only have read a band of a label, so it follows each symbol's stripes by their look (reader/tracks.stet). The outline goes to the line where most of them end (listing/rims.stet), and entries that come to the same bars are one label.
7. If the photo was scanned upside down, it turns the outlines back.

Steps 3, 4 and 6 ask whether two faces are of one label. listing/sameness.stet has those questions, and says which applies when.

## How it aims
It makes the list, but leaves it the way up that it was scanned. It measures how far each outline is from the center (listing/distance.stet), and picks the nearest (listing/aim.stet). Any rows of stripes at the center (reader/center.stet) are *stray* if they run into no number's outline (listing/strays.stet).
