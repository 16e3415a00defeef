# Measurements
These are the last results of the programs here, on photos that the package draws. Build one with `stet build`, since `stet run` doesn't optimize.

## The single read
bench/rates.stet draws 200 photos of each kind, and none gave a wrong number.

| Photos | Read |
|-|-:|
| Sharp, or slanted by up to 50° on both axes, or at an eighth of daylight with heavy noise | 100% |
| Dim, noisy, slanted and streaked at once | 100% |
| Rippled by 1 to 2.5 modules, and slanted by up to 30° on both axes | 100% |
| Three streaks | 100% |
| Blurred by 0.4 to 0.7 modules | 99% |
| Modules of 1.5 to 2 pixels | 96% |

## The list
bench/lists.stet lists 1,000 photos of each of 31 kinds, with about 64,000 labels, and none gave a false number. These are its hardest kinds, and its worst. Corners are only checked on whole, flat labels that were read, and a stray entry is one whose center is on no label.

| Photos | Labels | Read | A corner over 6 modules out | Listed twice | Stray entries |
|-|-:|-:|-:|-:|-:|
| An eleventh of daylight, with heavy noise | 1,000 | 1,000 | 0 | 0 | 0 |
| A noisy doorway | 1,000 | 1,000 | 0 | 0 | 0 |
| Shaken by 1.5 to 2.5 modules | 1,000 | 656 | 0 | 0 | 0 |
| Slanted by 50° to 65° | 1,000 | 747 | 0 | 1 | 0 |
| The same, with a pen stroke | 1,000 | 667 | | 5 | 2 |
| Three streaks | 1,000 | 999 | | 0 | 0 |
| Rippled by 1 to 3.5 modules | 1,000 | 874 | | 0 | 0 |
| A column with no margins, on a striped mat and slanted by up to 50° | 6,437 | 6,118 | 3 | 0 | 0 |
| A strapped column of three that spell a fourth | 3,000 | 0 | | 9 | 0 |

## Labels that lie close together
These are 2,000 photos of each kind from drawing/neighbors.stet. A miss in the last two rows is a neighbor's number. In the others, it's a label that has no entry at the center, or in the first, one that isn't read and counted.

| The label at the center | Misses |
|-|-:|
| Slanted by 40° to 50° on both axes, 1 to 10 modules from another | 0 |
| Strapped, and touching another, stuck over it, or between two short copies | 0 |
| Strapped so that five symbols look like its neighbor's | 0 |
| Strapped, and stuck on a larger one | 2 |
| Strapped, and partly under another | 4 |
| Under a wide band of glare, touching another | 2 |
| Strapped and rippled, touching another | 1 |

## Speed
bench/day.stet reads a day's photos from drivers, one call at a time. These are its times for each read, on a shared AMD EPYC:

| | 12 megapixels | 1920 by 1080 |
|-|-:|-:|
| Four cores | 1.2 ms | 0.5 ms |
| Four cores, without AVX-512 | 1.9 ms | 0.8 ms |
| One core | 3.8 ms | 1.3 ms |

A read of 12 megapixels takes about 3 MB besides the photo on one core. On four, what the threads keep for reuse brings that to about 15 MB.

bench/speed.stet times tiny and awkward photos. Its slowest, 12 megapixels that are all patches of stripes, takes about 35 ms on four cores. Following leads takes time that grows with the square of a sweep's ballots, so 12 megapixels of illegible labels, in one tall column, can take about 100 ms.

Checking for a mix adds under 5% to the average read of one label, in each kind of photo that was timed. But a few rippled or shaken labels in 100 raise a doubt, or over 1 in 10 that are both rippled and steep, and then that read takes as long as a list.

Listing a small photo of one label typically takes 1.3 to 1.7 times as long as reading it, and about twice as long in very dim light. The odd rippled or shaken one takes 3 to 5 times. Forty labels in 12 megapixels take about 5 ms. The time grows with the square of the number of labels, so a sheet of 400 takes 0.2 s, a column of 480 takes 0.5 s, and 3,700 in 107 megapixels take about 30 s.

Rippled sheets are far slower. With 338 rippled labels in 12 megapixels, a read takes 1 to 2 s, and a list 2 to 4 s.

An aimed read takes about as long as a list.
