# Reviews

## 2027-01-07, at cd383c0

**Tried.** About 4,000 A4 pages from a separately written scanner: the sample forms, close editions,
tables, grids, combs and dotted lines, turned, resized, skewed, dark, cropped and black-edged. Then
9,600 pages of odd sizes, with sides from 1 to 65,535, of which none failed. For `--done`: links,
hard links, pipes, odd names, a scan named several ways, nested folders, another disk, files that
are cut short, open or being replaced, and 60 kills of up to three runs at once. No kill lost a scan.

### Bugs, worst first

Rectangles are given as left, top, width and height. The blanks are 2480 by 3508, and the options
are the defaults.

**1. A mark inside an answer box is lost, without warning, on an upright grid that's shifted a few
pixels.**

- Input: a blank with 32 upright lines `240+60i 400 3 1903`, for i from 0 to 31, and four level ones
  `240 y 1863 3`, for y of 400, 520, 900 and 2300. Its one box is a cell, `1203 523 57 377`. The scan
  is the blank plus a stroke `1203 690 2 40` inside that box, all moved 8 pixels right. It has no
  skew, noise or slip.
- Right: the stroke comes back. SPEC.md and rule 1 of NOTES.md keep every pixel in a box.
- Seen: `stored over` the blank, and `rebuilt`, but all 80 pixels of the stroke are gone. The stored
  strips have the blank 120 pixels from where it is. This happens at 20 of the 33 shifts from -16 to
  16: from -12 to -3, and from 4 to 13. With rough edges and 0.6 degrees of skew, 16 of them change
  over 100 pixels in the box, and 8 still do with a word printed beside the grid. Grids with columns
  from 42 to 117 pixels wide do it too. The pixels that were lost all lay close to print. Nothing was
  lost when the same pages were turned by 90, or had a large heading.

**2. A clean, upright scan of a ruled table isn't recognized at about half of all small shifts.**

- Input: a blank with the top 260 rows of the sample `p1-2026.pbm`, five upright lines
  `240+500i 400 3 2778`, and 38 level ones `240 400+75j 2003 3`. Its box is `743 403 497 2772`. The
  scan is that very picture, moved 4 pixels up.
- Right: it's stored over its blank. README.md allows a shift of 109 pixels on this page, and all of
  the print is on ink.
- Seen: `stored whole, 1813 bytes`, though the same scan turned by 90, 180 or 270 is recognized and
  takes 494. With rough edges, it's 29,794 bytes against 6,078. Every shift from 4 to 12 pixels, up
  or down, does it, with or without half a degree of skew. Of 26 row heights from 48 to 123, 15
  failed on some of their eight pages. No pixel is lost.

For both of these, note that NOTES.md keeps an ordinary page in the first version's bytes. A fix may
have to make an exception.

**3. Rarely, a scan that was never stored is moved, and reported as stored and moved.**

- Input: 300 runs of `encode --done` on 16 different scans of 64 by 64. Meanwhile another program
  keeps renaming new scans of that size over them, about every 0.2 ms, with their times rounded to
  whole seconds, as some disks and copying programs do.
- Right: the new scan stays, or is put back, with an error. That's rule 10 of NOTES.md. README.md
  only excuses a change in place, and this is another file.
- Seen: of 3,807 files that reached DIR, 14 weren't the page that was stored under their name, yet
  their lines ended in `moved`. Their bytes were intact. With exact times, none passed silently.

### For the owner to decide

These gaps are already named in README.md or NOTES.md. Each was seen, and could hurt a user.

- **"Stored, but its move needs checking" can mean that the scan in DIR isn't stored.** In the race
  of bug 3 with exact times, 26 of 3,769 files were left in DIR with that error, while the stored
  page was an earlier scan's. Someone who trusts "stored" might delete the only copy.
- **An edition that's missing from the blanks can come back with other words.** At 100 dpi, the
  sample `p1-2028` came back as `p1-2026`, pixel for pixel. It was exact at 300 dpi, and with
  `--tolerance 1`. Nothing warns that the default is too wide for a blank.
- **A slip can cost a mark in a box.** On the grid of bug 1 with a heading, paper that slips
  sideways by one column loses the same stroke.
- **A line through a word can vanish.** On the sample `p1-2026` at 100 dpi, all of `36 239 23 1` is
  lost at the default tolerance. At 300 dpi, the same line loses 45 of its 126 pixels.

## 2027-01-07, a second look, at 012d9b0

The code hasn't changed since the review above, so its bugs are still open.

**Tried.** Over 6,000 pages, many drawn in real fonts and scanned through grey, at 100 to 600 dpi and
tolerances from 1 to 32. They had editions whose print lies differently on the sheet, blanks that are
themselves scans, sparse forms, halftones, reversed text, hairlines, bubbles, boxes over printed
words, Letter paper, stamps, streaks, folded corners and a stretching feed. Only bug 1 changed a
pixel in a box. Nothing went wrong with plain PBM, long comments, set padding bits, names that aren't
UTF-8, 20,000 files in one run, 50 editions of one form, or the largest page, turned or full of noise.

### Bugs, worst first

The blanks are made from those that `sample` writes, at 300 dpi unless it says otherwise. Rectangles
are as above, and the options are the defaults.

**1. If two editions' print lies a pixel or more apart on the sheet, a page can come back with the
other edition's words, or lose a mark in a box. Both editions are among the blanks.** The print can lie
apart if a margin changes, or if each blank is scanned by itself.

- Input for the words: the two blanks of `sample --forms 1 --dpi 100`, with `p1-2028` and its boxes
  moved down 1 pixel. The scan is `p1-2028.pbm` as `sample` wrote it.
- Input for the box: those two blanks at 300 dpi, with `p1-2028` moved in the same way. Give
  `p1-2026` alone one more box, `1500 120 600 105`. The scan is `p1-2026.pbm` plus a stroke
  `1600 223 40 2` in that box, all moved down 1 pixel. Neither scan has noise, skew or slip.
- Right: each is stored over its own edition, and comes back exactly. SPEC.md keeps every pixel in a
  box. NOTES.md uses the blank with the fewest differing pixels, keeps the boxes of all that fit, and
  says that naming the wrong edition "doesn't change the words on the page".
- Seen: the first is `stored over p1-2026`, and is rebuilt as `p1-2026.pbm`, pixel for pixel, so
  "2028" reads "2026". The second is `stored over p1-2028`, and all 80 pixels of its stroke are gone,
  upright or turned by 180. Nothing warns. Of the 33 shifts from 16 pixels up to 16 down, 21 do the
  first and 16 do the second. None does either if the blank isn't moved.
- It happens to noisy, filled-in pages at 300 dpi too. With "Edition 2026" in 6-point DejaVu Sans,
  and the 2028 blank 2 pixels right and down, 23 of 60 were stored over 2028, and their 6 came back
  partly an 8. None was when the blanks lay alike.

**2. One level line across a skewed scan stops a sparse form from being recognized.**

- Input: a blank with the top 215 rows of `p1-2026.pbm`, and four boxes `900 y 600 100`, for y of
  500, 800, 1200 and 1700, each with a 3-pixel frame outside it. The scan is that, skewed by 1 degree,
  and then given a scanner's shadow along its foot, `0 3497 2481 10`, or a line `0 3400 2481 3`.
- Right: it's stored over its blank, as it is without the line. README.md allows about 2 degrees, and
  the line is nowhere near the print.
- Seen: `stored whole`, at each quarter of a degree from 0.75 to 2, either way. Of 48 noisy, filled-in
  forms with two or five rows, the line had 27 stored whole, in over five times the bytes. Full pages
  were still recognized. No pixel is lost.

**3. Now and then, a clean page of a sparse form isn't recognized when it's resized.**

- Input: a blank with the top 260 rows of `p1-2026.pbm`, and six lines `x 400 3 2800`, for x of 220,
  500, 1400, 1700, 1950 and 2260. Its box is `503 403 897 2794`. The scan is that at 93% about the
  middle, taking the nearest pixel, and then moved 5 pixels right.
- Right: it's stored over its blank, `printed at 93%`, as it is when it isn't moved.
- Seen: `stored whole`, and also when it's moved 11 pixels left. With skew and noise, a like form was
  stored whole on 5 of 40 resized pages, and on none of 80 at true size. No pixel is lost.

Bug 2 of the first review seems to reach beyond ruled tables. A sheet of evenly spaced answer bubbles
was stored whole on 8 of 40 upright pages, and on none of the same pages turned.

### For the owner to decide

- **A missing edition can alter small print at 300 dpi too.** README.md only gives 100 dpi, and says
  that the default tolerance suits 300. It didn't protect the 6-point digit of bug 1.
- **A blank whose name ends in `.PBM` is skipped without a word.** It's then a missing edition: with
  `p1-2026.PBM`, the first sample scan was stored over `p1-2028`.
- **Renaming a blank strands the scans of an interrupted run.** NOTES.md allows the renaming, but only
  counts a page as stored if it has the very same bytes. So `encode --done` then fails with "it
  already exists", and leaves the scan in the in-tray, though its stored page still decodes.
