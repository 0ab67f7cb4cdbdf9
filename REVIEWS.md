# Reviews

## 2027-01-07, at cd383c0

**Tried.** About 4,000 A4 pages from a separately written scanner: the sample forms, close editions,
tables, grids, combs and dotted lines, turned, resized, skewed, dark, cropped and black-edged. Then
9,600 pages of odd sizes, with sides from 1 to 65,535, of which none failed. For `--done`: links,
hard links, pipes, odd names, a scan named several ways, nested folders, another disk, files that
are cut short, open or being replaced, and 60 kills of up to three runs at once. No kill lost a scan.

### Bugs, worst first

Rectangles are given as left, top, width and height. The blanks are 2480 by 3508, and the options
are the defaults.

**1. A mark inside an answer box is lost, without warning, on an upright grid that's shifted a few
pixels.**

- Input: a blank with 32 upright lines `240+60i 400 3 1903`, for i from 0 to 31, and four level ones
  `240 y 1863 3`, for y of 400, 520, 900 and 2300. Its one box is a cell, `1203 523 57 377`. The scan
  is the blank plus a stroke `1203 690 2 40` inside that box, all moved 8 pixels right. It has no
  skew, noise or slip.
- Right: the stroke comes back. SPEC.md and rule 1 of NOTES.md keep every pixel in a box.
- Seen: `stored over` the blank, and `rebuilt`, but all 80 pixels of the stroke are gone. The stored
  strips have the blank 120 pixels from where it is. This happens at 20 of the 33 shifts from -16 to
  16: from -12 to -3, and from 4 to 13. With rough edges and 0.6 degrees of skew, 16 of them change
  over 100 pixels in the box, and 8 still do with a word printed beside the grid. Grids with columns
  from 42 to 117 pixels wide do it too. The pixels that were lost all lay close to print. Nothing was
  lost when the same pages were turned by 90, or had a large heading.

**2. A clean, upright scan of a ruled table isn't recognized at about half of all small shifts.**

- Input: a blank with the top 260 rows of the sample `p1-2026.pbm`, five upright lines
  `240+500i 400 3 2778`, and 38 level ones `240 400+75j 2003 3`. Its box is `743 403 497 2772`. The
  scan is that very picture, moved 4 pixels up.
- Right: it's stored over its blank. README.md allows a shift of 109 pixels on this page, and all of
  the print is on ink.
- Seen: `stored whole, 1813 bytes`, though the same scan turned by 90, 180 or 270 is recognized and
  takes 494. With rough edges, it's 29,794 bytes against 6,078. Every shift from 4 to 12 pixels, up
  or down, does it, with or without half a degree of skew. Of 26 row heights from 48 to 123, 15
  failed on some of their eight pages. No pixel is lost.

For both of these, note that NOTES.md keeps an ordinary page in the first version's bytes. A fix may
have to make an exception.

**3. Rarely, a scan that was never stored is moved, and reported as stored and moved.**

- Input: 300 runs of `encode --done` on 16 different scans of 64 by 64. Meanwhile another program
  keeps renaming new scans of that size over them, about every 0.2 ms, with their times rounded to
  whole seconds, as some disks and copying programs do.
- Right: the new scan stays, or is put back, with an error. That's rule 10 of NOTES.md. README.md
  only excuses a change in place, and this is another file.
- Seen: of 3,807 files that reached DIR, 14 weren't the page that was stored under their name, yet
  their lines ended in `moved`. Their bytes were intact. With exact times, none passed silently.

### For the owner to decide

These gaps are already named in README.md or NOTES.md. Each was seen, and could hurt a user.

- **"Stored, but its move needs checking" can mean that the scan in DIR isn't stored.** In the race
  of bug 3 with exact times, 26 of 3,769 files were left in DIR with that error, while the stored
  page was an earlier scan's. Someone who trusts "stored" might delete the only copy.
- **An edition that's missing from the blanks can come back with other words.** At 100 dpi, the
  sample `p1-2028` came back as `p1-2026`, pixel for pixel. It was exact at 300 dpi, and with
  `--tolerance 1`. Nothing warns that the default is too wide for a blank.
- **A slip can cost a mark in a box.** On the grid of bug 1 with a heading, paper that slips
  sideways by one column loses the same stroke.
- **A line through a word can vanish.** On the sample `p1-2026` at 100 dpi, all of `36 239 23 1` is
  lost at the default tolerance. At 300 dpi, the same line loses 45 of its 126 pixels.
