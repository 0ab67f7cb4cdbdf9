# Notes

## Open questions
- **What is the allowed distance?** SPEC.md gives no number. It's 2 pixels unless `--tolerance` says otherwise. It's measured from the blank's ink as lined up with the scan, which can be a pixel or so each way off the ink on the paper, and one more if the print scans dark.
- **Should the allowed distance follow the resolution?** It doesn't, since PBM doesn't give one. So handwriting that lies wholly within it is lost, though SPEC.md says that handwriting is kept. A line through a word of small print loses 1% of its new ink at 300 dpi, 13% at 200 and all of it at 100, or at 200 with a tolerance of 4. `--tolerance 1` keeps it, but makes pages about two thirds larger. The alternative is a default that's worked out from the size of the blank.
- **Is missing ink a difference that hugs the print?** By the letter it always is, so a clause under correction fluid would be printed back in. We keep it out: missing print only counts as noise if the scan has ink within 2 pixels, or within the tolerance if that's less.
- **Are the answer boxes part of an edition?** We say no. An edition is the blank's size and pixels, which are all that decoding uses, so mending a list of boxes doesn't lock anyone out of the pages that are already stored.
- **What is "well enough"?** Nine tenths of the blank's ink has scanned ink within 2 pixels, three quarters of the paper just around the print is clean, and print lands on ink twice as often as the open paper near it has ink within 2 pixels. So an edition that isn't among the blanks is usually stored over one that is, and a change of wording that stays within the allowed distance is then lost as noise: at 100 dpi, "2028" comes back as "2026". The alternative is to lose nothing unless the owner says that every edition is there.
- **How sure must we be of where the boxes are?** Rule 1 is about the boxes on the paper, and we only know where the print lines up. We discard nothing where there's a sign of a slip (see below). A slip that leaves no sign, because the print falls on other ink or the paper slips back within a few rows, can still cost pixels in a box. Only `--tolerance 0` rules that out.
- **May the folder of blanks hold links to files elsewhere?** We say no, and the run stops with "access is denied". The folder itself can be a link. To allow it, package.stet would have to let the program read more.

## Rules that must always hold
1. Every pixel inside an answer box comes back as it was scanned.
2. Every difference that's further than the allowed distance from printed ink comes back as it was scanned.
3. Print that was missing from my page doesn't reappear on it, except within 2 pixels of other ink.
4. A page that matches no blank well enough comes back whole, pixel for pixel.
5. My page is never rebuilt on another edition of the blank.
6. A damaged file is refused. It doesn't crash the program or turn into some other page.
7. No file that I already have is overwritten.

## Other rules
- Distance is counted in steps up, down, left and right, so nothing is discarded that's further than the tolerance in a straight line.
- The 3 pixels around each answer box are kept exactly too, or one more than the tolerance if that's wider, and so is anything that lies off the blank's edge.
- A side of a box that has no frame is kept out to the next printed line along it, or for 64 pixels.
- Shading is kept exactly. That's any square of the blank, about twelve times the tolerance wide and at least 24 pixels, in which under a sixteenth of the paper is beyond the tolerance from the print. With a wide tolerance it takes in paragraphs of text, so pages can get larger.
- Differences within the tolerance plus 8 pixels of a mark are kept, so that a stroke has no gap where it crosses the print.
- When the paper slips, the boxes may not be where the strips of 32 rows put them. So where a strip lies more than 2 pixels from the one above it, both are kept exactly. And if over a tenth of any strip's print, and over 16 pixels, has no ink within 2 pixels, the whole page is stored over its blank with no tolerance. So correction fluid on the print can also make a page exact, and larger.
- Only the blanks whose thumbnails look most like the scan are tried. If several fit, the one with the fewest differing pixels is used, and the answer boxes of them all are kept. Where a close runner-up's print differs from the winner's, the scan is kept too. So noise can make a page's report name the wrong edition, but it doesn't change the words on the page.
- A scan can be turned by about 2 degrees, shifted by a thirty-second of its longer side, and differ from its blank's size by an eighth. Much beyond that, it's stored whole.
- A blank with no ink matches nothing.
- A rebuilt page has the scan's size, shift and skew. It's always binary PBM, without the scan's comments.
- A blank is found by its edition, so it can be renamed. Decoding doesn't need the `.boxes` files.
- Encoding stops before the first page if a blank has no `.boxes` file, or one with a box that isn't inside the blank. An empty file means that there are no boxes. Its lines can end with LF, CR LF or CR.
- A PBM file that holds more than one picture is refused.
- If an output file already exists, the page counts as done when the file has the very bytes that would be written, and fails otherwise. So an interrupted run can be repeated.
- If two different pages of one run would get the same output name, either may get it, and the other fails.
- Control characters in a name are escaped in the report and in errors.
- A page that fails doesn't stop the others.
