# Notes

## Open questions
- **May the program remove a file from `--done`'s folder, or edit more than its arguments name?** We say no to both, so a scan that's replaced in the very instant of its move is usually put back as a copy, and stays in that folder too, reported as not stored. That's because `may edit args` in package.stet refuses a rename to a file that an argument names, unless another argument names a folder that it's in. Either change would let the scan simply be moved back.

## Rules that must always hold
1. Every pixel inside an answer box comes back as it was scanned, however my page was turned or sized.
2. Every difference that's further than the allowed distance from printed ink comes back as it was scanned, however my page was turned or sized. With a tolerance of 0, every pixel does.
3. Print that was missing from my page doesn't reappear on it, except within 2 pixels of other ink.
4. A page that matches no blank well enough comes back whole, pixel for pixel.
5. My page is never rebuilt on another edition of the blank.
6. A damaged file is refused. It doesn't crash the program or turn into some other page.
7. No file that I already have is overwritten.
8. The page that `--upright` writes is the one that plain decode writes, turned back, with no pixel added, lost or changed.
9. Identify and encode never disagree about a scan.
10. My scan never leaves its place before its own stored page is safely on disk.
11. However a run ends, even in a crash, each scan that I gave it is still there byte for byte, in its old place or in `--done`'s folder.
12. If my page's edition is among the blanks, it never comes back with another's words, wherever each one's print lies on the sheet.
13. Every pixel in my form's answer boxes comes back, at any allowed shift, however evenly it's ruled.
14. A scan in `--done`'s folder is never reported as stored unless its own page is.

## Other rules
- The allowed distance is in the scan's pixels, whatever the resolution or the printed size. It's measured from the blank's ink as lined up with the scan, which can be a pixel or so each way off the ink on the paper, and one more if the print scans dark.
- Missing print only counts as noise if the scan has ink within 2 pixels, or within the tolerance if that's less.
- An edition is the blank's size and pixels. Its answer boxes aren't part of it.
- A blank fits if nine tenths of its ink has scanned ink within 2 pixels, three quarters of the paper just around the print is clean, and print lands on ink twice as often as the open paper near it has ink within 2 pixels.
- A form is recognized at a turn of 0, 90, 180 or 270 degrees clockwise, and at any size from 90% to 105% about the middle of the sheet. A mirror image isn't a turn. Boxes, their margins and shading are kept where they lie on the scan.
- Of the blanks and turns that fit, the one with the fewest differing pixels is used. Ties go to true size, then to the smallest turn. The boxes of them all are kept.
- Close calls aren't a bare count, since lining up the strips has some luck in it. If two turns are within a quarter of each other, and one has at least 16 fewer differences where their prints are over 2 pixels apart, it wins. A blank that's the same both ways up, pixel for pixel, is a tie, so its page is never reported as turned by 180, and can be about 2% larger or smaller when it's fed that way. And a blank that only fits at true size because the strips stretch it gives way to its measured size.
- A turned page takes at most 2% more bytes than it would upright. On average, resized A4 pages at 300 dpi take at most 40% more than at true size.
- An ordinary page is upright, at true size, and fits no other way. With 50 blanks, looking for turns and sizes adds at most a fifth to its encoding, or a little more at 100 dpi, and any other A4 page takes at most twenty times as long.
- The report rounds the size to a whole percent, and leaves out a turn of 0 and a size that rounds to 100%.
- The size is measured across the page, since a scanner's feed stretches it down. One within 0.15% of true size, or that moves the sheet's edges by under a pixel, counts as true size. So can one within half a percent, if the strips line it up.
- Where a form fits in two turns, or looks the same in both, and the other turn seems to have lost track of the paper, the page is stored with no tolerance.
- A turned or resized page is stored in version 2 of the format, which the earlier program refuses.
- A link in the folder of blanks to a file elsewhere stops the run with "access is denied". The folder itself can be a link.
- Distance is counted in steps up, down, left and right, so nothing is discarded that's further than the tolerance in a straight line.
- The 3 pixels around each answer box are kept exactly too, or one more than the tolerance if that's wider, and so is anything that lies off the blank's edge.
- A side of a box that has no frame is kept out to the next printed line along it, or for 64 pixels.
- Shading is kept exactly. That's any square of the blank, about twelve times the tolerance wide and at least 24 pixels, in which under a sixteenth of the paper is beyond the tolerance from the print. With a wide tolerance it takes in paragraphs of text, so pages can get larger.
- Differences within the tolerance plus 8 pixels of a mark are kept, so that a stroke has no gap where it crosses the print.
- When the paper slips, the boxes may not be where the strips of 32 rows put them. So where a strip lies more than 2 pixels from the one above it, both are kept exactly. And if over a tenth of any strip's print, and over 16 pixels, has no ink within 2 pixels, the whole page is stored over its blank with no tolerance. So correction fluid on the print can also make a page exact, and larger.
- A page is also stored with no tolerance if it can't settle which column or row is which, for any blank and turn that fits. That's so if some other allowed shift leaves at most a five-hundredth more of the print missing, not counting print that's off the scan. Shifts of under 4 cells of a thumbnail, or 16 pixels at 300 dpi, only count if they leave less missing. It's also so if the strips leap by over 4 pixels, and those on one side would fit about as well without the leap.
- In each turn, the blanks whose thumbnails look most like the scan are tried. Once one fits, so is every blank that has four fifths of its print, anywhere on its sheet, at the same size. The search stops after three that don't fit.
- The scan is kept wherever the print of another blank that fits in the same turn differs from the winner's. In another turn, that's only so for a close runner-up. So noise can make a page's report name the wrong edition, but it doesn't change the words on the page.
- A blank may itself be skewed, as a scan may.
- On top of its turn and size, a scan can be skewed by about 2 degrees, shifted by a thirty-second of its longer side, and differ from its blank's size by an eighth. Much beyond that, it's stored whole.
- A blank with no ink matches nothing.
- A rebuilt page has the scan's size, shift and skew. It's always binary PBM, without the scan's comments.
- A blank is found by its edition, so it can be renamed. Decoding doesn't need the `.boxes` files.
- Encoding or identifying stops before the first page if a blank has no `.boxes` file, or one with a box that isn't inside the blank. An empty file means that there are no boxes. Its lines can end with LF, CR LF or CR.
- Encoding or identifying also stops before the first page if any name in the folder of blanks ends in `.pbm` with a capital in that ending. Decoding passes over such a name.
- A PBM file that holds more than one picture is refused.
- If an output file already exists, the page counts as done when the file has the very bytes that would be written, and fails otherwise. So an interrupted run can be repeated.
- If two different pages of one run would get the same output name, either may get it, and the other fails.
- Control characters in a name are escaped in the report and in errors.
- A page that fails doesn't stop the others.
- If two scans of one run would get the same name in `--done`'s folder, either may get it, and the other stays, with an error.
- A scan whose name is taken in `--done`'s folder stays, with an error, even if the two have the same bytes. A crash on a disk that can't rename in one step, such as NFS, can leave a scan under both names. Someone then has to delete the one in the in-tray.
- A scan that's changed or replaced while it's being stored isn't moved, and nor is one that's known to be open for writing. A change is noticed by the file's size, time and identity, and by reading its picture again.
- A scan is read once more after its move, and is put back unless it's the picture that was stored. One that can't be read again counts as changed. So does one that was in `--done`'s folder all along, whose error says "not stored".
- If the disk fails just after a move, or the scan vanishes, the error says "stored, but its move needs checking".
- A scan that's named twice in one run is moved once, and both of its lines say so. If two runs at once are given one scan, one moves it, and the other may report it as missing.
