# Notes

## Rules that must always hold
1. Every pixel inside an answer box comes back as it was scanned, at any allowed turn, size and shift, however evenly my form is ruled.
2. Every difference that's further than the allowed distance from printed ink comes back as it was scanned, however my page was turned or sized. With a tolerance of 0, every pixel does.
3. Print that was missing from my page doesn't reappear on it, except within 2 pixels of other ink, or within the tolerance if that's less.
4. A page that matches no blank well enough comes back whole, pixel for pixel.
5. My page is only ever rebuilt on the edition that it was stored over.
6. If my page's edition is among the blanks, it never comes back with another's words, wherever each one's print lies on the sheet.
7. A damaged file is refused. It doesn't crash the program or turn into some other page.
8. The page that `--upright` writes is the one that plain decode writes, turned back, with no pixel added, lost or changed.
9. Identify and encode never disagree about a scan.
10. No file that I already have is overwritten or removed, and the program edits nothing that its arguments don't name. That's why a scan may go back from `--done`'s folder as a copy.
11. My scan never leaves its place before its own stored page is safely on disk, and one in `--done`'s folder is never reported as stored unless its own page is.
12. However a run ends, even in a crash, each scan that I gave it is still there byte for byte, in its old place or in `--done`'s folder.

## Other rules

### Blanks
- An edition is the blank's size and pixels, and not its name or its answer boxes. So a blank can be renamed, and decoding doesn't need the `.boxes` files.
- Encoding or identifying stops before the first page if a blank has no `.boxes` file, or one with a box that isn't inside the blank. An empty file means that there are no boxes.
- The lines of a `.boxes` file can end with LF, CR LF or CR.
- Decoding passes over a name that ends in `.pbm` with a capital in that ending.
- A link in the folder of blanks to a file elsewhere stops the run with "access is denied". The folder itself can be a link.
- A blank may itself be skewed, as a scan may. One with no ink matches nothing.

### Choosing a blank
- A scan's sides can differ from its blank's by an eighth. Much beyond that or the other limits, it's stored whole.
- A blank fits if nine tenths of its ink has scanned ink within 2 pixels, three quarters of the paper just around the print is clean, and print lands on ink twice as often as the open paper near it has ink within 2 pixels.
- In each turn, the blanks whose thumbnails look most like the scan are tried. Once one fits, so is every blank that has four fifths of its print, anywhere on its sheet, at the same size. The search stops after three that don't fit.
- Of the blanks and turns that fit, the one with the fewest differing pixels is used.
- Close calls aren't a bare count, since lining up the strips has some luck in it. If two turns are within a quarter of each other, and one has at least 16 fewer differences where their prints are over 2 pixels apart, it wins. A blank that's the same both ways up, pixel for pixel, is a tie, so its page is never reported as turned by 180. And a blank that only fits at true size because the strips stretch it gives way to its measured size.
- The size is measured across the page, since a scanner's feed stretches it down. One within 0.15% of true size, or that moves the sheet's edges by under a pixel, counts as true size. So can one within half a percent, if the strips line it up.

### What's kept exactly
- The tolerance is in the scan's pixels, whatever the resolution or the printed size. It's counted in steps up, down, left and right, so nothing is discarded that's further in a straight line. It's measured from the blank's ink as lined up with the scan, which can be a pixel or so each way off the ink on the paper, and one more if the print scans dark.
- Differences within the tolerance plus 8 pixels of a mark are kept, so that a stroke has no gap where it crosses the print.
- The margin around an answer box is 3 pixels, or one more than the tolerance if that's wider. A side that has no frame is kept out to the next printed line along it, or for 64 pixels.
- Shading is any square of the blank, about twelve times the tolerance wide and at least 24 pixels, in which under a sixteenth of the paper is beyond the tolerance from the print. With a wide tolerance it takes in paragraphs of text, so pages can get larger.
- On a turned or resized page, margins and shading are kept where they lie on the scan, as boxes are.
- The scan is kept wherever the print of another blank that fits in the same turn differs from the winner's. In another turn, that's only so for a close runner-up. So noise can make a page's report name the wrong edition, but it doesn't change the words on the page.
- The paper seems to have slipped where a strip of 32 rows lies more than 2 pixels from the one above it. Both strips are then kept.

### When a page gets no tolerance
- If over a tenth of any strip's print, and over 16 pixels, has no ink within 2 pixels. So correction fluid on the print can make a page exact, and larger.
- If it can't settle which column or row is which, for any blank and turn that fits. That's so if some other allowed shift leaves at most a five-hundredth more of the print missing, not counting print that's off the scan. Shifts of under 4 cells of a thumbnail, or 16 pixels at 300 dpi, only count if they leave less missing. It's also so if a strip lies over 4 pixels from the one above it, and those on one side would fit about as well without that step.
- If the form fits in two turns, or looks the same in both, and the other turn seems to have lost track of the paper.

### Files and the report
- A PBM file that holds more than one picture is refused.
- A turned or resized page is stored in version 2 of the format, which a program that only knows version 1 refuses.
- A rebuilt page is always binary PBM, without the scan's comments.
- If an output file already exists, the page counts as done when the file has the very bytes that would be written, and fails otherwise. So an interrupted run can be repeated.
- If two different files of one run would get the same name, in the output folder or in `--done`'s, either may get it. The other fails, and stays where it is.
- A page that fails doesn't stop the others.
- The report rounds the size to a whole percent, and leaves out a turn of 0 and a size that rounds to 100%.
- Control characters in a name are escaped in the report and in errors.

### Moving scans
- A scan counts as changed if its size, time or identity isn't what it was before it was stored, or if reading it again, before or after its move, fails or gives another picture. If a scan with another picture was in `--done`'s folder all along, its error says "not stored".
- If the disk fails just after a move, or the scan vanishes, the error says "stored, but its move needs checking".
- A crash on a disk that can't rename in one step, such as NFS, can leave a scan under both names. Someone then has to delete the one in the in-tray.
- A scan that's named twice in one run is moved once, and both of its lines say so. If two runs at once are given one scan, one moves it, and the other may report it as missing.

### Size and speed
- A turned page takes at most 2% more bytes than it would upright. One whose blank is the same both ways up can be about that much larger or smaller when it's fed upside down. On average, resized A4 pages at 300 dpi take at most 40% more than at true size.
- With 50 blanks, looking for turns and sizes adds at most a fifth to the encoding of an ordinary page, or a little more at 100 dpi, and any other A4 page takes at most twenty times as long. An ordinary page is upright, at true size, and fits no other way.
