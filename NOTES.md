# Notes

## Open questions
- **What is the allowed distance?** SPEC.md gives no number. It's 2 pixels unless `--tolerance` says otherwise.
- **Is missing ink a difference that hugs the print?** By the letter it always is, so a clause under correction fluid would be printed back in. We keep it out: missing print only counts as noise if the scan has ink within the allowed distance.
- **Are the answer boxes part of an edition?** We say no. An edition is the blank's size and pixels, which are all that decoding uses, so mending a list of boxes doesn't lock anyone out of the pages that are already stored.

## Rules that must always hold
1. Every pixel inside an answer box comes back as it was scanned.
2. Every difference that's further than the allowed distance from printed ink comes back as it was scanned.
3. Print that was missing from my page doesn't reappear on it.
4. A page that matches no blank well enough comes back whole, pixel for pixel.
5. My page is never rebuilt on another edition of the blank.
6. A damaged file is refused. It doesn't crash the program or turn into some other page.
7. No file that I already have is overwritten.
