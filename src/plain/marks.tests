// Decides which differences between a scan and the print under it are marks, and which are noise.
import ../bitmap { Bitmap }
import ./growing { grown }

// How far a difference may be from ink and still be discarded, in pixels.
pub type Tolerance = Int where 0 <= it <= 32

// Where a stroke runs into print, it's followed this much further than the tolerance.
const reach = 8

// Returns the pixels of the print that have to be flipped to rebuild the page. All three pictures
// are lined up with the scan.
pub fn find(scan: Bitmap, print: Bitmap, outside_boxes: Bitmap, tolerance: Tolerance) -> Bitmap {
  require scan.width == print.width, scan.height == print.height
  require scan.width == outside_boxes.width, scan.height == outside_boxes.height

  differences = scan.xor(print)
  (near_print, near_ink) = (grown(print, tolerance), grown(scan, min(tolerance, 2)))
  clear = differences.masked(i => ~(near_print.words[i] & near_ink.words[i]))

  // Without the reach, a signature would have a gap on both sides of each line that it crosses.
  near_clear = grown(clear, tolerance + reach)
  differences.masked(i => clear.words[i] | near_clear.words[i] | ~outside_boxes.words[i])
}
