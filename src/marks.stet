// Decides which differences between a scan and the print under it are marks, and which are noise.
import ./bitmap { Bitmap }

must not panic

// How far a difference may be from ink and still be discarded, in pixels.
pub type Tolerance = Int where 0 <= it <= 32

// Where a stroke runs into print, it's followed this much further than the tolerance.
const reach = 8

// Returns the pixels of the print that have to be flipped to rebuild the page. All three pictures
// are lined up with the scan.
pub simd fn find(
  scan: Bitmap,
  print: Bitmap,
  outside_boxes: Bitmap,
  tolerance: Tolerance,
) -> Bitmap {
  require scan.width == print.width, scan.height == print.height
  require scan.width == outside_boxes.width, scan.height == outside_boxes.height
  claim result.width == scan.width and result.height == scan.height

  // A pixel only comes back changed if it's outside the answer boxes, near the print, and near ink
  // on the scan.
  claim every i in 0..scan.words.size {
    lost(scan, print, result, i) & ~outside_boxes.words[i] == 0
  }

  claim every i in 0..scan.words.size {
    lost(scan, print, result, i) & ~print.grown(tolerance).words[i] == 0
  }

  claim every i in 0..scan.words.size {
    lost(scan, print, result, i) & ~scan.grown(tolerance).words[i] == 0
  }

  // Nothing is made up: each mark is a place where the scan differs from the print.
  claim every i in 0..scan.words.size { result.words[i] & ~(scan.words[i] ^ print.words[i]) == 0 }

  differences = scan.xor(print)
  (near_print, near_ink) = (print.grown(tolerance), scan.grown(tolerance))
  clear = differences.masked(i => ~(near_print.words[i] & near_ink.words[i]))

  // Without the reach, a signature would have a gap on both sides of each line that it crosses.
  near_clear = clear.grown(tolerance + reach)
  differences.masked(i => clear.words[i] | near_clear.words[i] | ~outside_boxes.words[i])
}

// The pixels of one word where the print with these marks flipped isn't the scan.
spec fn lost(scan: Bitmap, print: Bitmap, marks: Bitmap, i: Int) -> u64 {
  scan.words[i] ^ print.words[i] ^ marks.words[i]
}
