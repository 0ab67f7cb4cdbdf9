// Decides which differences between a scan and the print under it are marks, and which are noise.
import ./bitmap { Bitmap }

// How far a difference may be from ink and still be discarded, in pixels.
pub type Tolerance = Int where 0 <= it <= 32

// Where a stroke runs into print, it's followed this much further than the tolerance.
const reach = 8

// Returns the differences that are too far from ink to be noise: ink with no print near it, and
// print with no ink near it.
pub simd fn clear_differences(scan: Bitmap, print: Bitmap, tolerance: Tolerance) -> Bitmap {
  require scan.width == print.width, scan.height == print.height

  added = scan.combined(print.grown(tolerance), (ink, near_print) => ink & ~near_print)
  erased = print.combined(scan.grown(tolerance), (printed, near_ink) => printed & ~near_ink)
  added.combined(erased, (a, b) => a | b)
}

// Returns the pixels of the print that have to be flipped to rebuild the page. All three pictures
// are lined up with the scan.
pub simd fn find(
  scan: Bitmap,
  print: Bitmap,
  answer_boxes: Bitmap,
  tolerance: Tolerance,
) -> Bitmap {
  require scan.width == print.width, scan.height == print.height
  require scan.width == answer_boxes.width, scan.height == answer_boxes.height

  // Without the reach, a signature would have a gap on both sides of each line that it crosses.
  near_marks = clear_differences(scan, print, tolerance).grown(tolerance + reach)
  exact = near_marks.combined(answer_boxes, (a, b) => a | b)
  scan.combined(print, (a, b) => a ^ b).combined(exact, (differs, is_exact) => differs & is_exact)
}

// Lays the marks over the print.
pub simd fn rebuild(print: Bitmap, marks: Bitmap) -> Bitmap {
  require marks.width == print.width, marks.height == print.height

  print.combined(marks, (printed, flipped) => printed ^ flipped)
}
