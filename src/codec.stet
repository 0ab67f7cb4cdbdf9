// Turns a scan into a stored page, and a stored page back into a picture.
import ./bitmap { Bitmap }
import ./mark_coding
import ./stored { Stored }

pub fn encode(scan: Bitmap) -> Stored {
  coded_marks = mark_coding.encode(scan, Bitmap.white(scan.width, scan.height))
  Stored { width: scan.width, height: scan.height, coded_marks }
}

pub fn decode(page: Stored) -> Bitmap {
  print = Bitmap.white(page.width, page.height)
  mark_coding.decode(page.coded_marks, print) else fail stored.Unreadable.damaged
}
