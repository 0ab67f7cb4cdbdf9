// The file that a page is stored in. Numbers are big-endian.
//
//   4 bytes   "DROP"
//   1 byte    the format's version: 1, or 2 if the page is turned or resized
//   4 bytes   the page's width and height, 2 bytes each
//   1 byte    the kind: 0 for a page that's stored whole. For one that lies over a blank, it's 1 plus
//             its quarter turns, plus 4 if it's resized, and then:
//     2 bytes   only if it's resized, the print's size in hundredths of a percent
//     32 bytes  the blank's edition
//     a name    the blank's, in UTF-8 after its length as a varint
//     strips    for each 32 rows, the x and y of the left offset and then of the right one. Each is
//               a zigzag varint, and is the change from the strip above
//   the rest  the marks, as mark_coding.stet writes them
//   4 bytes   the CRC-32 of all the bytes before
//
// A turned page is stored upright, so its width, height, strips and marks are the upright page's.
part proofs/stored

import crc
import cursor
import leb128
import ./bitmap { Side }
import ./blank { Edition }
import ./placement { Offset, Pixels, Strip }
import ./resizing { PrintSize, true_size }
import ./turning { Turn }

must not panic

const magic = "DROP"
const latest_version = 2

pub data Stored { width: Side, height: Side, underlay: Underlay?, coded_marks: List<u8> }
  where if underlay is some(under) { under.strips.size == placement.strips_for(height) }

// The blank that goes under a page's marks. Its name is only for messages. `turn` is how the form
// lay on the scan, and `size` is how large it was printed.
pub data Underlay {
  edition: Edition,
  name: Text,
  strips: List<Strip>,
  turn: Turn = :upright,
  size: PrintSize = true_size,
}

pub table Unreadable | message: Str {
  not_a_page         | "it isn't a stored page"
  other_version      | "it was stored by another version of this program"
  damaged            | "it's damaged"
}

Unreadable is Shown {
  fn text(self) -> Text { @message }
}

// A page that's stored whole stays as it was scanned.
pub fn Stored.turn(self) -> Turn { @underlay?.turn else :upright }

fn Stored.kind(self) -> u8 {
  underlay = @underlay else return 0
  u8(1 + Int(underlay.turn) + 4 * Int(underlay.size != true_size))
}

// A page has the earliest version that can hold it.
fn version_for(kind: u8) -> u8 {
  if kind <= 1 { 1 } else { 2 }
}

// Any page reads back from its file.
pub proof fn reads_back(page: Stored) { claim parse(format(page)) == page }

pub fn format(page: Stored) -> List<u8> {
  claim result == file_bytes(page)

  var file = copy magic.bytes
  file.push(version_for(page.kind()))
  file.put_be16(u16(page.width))
  file.put_be16(u16(page.height))
  file.push(page.kind())
  if page.underlay is some(underlay) {
    if underlay.size != true_size { file.put_be16(u16(underlay.size)) }
    put_underlay(edit file, underlay)
  }

  file.extend(page.coded_marks)
  prove file == checked_bytes(page)
  file.put_be32(crc.crc32(0, file))
  file
}

fn put_underlay(edit file: List<u8>, underlay: Underlay) {
  claim file == old file + underlay_bytes(underlay)

  file.extend(underlay.edition)
  cursor.put_length_prefixed(edit file, underlay.name)
  var above = placement.shift_by(0, 0)
  for i, strip in underlay.strips {
    invariant above == strip_above(underlay.strips, i)
    invariant file + strip_bytes(underlay.strips, i) == old file + underlay_bytes(underlay)

    put_offset(edit file, strip.left, above.left)
    put_offset(edit file, strip.right, above.right)
    above = strip
  }
}

fn put_offset(edit file: List<u8>, offset: Offset, above: Offset) {
  claim file == old file + offset_bytes(offset, above)

  leb128.put_zigzag(edit file, offset.x - above.x)
  leb128.put_zigzag(edit file, offset.y - above.y)
}

pub fn parse(file: [u8]) -> Stored fails Unreadable {
  claim if succeeds {
    file.size >= 4 and file.be32(file.size - 4) == crc.crc32(0, file[..file.size - 4])
  }

  claim every page: Stored {
    if file == file_bytes(page) { succeeds and result == page }
  }

  if not file.starts_with(magic) { fail :not_a_page }
  if file.size < magic.size + 5 { fail :damaged }
  checked = file[..file.size - 4]
  if file.be32(checked.size) != crc.crc32(0, checked) { fail :damaged }
  version = checked[magic.size]
  if not (1 <= version <= latest_version) { fail :other_version }
  page = parse_fields(checked[magic.size + 1..]) catch _ { fail :damaged }
  if version != version_for(page.kind()) { fail :damaged }
  page
}

fn parse_fields(fields: [u8]) -> Stored {
  claim every page: Stored {
    if fields == field_bytes(page) { succeeds and result == page }
  }

  var input = cursor.new(fields)
  width = Side.of(input.be16()) else fail Unreadable.damaged
  height = Side.of(input.be16()) else fail Unreadable.damaged
  kind = input.u8()
  underlay: Underlay? = match kind {
    0 => none
    1..=8 => {
      size = if kind <= 4 {
        true_size
      } else {
        PrintSize.of(input.be16()) else fail Unreadable.damaged
      }

      parse_underlay(edit input, Turn.all[(kind - 1) % 4], size, placement.strips_for(height))
    }
    else => fail Unreadable.damaged
  }

  Stored { width, height, underlay, coded_marks: copy input.rest }
}

fn parse_underlay(
  edit input: cursor.Cursor,
  turn: Turn,
  size: PrintSize,
  strip_count: Size,
) -> Underlay {
  claim if succeeds { result.strips.size == strip_count }
  claim every wanted: Underlay {
    if (old input.rest).starts_with(underlay_bytes(wanted))
        and wanted.strips.size == strip_count
        and wanted.turn == turn
        and wanted.size == size {
      succeeds and result == wanted and old input.rest == underlay_bytes(wanted) + input.rest
    }
  }

  var edition = [u8(0); 32]
  edition.copy_from(input.bytes(32))

  name = parse_name(edit input)

  Underlay { edition, name, strips: parse_strips(edit input, strip_count), turn, size }
}

fn parse_name(edit input: cursor.Cursor) -> Text {
  claim every wanted: Text {
    if (old input.rest).starts_with(name_bytes(wanted)) {
      succeeds and result == wanted and old input.rest == name_bytes(wanted) + input.rest
    }
  }

  input.length_prefixed().utf8() else fail Unreadable.damaged
}

fn parse_strips(edit input: cursor.Cursor, count: Size) -> List<Strip> {
  claim if succeeds { result.size == count }
  claim every wanted: List<Strip> {
    if (old input.rest).starts_with(strip_bytes(wanted, 0)) and wanted.size == count {
      succeeds and result == wanted and old input.rest == strip_bytes(wanted, 0) + input.rest
    }
  }

  var strips = List<Strip>(), strip = placement.shift_by(0, 0)
  for i in 0..count {
    invariant every wanted: List<Strip> {
      if (old input.rest).starts_with(strip_bytes(wanted, 0)) and wanted.size == count {
        strips == wanted[..i]
          and strip == strip_above(wanted, i)
          and input.rest == strip_bytes(wanted, i) + (old input.rest)[strip_bytes(wanted, 0).size..]
      }
    }

    left = parse_offset(edit input, strip.left)
    strip = Strip { left, right: parse_offset(edit input, strip.right) }
    strips.push(strip)
  }

  strips
}

fn parse_offset(edit input: cursor.Cursor, above: Offset) -> Offset {
  claim every wanted: Offset {
    if (old input.rest).starts_with(offset_bytes(wanted, above)) {
      succeeds and result == wanted and old input.rest == offset_bytes(wanted, above) + input.rest
    }
  }

  x = parse_pixels(edit input, above.x)
  Offset { x, y: parse_pixels(edit input, above.y) }
}

fn parse_pixels(edit input: cursor.Cursor, above: Pixels) -> Pixels {
  claim every wanted: Pixels {
    if (old input.rest).starts_with(change_bytes(wanted, above)) {
      succeeds and result == wanted and old input.rest == change_bytes(wanted, above) + input.rest
    }
  }

  sum = input.zigzag_varint().checked_add(above) else fail Unreadable.damaged
  Pixels.of(sum) else fail Unreadable.damaged
}
