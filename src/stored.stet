// The file that a page is stored in. Numbers are big-endian.
//
//   4 bytes   "DROP"
//   1 byte    the format's version, 1
//   4 bytes   the page's width and height, 2 bytes each
//   1 byte    0 for a page that's stored whole, or 1 for one that lies over a blank, and then:
//     32 bytes  the blank's edition
//     a name    the blank's, in UTF-8 after its length as a varint
//     strips    for each 32 rows, the x and y of the left offset and then of the right one. Each is
//               a zigzag varint, and is the change from the strip above
//   the rest  the marks, as mark_coding.stet writes them
//   4 bytes   the CRC-32 of all the bytes before
import crc
import cursor
import leb128
import ./bitmap { Side }
import ./blank { Edition }
import ./placement { Offset, Pixels, Strip }

must not panic

const magic = "DROP"
const version = 1

pub data Stored { width: Side, height: Side, underlay: Underlay?, coded_marks: List<u8> }
  where if underlay is some(under) { under.strips.size == placement.strips_for(height) }

// The blank that goes under a page's marks. Its name is only for messages.
pub data Underlay { edition: Edition, name: Text, strips: List<Strip> }

pub table Unreadable | message: Str {
  not_a_page         | "it isn't a stored page"
  other_version      | "it was stored by another version of this program"
  damaged            | "it's damaged"
}

Unreadable is Shown {
  fn text(self) -> Text { @message }
}

pub fn format(page: Stored) -> List<u8> {
  var file = copy magic.bytes
  file.push(version)
  file.put_be16(u16(page.width))
  file.put_be16(u16(page.height))
  file.push(u8(page.underlay is not none))
  if page.underlay is some(underlay) { put_underlay(edit file, underlay) }
  file.extend(page.coded_marks)
  file.put_be32(crc.crc32(0, file))
  file
}

fn put_underlay(edit file: List<u8>, underlay: Underlay) {
  file.extend(underlay.edition)
  cursor.put_length_prefixed(edit file, underlay.name)
  var above = placement.shift_by(0, 0)
  for strip in underlay.strips {
    for (now, before) in [(strip.left, above.left), (strip.right, above.right)] {
      leb128.put_zigzag(edit file, now.x - before.x)
      leb128.put_zigzag(edit file, now.y - before.y)
    }

    above = strip
  }
}

pub fn parse(file: [u8]) -> Stored fails Unreadable {
  claim if succeeds {
    file.size >= 4 and file.be32(file.size - 4) == crc.crc32(0, file[..file.size - 4])
  }

  if not file.starts_with(magic) { fail :not_a_page }
  if file.size < magic.size + 5 { fail :damaged }
  checked = file[..file.size - 4]
  if file.be32(checked.size) != crc.crc32(0, checked) { fail :damaged }
  if checked[magic.size] != version { fail :other_version }
  parse_fields(checked[magic.size + 1..]) catch _ { fail :damaged }
}

fn parse_fields(fields: [u8]) -> Stored {
  var input = cursor.new(fields)
  width = Side.of(input.be16()) else fail Unreadable.damaged
  height = Side.of(input.be16()) else fail Unreadable.damaged
  underlay: Underlay? = match input.u8() {
    0 => none
    1 => parse_underlay(edit input, placement.strips_for(height))
    else => fail Unreadable.damaged
  }

  Stored { width, height, underlay, coded_marks: copy input.rest }
}

fn parse_underlay(edit input: cursor.Cursor, strip_count: Size) -> Underlay {
  claim if succeeds { result.strips.size == strip_count }

  var edition = [u8(0); 32]
  edition.copy_from(input.bytes(32))
  name = input.length_prefixed().utf8() else fail Unreadable.damaged
  var strips = List<Strip>(), strip = placement.shift_by(0, 0)
  for _ in 0..strip_count {
    left = parse_offset(edit input, strip.left)
    strip = Strip { left, right: parse_offset(edit input, strip.right) }
    strips.push(strip)
  }

  Underlay { edition, name, strips }
}

fn parse_offset(edit input: cursor.Cursor, above: Offset) -> Offset {
  x = parse_pixels(edit input, above.x)
  Offset { x, y: parse_pixels(edit input, above.y) }
}

fn parse_pixels(edit input: cursor.Cursor, above: Pixels) -> Pixels {
  sum = input.zigzag_varint().checked_add(above) else fail Unreadable.damaged
  Pixels.of(sum) else fail Unreadable.damaged
}
