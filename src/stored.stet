// The file that a page is stored in. Numbers are big-endian.
//
//   4 bytes   "DROP"
//   1 byte    the format's version, 1
//   4 bytes   the page's width and height, 2 bytes each
//   1 byte    0, for a page that's stored whole
//   the rest  the marks, as mark_coding.stet writes them
//   4 bytes   the CRC-32 of all the bytes before
import crc
import cursor
import ./bitmap { Side }

must not panic

const magic = "DROP"
const version = 1

pub data Stored { width: Side, height: Side, coded_marks: List<u8> }

pub table Unreadable | message: Str {
  not_a_page         | "it isn't a stored page"
  other_version      | "it was stored by another version of this program"
  damaged            | "it's damaged"
}

Unreadable is Shown {
  fn text(self) -> Text { @message }
}

pub fn format(page: Stored) -> List<u8> {
  var file = copy magic.bytes
  file.push(version)
  file.put_be16(u16(page.width))
  file.put_be16(u16(page.height))
  file.push(0)
  file.extend(page.coded_marks)
  file.put_be32(crc.crc32(0, file))
  file
}

pub fn parse(file: [u8]) -> Stored fails Unreadable {
  if not file.starts_with(magic) { fail :not_a_page }
  if file.size < magic.size + 5 { fail :damaged }
  checked = file[..file.size - 4]
  if file.be32(checked.size) != crc.crc32(0, checked) { fail :damaged }
  if checked[magic.size] != version { fail :other_version }
  parse_fields(checked[magic.size + 1..]) catch _ { fail :damaged }
}

fn parse_fields(fields: [u8]) -> Stored {
  var input = cursor.new(fields)
  width = Side.of(input.be16()) else fail Unreadable.damaged
  height = Side.of(input.be16()) else fail Unreadable.damaged
  if input.u8() != 0 { fail Unreadable.damaged }
  Stored { width, height, coded_marks: copy input.rest }
}
