// Reads and writes PBM, the black-and-white format of Netpbm.
import ./bitmap { Bitmap, Side }

must not panic

pub table Invalid | message: Str {
  not_pbm         | "it isn't a PBM picture"
  bad_size        | "its width and height have to be from 1 to 65,535"
  truncated       | "the picture is cut short"
  bad_pixel       | "a pixel is neither 0 nor 1"
  trailing_data   | "there's more after the picture, and a file can hold only one page"
}

Invalid is Shown {
  fn text(self) -> Text { @message }
}

const spaces = ascii_set(" \t\r\n\u{b}\u{c}")
const digits = ascii_set("0123456789")
const line_ends = ascii_set("\r\n")

// Takes both the binary form, P4, and the plain one, P1.
pub fn parse(file: [u8]) -> Bitmap fails Invalid {
  is_binary = file.starts_with("P4")
  if not is_binary and not file.starts_with("P1") { fail :not_pbm }
  (width, after_width) = parse_side(file[2..])
  (height, rest) = parse_side(after_width)
  if not is_binary { return parse_plain(width, height, rest) }

  // Just one space ends the header, since the first byte of pixels may look like another.
  ending = skip_comment(rest)
  if ending.is_empty() { fail :truncated }
  if not spaces.has(ending[0]) { fail :not_pbm }
  parse_binary(width, height, ending[1..])
}

fn skip_comment(text: [u8]) -> [u8] {
  if text.starts_with("#") { text[text.find_in(line_ends) else text.size..] } else { text }
}

fn skip_filler(text: [u8]) -> [u8] {
  var rest = text[text.skip(0, spaces)..]
  while rest.starts_with("#") {
    rest = skip_comment(rest)
    rest = rest[rest.skip(0, spaces)..]
  }

  rest
}

// Returns the number, and what follows it.
fn parse_side(text: [u8]) -> (Side, [u8]) fails Invalid {
  rest = skip_filler(text)
  if rest.is_empty() { fail :truncated }
  end = rest.skip(0, digits)
  number = rest[..end].parse_digits(10) else fail :bad_size
  (Side.of(number) else fail :bad_size, rest[end..])
}

fn parse_binary(width: Side, height: Side, raster: [u8]) -> Bitmap fails Invalid {
  row_size = (width + 7) / 8
  if raster.size < row_size * height { fail :truncated }
  if raster.skip(row_size * height, spaces) < raster.size { fail :trailing_data }

  // A row's last word may take in bytes of the next row. Those are past the right edge.
  Bitmap.by_columns(width, height, (column, edit words) => {
    for y, edit word in words { word = padded_word(raster, y * row_size + column * 8) }
  })
}

inline fn padded_word(bytes: [u8], at: Int) -> u64 {
  if bytes.be64(at) is some(word) { return word }
  var word = u64(0)
  for i in 0..8 { word = (word <<% 8) | u64(bytes.get(at + i) else 0) }
  word
}

fn parse_plain(width: Side, height: Side, text: [u8]) -> Bitmap fails Invalid {
  var pixels = List<Bool>(), rest = skip_filler(text)
  while not rest.is_empty() {
    if pixels.size == width * height { fail :trailing_data }
    if rest[0] is not '0' | '1' { fail :bad_pixel }
    pixels.push(rest[0] == '1')
    rest = skip_filler(rest[1..])
  }

  if pixels.size < width * height { fail :truncated }
  Bitmap.by_pixels(width, height, (x, y) => pixels[y * width + x])
}

// Writes the binary form.
pub fn format(picture: Bitmap) -> List<u8> {
  var file = "P4\n{picture.width} {picture.height}\n".into_bytes()
  start = file.size
  row_size = (picture.width + 7) / 8
  end = start + row_size * picture.height

  // A row's last word may spill into the next row. The columns go from right to left, so that the
  // next row's own words are written over the spill.
  file.grow_to(end + 8, 0)
  for column in reverse 0..picture.columns() {
    for y, word in picture.column(column) {
      file.store_be64(start + y * row_size + column * 8, word)
    }
  }

  file.truncate(end)
  file
}
