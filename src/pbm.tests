import ./pictures { Height, Speckle, Width, drawn }

test "both forms, worked by hand" {
  picture = drawn(["#.......#", ".##......"])
  binary = concat(["P4\n9 2\n", [0x80, 0x80, 0x60, 0x00]])
  expect format(picture) == binary
  expect parse(binary) == picture
  expect parse("P1 # a comment\n9 2\n1 0 0 0 0 0 0 0 1\n011000000\n") == picture
}

test "pixels that look like a space or a comment are still pixels" {
  expect parse("P4 8 2\n #") == drawn(["..#.....", "..#...##"])
  expect parse("P4 8 1# a comment\n#\n") == drawn(["..#...##"])
}

test "the unused bits of a row are ignored" {
  expect parse(concat(["P4 2 2\n", [0xff, 0x7f]])) == drawn(["##", ".#"])
}

test "a picture reads back as it was written" (ink: Speckle, width: Width, height: Height) {
  picture = ink.picture(width, height)
  expect parse(format(picture)) == picture
}

test "each kind of bad file is refused" {
  expect parse("") fails :not_pbm
  expect parse("P5 1 1 255 x") fails :not_pbm
  expect parse("P4 1 1xx") fails :not_pbm
  expect parse("P4 0 1\n") fails :bad_size
  expect parse("P4 65536 1\n") fails :bad_size
  expect parse("P4 99999999999999999999 1\n") fails :bad_size
  expect parse("P4 8") fails :truncated
  expect parse("P4 65535 65535\nx") fails :truncated
  expect parse("P1 65535 65535\n1") fails :truncated
  expect parse("P1 1 1 2") fails :bad_pixel
  expect parse("P1 1 1 1 0") fails :trailing_data
  expect parse("P4 8 1\nxP4 8 1\nx") fails :trailing_data
}

fn parsed_in_pieces(file: [u8]) -> Bitmap? {
  parse_pieces(file.size, (at, edit piece) => piece.copy_from(file[at..at + piece.size]))
}

test "a picture reads back in pieces" (ink: Speckle, width: Width, height: Height) {
  picture = ink.picture(width, height * 9)
  expect parsed_in_pieces(format(picture)) == picture
}

test "pieces give the picture that the whole file does, or none" (
  comment_size: u16,
  tail: List<u8>,
) {
  comment = "x".repeat(490 + comment_size % 30)
  for header in ["P4 #{comment}\n8 1\n", "P4 8 1#{comment}\n", "P4 8 #{comment}\n1", "P1 1 1\n"] {
    file = concat([header, tail.first_items(3)])
    if parsed_in_pieces(file) is some(picture) { expect parse(file) == picture }
  }
}
