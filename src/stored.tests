const example = Stored { width: 300, height: 2, coded_marks: [7, 8, 9] }

fn with_checksum(bytes: [u8]) -> List<u8> { concat([bytes, crc.crc32(0, bytes).be_bytes()]) }

test "the format, worked by hand" {
  expect format(example) == with_checksum(concat(["DROP", [1, 1, 44, 0, 2, 0, 7, 8, 9]]))
}

test "a page reads back as it was written" (page: Stored) { expect parse(format(page)) == page }

test "a flipped bit or a cut is refused, wherever it is" {
  file = format(example)
  for at in 0..file.size {
    expect parse(file[..at]) fails _
    for bit in 0..8 {
      var changed = copy file
      changed[at] ^= u8(1) << bit
      expect parse(changed) fails _
    }
  }
}

test "a good checksum doesn't excuse bad fields" {
  expect parse("P4 1 1 x") fails :not_a_page
  expect parse(with_checksum(concat(["DROP", [2, 0, 1, 0, 1, 0]]))) fails :other_version
  expect parse(with_checksum(concat(["DROP", [1, 0, 0, 0, 1, 0]]))) fails :damaged
  expect parse(with_checksum(concat(["DROP", [1, 0, 1, 0, 1, 9]]))) fails :damaged
  expect parse(with_checksum(concat(["DROP", [1, 0, 1]]))) fails :damaged
}
