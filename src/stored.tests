const whole = Stored { width: 300, height: 2, underlay: none, coded_marks: [7, 8, 9] }

const example = Stored {
  width: 300,
  height: 33,
  underlay: Underlay {
    edition: [5; 32],
    name: "p1",
    strips: [
      placement.shift_by(1, -1),
      Strip { left: Offset { x: 1, y: 0 }, right: Offset { x: 65, y: -1 } },
    ],
  },
  coded_marks: [7, 8, 9],
}

fn with_checksum(bytes: [u8]) -> List<u8> { concat([bytes, crc.crc32(0, bytes).be_bytes()]) }

test "the format, worked by hand" {
  expect format(whole) == with_checksum(concat(["DROP", [1, 1, 44, 0, 2, 0, 7, 8, 9]]))
  expect format(example) == with_checksum(concat([
    "DROP",
    [1, 1, 44, 0, 33, 1],
    [5; 32],
    [2],
    "p1",
    [2, 1, 2, 1, 0, 2, 128, 1, 0, 7, 8, 9],
  ]))
}

test "a turn takes no more bytes, and needs version 2" {
  underlay = Underlay {
    edition: [5; 32],
    name: "",
    strips: [placement.shift_by(0, 0)],
    turn: :half,
  }

  fields = concat([[0, 1, 0, 1, 3], [5; 32], [0, 0, 0, 0, 0]])
  expect format(Stored { width: 1, height: 1, underlay, coded_marks: [] })
    == with_checksum(concat(["DROP", [2], fields]))
  expect parse(with_checksum(concat(["DROP", [1], fields]))) fails :damaged
}

test "a size takes two bytes, and has to be in range" {
  (start, rest) = (concat(["DROP", [2, 0, 1, 0, 1, 6]]), concat([[5; 32], [0, 0, 0, 0, 0]]))
  expect parse(with_checksum(concat([start, [0x23, 0x28], rest]))).underlay == Underlay {
    edition: [5; 32],
    name: "",
    strips: [placement.shift_by(0, 0)],
    turn: :quarter,
    size: 9000,
  }

  expect parse(with_checksum(concat([
    start,
    u16(each(0, 8999, 10_501)).be_bytes(),
    rest,
  ]))) fails :damaged
}

test "a page reads back as it was written" (page: Stored) { expect parse(format(page)) == page }

test "strips read back as they were written" (underlay: Underlay, last: Strip) {
  strips = underlay.strips + [last]
  page = Stored {
    width: 1,
    height: 32 * strips.size,
    underlay: Underlay { ..underlay, strips },
    coded_marks: [],
  }

  expect parse(format(page)) == page
}

test "a flipped bit or a cut is refused, wherever it is" {
  file = format(example)
  for at in 0..file.size {
    expect parse(file[..at]) fails _
    for bit in 0..8 {
      var changed = copy file
      changed[at] ^= u8(1) << bit
      expect parse(changed) fails _
    }
  }
}

test "a good checksum doesn't excuse bad fields" {
  expect parse("P4 1 1 x") fails :not_a_page
  expect parse(with_checksum(concat(["DROP", [3, 0, 1, 0, 1, 0]]))) fails :other_version
  expect parse(with_checksum(concat(["DROP", [2, 0, 1, 0, 1, 0]]))) fails :damaged
  expect parse(with_checksum(concat(["DROP", [1, 0, 0, 0, 1, 0]]))) fails :damaged
  expect parse(with_checksum(concat(["DROP", [1, 0, 1, 0, 1, 9]]))) fails :damaged
  expect parse(with_checksum(concat(["DROP", [1, 0, 1]]))) fails :damaged

  start = concat(["DROP", [1, 0, 1, 0, 1, 1], [5; 32]])
  expect parse(with_checksum(concat([start, [0, 0, 0, 0, 0]]))) succeeds
  expect parse(with_checksum(concat([start, [1, 0xff, 0, 0, 0, 0]]))) fails :damaged
  expect parse(with_checksum(concat([start, [0, 0, 0, 0]]))) fails :damaged
  expect parse(with_checksum(concat([
    start,
    [0, 0, 0, 0, 0xff, 0xff, 0xff, 0xff, 0x7f],
  ]))) fails :damaged
}
