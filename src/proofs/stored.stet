// The bytes of each part of a stored page.
part of stored

spec fn change_bytes(now: Pixels, above: Pixels) -> List<u8> {
  leb128.encoding(leb128.zigzag(now - above))
}

spec fn offset_bytes(offset: Offset, above: Offset) -> List<u8> {
  change_bytes(offset.x, above.x) + change_bytes(offset.y, above.y)
}

spec fn strip_above(strips: [Strip], i: Int) -> Strip {
  strips.get(i - 1) else placement.shift_by(0, 0)
}

// The strips from this one down.
spec fn strip_bytes(strips: [Strip], i: Int) -> List<u8> {
  opaque

  decreases strips.size - i

  strip = strips.get(i) else return []
  above = strip_above(strips, i)
  offset_bytes(strip.left, above.left)
    + offset_bytes(strip.right, above.right)
    + strip_bytes(strips, i + 1)
}

spec fn name_bytes(name: Str) -> List<u8> { leb128.encoding(name.size) + name.bytes }

spec fn underlay_bytes(underlay: Underlay) -> List<u8> {
  underlay.edition + name_bytes(underlay.name) + strip_bytes(underlay.strips, 0)
}

spec fn size_bytes(size: PrintSize) -> List<u8> {
  if size == true_size { [] } else { big_endian_bytes(size, 2) }
}

spec fn kind_bytes(page: Stored) -> List<u8> {
  if page.underlay is some(underlay) {
    [page.kind()] + size_bytes(underlay.size) + underlay_bytes(underlay)
  } else {
    [0]
  }
}

spec fn field_bytes(page: Stored) -> List<u8> {
  opaque

  big_endian_bytes(page.width, 2)
    + big_endian_bytes(page.height, 2)
    + kind_bytes(page)
    + page.coded_marks
}

spec fn checked_bytes(page: Stored) -> List<u8> {
  magic.bytes + [version_for(page.kind())] + field_bytes(page)
}

spec fn file_bytes(page: Stored) -> List<u8> {
  opaque

  checked_bytes(page) + big_endian_bytes(Int(crc.crc32_of(0, checked_bytes(page))), 4)
}
