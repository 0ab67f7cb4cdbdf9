import ./plain/range_coder as plain

// Long runs drive the odds to their limits, and the bit after one is the worst surprise.
data Run { bit: Bool, length: Length }
type Length = Int where 1 <= it <= 3000

fn encoded(bits: [Bool]) -> List<u8> {
  var encoder = Encoder.new()
  encoder.add(bits.map(bit => Decision(u32(bit))))
  encoder.finish()
}

fn decoded(input: [u8], count: Size) -> List<Bool>? {
  var decoder = try Decoder.new(input), model = Model.new()
  bits = List.filled_by(count, _ => decoder.read(edit model, 0))
  if decoder.is_at_end() { bits } else { none }
}

test "bits are written as the plain version writes them" (runs: List<Run>, last: List<Bool>) {
  bits = runs.flat_map(run => List.filled(run.length, run.bit)) + last
  var encoder = plain.Encoder.new(), odds = plain.Odds.new()
  for bit in bits { _ = encoder.code(edit odds, bit) }
  expect encoded(bits) == encoder.finish()
}

test "bits read back as they were written" (bits: List<Bool>) {
  expect decoded(encoded(bits), bits.size) == bits
}

test "long runs read back as they were written" (runs: List<Run>) {
  bits = runs.flat_map(run => List.filled(run.length, run.bit))
  expect decoded(encoded(bits), bits.size) == bits
}

test "bits that are easy to predict take little room" {
  expect encoded(List.filled(10_000, each(false, true))).size < 16
}

test "input that's too short or too long is noticed" {
  bits = List.filled_by(100, i => i % 3 == 0)
  input = encoded(bits)
  for size in 0..input.size { expect decoded(input[..size], 100) is none }
  expect decoded(input + [0], 100) is none
}
