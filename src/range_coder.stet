// A binary arithmetic coder. A bit that its context expects takes a small fraction of a bit to
// store.
//
// Stored pages depend on every number in this file. plain/range_coder.tests has the same arithmetic
// in its usual form.

part proofs/range_coder

must not panic

// The kinds of bit that are learned about separately.
pub const context_count = (1 << 15) + 256

pub type Context = u32 where it < context_count

// Twice a bit's context, plus the bit.
pub type Decision = u32 where it < 2 * context_count

// What has been learned about one kind of bit. `one` is the chance of a 1, out of 65,536, and
// `stage` is twice the number of bits that have been seen.
type Odds { one: u16 = 1 << 15, stage: Stage = 0 }

const max_seen = 255

type Stage = u16 where it <= 2 * max_seen

// What a bit does to odds at some stage: they become (one * kept + added) / 65,536.
type Lesson { kept: u16, next: Stage, added: u32 }

// These are indexed by the stage plus the bit. The odds start as an average of the bits so far,
// because most kinds of bit come up only a few times on a page.
const lessons: List<Lesson> = List.filled_by(2 * max_seen + 2, i => {
  rate = 131_072 / (i / 2 * 2 + 3)
  Lesson {
    kept: u16(65_536 - rate),
    next: u16(2 * min(i / 2 + 1, max_seen)),
    added: u32(65_535 * if i % 2 == 1 { rate } else { 1 }),
  }
})

type Bit = u32 where it <= 1

inline fn Odds.learn(edit self, bit: Bit) {
  lesson = lessons[u32(@stage) + bit]
  @one = u16((u32(@one) * u32(lesson.kept) +% lesson.added) >> 16)
  @stage = lesson.next
}

// The codes that fit the bits so far, from `low` to `low + span`.
type Interval { low: u32 = 0, span: u32 = u32.max_value() }

// Codes up to this far above `low` mean 1, and the rest mean 0.
inline fn Interval.split(self, odds: Odds) -> u32 { u32((u64(@span) * u64(odds.one)) >> 16) }

// Keeps the part that stands for the bit. It doesn't branch, since the bit is hard to predict.
inline fn Interval.narrow(edit self, split: u32, bit: Bit) {
  claim if (old self).is_whole() and split < old @span {
    if bit == 1 {
      @low == old @low and @span == split
    } else {
      @low == old @low + split + 1 and @span == old @span - split - 1
    }
  }

  if_zero = bit -% 1
  flipped = split ^ if_zero
  @span = flipped +% (@span & if_zero)
  @low -%= flipped & if_zero
}

// Whether all the codes have the same leading byte.
inline fn Interval.is_settled(self) -> Bool {
  claim if @is_whole() { result == (@low / (1 << 24) == (@low + @span) / (1 << 24)) }

  (@low +% @span) ^ @low < 1 << 24
}

// Shifts out the leading byte, which has to be settled.
inline fn Interval.shift(edit self) -> u8 {
  claim result == old @low / (1 << 24) and @low == old @low % (1 << 24) * 256
  claim @span == old @span % (1 << 24) * 256 + 255

  byte = u8(@low >> 24)
  @low = @low <<% 8
  @span = (@span <<% 8) | 0xff
  byte
}

// The odds of every context.
pub type Model { odds: List<Odds> } where odds.size == context_count

pub inline fn Model.new() -> Model { Model { odds: List.filled(context_count, Odds {}) } }

// The bytes that a list of decisions is stored as.
pub spec fn coded(decisions: [Decision]) -> [u8] {
  opaque

  claim result.size >= 4

  state_after(decisions).output + big_endian_bytes(state_after(decisions).low, 4)
}

pub type Encoder {
  interval: Interval,
  model: Model,
  output: List<u8>,
  pub readonly added: ProofOnly<List<Decision>>,
}
  claim state_after(@added) == state_of(@interval, @model.odds, @output)

pub fn Encoder.new() -> Encoder {
  claim result.added == []

  Encoder { interval: Interval {}, model: Model.new(), output: [], added: proof_only([]) }
}

pub simd fn Encoder.add(edit self, decisions: [Decision]) {
  claim @added == old @added + decisions

  // As locals, these stay in registers.
  var interval = Interval { low: @interval.low, span: @interval.span }
  var output = replace(edit @output, [])
  for done, decision in decisions {
    invariant state_after(@added + decisions[..done]) == state_of(interval, @model.odds, output)

    spec before = state_after(@added + decisions[..done])
    proof one_more(@added + decisions[..done], decision)
    edit odds = @model.odds[decision >> 1]
    interval.narrow(interval.split(odds), decision & 1)
    odds.learn(decision & 1)

    // After most bits, no byte is settled.
    while interval.is_settled() {
      invariant state_of(interval, @model.odds, output).settled()
        == before.narrowed(decision).settled()

      spec state = state_of(interval, @model.odds, output)
      proof settling(state)
      output.push(interval.shift())
    }

    proof settling(state_of(interval, @model.odds, output))
  }

  (@interval, @output) = (interval, output)
  @added = proof_only(@added + decisions)
}

pub fn Encoder.finish(take self) -> List<u8> {
  claim result == coded(@added)

  var output = take @output
  output.put_be32(@interval.low)
  output
}

// `code` is how far above the interval's start the next four bytes of input are.
pub type Decoder {
  interval: Interval,
  code: u32,
  rest: [u8],
  pub readonly ran_out: Bool,
  pub readonly input: ProofOnly<List<u8>>,
  pub readonly taken: ProofOnly<List<Decision>>,
}

// Whether the decoder and the model are where the decisions that it has read so far leave them.
pub spec fn Decoder.is_in_step(self, model: Model) -> Bool {
  opaque

  @is_at(state_after(@taken)) and model.odds == state_after(@taken).odds
}

// Whether the input would give these decisions next, if their contexts were asked for in turn.
pub spec fn gives(input: [u8], taken: [Decision], next: [Decision]) -> Bool {
  opaque

  decreases next.size

  first = next.first() else return true
  state_after(taken).bit_in(input, Int(first >> 1)) == (first & 1 == 1)
    and gives(input, taken + [first], next[1..])
}

// Whether the decoder will read these decisions next.
pub spec fn Decoder.awaits(self, model: Model, next: [Decision]) -> Bool {
  @is_in_step(model) and gives(@input, @taken, next)
}

pub proof fn gives_both(input: [u8], taken: [Decision], first: [Decision], second: [Decision]) {
  decreases first.size
  claim gives(input, taken, first + second)
    == (gives(input, taken, first) and gives(input, taken + first, second))

  if first.size > 0 { gives_both(input, taken + [first[0]], first[1..], second) }
}

// Decoding undoes encoding.
pub proof fn reads_back(decisions: [Decision]) {
  claim gives(coded(decisions), [], decisions)

  rest_reads_back([], decisions)
}

// More decisions never take fewer bytes.
pub proof fn coding_grows(first: [Decision], rest: [Decision]) {
  decreases rest.size
  claim coded(first).size <= coded(first + rest).size

  if rest.first() is some(next) {
    settling_only_adds(state_after(first).narrowed(next))
    coding_grows(first + [next], rest[1..])
  }
}

// The input only runs out if it's too short for the decisions that were read.
pub proof fn runs_out_when_short(decoder: Decoder, model: Model) {
  claim if decoder.is_in_step(model) {
    decoder.ran_out == (decoder.input.size < coded(decoder.taken).size)
  }
}

pub inline fn Decoder.new(input: [u8]) -> Decoder? {
  claim (result is not none) == (input.size >= 4)
  claim if result is some(decoder) {
    decoder.input == input
      and decoder.taken == []
      and decoder.is_in_step(Model.new())
      and not decoder.ran_out
  }

  code = try input.be32(0)
  Decoder {
    interval: Interval {},
    code,
    rest: input[4..],
    ran_out: false,
    input: proof_only(input),
    taken: proof_only([]),
  }
}

// This one branches on the bit, so that the processor can guess it and start on the next.
pub inline fn Decoder.read(edit self, edit model: Model, context: Context) -> Bool {
  claim @input == old @input and @taken == old @taken + [decision_of(context, result)]
  claim if (old self).is_in_step(old model) { @is_in_step(model) }
  claim if (old self).is_in_step(old model) {
    not gives(@input, old @taken, [decision_of(context, not result)])
  }

  spec before = state_after(@taken)
  spec was_in_step = @is_in_step(model)
  edit odds = model.odds[context]
  split = @interval.split(odds)
  prove if was_in_step {
    split == before.split(Int(context)) and before.bit_in(@input, Int(context)) == (@code <= split)
  }

  if @code <= split {
    @interval.span = split
    odds.learn(1)

    @refill(proof_only(decision_of(context, true)))
    true
  } else {
    passed = split +% 1
    @interval = Interval { low: @interval.low +% passed, span: @interval.span -% passed }
    @code -%= passed
    odds.learn(0)
    prove if was_in_step {
      model.odds == before.narrowed(decision_of(context, false)).odds
        and @is_at(before.narrowed(decision_of(context, false)))
    }

    @refill(proof_only(decision_of(context, false)))
    false
  }
}

pub spec fn decision_of(context: Context, bit: Bool) -> Decision { 2 * context + u32(bit) }

// Takes in a byte for each one that the decision has settled.
inline fn Decoder.refill(edit self, decision: ProofOnly<Decision>) {
  claim @taken == old @taken + [decision] and @input == old @input
  claim if (old self).is_at(state_after(old @taken).narrowed(decision)) {
    @is_at(state_after(@taken))
  }

  proof one_more(@taken, decision)
  spec var state = state_after(@taken).narrowed(decision)
  spec was_in_step = @is_at(state)
  spec var shifts = 0
  while @interval.is_settled() {
    invariant 0 <= shifts <= 4 and @interval.is_shifted(shifts)
    decreases 4 - shifts
    invariant if was_in_step {
      @is_at(state) and state.is_valid() and state.settled() == state_after(@taken + [decision])
    }

    proof settling(state)
    proof window_moves(@input, state.output.size)
    proof code_moves(@interval.low, @code, @rest.first() else 0)
    proof shifting_ends(@interval, shifts)
    _ = @interval.shift()
    @code = @code <<% 8
    if @rest.is_empty() {
      @ran_out = true
    } else {
      @code |= u32(@rest[0])
      @rest = @rest[1..]
    }

    spec state = state.shifted()
    spec shifts += 1
  }

  proof settling(state)
  @taken = proof_only(@taken + [decision])
}

// Whether the bits that were read took exactly all of the input. If not, they mean nothing.
pub inline fn Decoder.is_at_end(self) -> Bool {
  claim every model: Model {
    if @is_in_step(model) { result == (@input.size == coded(@taken).size) }
  }

  @rest.is_empty() and not @ran_out
}
