// A binary arithmetic coder. A bit that its context expects takes a small fraction of a bit to
// store.
//
// Stored pages depend on every number in this file. plain/range_coder.tests has the same arithmetic
// in its usual form.

must not panic

// The kinds of bit that are learned about separately.
pub const context_count = (1 << 15) + 256

pub type Context = u32 where it < context_count

// Twice a bit's context, plus the bit.
pub type Decision = u32 where it < 2 * context_count

// What has been learned about one kind of bit. `one` is the chance of a 1, out of 65,536, and
// `stage` is twice the number of bits that have been seen.
type Odds { one: u16 = 1 << 15, stage: Stage = 0 }

const max_seen = 255

type Stage = u16 where it <= 2 * max_seen

// What a bit does to odds at some stage: they become (one * kept + added) / 65,536.
type Lesson { kept: u16, next: Stage, added: u32 }

// These are indexed by the stage plus the bit. The odds start as an average of the bits so far,
// because most kinds of bit come up only a few times on a page.
const lessons: List<Lesson> = List.filled_by(2 * max_seen + 2, i => {
  rate = 131_072 / (i / 2 * 2 + 3)
  Lesson {
    kept: u16(65_536 - rate),
    next: u16(2 * min(i / 2 + 1, max_seen)),
    added: u32(65_535 * if i % 2 == 1 { rate } else { 1 }),
  }
})

type Bit = u32 where it <= 1

inline fn Odds.learn(edit self, bit: Bit) {
  lesson = lessons[u32(@stage) + bit]
  @one = u16((u32(@one) * u32(lesson.kept) +% lesson.added) >> 16)
  @stage = lesson.next
}

// The codes that fit the bits so far, from `low` to `low + span`.
type Interval { low: u32 = 0, span: u32 = u32.max_value() }

// Codes up to this far above `low` mean 1, and the rest mean 0.
inline fn Interval.split(self, odds: Odds) -> u32 { u32((u64(@span) * u64(odds.one)) >> 16) }

// Keeps the part that stands for the bit. It doesn't branch, since the bit is hard to predict.
inline fn Interval.narrow(edit self, split: u32, bit: Bit) {
  if_zero = bit -% 1
  flipped = split ^ if_zero
  @span = flipped +% (@span & if_zero)
  @low -%= flipped & if_zero
}

// Whether all the codes have the same leading byte.
inline fn Interval.is_settled(self) -> Bool { (@low +% @span) ^ @low < 1 << 24 }

// Shifts out each leading byte that's settled. After most bits there's none.
inline fn Interval.settle(edit self, settled: fn(u8)) {
  if not @is_settled() { return }
  loop {
    settled(u8(@low >> 24))
    @low = @low <<% 8
    @span = (@span <<% 8) | 0xff
    if not @is_settled() { break }
  }
}

// The odds of every context.
pub type Model { odds: List<Odds> } where odds.size == context_count

pub inline fn Model.new() -> Model { Model { odds: List.filled(context_count, Odds {}) } }

pub type Encoder { interval: Interval, model: Model, output: List<u8> }

pub fn Encoder.new() -> Encoder {
  Encoder { interval: Interval {}, model: Model.new(), output: [] }
}

pub simd fn Encoder.add(edit self, decisions: [Decision]) {
  // As locals, these stay in registers.
  var interval = Interval { low: @interval.low, span: @interval.span }
  var output = replace(edit @output, [])
  for decision in decisions {
    edit odds = @model.odds[decision >> 1]
    interval.narrow(interval.split(odds), decision & 1)
    odds.learn(decision & 1)
    interval.settle(byte => output.push(byte))
  }

  (@interval, @output) = (interval, output)
}

pub fn Encoder.finish(take self) -> List<u8> {
  var output = take @output
  output.put_be32(@interval.low)
  output
}

// `code` is how far above the interval's start the next four bytes of input are.
pub type Decoder { interval: Interval, code: u32, rest: [u8], ran_out: Bool }

pub inline fn Decoder.new(input: [u8]) -> Decoder? {
  code = try input.be32(0)
  Decoder { interval: Interval {}, code, rest: input[4..], ran_out: false }
}

// This one branches on the bit, so that the processor can guess it and start on the next.
pub inline fn Decoder.read(edit self, edit model: Model, context: Context) -> Bool {
  edit odds = model.odds[context]
  split = @interval.split(odds)
  if @code <= split {
    @interval.span = split
    odds.learn(1)
    @refill()
    true
  } else {
    passed = split +% 1
    @interval = Interval { low: @interval.low +% passed, span: @interval.span -% passed }
    @code -%= passed
    odds.learn(0)
    @refill()
    false
  }
}

inline fn Decoder.refill(edit self) {
  @interval.settle(_ => {
    @code = @code <<% 8
    if @rest.is_empty() {
      @ran_out = true
    } else {
      @code |= u32(@rest[0])
      @rest = @rest[1..]
    }
  })
}

// Whether the bits that were read took exactly all of the input. If not, they mean nothing.
pub inline fn Decoder.is_at_end(self) -> Bool { @rest.is_empty() and not @ran_out }
