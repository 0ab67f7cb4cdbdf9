// A binary arithmetic coder. A bit that its Odds expect takes a small fraction of a bit to store.
//
// Stored pages depend on every number in this file.

// What has been learned about one kind of bit. `one` is the chance of a 1, out of 65,536.
pub type Odds { one: u16, seen: Seen }

const max_seen = 255

type Seen = u8

pub fn Odds.new() -> Odds { Odds { one: 1 << 15, seen: 0 } }

// How far the odds move toward a bit, out of 65,536. They start as an average of the bits so far,
// because most kinds of bit come up only a few times on a page.
const learning_rates: List<u16> =
  List.filled_by(max_seen + 1, seen => u16(131_072 / (2 * seen + 3)))

inline fn Odds.learn(edit self, bit: Bool) {
  rate = u32(learning_rates[@seen])
  if bit {
    @one += u16((u32(65_535 - @one) * rate) >> 16)
  } else {
    @one -= u16((u32(@one) * rate) >> 16)
  }

  if @seen < max_seen { @seen += 1 }
}

// The Encoder and the Decoder have one interface, so that one walk over a picture serves both and
// they can't disagree about its order.
pub trait Coder {
  // The Encoder writes `bit` and returns it. The Decoder ignores it, and returns the bit it reads.
  code(edit self, edit odds: Odds, bit: Bool) -> Bool
}

// The codes that fit the bits so far. Both ends are included.
type Interval { low: u32 = 0, high: u32 = u32.max_value() }

// Codes up to this one mean 1, and the rest mean 0.
inline fn Interval.split(self, odds: Odds) -> u32 {
  @low +% u32((u64(@high -% @low) * u64(odds.one)) >> 16)
}

// Keeps the part that stands for the bit, and shifts out each leading byte that is then settled.
inline fn Interval.narrow(edit self, split: u32, bit: Bool, settle: fn(u8)) {
  if bit { @high = split } else { @low = split +% 1 }
  while @low >> 24 == @high >> 24 {
    settle(u8(@low >> 24))
    @low = @low <<% 8
    @high = (@high <<% 8) | 0xff
  }
}

pub type Encoder { interval: Interval, output: List<u8> }

pub fn Encoder.new() -> Encoder { Encoder { interval: Interval {}, output: [] } }

pub Encoder is Coder {
  inline fn code(edit self, edit odds: Odds, bit: Bool) -> Bool {
    @interval.narrow(@interval.split(odds), bit, byte => @output.push(byte))
    odds.learn(bit)
    bit
  }
}

pub fn Encoder.finish(take self) -> List<u8> {
  var output = take @output
  output.put_be32(@interval.low)
  output
}

pub type Decoder { interval: Interval, window: u32, rest: [u8], ran_out: Bool }

pub fn Decoder.new(input: [u8]) -> Decoder? {
  window = try input.be32(0)
  Decoder { interval: Interval {}, window, rest: input[4..], ran_out: false }
}

pub Decoder is Coder {
  inline fn code(edit self, edit odds: Odds, _bit: Bool) -> Bool {
    split = @interval.split(odds)
    bit = @window <= split
    @interval.narrow(split, bit, _ => {
      @window = @window <<% 8
      if @rest.is_empty() {
        @ran_out = true
      } else {
        @window |= u32(@rest[0])
        @rest = @rest[1..]
      }
    })

    odds.learn(bit)
    bit
  }
}

// Whether the bits that were read took exactly all of the input. If not, they mean nothing.
pub fn Decoder.is_at_end(self) -> Bool { @rest.is_empty() and not @ran_out }
