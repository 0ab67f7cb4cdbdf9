// The coder's state after any list of decisions, and why the decoder can follow the encoder. The
// four bytes that come after the output so far always lie in the interval, so they say which part
// of it the next decision kept.
part of range_coder

spec data State { low: Int, span: Int, odds: List<Odds>, output: List<u8> }

spec fn state_of(interval: Interval, odds: [Odds], output: [u8]) -> State {
  State { low: interval.low, span: interval.span, odds, output }
}

spec fn Interval.is_whole(self) -> Bool { @low + @span < 1 << 32 }

// Whether the low bytes are as this many shifts leave them.
spec fn Interval.is_shifted(self, count: Int) -> Bool {
  mask = u32((1 << (8 * count.clamp(0, 4))) - 1)
  @low & mask == 0 and @span & mask == mask
}

// After four shifts, the interval has every code.
proof fn shifting_ends(interval: Interval, count: Int) {
  require 0 <= count <= 4, interval.is_shifted(count), interval.is_settled()
  claim count < 4
    and Interval { low: interval.low <<% 8, span: interval.span <<% 8 | 0xff }.is_shifted(count + 1)
}

spec fn State.is_valid(self) -> Bool {
  0 <= @low and 0 <= @span and @low + @span < 1 << 32 and @odds.size == context_count
}

spec fn State.is_settled(self) -> Bool {
  @is_valid() and @low / (1 << 24) == (@low + @span) / (1 << 24)
}

spec fn State.split(self, context: Int) -> Int {
  if 0 <= context < @odds.size { @span * Int(@odds[context].one) / 65_536 } else { 0 }
}

spec fn learned(odds: Odds, bit: Bit) -> Odds {
  var next = odds
  next.learn(bit)
  next
}

spec fn State.narrowed(self, decision: Decision) -> State {
  if not @is_valid() { return self }
  context = Int(decision >> 1)
  (split, odds) =
    (@split(context), @odds.with_item_at(context, learned(@odds[context], decision & 1)))
  if decision & 1 == 1 {
    State { ..self, span: split, odds }
  } else {
    State { ..self, low: @low + split + 1, span: @span - split - 1, odds }
  }
}

spec fn State.shifted(self) -> State {
  State {
    ..self,
    low: @low % (1 << 24) * 256,
    span: @span * 256 + 255,
    output: @output + [u8.wrap(@low / (1 << 24) % 256)],
  }
}

spec fn State.settled(self) -> State {
  opaque

  decreases max((1 << 32) - @span, 0)
  claim result.odds == @odds and not result.is_settled()
  claim if @is_valid() { result.is_valid() }

  if @is_settled() { @shifted().settled() } else { self }
}

proof fn settling(state: State) {
  claim if state.is_settled() {
    state.span < 1 << 24
      and state.shifted().is_valid()
      and state.settled() == state.shifted().settled()
  } else {
    state.settled() == state
  }
}

proof fn settling_only_adds(state: State) {
  decreases max((1 << 32) - state.span, 0)
  claim state.output.size <= state.settled().output.size

  if state.is_settled() { settling_only_adds(state.shifted()) }
}

spec fn state_after(decisions: [Decision]) -> State {
  opaque

  claim result.is_valid() and not result.is_settled()

  last = decisions.last()
    else return State { low: 0, span: (1 << 32) - 1, odds: Model.new().odds, output: [] }
  before = state_after(decisions[..decisions.size - 1])
  narrowing_is_valid(before, last)
  before.narrowed(last).settled()
}

proof fn narrowing_is_valid(state: State, decision: Decision) {
  require state.is_valid() and not state.is_settled()
  claim 0 <= state.split(Int(decision >> 1)) < state.span and state.narrowed(decision).is_valid()
}

proof fn one_more(decisions: [Decision], next: Decision) {
  spec before = state_after(decisions)
  claim state_after(decisions + [next]) == before.narrowed(next).settled()
  claim 0 <= before.split(Int(next >> 1)) < before.span and before.narrowed(next).is_valid()
}

// The four bytes at a position, with zeros for those past the end.
spec fn window(input: [u8], at: Int) -> Int {
  ((byte_at(input, at) * 256 + byte_at(input, at + 1)) * 256 + byte_at(input, at + 2)) * 256
    + byte_at(input, at + 3)
}

spec fn byte_at(input: [u8], at: Int) -> Int {
  if 0 <= at < input.size { Int(input[at]) } else { 0 }
}

proof fn window_moves(input: [u8], at: Int) {
  claim window(input, at + 1) == window(input, at) % (1 << 24) * 256 + byte_at(input, at + 4)
}

proof fn code_moves(low: u32, code: u32, byte: u8) {
  claim (low <<% 8) +% (code <<% 8 | u32(byte)) == (low +% code) % (1 << 24) * 256 + byte by bits
}

spec fn Decoder.is_at(self, state: State) -> Bool {
  used = state.output.size + 4
  @interval.low == state.low
    and @interval.span == state.span
    and @interval.low +% @code == window(@input, state.output.size)
    and @rest == @input[min(used, @input.size)..]
    and @ran_out == (used > @input.size)
}

spec fn State.bit_in(self, input: [u8], context: Int) -> Bool {
  (window(input, @output.size) - @low).floor_mod(1 << 32) <= @split(context)
}

// Whether the encoder could go on from this state to write the input.
spec fn State.leads_to(self, input: [u8]) -> Bool {
  @output.is_prefix_of(input) and @low <= window(input, @output.size) <= @low + @span
}

proof fn before_settling(state: State, input: [u8]) {
  require state.settled().leads_to(input)
  decreases max((1 << 32) - state.span, 0)
  claim state.leads_to(input)

  if state.is_settled() {
    before_settling(state.shifted(), input)

    // The byte that was shifted out is the one that all of the interval's codes start with.
    prove byte_at(input, state.output.size) == state.low / (1 << 24)
  }
}

proof fn rest_reads_back(taken: [Decision], rest: [Decision]) {
  decreases rest.size

  spec input = coded(taken + rest)
  claim state_after(taken).leads_to(input) and gives(input, taken, rest)

  if rest.first() is some(next) {
    rest_reads_back(taken + [next], rest[1..])
    before_settling(state_after(taken).narrowed(next), input)
  } else {
    unfold big_endian_bytes(state_after(taken).low, 4) 5
  }
}
