// An entropy coder that takes one table lookup for each symbol, and can spend less than a bit on
// one. It's tabled asymmetric numeral systems (tANS), with a table for each context.
//
// Two states take turns, so that one symbol's lookup needn't wait for the last one's. A stream is
// a whole number of 32-bit words, and is read lowest bit first:
//
//   zeros, and then a one   padding
//   10 bits, twice          the two states
//   for each number         the bits that refill its state, and then its extra bits if it's large
//
// Both states are 0 at the end.

part entropy_shares

import masks
import cursor/low_bits
import ./symbols { Context, Model, Tokens, context_count, frequency_bits, row_size, small_numbers }
import ./unreadable { Unreadable }

const state_count = symbols.total_frequency
const table_size = context_count * state_count

type State = u16 where it < state_count
type Width = u8 where it <= frequency_bits
type Symbol = u8 where it < symbols.symbol_count

// States are dealt to the symbols in turn, this far apart. It's odd, so it reaches each state once.
const stride = state_count / 2 + state_count / 8 + 3

// Calls visit for each of a context's states, with the symbol that it stands for and a counter. A
// symbol with frequency f has f states, scattered evenly, whose counters run from f to 2f - 1.
internal inline fn each_state(frequencies: [u16], visit: fn(Int, Int, Int)) {
  if frequencies.is_empty() { return }

  var symbol_at = [u8(0); state_count], counters = [0; row_size], at = 0
  for symbol, frequency in frequencies {
    counters[symbol] = frequency
    for _ in 0..frequency {
      symbol_at[at] = u8(symbol)
      at = (at + stride) % state_count
    }
  }

  for state, symbol in symbol_at {
    visit(state, symbol, counters[symbol])
    counters[symbol] += 1
  }
}

// Returns how many bits it takes to turn a counter back into a state.
internal fn refill_width(counter: Int) -> Int { frequency_bits + 1 - u32(counter).bit_width() }

// How to code one token. A state below `cutoff` gives up one bit fewer than `width`, which leaves a
// counter, and the next state is at `states[offset + counter]`.
data Rule { offset: i32 = 0, cutoff: u16 = 0, width: Width = 0 }

pub type Encoder { rules: List<Rule>, states: List<State> }
  where rules.size == symbols.token_count and states.size == table_size

pub fn Encoder.new(model: Model) -> Encoder {
  var rules = List.filled(symbols.token_count, Rule {})
  var states = List<State>.filled(table_size, 0)
  for context in 0..context_count {
    frequencies = model.row(context)
    var start = context * state_count
    for symbol, frequency in frequencies {
      if frequency == 0 { continue }
      width = refill_width(frequency)
      rules[context * row_size + symbol] = Rule {
        offset: i32(start - frequency),
        cutoff: frequency << width,
        width: u8(width),
      }

      start += frequency
    }

    each_state(frequencies, (state, symbol, counter) => {
      states[rules[context * row_size + symbol].offset + counter] = u16(state)
    })
  }

  Encoder { rules, states }
}

// The decoder undoes the encoder's steps from last to first, so the stream is written from its end.
type BackwardWriter { words: List<u32> = [], pending: u64 = 0, pending_bits: Int = 0 }
  where 0 <= pending_bits < 32

// Puts the lowest `width` bits of a number in front of all that's been written.
inline fn BackwardWriter.put(edit self, number: u32, width: Int) {
  require 0 <= width <= 32

  @pending = (@pending <<% width) | (u64(number) & ((u64(1) << width) - 1))
  bits = @pending_bits + width
  @pending_bits = bits % 32
  if bits >= 32 { @words.push(u32.wrap(@pending >> @pending_bits)) }
}

// Codes tokens, all of which the model has to have counted.
pub fn Encoder.encode(self, tokens: Tokens) -> List<u8> {
  var writer = BackwardWriter {}, large_left = tokens.large.size
  var first: State = 0, second: State = 0
  for token in reverse tokens.tokens {
    symbol = token % row_size
    if symbol >= small_numbers {
      large_left -= 1
      writer.put(tokens.large[large_left], symbols.extra_bits(symbol))
    }

    rule = @rules[token]
    full = u32(second) + state_count
    width = Int(rule.width) - Int(full < rule.cutoff)
    writer.put(full, width)
    (first, second) = (@states[Int(rule.offset) + (full >> width)], first)
  }

  writer.put(second, frequency_bits)
  writer.put(first, frequency_bits)
  writer.put(1, 1)
  writer.put(0, (32 - writer.pending_bits) % 32)

  var bytes = List<u8>()
  for word in reverse writer.words { bytes.put_le32(word) }
  bytes
}

// A state's symbol. The next state is `base` plus the next `width` bits of the stream.
data Entry { base: State = 0, width: Width = 0, symbol: Symbol = 0 }

// For each counter, an entry that only lacks its symbol. No counter is 0.
const refills = list_refills()

fn list_refills() -> [Entry; 2 * state_count] {
  var entries = [Entry {}; 2 * state_count]
  for counter in 1..2 * state_count {
    width = refill_width(counter)
    entries[counter] = Entry { base: u16((counter << width) - state_count), width: u8(width) }
  }

  entries
}

type Table = List<Entry> where it.size == table_size

pub const table_bytes = 4 * table_size

// A table takes `table_bytes`, however small its model is. Without one, each entry is worked out as
// it's needed, which takes about twice as long.
pub type Decoder = tabled(Table) | compact(Shares)

pub fn Decoder.new(model: Model, has_table: Bool = true) -> Decoder {
  proved require has_table or model.fits()

  if not has_table { return :compact(Shares.new(model)) }

  var entries = List.filled(table_size, Entry {})
  for context in 0..context_count {
    each_state(model.row(context), (state, symbol, counter) => {
      entries[context * state_count + state] = Entry { ..refills[counter], symbol: u8(symbol) }
    })
  }

  :tabled(entries)
}

inline fn Decoder.entry(self, context: Context, state: State) -> Entry {
  match self {
    :tabled(entries) => entries[context * state_count + state]
    :compact(shares) => find_entry(shares.starts, shares.bounds, context, state)
  }
}

// The lowest `count` bits of `word` are the next in the stream, and `next` is the byte to load
// after them. Zeros follow the last byte.
type Bits { bytes: [u8], next: Int = 0, word: u64 = 0, count: Int = 0 }

// Leaves at least 56 bits in the word.
inline fn Bits.refill(edit self) {
  proved require 0 <= @count < 64, 0 <= @next <= 1 << 60

  claim 56 <= @count < 64 and old @next <= @next <= old @next + 7

  low_bits.refill_padded(@bytes, edit @next, edit @word, edit @count)
}

inline fn Bits.unsigned(edit self, width: Int) -> u64 {
  require 0 <= width <= @count < 64

  number = @word & ((u64(1) << width) - 1)
  @word >>= width
  @count -= width
  number
}

// Reads a stream's numbers. Any bytes decode to some numbers, so reading can't fail. Call
// `check_in_bounds` before trusting what was read.
pub type Reader { decoder: read Decoder, bits: Bits, first: State, second: State }
  claim 0 <= @bits.count < 64 and @bits.next >= 0

// How many bytes have been loaded. Claims keep track of it to show that it can't overflow.
pub spec fn Reader.loaded(self) -> Int { @bits.next }

pub fn Decoder.reader(self, bytes: [u8]) -> Reader {
  claim result.loaded() <= 7

  var bits = Bits { bytes }
  bits.refill()
  _ = bits.unsigned(u32.wrap(bits.word).trailing_zeros() + 1)
  first = u16(bits.unsigned(frequency_bits))
  second = u16(bits.unsigned(frequency_bits))
  Reader { decoder: self, bits, first, second }
}

pub inline fn Reader.next(edit self, context: Context) -> u32 {
  proved require @loaded() <= 1 << 58

  claim @loaded() <= old @loaded() + 21

  @bits.refill()
  number = decode_one(@decoder.entry(context, @first), edit @bits, edit @first)
  swap(edit @first, edit @second)
  number
}

// Does what a call of `next` for each context would, with a quarter as many refills. Besides
// vectors, `simd` gives it x86-64's newer instructions for shifts and masks.
pub simd fn Reader.fill(edit self, contexts: [u8], edit numbers: [u32]) {
  require numbers.size == contexts.size
  proved require @loaded() <= 1 << 56

  claim @loaded() <= old @loaded() + 21 * contexts.size

  match @decoder {
    :tabled(table) => {
      entries = table[..table_size]
      @fill_with(contexts, edit numbers, (context, state) => entries[context * state_count + state])
    }
    :compact(shares) => {
      (starts, bounds) = (shares.starts[..context_count], shares.bounds[..])
      @fill_with(
        contexts,
        edit numbers,
        (context, state) => find_entry(starts, bounds, context, state),
      )
    }
  }
}

inline fn Reader.fill_with(
  edit self,
  contexts: [u8],
  edit numbers: [u32],
  entry_of: fn(Context, State) -> Entry,
) {
  require numbers.size == contexts.size
  proved require @loaded() <= 1 << 56

  claim @loaded() <= old @loaded() + 21 * contexts.size

  var bits = @bits, first: State = @first, second: State = @second
  for group in 0..contexts.size / 4 {
    invariant 0 <= bits.count < 64 and 0 <= bits.next <= @loaded() + 84 * group

    at = 4 * group
    bits.refill()
    numbers[at] = decode_one(entry_of(contexts[at], first), edit bits, edit first)
    numbers[at + 1] = decode_one(entry_of(contexts[at + 1], second), edit bits, edit second)
    numbers[at + 2] = decode_one(entry_of(contexts[at + 2], first), edit bits, edit first)
    numbers[at + 3] = decode_one(entry_of(contexts[at + 3], second), edit bits, edit second)
  }

  (@bits, @first, @second) = (bits, first, second)
  for at in contexts.size / 4 * 4..contexts.size { numbers[at] = @next(contexts[at]) }
}

// Uses at most 10 of the bits in the word, or else leaves it full.
inline fn decode_one(entry: Entry, edit bits: Bits, edit state: State) -> u32 {
  proved require frequency_bits <= bits.count < 64, 0 <= bits.next <= 1 << 59

  claim old bits.count - frequency_bits <= bits.count < 64
    and old bits.next <= bits.next <= old bits.next + 14

  // The base's lowest `width` bits are zeros.
  state = entry.base | u16(bits.unsigned(entry.width))
  if entry.symbol < small_numbers { return entry.symbol }

  width = symbols.extra_bits(entry.symbol)
  bits.refill()
  number = u32((u64(1) << width) | bits.unsigned(width))
  bits.refill()
  number
}

fn Reader.position(self) -> Int { 8 * @bits.next - @bits.count }

pub fn Reader.check_in_bounds(self) {
  claim if succeeds { @loaded() <= 1 << 49 }

  if @position() > 8 * @bits.bytes.size { fail Unreadable.malformed }
}
