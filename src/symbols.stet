// Turns numbers into symbols for the entropy coder, and works out how common each symbol is.
//
// A number below 16 is its own symbol. A larger one's symbol gives its width in bits, and the bits
// below its highest are stored as they are. Each number comes with a context, which is whatever its
// decoder will know about it beforehand, and each context has its own frequencies.

import cursor { Cursor }
import leb128
import ./unreadable { Unreadable }

pub const small_numbers = 16
pub const context_count = 256

// The large numbers' symbols follow the small ones', with one for each width from 5 to 32 bits.
const least_large_width = 5
const width_to_symbol = small_numbers - least_large_width

pub const symbol_count = width_to_symbol + 32 + 1

// A context's frequencies add up to this, unless it's never used.
pub const frequency_bits = 10
pub const total_frequency = 1 << frequency_bits

// Tables leave this much room for each context's symbols, so that a token is an index into them.
pub const row_size = 64
pub const token_count = context_count * row_size

pub type Context = Int where 0 <= it < context_count
pub type Token = u16 where it < token_count

// Numbers that are waiting to be coded.
pub type Tokens { pub readonly tokens: List<Token> = [], pub readonly large: List<u32> = [] }

pub fn Tokens.new(expected: Size = 0) -> Tokens {
  var tokens = Tokens {}
  tokens.tokens.reserve(expected)
  tokens
}

pub inline fn Tokens.add(edit self, context: Context, number: u32) {
  if number < small_numbers {
    @tokens.push(u16(context * row_size + number))
  } else {
    @tokens.push(u16(context * row_size + number.bit_width() + width_to_symbol))
    @large.push(number)
  }
}

// Does what a call of `add` for each number would. It's fastest if none of them is large.
pub simd fn Tokens.add_all(edit self, contexts: [u8], numbers: [u32]) {
  require numbers.size == contexts.size

  var largest: u32 = 0
  for number in numbers { largest = max(largest, number) }
  if largest >= small_numbers {
    for i, number in numbers { @add(contexts[i], number) }
    return
  }

  for i, number in numbers {
    @tokens.push(u16(contexts[i]) * row_size + u16(number % small_numbers))
  }
}

// Returns how many of a large number's bits are stored beside its symbol. Its highest is always 1,
// so that one isn't.
pub inline fn extra_bits(symbol: Int) -> Int { symbol - (width_to_symbol + 1) }

// Adds to `counts` how often each token appears.
pub fn Tokens.count_into(self, edit counts: [Int]) {
  require counts.size == token_count

  for token in @tokens { counts[token] += 1 }
}

// The frequency of each token.
pub type Model { frequencies: List<u16> } where frequencies.size == token_count

// Every token that was counted gets a frequency of at least 1, so that it can be coded.
pub fn Model.of_counts(counts: [Int]) -> Model {
  require counts.size == token_count

  var frequencies = List.filled(token_count, u16(0))
  for start in 0..token_count by row_size {
    row = counts[start..start + row_size]
    total = row.sum()
    if total == 0 { continue }

    to_share = total_frequency - row.count(count => count > 0)
    var left = total_frequency, commonest = 0
    for symbol, count in row {
      if count > 0 {
        frequencies[start + symbol] = u16(1 + count * to_share / total)
      }

      if count > row[commonest] { commonest = symbol }
      left -= frequencies[start + symbol]
    }

    frequencies[start + commonest] += u16(left)
  }

  Model { frequencies }
}

// Returns a context's frequencies, up to the last that isn't 0.
pub fn Model.row(self, context: Context) -> [u16] {
  claim result.size <= row_size and if @fits() { result.sum() <= total_frequency }

  row = @frequencies[context * row_size..(context + 1) * row_size]
  size = (row.find_last_where(frequency => frequency > 0) else -1) + 1
  prove if @fits() { row.sum() <= total_frequency }
  row[..size]
}

// Writes how many contexts are used, and then each one's number, row size and frequencies.
pub fn Model.write(self, edit out: List<u8>) {
  used = List.filled_by(context_count, i => i).filter(context => not @row(context).is_empty())
  leb128.put(edit out, u64(used.size))
  for context in used {
    out.extend([u8(context), u8(@row(context).size)])
    for frequency in @row(context) { leb128.put(edit out, frequency) }
  }
}

// Whether no context's frequencies add up to too much.
pub spec fn Model.fits(self) -> Bool { rows_fit(@frequencies) }

spec fn rows_fit(frequencies: [u16]) -> Bool {
  frequencies.size == token_count and every context in 0..context_count {
    frequencies[context * row_size..(context + 1) * row_size].sum() <= total_frequency
  }
}

pub fn Model.read(edit input: Cursor) -> Model {
  claim if succeeds { result.fits() }

  var frequencies = List.filled(token_count, u16(0))
  var previous = -1
  for _ in 0..input.varint_size() {
    context = Int(input.u8())
    size = Int(input.u8())
    if context <= previous or size > symbol_count { fail Unreadable.malformed }
    previous = context

    var row = [u16(0); row_size]
    for symbol in 0..size {
      row[symbol] = u16.of(input.varint()) else fail Unreadable.malformed
    }

    if row.sum(frequency => Int(frequency)) != total_frequency { fail Unreadable.malformed }
    frequencies[context * row_size..(context + 1) * row_size].copy_from(row)
  }

  Model { frequencies }
}
