// An entropy coder with a state for each of up to 16 lanes, so that no lookup waits for another.
//
// It's tANS, as in ../entropy.stet. Symbols come in runs, which are dealt out to the lanes in turn,
// and a run is always a whole number of turns. A stream has each lane's first state, and then for
// each symbol the bits that refill its lane's state.

import ./bit_streams
import ./frequencies { Context, Model, Share, Symbol }
import ./frequencies { context_count, state_bits, state_count, symbol_count }

pub type LaneCount = Int where 1 <= it <= 16

// A symbol in a context, as `context * symbol_count + symbol`.
pub type Token = u32

pub const token_count = context_count * symbol_count

const steps_per_word = bit_streams.word_bits / state_bits
const table_size = context_count * state_count

type Width = u8 where it <= state_bits

// A state's symbol, and a counter. A symbol with frequency f has f states, whose counters run from
// f to 2f - 1.
data Turn { symbol: Symbol, counter: Int }

// Lists a context's states. Each symbol's are evenly spaced, except that the rarest symbols come
// last, since the last states are the least often visited.
fn deal_states(shares: [Share]) -> List<Turn> {
  var spaced = List<(Int, Turn)>()
  for Share { symbol, frequency } in shares {
    for nth in 0..frequency {
      position = if frequency == 1 {
        2 * state_count
      } else {
        (2 * nth + 1) * state_count / frequency
      }

      spaced.push((position, Turn { symbol, counter: frequency + nth }))
    }
  }

  spaced.sort_by_int(pair => pair.0)
  spaced.map(pair => pair.1)
}

// Returns how many bits it takes to turn a counter back into a state.
fn refill_width(counter: Int) -> Int { state_bits + 1 - u32(counter).bit_width() }

// How to code one token. The encoder's states run from `state_count` to twice that. A state gives
// up `(state + bias) >> (state_bits + 1)` bits, which leaves a counter, and the next state is at
// `states[offset + counter]`. A bias of 0 marks a token that the model doesn't list.
data Rule { bias: i16 = 0, offset: i16 = 0 }

pub type Encoder { rules: List<Rule>, states: List<u16> }
  where rules.size == token_count and states.size == table_size

pub fn Encoder.new(model: Model) -> Encoder {
  var rules = List.filled(token_count, Rule {}), states = List.filled(table_size, u16(0))
  for context, shares in model.contexts {
    edit own_rules = rules.chunk(context, symbol_count)
    var start = context * state_count
    for Share { symbol, frequency } in shares {
      width = refill_width(frequency)
      own_rules[symbol] = Rule {
        bias: i16(width * 2 * state_count - (frequency << width)),
        offset: i16(start - frequency),
      }

      start += frequency
    }

    for state, turn in deal_states(shares) {
      states[own_rules[turn.symbol].offset + turn.counter] = u16(state_count + state)
    }
  }

  Encoder { rules, states }
}

// Codes all of a stream's tokens, from the last to the first. `tokens` has to end with a spare item
// for each lane, and is used up as scratch space. For a token that the model doesn't list, it codes
// `stand_in(index, token)` instead.
pub inline fn Encoder.encode(
  self,
  edit tokens: [Token],
  lanes: LaneCount,
  stand_in: fn(Int, Token) -> Token,
) -> List<u8> {
  // Once a token is coded, its place holds the state that the one before it in its lane needs.
  var left = tokens.size - lanes, writer = bit_streams.Writer.new(tokens.size * state_bits)
  tokens[left..].fill(state_count)
  while left >= steps_per_word {
    for _ in 0..steps_per_word {
      left -= 1
      @step(edit tokens, left, lanes, edit writer, stand_in)
    }

    writer.flush()
  }

  for at in reverse 0..left { @step(edit tokens, at, lanes, edit writer, stand_in) }
  for lane in reverse 0..lanes {
    writer.flush()
    writer.put(tokens[lane], state_bits)
  }

  writer.finish()
}

inline fn Encoder.step(
  self,
  edit tokens: [Token],
  at: Int,
  lanes: LaneCount,
  edit writer: bit_streams.Writer,
  stand_in: fn(Int, Token) -> Token,
) {
  var rule = @rules[tokens[at]]
  if rule.bias == 0 { rule = @rules[stand_in(at, tokens[at])] }
  state = tokens[at + lanes]
  width = (Int(state) + rule.bias) >> (state_bits + 1)
  writer.put(state, width)
  tokens[at] = @states[rule.offset + (Int(state) >> width)]
}

// What a symbol stands for in its context. The reader gives `value` for it, and in a linked run its
// lane's next symbol is in the context `next`.
pub data Meaning { value: u16, next: Context = 0 }

// A symbol that has been read, as its value in the upper half, and its lane's next table index in
// the lower.
pub type Slot = u32

pub inline fn value_in(slot: Slot) -> u32 { slot >> 16 }

// The lowest `width` bits of `slot` are zeros, and are filled from the stream.
data Entry { slot: Slot = 0, width: Width = 0 }

pub type Decoder { entries: List<Entry> } where entries.size == table_size

pub fn Decoder.new<E>(model: Model, meaning_of: fn(Context, Symbol) -> Meaning fails E) -> Decoder
    fails E {
  var entries = List.filled(table_size, Entry {})
  for context, shares in model.contexts {
    for state, turn in deal_states(shares) {
      meaning = meaning_of(context, turn.symbol)
      width = refill_width(turn.counter)
      index = (meaning.next - 1) * state_count + (turn.counter << width)
      entries[context * state_count + state] = Entry {
        slot: (u32(meaning.value) << 16) | u32(index),
        width: u8(width),
      }
    }
  }

  Decoder { entries }
}

// Reads a stream. Any bytes decode to some values, so check `bits` before trusting them.
pub type Reader {
  entries: [Entry],
  pub readonly bits: bit_streams.Reader,
  lanes: LaneCount,
  states: [u16; 16],
} where entries.size == table_size

pub fn Decoder.reader(self, bytes: [u8], lanes: LaneCount) -> Reader {
  var bits = bit_streams.Reader.new(bytes), states = [u16(0); 16]
  for lane in 0..lanes { states[lane] = u16(bits.next(state_bits)) }
  Reader { entries: @entries, bits, lanes, states }
}

// Reads a run in which each symbol gives the context of the next in its lane. The symbols go in
// `slots`, after a spare one for each lane.
pub simd fn Reader.read_linked(edit self, first_contexts: [u8], edit slots: [Slot]) {
  for lane in 0..@lanes {
    slots[lane] = u32(first_contexts[lane]) * state_count + @states[lane]
  }

  @read_run(edit slots, _ => 0)
}

// Reads a run whose contexts are known beforehand, and whose meanings all leave `next` at 0. Each
// of `offsets` is a context times `state_count`.
pub simd fn Reader.read_given(edit self, offsets: [u16], edit slots: [Slot]) {
  require offsets.size == slots.size - @lanes

  for lane in 0..@lanes { slots[lane] = @states[lane] }
  @read_run(edit slots, at => offsets[at])
}

inline fn Reader.read_run(edit self, edit slots: [Slot], offset_at: fn(Int) -> Int) {
  entries = @entries[..table_size]
  lanes = @lanes
  count = slots.size - lanes
  var bits = @bits, at = 0
  while at + steps_per_word <= count {
    var word = bits.peek(), used = 0
    for step in 0..steps_per_word {
      entry = entries[offset_at(at + step) + u16.wrap(slots[at + step])]
      slots[at + step + lanes] = entry.slot | u32.wrap(word & ((u64(1) << entry.width) - 1))
      word >>= entry.width
      used += entry.width
    }

    bits.position += used
    at += steps_per_word
  }

  for rest in at..count {
    entry = entries[offset_at(rest) + u16.wrap(slots[rest])]
    slots[rest + lanes] = entry.slot | u32(bits.next(entry.width))
  }

  @bits = bits
  for lane in 0..lanes { @states[lane] = u16(slots[count + lane] % state_count) }
}
