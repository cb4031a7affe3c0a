// An entropy coder with a state for each of up to 16 lanes, so that no lookup waits for another.
//
// It's tANS, as in ../entropy.stet. Symbols come in runs, which are dealt out to the lanes in turn,
// and a run is always a whole number of turns. A stream has each lane's first state, and then for
// each symbol the bits that refill its lane's state.

import ./bit_streams
import ./rows { Words, word_lanes }
import ../unreadable { Unreadable }
import ./frequencies { Context, Model, Share, Symbol }
import ./frequencies { context_count, state_bits, state_count, symbol_count }

pub type LaneCount = Int where 1 <= it <= 16

// A symbol in a context, as `context * symbol_count + symbol`.
pub type Token = u32

pub const token_count = context_count * symbol_count

const steps_per_word = bit_streams.word_bits / state_bits

// A state's symbol, and a counter. A symbol with frequency f has f states, whose counters run from
// f to 2f - 1.
data Turn { symbol: Symbol, counter: Int } where 1 <= counter < 2 * state_count

// Lists a context's states. Each symbol's are evenly spaced, except that the rarest symbols come
// last, since the last states are the least often visited.
fn deal_states(shares: [Share]) -> List<Turn> {
  claim result.size == shares.sum(share => share.frequency)

  var spaced = List<(Int, Turn)>()
  for share in shares {
    Share { symbol, frequency } = share
    for nth in 0..frequency {
      position = if frequency == 1 {
        2 * state_count
      } else {
        (2 * nth + 1) * state_count / frequency
      }

      spaced.push((position, Turn { symbol, counter: frequency + nth }))
    }
  }

  spaced.sort_by_int(pair => pair.0)
  spaced.map(pair => pair.1)
}

// Returns how many bits it takes to turn a counter back into a state.
fn refill_width(counter: Int) -> Int {
  require 1 <= counter < 2 * state_count

  claim 0 <= result <= state_bits and state_count <= counter << result < 2 * state_count

  state_bits + 1 - u32(counter).bit_width()
}

// How to code one token, as an offset in the upper half and a bias in the lower. The encoder's
// states run from `state_count` to twice that. A state gives up
// `(state + bias) / (2 * state_count)` bits, which leaves a counter, and the next state is at
// `states[offset + counter]`.
pub type Rule = u32

pub const unlisted: Rule = 0

// `states` has room for any offset and counter, so that a lookup needs no guard.
pub type Encoder { rules: List<Rule>, states: List<u16> }
  where rules.size == token_count and states.size == 1 << 17

// Each context has to list more than one symbol, which keeps every bias above 0.
pub fn Encoder.new(model: Model) -> Encoder {
  var rules = List.filled(token_count, unlisted), states = List.filled(1 << 17, u16(0))
  for context, shares in model.contexts {
    edit own_rules = rules.chunk(context, symbol_count)
    var start = (context + 1) * state_count
    for Share { symbol, frequency } in shares {
      width = refill_width(frequency)
      bias = u16(width * 2 * state_count - (frequency << width))
      own_rules[symbol] = (u32(start - frequency) << 16) | bias
      start += frequency
    }

    for state, turn in deal_states(shares) {
      states[Int(own_rules[turn.symbol] >> 16) + turn.counter] = u16(state_count + state)
    }
  }

  Encoder { rules, states }
}

pub inline fn Encoder.rule_for(self, token: Token) -> Rule { @rules[token] }

// Codes a stream, from its last token's rule to its first. None can be `unlisted`. `rules` has to
// end with a spare item for each lane, and is used up as scratch space.
pub simd fn Encoder.encode(self, edit rules: [Rule], lanes: LaneCount) -> List<u8> {
  // Once a rule is used, its place holds the state that the one before it in its lane needs.
  states = @states[..1 << 17]
  var left = rules.size - lanes, writer = bit_streams.Writer.new(rules.size * state_bits)
  rules[left..].fill(state_count)
  while left >= steps_per_word {
    left -= steps_per_word
    edit own = rules[left..left + steps_per_word + lanes]
    for at in reverse 0..steps_per_word {
      own[at] = encode_one(states, own[at], own[at + lanes], edit writer)
    }

    writer.flush()
  }

  for at in reverse 0..left {
    rules[at] = encode_one(states, rules[at], rules[at + lanes], edit writer)
  }

  for lane in reverse 0..lanes {
    writer.flush()
    writer.put(rules[lane], state_bits)
  }

  writer.finish()
}

// Returns the next state.
inline fn encode_one(states: [u16], rule: Rule, slot: u32, edit writer: bit_streams.Writer) -> u32 {
  state = u16.wrap(slot)
  width = Int((rule +% state) >> (state_bits + 1)) & 15
  writer.put(state, width)
  states[Int(rule >> 16) + (Int(state) >> width)]
}

// What a symbol stands for in its context. The reader gives `value` for it, and adds `link` to the
// context of the next symbol in its lane and run.
pub data Meaning { value: u16, link: Int where 0 <= it < link_count = 0 }

const link_count = 8

// A context, times `state_count`.
pub type Offset = u16 where it <= (context_count - 1) * state_count

// An entry of the decoder's table. From the top, it has 4 bits for a width, 16 for a value, 3 for a
// link, and 9 for the lane's next state, whose lowest `width` bits come from the stream.
pub type Slot = u32

inline fn width_in(slot: Slot) -> u32 { slot >> 28 }

pub inline fn value_in(slot: Slot) -> u32 { (slot >> 12) & 0xffff }

inline fn link_and_state_in(slot: Slot) -> u32 { slot & 0xfff }

// The table has room for any offset, link and state, so that a lookup needs no guard.
const entry_count = (context_count - 1 + link_count) * state_count

pub const table_bytes = 4 * entry_count

type Index = u32 where it < entry_count

// No lane's index is past the table, but this shows it in one instruction for them all.
inline fn put_indexes(edit indexes: [Index], stream: Size, words: Words) {
  edit own = indexes[stream * word_lanes..stream * word_lanes + word_lanes]
  for lane in 0..word_lanes { own[lane] = min(words[lane], entry_count - 1) }
}

pub type Decoder { entries: List<Slot> } where entries.size == entry_count

pub fn Decoder.new<E>(model: Model, meaning_of: fn(Context, Symbol) -> Meaning fails E) -> Decoder
    fails E {
  var entries = List.filled(entry_count, u32(0))
  for context, shares in model.contexts {
    for state, turn in deal_states(shares) {
      Meaning { value, link } = meaning_of(context, turn.symbol)
      width = refill_width(turn.counter)
      link_and_state = (link - 1) * state_count + (turn.counter << width)
      entries[context * state_count + state] =
        u32((width << 28) | (Int(value) << 12) | link_and_state)
    }
  }

  Decoder { entries }
}

// What's left of a stream. Any bytes decode to some values, so check `bits` before trusting them.
pub type Reader { pub readonly bits: bit_streams.Reader, states: Words }

pub fn Reader.new(take bits: bit_streams.Reader, lanes: LaneCount) -> Reader {
  require bits.position <= 1 << 51

  var states = [u32(0); word_lanes]
  for lane in 0..lanes {
    // This saves the prover a long search.
    invariant bits.position <= old bits.position + lane * state_bits

    states[lane] = u32(bits.next(state_bits))
  }

  Reader { bits, states }
}

// The next run of each of some streams, in lists that are reused for run after run.
pub type Runs {
  pub readonly streams: Size,
  pub readonly lanes: LaneCount,
  pub readonly size: RunSize,
  pub readonly stride: Size,
  slots: List<Slot>,

  // While a group is read, these have a row for each stream: where to look next, and what's there.
  indexes: List<Index> = [],
  found: List<Slot> = [],
} where slots.size == streams * stride and stride >= lanes + size + 2 * word_lanes

type RunSize = Int where 0 <= it <= 1 << 46

// Each run has `size` symbols, and is followed by `spare` zeros, which has to be at least two rows.
pub fn Runs.new(streams: Size, lanes: LaneCount, size: RunSize, spare: Size) -> Runs {
  require spare >= 2 * word_lanes
  claim result.streams == streams and result.lanes == lanes and result.size == size
  claim result.stride == lanes + size + spare

  stride = lanes + size + spare
  Runs { streams, lanes, size, stride, slots: List.filled(streams * stride, u32(0)) }
}

pub inline fn Runs.of(self, stream: Size) -> [Slot] {
  require stream < @streams

  claim result.size == @stride - @lanes

  @slots.chunk(stream, @stride)[@lanes..]
}

// Reads a run from each stream. `offsets` has the contexts of each run's symbols, before links are
// added. Each run's start `offset_stride` after the last's, and are followed by two spare rows.
pub fn Runs.read(
  edit self,
  decoder: Decoder,
  edit readers: [Reader],
  offsets: [Offset],
  offset_stride: Size,
) fails Unreadable {
  require 1 <= readers.size <= @streams
  require offsets.size >= (readers.size - 1) * offset_stride + @size + 2 * word_lanes

  for reader in readers { reader.bits.check_in_bounds() }

  if readers.size == group_size and readers.all(reader => reader.bits.has_slack(window_size)) {
    @indexes.grow_to(group_size * word_lanes, 0)
    @found.grow_to(group_size * word_lanes, 0)
    @read_group(decoder.entries, edit readers, offsets, offset_stride)
    return
  }

  for stream, edit reader in readers {
    invariant every later in stream..readers.size { readers[later].bits.position <= 1 << 51 }

    own_offsets = offsets[stream * offset_stride..][..@size]
    reader.read_run(
      decoder.entries,
      own_offsets,
      edit @slots.chunk(stream, @stride)[..@lanes + @size],
    )
  }
}

// Reads one symbol at a time. `slots` starts with a spare one for each lane. This has no vector
// code, but `simd` also gives it x86-64's newer instructions for shifts and masks.
simd fn Reader.read_run(edit self, entries: [Slot], offsets: [Offset], edit slots: [Slot]) {
  require entries.size == entry_count, 1 <= slots.size - offsets.size <= word_lanes
  proved require @bits.position <= 1 << 51

  lanes = slots.size - offsets.size
  slots[..lanes].copy_from(@states[..lanes])
  var bits = @bits, at = 0
  while at + steps_per_word <= offsets.size {
    var word = bits.peek(), used = 0
    for step in 0..steps_per_word {
      entry = entries[offsets[at + step] + link_and_state_in(slots[at + step])]
      width = Int(width_in(entry))
      slots[at + step + lanes] = entry | u32.wrap(word & ((u64(1) << width) - 1))
      word >>= width
      used += width
    }

    bits.position += used
    at += steps_per_word
  }

  for rest in at..offsets.size {
    entry = entries[offsets[rest] + link_and_state_in(slots[rest])]
    slots[rest + lanes] = entry | u32(bits.next(width_in(entry)))
  }

  @bits = bits
  for lane in 0..lanes { @states[lane] = slots[offsets.size + lane] % state_count }
}

// A turn of all the lanes can be done in vectors, apart from its lookups. That's twice as fast, but
// each turn waits a long time for the last, so it takes this many streams side by side.
pub const group_size = 8

const window_size = rows.lanes + 2

simd fn Runs.read_group(
  edit self,
  entries: [Slot],
  edit readers: [Reader],
  offsets: [Offset],
  offset_stride: Size,
) {
  require entries.size == entry_count, readers.size == group_size
  require @streams >= group_size, min(@indexes.size, @found.size) >= group_size * word_lanes
  require offsets.size >= (group_size - 1) * offset_stride + @size + 2 * word_lanes
  proved require every reader in readers {
    reader.bits.position <= 1 << 51 and reader.bits.bytes.size >= window_size
  }

  (lanes, stride) = (@lanes, @stride)
  edit indexes = @indexes[..group_size * word_lanes]
  edit found = @found[..group_size * word_lanes]
  edit slots = @slots[lanes..]
  var positions = [0; group_size]
  for stream in 0..group_size {
    own_offsets = offsets[stream * offset_stride..][..word_lanes]
    states = readers[stream].states
    first = rows.words_of(lane => states[lane] +% own_offsets[lane])
    put_indexes(edit indexes, stream, first)
    positions[stream] = readers[stream].bits.position
  }

  for at in 0..@size by lanes {
    invariant every position in positions { 0 <= position <= (1 << 51) + 256 * min(at, @size) }

    // The lanes that aren't used are left as zeros, which take no bits.
    for lane in 0..lanes {
      for stream in 0..group_size {
        found[stream * word_lanes + lane] = entries[indexes[stream * word_lanes + lane]]
      }
    }

    for stream in 0..group_size {
      turn = rows.words_of(lane => found[stream * word_lanes + lane])
      widths = rows.words_of(lane => width_in(turn[lane]))
      fresh = take_bits(readers[stream].bits.bytes, edit positions[stream], widths)
      next_offsets = offsets[stream * offset_stride + at + lanes..][..word_lanes]
      next =
        rows.words_of(lane => (link_and_state_in(turn[lane]) + next_offsets[lane]) | fresh[lane])
      put_indexes(edit indexes, stream, next)
      rows.put_words(edit slots, stream * stride + at, turn)
    }
  }

  for stream, edit reader in readers {
    reader.states = rows.words_of(lane => indexes[stream * word_lanes + lane] % state_count)
    reader.bits.position = positions[stream]
  }
}

// Reads a number of each width, of up to 15 bits.
inline fn take_bits(bytes: [u8], edit position: Int, widths: Words) -> Words {
  proved require 0 <= position <= 1 << 55, bytes.size >= window_size

  claim old position <= position < old position + 256

  // Only a forged stream runs out of slack, and it's refused once its position is checked.
  first_byte = min(position >> 3, bytes.size - window_size)
  (even, odd) = (rows.load_words(bytes, first_byte), rows.load_words(bytes, first_byte + 2))
  ends = rows.running_word_sums(widths)
  skipped = u32(position & 7)
  position += u8.wrap(ends[word_lanes - 1])  // Sixteen widths add up to at most 240.
  starts = rows.words_of(lane => ends[lane] +% (skipped -% widths[lane]))
  from_even = rows.words_of(lane => even[(starts[lane] >> 5) % word_lanes])
  from_odd = rows.words_of(lane => odd[(starts[lane] >> 5) % word_lanes])
  rows.words_of(lane => {
    word = if starts[lane] & 16 == 0 { from_even[lane] } else { from_odd[lane] }
    (word >> (starts[lane] & 15)) & ((u32(1) << (widths[lane] & 15)) -% 1)
  })
}
