// Works out any entry of a decoder's table, in little more memory than its model takes in a file.
//
// `each_state` deals the states out in an order that's the same for every model, and each symbol
// gets a stretch of that order. So a state's position in it gives its symbol. Its counter is that
// symbol's frequency, plus how many of the stretch's states are lower.

part of entropy

// Each context that's used has a row of `bounds`, which is 0 and then where each stretch ends.
type Shares { starts: List<u16>, bounds: List<Bound> } where starts.size == context_count

type Bound = u16 where it <= state_count

// The start of a context that has no row. It's past the end of any list of bounds.
const unused = u16.max_value()

// This many bounds are compared at once, so the list has as many spare ones.
const search_width = 16

fn Shares.new(model: Model) -> Shares {
  proved require model.fits()

  var starts = List.filled(context_count, unused), bounds = List<Bound>()
  for context in 0..context_count {
    frequencies = model.row(context)
    if frequencies.is_empty() { continue }

    starts[context] = u16(bounds.size)
    var end: Bound = 0
    bounds.push(end)
    for symbol, frequency in frequencies {
      invariant end == frequencies[..symbol].sum()

      end += frequency
      bounds.push(end)
    }
  }

  bounds.grow_by(search_width, 0)
  bounds.shrink_to_fit()
  Shares { starts, bounds }
}

// The state at a position is that times the stride, and multiplying by this undoes that.
const inverse_stride = 43

claim stride * inverse_stride % state_count == 1

// Returns what a table would have for a state. A hot loop is faster with the lists passed apart.
inline fn find_entry(starts: [u16], bounds: [Bound], context: Context, state: State) -> Entry {
  require starts.size == context_count

  position = i16(Int(state) * inverse_stride % state_count)
  for first in 0..symbols.symbol_count by search_width {
    at = starts[context] + first
    if at + search_width >= bounds.size { break }

    own = bounds[at..at + search_width + 1]
    later = masks.bitmask_x16(lane => i16(own[lane + 1]) > position)
    if later == 0 { continue }

    lane = later.trailing_zeros()
    symbol = Symbol.of(first + lane) else break
    return Entry { ..refills[counter_of(state, own[lane], own[lane + 1])], symbol }
  }

  Entry {}
}

// Returns the counter of a state that's in the stretch from `start` to `end`.
inline fn counter_of(state: State, start: Bound, end: Bound) -> Int {
  prefixes = word_prefixes[state / word_states]
  (before, through) = (prefixes[start], prefixes[end])
  lower = (through.bits ^ before.bits) & ((u32(1) << (state % word_states)) - 1)

  // Nothing wraps here, but showing that would take facts about the whole of `word_prefixes`.
  (through.weight -% before.weight +% u32(lower.count_ones())) % (2 * state_count)
}

// States are grouped in words, with a bit for each.
const word_states = 32

// The order up to some position, as one word sees it. It has a bit for each of the word's states
// that's in it. Each state in it adds 1 to the weight, or 2 if it's in a lower word.
data Prefix { bits: u32 = 0, weight: u32 = 0 }

const word_prefixes = list_prefixes()

fn list_prefixes() -> [[Prefix; state_count + 1]; state_count / word_states] {
  var all = [[Prefix {}; state_count + 1]; state_count / word_states]
  for word, edit prefixes in all {
    var prefix = Prefix {}
    for position in 0..state_count {
      state = position * stride % state_count
      if state / word_states == word { prefix.bits |= u32(1) << (state % word_states) }
      prefix.weight += if state / word_states < word { 2 } else { 1 }
      prefixes[position + 1] = prefix
    }
  }

  all
}
