// Turns a cell's gaps or skips into symbols, four at a time, so that decoding takes fewer lookups.
//
// A quad is four numbers, as the bytes of a little-endian word. Each quad that adds up to 15 or
// less has a symbol, but a context only lists its common ones. Any other quad is coded as an
// escape, which gives a width, and its numbers go in a second stream, each in that many bits.

import masks
import ./bit_streams
import ./frequencies { Context, Count, Model, Symbol, context_count, state_count, symbol_count }
import ./lane_coding { Encoder, LaneCount, Meaning, Offset, Rule, Slot, Token, unlisted }
import ./rows { Words, word_lanes }
import ../unreadable { Unreadable }

pub type Quad = u32

// How a place's gaps, skips or tier starts are laid out: a byte for each rank, hour after hour,
// with each hour padded to whole quads. A lane of the entropy coder has the same quad of each hour.
pub data Layout { hours: Hours, lanes: LaneCount }

// Coding a place takes a 64-byte row for each hour, so no memory could hold more.
pub type Hours = Int where 1 <= it <= 1 << 42

pub fn Layout.new(hours: Hours, forecasts: Size) -> Layout {
  require 1 <= forecasts <= rows.lanes

  Layout { hours, lanes: forecasts.ceil_div(4) }
}

pub inline fn Layout.stride(self) -> Size { 4 * @lanes }

pub inline fn Layout.quad_count(self) -> Size { @hours * @lanes }

// Whole rows are loaded and stored, so a list needs this many spare quads at its end.
pub const spare_quads = 4 * word_lanes

pub inline fn Layout.padded_count(self) -> Size { @quad_count() + spare_quads }

// Quads are numbered by their sum, then by the sum of their first three numbers, and so on. These
// say how many pairs, triples and quads add up to less than each sum.
const largest_sum = 15
const pairs_below = rows.words_of(sum => u32(sum * (sum + 1) / 2))
const triples_below = rows.words_of(sum => u32(sum * (sum + 1) * (sum + 2) / 6))
const quads_below = rows.words_of(sum => u32(sum * (sum + 1) * (sum + 2) * (sum + 3) / 24))

const numbered_quads = list_quads()
const first_escape = numbered_quads.size

// This stands for a quad that's too large to have a symbol. No context lists it.
const oversized = symbol_count - 1

fn list_quads() -> List<Quad> {
  var quads = List<Quad>()
  for four in 0..=largest_sum {
    for three in 0..=four {
      for two in 0..=three {
        for one in 0..=two {
          quads.push(u32(one | ((two - one) << 8) | ((three - two) << 16) | ((four - three) << 24)))
        }
      }
    }
  }

  quads
}

// Returns a quad's running sums, one in each byte. If it's oversized, only the top one is useful,
// and that's more than `largest_sum`.
inline fn running_sums(quad: Quad) -> u32 {
  if quad & 0xf0f0_f0f0 == 0 { quad *% 0x0101_0101 } else { u32.max_value() }
}

inline fn symbol_of(sums: u32) -> u32 {
  numbered = (sums & 15)
    +% pairs_below[(sums >> 8) & 15]
    +% triples_below[(sums >> 16) & 15]
    +% quads_below[(sums >> 24) & 15]
  if sums >> 24 <= largest_sum { numbered } else { oversized }
}

// A gap quad's context is whether it's a cell's first, its last or between, and the class of the
// same quad's sum at the hour before, or 0 for the first hour.
const class_count = 7
const class_of_sum: Words = [0, 1, 2, 3, 4, 4, 5, 5, 5, 6, 6, 6, 6, 6, 6, 6]

inline fn class_of(sums: u32) -> u32 { class_of_sum[min(sums >> 24, largest_sum)] }

// Returns each lane's context for a class of 0.
inline fn Layout.gap_families(self) -> Words {
  last = u32(@lanes - 1)
  rows.words_of(lane => {
    if lane == 0 { 0 } else if u32(lane) < last { u32(class_count) } else { 2 * class_count }
  })
}

// Returns each gap quad's context, before the link from the hour before adds the class.
pub fn Layout.gap_offsets(self) -> List<Offset> {
  claim result.size == @padded_count()

  var offsets = List<Offset>.filled(@quad_count() + spare_quads, 0)
  families = @gap_families()
  for hour in 0..@hours {
    edit own = offsets[hour * @lanes..][..word_lanes]
    for lane in 0..word_lanes { own[lane] = u16(families[lane] * state_count) }
  }

  offsets
}

// A skip quad's context is which of its ranks end a tier. A cell's last quad says which neighbor
// the cell starts from, so its context is whether the place has one before it in its chain.
const first_skip_context = 3 * class_count
const last_skip_context = first_skip_context + 16

// Finds each skip quad's context, times `state_count`.
pub simd fn Layout.find_skip_offsets(
  self,
  starts: [u8],
  has_place_before: Bool,
  edit offsets: [Offset],
) {
  require starts.size >= 4 * @padded_count(), offsets.size >= @padded_count()

  last_context = last_skip_context + u32(has_place_before)
  last = u32(@lanes - 1)
  for hour in 0..@hours {
    // The multiplier brings each byte's top bit into the word's top four.
    ends = rows.load_words(starts, hour * @stride() + 1)
    contexts = rows.words_of(lane => {
      pattern = (ends[lane] *% 0x0020_4081) >> 28
      if u32(lane) < last { first_skip_context + pattern } else { last_context }
    })

    edit own = offsets[hour * @lanes..][..word_lanes]
    for lane in 0..word_lanes { own[lane] = u16(contexts[lane] * state_count) }
  }
}

pub simd fn Layout.find_gap_tokens(self, gaps: [u8], edit tokens: [Token]) {
  require gaps.size >= 4 * @padded_count()

  families = @gap_families()
  var classes = rows.words_of(_ => 0)
  for hour in 0..@hours {
    quads = rows.load_words(gaps, hour * @stride())
    sums = rows.words_of(lane => running_sums(quads[lane]))
    edit own = tokens[hour * @lanes..][..word_lanes]
    for lane in 0..word_lanes {
      own[lane] = (families[lane] +% classes[lane]) *% symbol_count +% symbol_of(sums[lane])
    }

    classes = rows.words_of(lane => class_of(sums[lane]))
  }
}

pub simd fn Layout.find_skip_tokens(self, skips: [u8], offsets: [Offset], edit tokens: [Token]) {
  require skips.size >= 4 * @padded_count()

  for at in 0..@quad_count() by word_lanes {
    quads = rows.load_words(skips, 4 * at)
    own_offsets = offsets[at..at + word_lanes]
    edit own = tokens[at..at + word_lanes]
    for lane in 0..word_lanes {
      first_token = u32(own_offsets[lane]) * (symbol_count / state_count)
      own[lane] = first_token +% symbol_of(running_sums(quads[lane]))
    }
  }
}

// There's an escape for each class, so that it gives the next context as its quad would have. The
// last class has several, and those are the only ones that skips use.
const escape_widths: [u8; 13] = [0, 1, 2, 2, 3, 4, 2, 3, 4, 5, 6, 7, 8]
const last_class = class_count - 1
const narrowest_last_escape = 2

// Returns the position in `escape_widths` of the escape for a quad.
inline fn escape_for(context: Int, quad: Quad) -> Int {
  class = class_of(running_sums(quad))
  width = u8.wrap(quad | (quad >> 8) | (quad >> 16) | (quad >> 24)).bit_width()
  by_width = last_class + max(width - narrowest_last_escape, 0)
  if (context < first_skip_context) & (class < last_class) { class } else { by_width }
}

// Finds each token's rule, or else its escape's, and returns the stream of escapes. `rules` has to
// have spare items after the tokens', and `escaped` is scratch space with twice as many.
pub simd fn find_rules(
  encoder: Encoder,
  tokens: [Token],
  numbers: [u8],
  edit escaped: [Int],
  edit rules: [Rule],
) -> List<u8> {
  require numbers.size >= 4 * tokens.size

  edit own_rules = rules[..tokens.size]
  for at, token in tokens { own_rules[at] = encoder.rule_for(token) }
  rules[tokens.size..][..spare_quads].fill(~unlisted)

  escape_count = list_where(rules, tokens.size, rule => rule == unlisted, edit escaped)
  var escapes = bit_streams.Writer.new(32 * escape_count)
  for at in reverse escaped[..escape_count] {
    (context, quad) = (Int(tokens[at]) / symbol_count, numbers.load_le32(4 * at))
    chosen = escape_for(context, quad)
    rules[at] = encoder.rule_for(u32(context * symbol_count + first_escape + chosen))
    write_escape(quad, escape_widths[chosen], edit escapes)
  }

  escapes.finish()
}

inline fn write_escape(quad: Quad, width: Int, edit escapes: bit_streams.Writer) {
  require 0 <= width <= 8

  pairs = (quad & 0xff_00ff) | (((quad >> 8) & 0xff_00ff) <<% width)
  escapes.put((pairs & 0xffff) | ((pairs >> 16) <<% (2 * width)), 4 * width)
  escapes.flush()
}

// Adds to `counts` how often each token appears. An oversized quad counts for its escape.
pub fn count_into(tokens: [Token], numbers: [u8], edit counts: [Int]) {
  require numbers.size >= 4 * tokens.size

  for at, token in tokens {
    if token % symbol_count != oversized {
      counts[token] += 1
    } else {
      context = Int(token) / symbol_count
      chosen = escape_for(context, numbers.load_le32(4 * at))
      counts[context * symbol_count + first_escape + chosen] += 1
    }
  }
}

// A quad is listed in a context if it's at least this common, and there's room for it.
const least_count = 3
const rarest_listed = 8 * state_count
const most_listed = state_count * 5 / 8

// Returns a model that can code any quad, even in a context that wasn't counted.
pub fn model_of(counts: [Int]) -> Model {
  Model.of_counts(context => choose_symbols(context, counts.chunk(context, symbol_count)))
}

fn choose_symbols(context: Context, counts: [Int]) -> List<Count> {
  var seen = List<Count>(), total = 0
  for symbol, count in counts[..first_escape] {
    if count > 0 { seen.push(Count { symbol, count }) }
    total += count
  }

  seen.sort_by_int(counted => -counted.count)
  var listed = List<Count>(), escape_counts = copy counts[first_escape..][..escape_widths.size]
  for counted in seen {
    is_common = counted.count >= max(least_count, total / rarest_listed)
    if is_common and listed.size < most_listed {
      listed.push(counted)
    } else {
      escape_counts[escape_for(context, numbered_quads[counted.symbol])] += counted.count
    }
  }

  listed.sort_by_int(counted => counted.symbol)
  for chosen in (if context < first_skip_context { 0 } else { last_class })..escape_widths.size {
    listed.push(Count { symbol: first_escape + chosen, count: escape_counts[chosen] })
  }

  listed
}

// A symbol's value is its quad with four bits for each number, or else this plus an escape's width.
// No quad has this byte, since its numbers would add up to 30.
const escape_mark = 0xff00

pub fn meaning_of(context: Context, symbol: Symbol) -> Meaning fails Unreadable {
  (value, class) = if numbered_quads.get(symbol) is some(quad) {
    (u16.wrap(quad | (quad >> 12)), Int(class_of(running_sums(quad))))
  } else {
    width = escape_widths.get(symbol - first_escape) else fail Unreadable.malformed
    (u16(escape_mark) + width, min(symbol - first_escape, last_class))
  }

  Meaning { value, link: if context < first_skip_context { class } else { 0 } }
}

// Turns a place's symbols back into its numbers. The spare slots have to be zeros. `escaped` is
// scratch space, with room for each slot and as many spare ones again.
pub simd fn Layout.unpack(
  self,
  slots: [Slot],
  edit escapes: bit_streams.Reader,
  edit escaped: [Int],
  edit numbers: [u8],
) fails Unreadable {
  require slots.size >= @padded_count(), numbers.size >= 4 * @padded_count()
  require escaped.size >= @padded_count() + spare_quads

  escapes.check_in_bounds()
  for at in 0..@quad_count() by word_lanes {
    own = slots[at..at + word_lanes]
    values = rows.words_of(lane => lane_coding.value_in(own[lane]))
    quads = rows.words_of(lane => (values[lane] | (values[lane] << 12)) & 0x0f0f_0f0f)
    rows.store_words(edit numbers, 4 * at, quads)
  }

  escape_count = list_where(
    slots,
    @quad_count(),
    slot => lane_coding.value_in(slot) >= escape_mark,
    edit escaped,
  )
  var input = copy escapes
  for at in escaped[..escape_count] {
    numbers.store_le32(4 * at, read_escape(edit input, escape_width(slots[at])))
  }

  escapes.position = input.position
}

// A slot's value comes from `meaning_of`, whatever the file says, so only a bug could fail this.
pub inline fn escape_width(slot: Slot) -> Int {
  claim 0 <= result <= 8

  width = Int(lane_coding.value_in(slot) & 15)
  if width > 8 { panic("an escape's width is one of `escape_widths`") }
  width
}

// Lists the positions of the words that pass a test, and returns how many there are. None of the
// spare words after the first `count` may pass.
inline fn list_where(
  words: [u32],
  count: Size,
  passes: fn(u32) -> Bool,
  edit positions: [Int],
) -> Size {
  require min(words.size, positions.size - spare_quads) >= count + spare_quads

  claim result < count + spare_quads
    and every nth in 0..result { 0 <= positions[nth] < count + spare_quads }

  var found = 0
  for group in 0..count.ceil_div(spare_quads) {
    start = group * spare_quads
    own = words[start..start + spare_quads]
    var left: u64 = 0
    for first in 0..spare_quads by word_lanes {
      left |= u64(masks.bitmask_x16(lane => passes(own[first + lane]))) << first
    }

    // How many there are is hard to predict, so this writes several, whether they're there or not.
    end = found + left.count_ones()
    loop {
      edit next = positions[found..found + listed_at_once]
      for nth in 0..listed_at_once {
        next[nth] = start + masks.first_set_bit(left)
        left = masks.clear_first_set_bit(left)
      }

      found += listed_at_once
      if found >= end { break }
    }

    found = end
  }

  found
}

const listed_at_once = 6

inline fn read_escape(edit escapes: bit_streams.Reader, width: Int) -> Quad {
  require 0 <= width <= 8

  bits = u32.wrap(escapes.next(4 * width))
  pairs = (bits & ((u32(1) << (2 * width)) - 1)) | ((bits >> (2 * width)) <<% 16)
  lowest = ((u32(1) << width) - 1) * 0x1_0001
  (pairs & lowest) | (((pairs >> width) & lowest) <<% 8)
}
