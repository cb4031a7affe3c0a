// Writes files that open, but that no encoder would give. src/versions.stet describes their parts.

import cursor
import leb128
import ../../src/alert_table
import ../../src/alerts { Tally }
import ../../src/envelope
import ../../src/header { Header, block_places }
import ../../src/means { MeanAlert }
import ../../src/narrow/chain_writing { chain_places }
import ../../src/narrow/frequencies { Count }
import ../../src/symbols
import ../../src/versions { Features }

// What a forged file has. Every place is alike, and so is every hour.
pub data Parts {
  header: Header,
  blocks: Blocks,
  streams: Streams,
  general_contexts: [Size; 2] = [0, 0],  // how many each of the general blocks' models lists
  alert_rows: List<u8>,                  // one place's, with a pair for each threshold
  means: Means? = none,
}

// Narrow blocks have a model, which lists this many symbols in each context.
pub type Blocks = general | narrow(Size)

// Empty streams are the least that `open` accepts, and can't be decoded. The others decode to any
// number of zeros, if the models list no other symbol, since reading one then takes no bits.
pub type Streams = empty | zeros

// Each mean alert has this count at every place and hour. At each place, the first forecast can be
// nudged up at its last hour.
pub data Means { alerts: List<MeanAlert>, count: u8, is_nudged: Bool }

// Returns a pair of alert rows that has one tally at every hour.
pub fn steady_pair(tally: Tally, is_short: Bool) -> List<u8> {
  var pair = List<u8>()
  if is_short {
    alert_table.write_short([tally], edit pair)
  } else {
    alert_table.write([tally], edit pair)
  }

  pair
}

pub fn Parts.file(self) -> List<u8> {
  features = Features {
    has_narrow_blocks: @blocks is :narrow(_),
    has_mean_alerts: @means is not none,
  }

  var file = envelope.start(@header, features)
  if @blocks is :narrow(symbol_count) { @add_narrow_blocks(symbol_count, edit file) }
  for contexts in @general_contexts { general_model(contexts).write(edit file) }
  file.extend(@alert_rows.repeat(@header.shape.places))
  if @blocks is :general { @add_general_blocks(edit file) }
  if @means is some(part) { @add_means(part, edit file) }
  envelope.seal(edit file)
  file
}

// A stream's first bit that's set ends its padding. The decoder's states follow, which are 0 here.
const end_of_padding: u8 = 1
const general_state_bytes = 3                               // for two states, up to a whole word
const narrow_state_bytes = 16 * frequencies.state_bits / 8  // for as many lanes as there can be

fn stream_of_zeros(state_bytes: Size) -> List<u8> {
  [end_of_padding] + List.filled(state_bytes, u8(0))
}

fn Parts.add_narrow_blocks(self, symbol_count: Size, edit file: List<u8>) {
  counts = List.filled_by(symbol_count, symbol => Count { symbol, count: 1 })
  frequencies.Model.of_counts(_ => counts).write(edit file)

  (places, is_narrow) = (@header.shape.places, true)
  for first_place in 0..places by chain_places {
    if first_place % block_places == 0 { file.push(u8(is_narrow)) }
    chain = match @streams {
      :empty => List<u8>()
      :zeros => chain_of_zeros(min(places - first_place, chain_places))
    }

    cursor.put_length_prefixed(edit file, chain)
  }
}

fn chain_of_zeros(places: Size) -> List<u8> {
  var chain = List.filled(places, u8(0))                    // each place's first lowest level
  cursor.put_length_prefixed(edit chain, [end_of_padding])  // no escapes
  chain + stream_of_zeros(narrow_state_bytes)
}

// Each of its first contexts only has the symbol 0.
fn general_model(contexts: Size) -> symbols.Model {
  var counts = List.filled(symbols.token_count, 0)
  for context in 0..contexts { counts[context * symbols.row_size] = 1 }
  symbols.Model.of_counts(counts)
}

fn Parts.add_general_blocks(self, edit file: List<u8>) {
  stream = match @streams {
    :empty => List<u8>()
    :zeros => stream_of_zeros(general_state_bytes)
  }

  // A block has one stream for its spreads, and one for its ranks.
  for _ in 0..2 * @header.block_count() { cursor.put_length_prefixed(edit file, stream) }
}

fn Parts.add_means(self, part: Means, edit file: List<u8>) {
  leb128.put(edit file, u64(part.alerts.size))
  for alert in part.alerts {
    leb128.put(edit file, u64(alert.hours))
    file.put_le32(alert.threshold.bits())
  }

  pair = steady_pair(Tally { above: part.count, on: 0 }, is_short: true)
  file.extend(pair.repeat(part.alerts.size * @header.shape.places))

  own = if part.is_nudged {
    one_nudge(forecast: 0, hour: @header.shape.hours - 1)
  } else {
    List<u8>()
  }

  for _ in 0..@header.shape.places { cursor.put_length_prefixed(edit file, own) }
}

const least_nudge: u8 = 1

// Returns a place's corrections, as src/corrections.stet describes them.
fn one_nudge(forecast: u8, hour: Size) -> List<u8> {
  var nudge = List<u8>(), bytes: List<u8> = [forecast]
  leb128.put(edit nudge, u64(hour))
  nudge.push(least_nudge)
  cursor.put_length_prefixed(edit bytes, nudge)
  bytes
}
