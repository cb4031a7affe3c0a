// Encodes an ensemble. Inside its envelope, a file has:
//
//   the header
//   two models       the symbols' frequencies for spreads, and then for ranks
//   the alert table
//   for each block   its stream of spreads and then its stream of ranks, each after a varint size

import cursor
import parallel
import ./alert_table
import ./alerts { Tally }
import ./entropy
import ./envelope
import ./header { Header, Refused, Shape, block_places }
import ./neighbors { Slots }
import ./ranks
import ./sorting { Sorter }
import ./spreads
import ./symbols { Model, Tokens }

// A block that's ready for the entropy coder, which has to see them all before it codes any.
type Block { alert_rows: List<u8>, spreads: Tokens, ranks: Tokens }

pub fn write(header: Header, values: [F32]) -> List<u8> fails Refused {
  if header.shape.value_count() != values.size { fail :wrong_value_count }

  block_size = block_places * header.shape.hours * header.shape.forecasts
  blocks = parallel.filled_by(header.block_count(), block => {
    own = values.chunk_up_to(block, block_size)
    if find_not_finite(own) is some(at) { fail Refused.not_finite(block * block_size + at) }
    Block.new(header, own)
  })

  spread_model =
    model_of(blocks.size, (block, edit counts) => blocks[block].spreads.count_into(edit counts))
  rank_model =
    model_of(blocks.size, (block, edit counts) => blocks[block].ranks.count_into(edit counts))
  spread_encoder = entropy.Encoder.new(spread_model)
  rank_encoder = entropy.Encoder.new(rank_model)
  streams = parallel.map(blocks, block => {
    [spread_encoder.encode(block.spreads), rank_encoder.encode(block.ranks)]
  })

  var file = envelope.start()
  header.write(edit file)
  spread_model.write(edit file)
  rank_model.write(edit file)
  for block in blocks { file.extend(block.alert_rows) }
  for pair in streams {
    for stream in pair { cursor.put_length_prefixed(edit file, stream) }
  }

  envelope.seal(edit file)
  file
}

simd fn find_not_finite(values: [F32]) -> Size? {
  for at, value in values {
    if not value.is_finite() { return at }
  }

  none
}

// Builds a model from every block's counts, which are added up in this many parts.
const count_parts = 8

fn model_of(block_count: Size, count_block: pure fn(Int, edit [Int])) -> Model {
  Model.of_counts(
    parallel.fold(
      block_count,
      count_parts,
      List.filled(symbols.token_count, 0),
      (edit counts, block) => count_block(block, edit counts),
      (edit counts, take part) => {
        for token, count in part { counts[token] += count }
      },
    )
  )
}

fn Block.new(header: Header, values: [F32]) -> Block {
  Shape { hours, forecasts, .. } = header.shape
  var block = Block {
    alert_rows: [],
    spreads: Tokens.new(values.size),
    ranks: Tokens.new(values.size),
  }

  var spread_coder = spreads.Coder.new(hours, forecasts)
  var rank_writer = ranks.Writer.new(hours, forecasts)
  var sorter = Sorter.new()
  var spread = List.filled(forecasts, F32(0)), levels = List.filled(forecasts, i32(0))
  var tallies = List.filled(header.thresholds.size * hours, Tally { above: 0, on: 0 })

  for place in 0..values.size / (hours * forecasts) {
    for hour in 0..hours {
      slots = Slots.new(place, hour)
      originals = values.chunk(place * hours + hour, forecasts)
      sorter.sort(originals, edit spread)
      header.grid.round(spread, edit levels)
      spread_coder.write(slots, levels, edit block.spreads)

      // The ranks are coded against the very spread that the decoder will have.
      header.grid.restore(levels, edit spread)
      for i, threshold in header.thresholds {
        tally = threshold.tally(originals)
        threshold.keep_sides(tally, edit spread)
        tallies[i * hours + hour] = tally
      }

      rank_writer.write(slots, spread, sorter.ranks, edit block.ranks)
    }

    for series in tallies.chunks(hours) { alert_table.write(series, edit block.alert_rows) }
  }

  block
}
