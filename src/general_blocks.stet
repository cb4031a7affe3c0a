// Codes a block one number at a time, which works for any values. It has a stream of spreads and
// then a stream of ranks, each after a varint size. All of a file's general blocks share two
// models.

import cursor
import parallel
import ./alert_table
import ./alerts { Tally }
import ./entropy
import ./header { Header, Shape }
import ./neighbors { Slots }
import ./ranks
import ./sorting { Sorter }
import ./spreads
import ./symbols { Model, Tokens }

// A block that's ready for the entropy coder, which has to see them all before it codes any.
pub type Draft { spreads: Tokens, ranks: Tokens }

// The values have to be finite.
pub fn Draft.new(header: Header, values: [F32], edit alert_rows: List<u8>) -> Draft {
  Shape { hours, forecasts, .. } = header.shape
  var draft = Draft { spreads: Tokens.new(values.size), ranks: Tokens.new(values.size) }
  var spread_coder = spreads.Coder.new(hours, forecasts)
  var rank_writer = ranks.Writer.new(hours, forecasts)
  var sorter = Sorter.new()
  var spread = List.filled(forecasts, F32(0)), levels = List.filled(forecasts, i32(0))
  var tallies = List.filled(header.thresholds.size * hours, Tally { above: 0, on: 0 })

  for place in 0..values.size / (hours * forecasts) {
    for hour in 0..hours {
      slots = Slots.new(place, hour)
      originals = values.chunk(place * hours + hour, forecasts)
      sorter.sort(originals, edit spread)
      header.grid.round(spread, edit levels)
      spread_coder.write(slots, levels, edit draft.spreads)

      // The ranks are coded against the very spread that the decoder will have.
      header.grid.restore(levels, edit spread)
      for i, threshold in header.thresholds {
        tally = threshold.tally(originals)
        threshold.keep_sides(tally, edit spread)
        tallies[i * hours + hour] = tally
      }

      rank_writer.write(slots, spread, sorter.ranks, edit draft.ranks)
    }

    for series in tallies.chunks(hours) { alert_table.write(series, edit alert_rows) }
  }

  draft
}

pub data Coded { models: List<u8>, blocks: List<List<u8>> }

pub fn encode(drafts: [Draft]) -> Coded {
  spread_model =
    model_of(drafts.size, (block, edit counts) => drafts[block].spreads.count_into(edit counts))
  rank_model =
    model_of(drafts.size, (block, edit counts) => drafts[block].ranks.count_into(edit counts))
  spread_encoder = entropy.Encoder.new(spread_model)
  rank_encoder = entropy.Encoder.new(rank_model)
  blocks = parallel.map(drafts, draft => {
    var bytes = List<u8>()
    cursor.put_length_prefixed(edit bytes, spread_encoder.encode(draft.spreads))
    cursor.put_length_prefixed(edit bytes, rank_encoder.encode(draft.ranks))
    bytes
  })

  var models = List<u8>()
  spread_model.write(edit models)
  rank_model.write(edit models)
  Coded { models, blocks }
}

// Builds a model from every block's counts, which are added up in this many parts.
const count_parts = 8

fn model_of(block_count: Size, count_block: pure fn(Int, edit [Int])) -> Model {
  Model.of_counts(
    parallel.fold(
      block_count,
      count_parts,
      List.filled(symbols.token_count, 0),
      (edit counts, block) => count_block(block, edit counts),
      (edit counts, take part) => {
        for token, count in part { counts[token] += count }
      },
    )
  )
}
