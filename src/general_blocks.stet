// Codes a block one number at a time, which works for any values. It has a stream of spreads and
// then a stream of ranks, each after a varint size. All of a file's general blocks share two
// models.

part proofs/general_blocks

import cursor
import parallel
import ./alert_table
import ./alerts { Tally, Threshold }
import ./entropy
import ./header { Header, Shape }
import ./grid { Grid }
import ./neighbors { Slots, cell_of }
import ./ranks
import ./sorting { Sorter }
import ./spreads
import ./symbols { Model, Tokens }

// A block that's ready for the entropy coder, which has to see them all before it codes any.
pub type Draft { spreads: Tokens, ranks: Tokens }

pub fn Draft.new(header: Header, values: [F32], edit alert_rows: List<u8>) -> Draft {
  proved require every value in values { value.is_finite() }

  spec places = values.size / (header.shape.hours * header.shape.forecasts)

  claim (old alert_rows).is_prefix_of(alert_rows)
  claim alert_table.are_rows_of_places(alert_rows[old alert_rows.size..], header, values, places)

  Shape { hours, forecasts, .. } = header.shape
  var draft = Draft { spreads: Tokens.new(values.size), ranks: Tokens.new(values.size) }
  var spread_coder = spreads.Coder.new(hours, forecasts)
  var rank_writer = ranks.Writer.new(hours, forecasts)
  var sorter = Sorter.new()
  var spread = List.filled(forecasts, F32(0)), levels = List.filled(forecasts, i32(0))
  var tallies = List.filled(header.thresholds.size, List.filled(hours, Tally { above: 0, on: 0 }))

  spec start = alert_rows.size
  for place in 0..values.size / (hours * forecasts) {
    own = values.chunk(place, hours * forecasts)
    for hour in 0..hours {
      invariant every index, series in tallies {
        series.size == hours and every done in 0..hour {
          series[done].counts() == header.thresholds[index].counts(cell_of(own, forecasts, done))
        }
      }

      slots = Slots.new(place, hour)
      originals = own.chunk(hour, forecasts)
      find_spread(header, originals, hour, edit sorter, edit levels, edit spread, edit tallies)
      spread_coder.write(slots, levels, edit draft.spreads)
      rank_writer.write(slots, spread, sorter.ranks, edit draft.ranks)

      // So the rank that each forecast was given has that forecast's own value.
      prove every rank, forecast in rank_writer.order(hour) {
        forecast < forecasts
          and is_own_value(spread[rank], originals[forecast], header.grid, header.thresholds)
      }
    }

    spec before = alert_rows
    alert_table.write_place(tallies, edit alert_rows, proof_only(header), proof_only(own))
    proof alert_table.next_place(alert_rows[start..], before[start..], header, values, place)
  }

  draft
}

// Whether a value is on an original's side of every threshold, and is no further from it than the
// original's level is.
pub spec fn is_own_value(value: F32, original: F32, grid: Grid, thresholds: [Threshold]) -> Bool {
  alerts.is_no_further(value, grid.value(grid.level(original)), original)
    and every threshold in thresholds { threshold.side_of(value) == threshold.side_of(original) }
}

// Whether each rank has the level of the original that sorting puts there.
spec fn are_sorted_levels(levels: [i32], originals: [F32], grid: Grid) -> Bool {
  every rank, level in levels {
    any value: F32 {
      sorting.has_rank(originals, value, rank) and level == grid.level(value)
    }
  }
}

// Sorts and rounds a cell, and sets its hour's tallies. The ranks are coded against the very spread
// that the decoder will have, so this works that out too.
inline fn find_spread(
  header: Header,
  originals: [F32],
  hour: Size,
  edit sorter: Sorter,
  edit levels: [i32],
  edit spread: [F32],
  edit tallies: [List<Tally>],
) {
  require originals.size <= neighbors.max_forecasts, levels.size == spread.size == originals.size
  require tallies.size == header.thresholds.size
  proved require every value in originals { value.is_finite() }
  proved require every series in tallies { hour < series.size }

  claim are_sorted_levels(levels, originals, header.grid)
  claim ranks.are_ranks_in(sorter.ranks[..spread.size], spread)
  claim every forecast, original in originals {
    is_own_value(spread[sorter.ranks[forecast]], original, header.grid, header.thresholds)
  }

  claim every index, series in tallies {
    series == (old tallies)[index].with_item_at(hour, series[hour])
      and series[hour].counts() == header.thresholds[index].counts(originals)
  }

  sorter.sort(originals, edit spread)
  spec sorted = spread
  header.grid.round(spread, edit levels)
  header.grid.restore(levels, edit spread)
  proof rounding_starts_spread(spread, sorted, header.grid)
  for index, threshold in header.thresholds {
    spec before = spread
    tally = threshold.tally(originals)
    threshold.keep_sides(tally, edit spread)
    proof next_threshold(spread, before, sorted, originals, header.grid, header.thresholds, index)
    tallies[index][hour] = tally
  }

  proof spread_is_finished(
    spread,
    sorted,
    originals,
    sorter.ranks[..spread.size],
    header.grid,
    header.thresholds,
  )
}

pub data Coded { models: List<u8>, blocks: List<List<u8>> }

pub fn encode(drafts: [Draft]) -> Coded {
  spread_model =
    model_of(drafts.size, (block, edit counts) => drafts[block].spreads.count_into(edit counts))
  rank_model =
    model_of(drafts.size, (block, edit counts) => drafts[block].ranks.count_into(edit counts))
  spread_encoder = entropy.Encoder.new(spread_model)
  rank_encoder = entropy.Encoder.new(rank_model)
  blocks = parallel.map(drafts, draft => {
    var bytes = List<u8>()
    cursor.put_length_prefixed(edit bytes, spread_encoder.encode(draft.spreads))
    cursor.put_length_prefixed(edit bytes, rank_encoder.encode(draft.ranks))
    bytes
  })

  var models = List<u8>()
  spread_model.write(edit models)
  rank_model.write(edit models)
  Coded { models, blocks }
}

// Builds a model from every block's counts, which are added up in this many parts.
const count_parts = 8

fn model_of(block_count: Size, count_block: pure fn(Int, edit [Int])) -> Model {
  Model.of_counts(
    parallel.fold(
      block_count,
      count_parts,
      List.filled(symbols.token_count, 0),
      (edit counts, block) => count_block(block, edit counts),
      (edit counts, take part) => {
        for token, count in part { counts[token] += count }
      },
    )
  )
}
