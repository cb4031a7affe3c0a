// Finds and decodes the blocks that general_blocks.stet describes. It doesn't hold the file's
// bytes, so each read is given them.

import cursor { Cursor }
import ./alert_table { AlertTable }
import ./byte_range { ByteRange, end_of }
import ./entropy
import ./general_sides { Sides }
import ./header { Header, Shape, block_places }
import ./neighbors { Slots }
import ./rank_order { RankOrder }
import ./ranks
import ./spreads

pub data Streams { spreads: ByteRange, ranks: ByteRange }

pub spec fn are_in_file(blocks: [Streams?], file_size: Int) -> Bool {
  every block in blocks {
    if block is some(streams) {
      streams.spreads.end <= file_size and streams.ranks.end <= file_size
    }
  }
}

// Returns where each block's streams are, with none for a narrow block.
pub inline fn find_streams(
  edit input: Cursor,
  block_count: Size,
  is_narrow: fn(Size) -> Bool,
) -> List<Streams?> {
  claim end_of(input) == end_of(old input)
  claim if succeeds {
    result.size == block_count and are_in_file(result, end_of(input))
  }

  var blocks = List<Streams?>()
  for block in 0..block_count {
    if is_narrow(block) {
      blocks.push(none)
    } else {
      blocks.push(Streams {
        spreads: ByteRange.read(edit input),
        ranks: ByteRange.read(edit input),
      })
    }
  }

  blocks.shrink_to_fit()
  blocks
}

pub data GeneralBlocks {
  spread_decoder: entropy.Decoder,
  rank_decoder: entropy.Decoder,
  streams: List<Streams?>,
}

pub spec fn GeneralBlocks.fit(self, header: Header, file_size: Int) -> Bool {
  @streams.size == header.block_count() and are_in_file(@streams, file_size)
}

// Calls visit with the place, hour, spread and rank order of each cell that's at one of some places
// and in a general block.
pub inline fn GeneralBlocks.each_cell(
  self,
  header: Header,
  table: AlertTable,
  file: [u8],
  first_place: Size,
  last_place: Size,
  visit: fn(Size, Size, [F32], RankOrder),
) {
  require last_place < header.shape.places

  for block in first_place / block_places..=last_place / block_places {
    streams = @streams[block] else continue
    last_here = min(last_place, (block + 1) * block_places - 1)
    @decode_block(header, table, file, streams, last_here, (place, hour, spread, order) => {
      if place >= first_place { visit(place, hour, spread, order) }
    })
  }
}

// Does the same for one block, from its start to the end of `last_place`.
inline fn GeneralBlocks.decode_block(
  self,
  header: Header,
  table: AlertTable,
  file: [u8],
  block: Streams,
  last_place: Size,
  visit: fn(Size, Size, [F32], RankOrder),
) {
  Shape { hours, forecasts, .. } = header.shape
  first_place = last_place - last_place % block_places
  highest = header.grid.highest_level()
  var spread_input = @spread_decoder.reader(file[block.spreads.start..block.spreads.end])
  var rank_input = @rank_decoder.reader(file[block.ranks.start..block.ranks.end])
  var spread_coder = spreads.Coder.new(hours, forecasts)
  var rank_reader = ranks.Reader.new(hours, forecasts)
  var spread = List.filled(forecasts, F32(0)), levels = List.filled(forecasts, i32(0))

  for place in first_place..=last_place {
    invariant rank_reader.forecasts == forecasts and rank_reader.slots.size == hours

    sides = Sides.read(header, table, file, place)
    for hour in 0..hours {
      invariant rank_reader.forecasts == forecasts and rank_reader.slots.size == hours

      slots = Slots.new(place - first_place, hour)
      spread_coder.read(slots, edit spread_input, highest, edit levels)
      restore(header, table, file, sides, hour, levels, edit spread)
      rank_reader.read(slots, spread, edit rank_input)
      spread_input.check_in_bounds()
      rank_input.check_in_bounds()

      // So what's returned for this cell is on this cell's own sides.
      prove is_restored(header, table, file, place, hour, levels, spread)
      visit(place, hour, spread, rank_reader.slots[slots.own])
    }
  }
}

// Whether a spread has its levels' values, on the sides that the alert table gives a cell's ranks.
spec fn is_restored(
  header: Header,
  table: AlertTable,
  file: [u8],
  place: Int,
  hour: Int,
  levels: [i32],
  spread: [F32],
) -> Bool {
  levels.size == spread.size and every rank, level in levels {
    rounded = header.grid.value(level)
    table.is_restored(
      file,
      header.thresholds,
      levels.size,
      place,
      hour,
      rank,
      rounded,
      spread[rank],
    )
  }
}

// Turns a cell's levels into its spread.
fn restore(
  header: Header,
  table: AlertTable,
  file: [u8],
  sides: Sides,
  hour: Size,
  levels: [i32],
  edit spread: [F32],
) {
  require levels.size == spread.size == header.shape.forecasts
  proved require sides.are_for(header, table, file)

  claim if succeeds {
    is_restored(header, table, file, sides.place, hour, levels, spread)
  }

  header.grid.restore(levels, edit spread)
  sides.keep(header, table, file, hour, edit spread)
}
