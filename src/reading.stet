// Finds the parts of a file, which writing.stet describes, and decodes its blocks.

import cursor { Cursor }
import ./alert_table { AlertTable }
import ./alerts { Tally }
import ./entropy
import ./envelope
import ./header { Header, Shape, block_places }
import ./neighbors { Slots }
import ./rank_order { RankOrder }
import ./ranks
import ./spreads
import ./symbols { Model }
import ./unreadable { Unreadable }

// Where a stream is in the file.
data Span { start: Size, end: Size }
data Block { spreads: Span, ranks: Span }

pub type Contents {
  file: List<u8>,
  pub readonly header: Header,
  spread_decoder: entropy.Decoder,
  rank_decoder: entropy.Decoder,
  alerts: AlertTable,
  blocks: List<Block>,
}

pub fn Contents.read(take file: List<u8>, max_values: Size) -> Contents fails Unreadable {
  read_parts(file, max_values) catch cursor.Error(_) { fail Unreadable.malformed }
}

fn read_parts(take file: List<u8>, max_values: Size) -> Contents {
  var input = envelope.open(file)
  header = Header.read(edit input)
  value_count = header.shape.value_count() else fail Unreadable.malformed
  if value_count > max_values { fail Unreadable.too_many_values }

  spread_decoder = entropy.Decoder.new(Model.read(edit input))
  rank_decoder = entropy.Decoder.new(Model.read(edit input))
  alerts =
    AlertTable.read(edit input, header.shape.places, header.shape.hours, header.thresholds.size)
  var blocks = List<Block>()
  for _ in 0..header.block_count() {
    blocks.push(Block { spreads: Span.read(edit input), ranks: Span.read(edit input) })
  }

  if not input.is_at_end() { fail Unreadable.malformed }
  Contents { file, header, spread_decoder, rank_decoder, alerts, blocks }
}

fn Span.read(edit input: Cursor) -> Span {
  size = input.length_prefixed().size
  Span { start: input.position() - size, end: input.position() }
}

pub inline fn Contents.tally(self, place: Size, hour: Size, threshold: Size) -> Tally {
  @alerts.tally(@file, place, hour, threshold, u8(@header.shape.forecasts))
}

// Returns how many forecasts were above a threshold at a place, for each hour.
pub fn Contents.alert_counts(self, place: Size, threshold: Size) -> List<u8> {
  List.filled_by(@header.shape.hours, hour => @tally(place, hour, threshold).above)
}

// Decodes the block that has `last_place`, from its start to the end of that place. It calls visit
// with each cell's place, hour, spread and rank order.
pub inline fn Contents.each_cell(self, last_place: Size, visit: fn(Size, Size, [F32], RankOrder)) {
  Shape { hours, forecasts, .. } = @header.shape
  block = @blocks[last_place / block_places]
  first_place = last_place - last_place % block_places
  highest = @header.grid.highest_level()
  var spread_input = @spread_decoder.reader(@file[block.spreads.start..block.spreads.end])
  var rank_input = @rank_decoder.reader(@file[block.ranks.start..block.ranks.end])
  var spread_coder = spreads.Coder.new(hours, forecasts)
  var rank_reader = ranks.Reader.new(hours, forecasts)
  var spread = List.filled(forecasts, F32(0)), levels = List.filled(forecasts, i32(0))

  for place in first_place..=last_place {
    for hour in 0..hours {
      slots = Slots.new(place - first_place, hour)
      spread_coder.read(slots, edit spread_input, highest, edit levels)
      @restore(place, hour, levels, edit spread)
      rank_reader.read(slots, spread, edit rank_input)
      spread_input.check_in_bounds()
      rank_input.check_in_bounds()
      visit(place, hour, spread, rank_reader.slots[slots.own])
    }
  }
}

// Turns a cell's levels into its spread.
fn Contents.restore(self, place: Size, hour: Size, levels: [i32], edit spread: [F32]) {
  @header.grid.restore(levels, edit spread)
  for i, threshold in @header.thresholds {
    threshold.keep_sides(@tally(place, hour, i), edit spread)
  }
}
