// Finds the parts of a file, which writing.stet describes, and decodes its blocks.

import cursor { Cursor }
import ./alert_table { AlertTable }
import ./alerts { Tally }
import ./entropy
import ./envelope
import ./header { BlockKind, Header, Shape, block_places }
import ./narrow/chain_reading
import ./narrow/chain_writing { chain_places }
import ./narrow/frequencies
import ./narrow/lane_coding
import ./narrow/quads
import ./narrow/rows
import ./neighbors { Slots }
import ./rank_order { RankOrder }
import ./ranks
import ./spreads
import ./symbols { Model }
import ./unreadable { Unreadable }

// Where a stream is in the file.
data Span { start: Size, end: Size }
data Streams { spreads: Span, ranks: Span }

// A narrow block's span has all of its chains.
type Block = general(Streams) | narrow(Span)

pub type Contents {
  file: List<u8>,
  pub readonly header: Header,
  spread_decoder: entropy.Decoder,
  rank_decoder: entropy.Decoder,
  narrow_decoder: lane_coding.Decoder?,
  alerts: AlertTable,
  blocks: List<Block>,
}

pub fn Contents.read(take file: List<u8>, max_values: Size) -> Contents fails Unreadable {
  read_parts(file, max_values) catch cursor.Error(_) { fail Unreadable.malformed }
}

fn read_parts(take file: List<u8>, max_values: Size) -> Contents {
  var (version, input) = envelope.open(file)
  header = Header.read(edit input)
  value_count = header.shape.value_count() else fail Unreadable.malformed
  if value_count > max_values { fail Unreadable.too_many_values }

  spread_decoder = entropy.Decoder.new(Model.read(edit input))
  rank_decoder = entropy.Decoder.new(Model.read(edit input))
  narrow_decoder = if version == 1 {
    none
  } else {
    if header.shape.forecasts > rows.lanes { fail Unreadable.malformed }
    lane_coding.Decoder.new(frequencies.Model.read(edit input), quads.meaning_of)
  }

  alerts = AlertTable.read(
    edit input,
    header.shape.places,
    header.shape.hours,
    header.thresholds.size,
    can_be_short: version > 1,
  )
  var blocks = List<Block>()
  for first_place in 0..header.shape.places by block_places {
    kind = if version == 1 {
      BlockKind.general
    } else {
      BlockKind.all.get(input.u8()) else fail Unreadable.malformed
    }

    blocks.push(Block.read(edit input, kind, min(block_places, header.shape.places - first_place)))
  }

  if not input.is_at_end() { fail Unreadable.malformed }
  Contents { file, header, spread_decoder, rank_decoder, narrow_decoder, alerts, blocks }
}

fn Block.read(edit input: Cursor, kind: BlockKind, places: Size) -> Block {
  match kind {
    :general => :general(Streams { spreads: Span.read(edit input), ranks: Span.read(edit input) })
    :narrow => {
      start = input.position()
      for _ in 0..places by chain_places { _ = input.length_prefixed() }
      :narrow(Span { start, end: input.position() })
    }
  }
}

fn Span.read(edit input: Cursor) -> Span {
  size = input.length_prefixed().size
  Span { start: input.position() - size, end: input.position() }
}

pub inline fn Contents.tally(self, place: Size, hour: Size, threshold: Size) -> Tally {
  @alerts.tally(@file, place, hour, threshold, u8(@header.shape.forecasts))
}

// Returns how many forecasts were above a threshold at a place, for each hour.
pub fn Contents.alert_counts(self, place: Size, threshold: Size) -> List<u8> {
  List.filled_by(@header.shape.hours, hour => @tally(place, hour, threshold).above)
}

// Finds one forecast's history at a place, and at as many after it as there's room for. They all
// have to be in one block.
pub fn Contents.find_histories(self, first_place: Size, forecast: Size, edit values: [F32])
    fails Unreadable {
  hours = @header.shape.hours
  last_place = first_place + values.size / hours - 1
  match @blocks[first_place / block_places] {
    :general(streams) => @each_cell(streams, last_place, (place, hour, spread, order) => {
      if place >= first_place {
        values[(place - first_place) * hours + hour] = spread[order.rank_of(forecast)]
      }
    })
    :narrow(chains) => @each_place(chains, first_place, last_place, (place, edit decoded) => {
      decoded.find_history(u8(forecast), edit values.chunk(place - first_place, hours))
    })
  }
}

// Finds all of a block's values.
pub fn Contents.find_values(self, block: Size, edit values: [F32]) fails Unreadable {
  Shape { hours, forecasts, .. } = @header.shape
  first_place = block * block_places
  last_place = first_place + values.size / (hours * forecasts) - 1
  match @blocks[block] {
    :general(streams) => @each_cell(streams, last_place, (place, hour, spread, order) => {
      edit cell = values.chunk((place - first_place) * hours + hour, forecasts)
      for rank, forecast in order.forecasts { cell[forecast] = spread[rank] }
    })
    :narrow(chains) => @each_place(chains, first_place, last_place, (place, edit decoded) => {
      decoded.find_values(edit values.chunk(place - first_place, hours * forecasts))
    })
  }
}

// Calls visit with a place's spread and rank order for each hour.
pub inline fn Contents.each_ranking(self, place: Size, visit: fn([F32], [u8])) fails Unreadable {
  match @blocks[place / block_places] {
    :general(streams) => @each_cell(streams, place, (cell_place, _, spread, order) => {
      if cell_place == place { visit(spread, order.forecasts) }
    })
    :narrow(chains) => @each_place(chains, place, place, (_, edit decoded) => {
      decoded.each_ranking((_, spread, order) => visit(spread, order))
    })
  }
}

// Decodes as much of a narrow block as it takes to call visit with each of some places.
inline fn Contents.each_place(
  self,
  chains: Span,
  first_place: Size,
  last_place: Size,
  visit: fn(Size, edit chain_reading.Place) fails Unreadable,
) {
  decoder = @narrow_decoder else panic("only a file with this model has narrow blocks")
  var rest = cursor.new(@file[chains.start..chains.end]), decoded = chain_reading.Place.new(@header)
  for chain_start in first_place.round_down(block_places)..=last_place by chain_places {
    bytes = rest.length_prefixed() catch _ { panic("the chains' sizes were checked") }
    if chain_start + chain_places <= first_place { continue }

    places = min(chain_places, @header.shape.places - chain_start)
    var input = chain_reading.Input.new(@header, decoder, bytes, places)
    for place in chain_start..min(chain_start + places, last_place + 1) {
      decoded.read(edit input, (edit sides) => sides.read(@header, @alerts, @file, place))
      if place >= first_place { visit(place, edit decoded) }
    }
  }
}

// Decodes a general block from its start to the end of `last_place`. It calls visit with each
// cell's place, hour, spread and rank order.
inline fn Contents.each_cell(
  self,
  block: Streams,
  last_place: Size,
  visit: fn(Size, Size, [F32], RankOrder),
) {
  Shape { hours, forecasts, .. } = @header.shape
  first_place = last_place - last_place % block_places
  highest = @header.grid.highest_level()
  var spread_input = @spread_decoder.reader(@file[block.spreads.start..block.spreads.end])
  var rank_input = @rank_decoder.reader(@file[block.ranks.start..block.ranks.end])
  var spread_coder = spreads.Coder.new(hours, forecasts)
  var rank_reader = ranks.Reader.new(hours, forecasts)
  var spread = List.filled(forecasts, F32(0)), levels = List.filled(forecasts, i32(0))

  for place in first_place..=last_place {
    for hour in 0..hours {
      slots = Slots.new(place - first_place, hour)
      spread_coder.read(slots, edit spread_input, highest, edit levels)
      @restore(place, hour, levels, edit spread)
      rank_reader.read(slots, spread, edit rank_input)
      spread_input.check_in_bounds()
      rank_input.check_in_bounds()
      visit(place, hour, spread, rank_reader.slots[slots.own])
    }
  }
}

// Turns a cell's levels into its spread.
fn Contents.restore(self, place: Size, hour: Size, levels: [i32], edit spread: [F32]) {
  @header.grid.restore(levels, edit spread)
  for i, threshold in @header.thresholds {
    threshold.keep_sides(@tally(place, hour, i), edit spread)
  }
}
