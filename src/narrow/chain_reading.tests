import random
import ../header { Shape }
import ./chain_writing { Writer }
import ./lane_coding { Encoder }

type Coded { header: Header, decoder: Decoder, alert_rows: List<u8>, chain: List<u8> }

// Codes up to four places as one chain, with a step of 1.
fn coded(shape: Shape, values: [F32], thresholds: [F32]) -> Coded {
  header = Header.new(shape, 0.5, thresholds)
  var writer = Writer.new(shape), counts = List.filled(lane_coding.token_count, 0)
  is_narrow = writer.draft(header, values)
  expect is_narrow
  writer.count_into(edit counts)
  model = quads.model_of(counts)
  var block = List<u8>()
  writer.encode(Encoder.new(model), edit block)
  var input = cursor.new(block)
  Coded {
    header,
    decoder: Decoder.new(model, quads.meaning_of),
    alert_rows: writer.alert_rows,
    chain: input.length_prefixed(),
  }
}

// Returns all the values, after checking that the last forecast's history agrees with them.
fn Coded.decoded(self) -> List<F32> {
  Shape { places, hours, forecasts } = @header.shape
  var alert_input = cursor.new(@alert_rows)
  table = AlertTable.read(edit alert_input, places, hours, @header.thresholds.size, true)
  file = @alert_rows + @chain
  source = Source { file, header: @header, table, decoder: @decoder }
  chain = Chain { start: @alert_rows.size, end: source.file.size, first_place: 0, places }
  var values = List.filled(places * hours * forecasts, F32(0)), history = List.filled(hours, F32(0))
  each_place(source, [chain], places - 1, (index, place) => {
    edit own = values.chunk(index, hours * forecasts)
    place.find_values(edit own)
    place.find_history(u8(forecasts - 1), edit history)
    expect history == own.chunks(forecasts).map(cell => cell[forecasts - 1])
  })

  values
}

test "whole numbers read back exactly, for any number of forecasts, with few ties or many" {
  shape = Shape { places: 3, hours: 5, forecasts: each(1, 2, 4, 5, 50, 61, 64) }
  distinct_values = each(3, 120)
  var rng = random.new(shape.forecasts)
  values = List.filled_by(15 * shape.forecasts, _ => F32(rng.below(distinct_values) - 9))
  expect coded(shape, values, [-8.0, 30.5]).decoded() == values
}

test "a threshold keeps apart the forecasts that share a level" {
  shape = Shape { places: 1, hours: 2, forecasts: 3 }
  values: List<F32> = [9.3, 9.0, 8.9, 8.6, 9.4, 9.2]
  expect coded(shape, values, [9.0]).decoded()
    == [9.000001, 9.0, 8.999999, 8.999999, 9.000001, 9.000001]
}

test "a chain that's cut short is refused" {
  shape = Shape { places: 2, hours: 2, forecasts: 6 }
  whole = coded(shape, List.filled_by(24, i => F32(i * i % 17)), [])
  for size in 0..whole.chain.size {
    expect Coded { ..whole, chain: whole.chain[..size] }.decoded() fails Unreadable.malformed
  }
}

test "a skip past the highest rank is refused" {
  var passes = [rows.zeros], skips = List.filled(lanes, u8(0))
  starts = List.filled(lanes, tier_start)
  skips[1] = 1
  find_passes(Layout.new(1, 3), 3, starts, skips, edit passes)
  expect passes[0][..3] == [0, 1, 0]
  skips[1] = 2
  expect find_passes(Layout.new(1, 3), 3, starts, skips, edit passes) fails Unreadable.malformed
}

test "a level that's out of range is refused" {
  header = Header.new(Shape { places: 1, hours: 1, forecasts: 2 }, 0.5, [])
  outermost = Int(keying.outermost_level(header.grid))
  var place = Place.new(header), values = [F32(0); 2]
  place.orders[0] = rows.counting
  (place.first_lowest, place.gaps[1]) = (outermost, 254)
  place.find_values(edit values)
  expect values[1].is_finite()

  (place.first_lowest, place.gaps[1]) = each((outermost + 1, u8(0)), (-outermost - 1, 0), (0, 255))
  expect place.find_values(edit values) fails Unreadable.malformed
  expect place.find_history(1, edit values[..1]) fails Unreadable.malformed
}
