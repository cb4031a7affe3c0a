// Decides from a sample of an ensemble whether to use narrow blocks, and learns their model there,
// so that encoding takes only one pass over the rest.

import parallel
import random
import ./general_blocks { Draft }
import ./header { Header, Shape, block_places }
import ./narrow/chain_writing { Writer }
import ./narrow/frequencies { Model }
import ./narrow/lane_coding { Encoder }
import ./narrow/quads
import ./narrow/rows

// With fewer values than this, making the tables takes longer than they save.
const least_values = 1 << 18

const most_pieces = 64
const most_piece_hours = 256
const learning_parts = 4

// One piece in this many is also coded both ways, to compare their sizes.
const trial_spacing = 16

// Returns a model if most blocks can be narrow, and that makes them at most a quarter larger.
pub fn choose_narrow_model(header: Header, values: [F32]) -> Model? {
  if header.shape.forecasts > rows.lanes or values.size < least_values { return none }
  Sample.new(header, values).choose()
}

// Pieces from all through an ensemble. A piece is a block, or some of a long block's hours, and
// `header` is for blocks of that length.
pub type Sample { values: [F32], shape: Shape, header: Header, pieces: List<Piece> }

pub data Piece { first_place: Size, first_hour: Size }

pub fn Sample.new(header: Header, values: [F32]) -> Sample {
  hours = min(header.shape.hours, most_piece_hours)
  windows = header.shape.hours / hours
  pieces = scattered(header.block_count() * windows, most_pieces).map(index => {
    Piece { first_place: index / windows * block_places, first_hour: index % windows * hours }
  })

  Sample { values, shape: header.shape, header: header.with_hours(hours), pieces }
}

// Returns at most `most` of the numbers below `count`, one from each equal part of them. Evenly
// spaced ones could all be in one column of a map. The seed is fixed, so a file's bytes repeat.
fn scattered(count: Size, most: Size) -> List<Int> {
  taken = min(count, most)
  var rng = random.new(0)
  List.filled_by(taken, nth => rng.between(nth * count / taken, (nth + 1) * count / taken - 1))
}

fn Sample.values_of(self, piece: Piece) -> List<F32> {
  size = @header.shape.hours * @shape.forecasts
  var values = List<F32>()
  values.reserve(block_places * size)
  for place in piece.first_place..min(piece.first_place + block_places, @shape.places) {
    values.extend(@values[@shape.index(place, piece.first_hour, 0)..][..size])
  }

  values
}

fn Sample.choose(self) -> Model? {
  Learned { model, narrow } = @learn()
  if 2 * narrow.size < @pieces.size { return none }

  trial_count = narrow.size.ceil_div(trial_spacing)
  trials = scattered(narrow.size, trial_count).map(nth => @values_of(narrow[nth]))
  if @narrow_size(model, trials) > 1.25 * @general_size(trials) { return none }
  model
}

// The pieces that can be narrow, and a model for them.
pub data Learned { model: Model, narrow: List<Piece> }

pub fn Sample.learn(self) -> Learned {
  var parts = parallel.map(@pieces.chunks(@pieces.size.ceil_div(learning_parts)).list(), pieces => {
    var writer = Writer.new(@header.shape), narrow = List<Piece>()
    var counts = List.filled(lane_coding.token_count, 0)
    for piece in pieces {
      if not writer.draft(@header, @values_of(piece)) { continue }
      writer.count_into(edit counts)
      narrow.push(piece)
    }

    (counts, narrow)
  })

  var (counts, narrow) = parts.remove(0)
  for (part_counts, part_narrow) in parts {
    for token, count in part_counts { counts[token] += count }
    narrow.extend(part_narrow)
  }

  Learned { model: quads.model_of(counts), narrow }
}

fn Sample.narrow_size(self, model: Model, trials: [List<F32>]) -> F64 {
  encoder = Encoder.new(model)
  blocks = parallel.map(trials, values => {
    var writer = Writer.new(@header.shape), bytes = List<u8>()
    if not writer.draft(@header, values) { panic("this piece was narrow before") }
    writer.encode(encoder, edit bytes)
    bytes
  })

  var model_bytes = List<u8>()
  model.write(edit model_bytes)
  @whole_size(model_bytes, blocks, trials)
}

fn Sample.general_size(self, trials: [List<F32>]) -> F64 {
  drafts = parallel.map(trials, values => {
    if values.any(value => not value.is_finite()) { panic("a narrow piece's values are finite") }

    var alert_rows = List<u8>()
    Draft.new(@header, values, edit alert_rows)
  })

  coded = general_blocks.encode(drafts)
  @whole_size(coded.models, coded.blocks, trials)
}

// Estimates how many bytes the whole ensemble would take, from what the trials were coded as.
fn Sample.whole_size(self, models: [u8], blocks: [List<u8>], trials: [List<F32>]) -> F64 {
  scale = F64(@values.size) / F64(trials.sum(values => values.size))
  F64(models.size) + scale * F64(blocks.sum(block => block.size))
}
