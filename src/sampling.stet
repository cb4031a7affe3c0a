// Decides from a sample of an ensemble whether to use narrow blocks, and learns their model there,
// so that encoding takes only one pass over the rest.

import parallel
import ./general_blocks { Draft }
import ./header { Header }
import ./narrow/chain_writing { Writer }
import ./narrow/frequencies { Model }
import ./narrow/lane_coding { Encoder }
import ./narrow/quads
import ./narrow/rows

// With fewer values than this, making the tables takes longer than they save.
const least_values = 1 << 16

const most_sampled_blocks = 64
const sample_parts = 4

// One in this many sampled blocks is also coded both ways, to compare their sizes.
const trial_spacing = 16

// Returns a model if most blocks can be narrow, and that makes them at most a quarter larger.
pub fn choose_narrow_model(header: Header, values: [F32]) -> Model? {
  if header.shape.forecasts > rows.lanes or values.size < least_values { return none }

  sampled = min(most_sampled_blocks, header.block_count())
  blocks = List.filled_by(sampled, nth => {
    values.chunk_up_to((2 * nth + 1) * header.block_count() / (2 * sampled), header.block_size())
  })

  (model, narrow) = learn(header, blocks)
  if 2 * narrow.size < sampled { return none }

  trial_count = narrow.size.ceil_div(trial_spacing)
  trials = List.filled_by(
    trial_count,
    nth => blocks[narrow[(2 * nth + 1) * narrow.size / (2 * trial_count)]],
  )
  if 4 * narrow_size(header, model, trials) > 5 * general_size(header, trials) { return none }
  model
}

data Counted { counts: List<Int>, narrow: List<Int> }

// Returns a model for the blocks that can be narrow, and their positions.
pub fn learn(header: Header, blocks: [[F32]]) -> (Model, List<Int>) {
  part_size = blocks.size.ceil_div(sample_parts)
  var parts = parallel.filled_by(blocks.size.ceil_div(part_size), part => {
    var writer = Writer.new(header.shape)
    var counted = Counted { counts: List.filled(lane_coding.token_count, 0), narrow: [] }
    for nth, block in blocks.chunk_up_to(part, part_size) {
      if not writer.draft(header, block) { continue }
      writer.count_into(edit counted.counts)
      counted.narrow.push(part * part_size + nth)
    }

    counted
  })

  var total = parts.remove(0)
  for part in parts {
    for token, count in part.counts { total.counts[token] += count }
    total.narrow.extend(part.narrow)
  }

  (quads.model_of(total.counts), total.narrow)
}

// These two estimate how many bytes the whole ensemble's blocks and models would take.

fn narrow_size(header: Header, model: Model, trials: [[F32]]) -> Int {
  encoder = Encoder.new(model)
  sizes = parallel.map(trials, block => {
    var writer = Writer.new(header.shape)
    if not writer.draft(header, block) { panic("this block was narrow before") }
    var bytes = List<u8>()
    writer.encode(encoder, edit bytes)
    bytes.size
  })

  var model_bytes = List<u8>()
  model.write(edit model_bytes)
  model_bytes.size + sizes.sum() * header.block_count() / trials.size
}

fn general_size(header: Header, trials: [[F32]]) -> Int {
  coded = general_blocks.encode(parallel.map(trials, block => {
    var alert_rows = List<u8>()
    Draft.new(header, block, edit alert_rows)
  }))

  coded.models.size + coded.blocks.sum(block => block.size) * header.block_count() / trials.size
}
