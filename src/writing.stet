// Encodes an ensemble, as the file that versions.stet describes.

import parallel
import ./budget { Budget, OverBudget }
import ./envelope
import ./general_blocks { Draft }
import ./header { Header, Refused }
import ./mean_writing
import ./means { MeanAlert }
import ./narrow/chain_writing { Writer }
import ./narrow/frequencies { Model }
import ./narrow/lane_coding { Encoder }
import ./versions { Features }

// Blocks that follow each other. They're one job, so that they can share their scratch space.
type Stretch {
  kinds_and_chains: List<u8> = [],  // empty in a file without narrow blocks
  alert_rows: List<u8> = [],
  drafts: List<Draft> = [],
}

// The file so far, which each stretch's kinds and chains go straight into. The rest has to wait,
// since it comes after the general blocks' models, and those need every draft.
type Output { file: List<u8>, alert_rows: List<u8> = [], drafts: List<Draft> = [] }

// Stretches are encoded in waves. Each wave is added to the file while the next is encoded, so that
// no core waits for that, and the file is never in memory twice.
const wave_count = 8
const stretches_per_wave = 64

// With a model, every block that can be narrow is. Without one, they're all general. The mean
// alerts have to be as `means.in_order` returns them.
pub fn write(
  header: Header,
  values: [F32],
  narrow_model: Model?,
  mean_alerts: [MeanAlert] = [],
) -> List<u8> fails Refused {
  proved require every alert in mean_alerts { alert.suits(header.shape.hours) }

  write_within(header, values, narrow_model, mean_alerts, Budget.unlimited()) catch OverBudget(_) {
    panic("an unlimited budget doesn't run out")
  }
}

// Does the same, with a budget for the mean alerts. Only their cost depends much on the values.
pub fn write_within(
  header: Header,
  values: [F32],
  narrow_model: Model?,
  mean_alerts: [MeanAlert],
  budget: Budget,
) -> List<u8> fails Refused | OverBudget {
  require header.shape.value_count() == values.size
  proved require every alert in mean_alerts { alert.suits(header.shape.hours) }

  features = Features {
    has_narrow_blocks: narrow_model is not none,
    has_mean_alerts: not mean_alerts.is_empty(),
  }

  var file = envelope.start(header, features)
  if narrow_model is some(model) { model.write(edit file) }

  encoder = narrow_model.map(model => Encoder.new(model))
  blocks = header.block_count()
  stretch_size = blocks.ceil_div(wave_count * stretches_per_wave)
  var output = Output { file }, wave = List<Stretch>()
  for first in 0..blocks by stretch_size * stretches_per_wave {
    count = min((blocks - first).ceil_div(stretch_size), stretches_per_wave)
    var finished = wave.take()
    (wave, _) = parallel.both_complete(
      () => parallel.filled_by(count, nth => {
        start = first + nth * stretch_size
        Stretch.new(header, values, start, min(start + stretch_size, blocks), encoder)
      }),
      () => output.add(finished.take()),
    )
  }

  output.add(wave)
  general = general_blocks.encode(output.drafts.take())
  file = take output.file
  file.extend(general.models)
  file.extend(output.alert_rows)
  for block in general.blocks { file.extend(block) }
  if features.has_mean_alerts {
    mean_writing.write(header, mean_alerts, values, budget, edit file)
  }

  envelope.seal(edit file)
  file
}

fn Output.add(edit self, take later: List<Stretch>) {
  for stretch in take later {
    @file.extend(stretch.kinds_and_chains)
    @alert_rows.extend(stretch.alert_rows)
    @drafts.append(take stretch.drafts)
  }
}

fn Stretch.new(
  header: Header,
  values: [F32],
  first: Size,
  end: Size,
  encoder: Encoder?,
) -> Stretch {
  var stretch = Stretch {}, writer = encoder.map(_ => Writer.new(header.shape))
  for block in first..end {
    own = values.chunk_up_to(block, header.block_size())
    if encoder is some(narrow_encoder) and edit writer is some(narrow) {
      is_narrow = narrow.draft(header, own)
      stretch.kinds_and_chains.push(u8(is_narrow))
      if is_narrow {
        stretch.alert_rows.extend(narrow.alert_rows)
        narrow.encode(narrow_encoder, edit stretch.kinds_and_chains)
        continue
      }
    }

    // A block with a value that isn't finite is never narrow.
    if find_not_finite(own) is some(at) {
      fail Refused.not_finite(block * header.block_size() + at)
    }

    stretch.drafts.push(Draft.new(header, own, edit stretch.alert_rows))
  }

  stretch
}

pub simd fn find_not_finite(values: [F32]) -> Size? {
  claim (result is none) == every value in values { value.is_finite() }

  for at, value in values {
    if not value.is_finite() { return at }
  }

  none
}
