// Encodes an ensemble. Inside its envelope, a file has:
//
//   the header
//   two models       for the general blocks
//   a model          for the narrow blocks, only in version 2
//   the alert table
//   each block       in version 2, after a byte that's 0 if it's general, and 1 if it's narrow
//
// General blocks can hold any ensemble, and version 1 has no others. Narrow blocks are many times
// faster, but need a cell to fit in a row of 64 bytes.

import parallel
import ./envelope
import ./general_blocks { Draft }
import ./header { BlockKind, Header, Refused }
import ./narrow/chain_writing { Writer }
import ./narrow/frequencies { Model }
import ./narrow/lane_coding { Encoder }

// Blocks that follow each other. They're one job, so that they can share their scratch space.
type Stretch {
  alert_rows: List<u8> = [],
  kinds: List<BlockKind> = [],
  narrow_blocks: List<List<u8>> = [],
  drafts: List<Draft> = [],
}

const stretch_count = 256

// With a model, every block that can be narrow is. Without one, the file is in version 1.
pub fn write(header: Header, values: [F32], narrow_model: Model?) -> List<u8> fails Refused {
  require header.shape.value_count() == values.size

  encoder = narrow_model.map(model => Encoder.new(model))
  stretch_size = header.block_count().ceil_div(stretch_count)
  var stretches = parallel.filled_by(header.block_count().ceil_div(stretch_size), stretch => {
    first = stretch * stretch_size
    Stretch.new(header, values, first, min(first + stretch_size, header.block_count()), encoder)
  })

  var drafts = List<Draft>()
  for edit stretch in stretches { drafts.append(stretch.drafts.take()) }
  general = general_blocks.encode(drafts)

  var file = envelope.start(if narrow_model is none { 1 } else { 2 })
  header.write(edit file)
  file.extend(general.models)
  if narrow_model is some(model) { model.write(edit file) }
  for stretch in stretches { file.extend(stretch.alert_rows) }

  var next_general = 0
  for stretch in stretches {
    var next_narrow = 0
    for kind in stretch.kinds {
      if narrow_model is not none { file.push(u8(Int(kind))) }
      match kind {
        :general => {
          file.extend(general.blocks[next_general])
          next_general += 1
        }
        :narrow => {
          file.extend(stretch.narrow_blocks[next_narrow])
          next_narrow += 1
        }
      }
    }
  }

  envelope.seal(edit file)
  file
}

fn Stretch.new(
  header: Header,
  values: [F32],
  first: Size,
  end: Size,
  encoder: Encoder?,
) -> Stretch {
  var stretch = Stretch {}, writer = encoder.map(_ => Writer.new(header.shape))
  for block in first..end {
    own = values.chunk_up_to(block, header.block_size())
    if encoder is some(narrow_encoder)
        and edit writer is some(narrow)
        and narrow.draft(header, own) {
      stretch.kinds.push(:narrow)
      stretch.alert_rows.extend(narrow.alert_rows)
      var bytes = List<u8>()
      narrow.encode(narrow_encoder, edit bytes)
      stretch.narrow_blocks.push(bytes)
      continue
    }

    // A block with a value that isn't finite is never narrow.
    if find_not_finite(own) is some(at) {
      fail Refused.not_finite(block * header.block_size() + at)
    }

    stretch.kinds.push(:general)
    stretch.drafts.push(Draft.new(header, own, edit stretch.alert_rows))
  }

  stretch
}

simd fn find_not_finite(values: [F32]) -> Size? {
  for at, value in values {
    if not value.is_finite() { return at }
  }

  none
}
