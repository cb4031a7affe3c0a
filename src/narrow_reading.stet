// Finds a file's narrow blocks, and hands their chains to narrow/chain_reading.stet. It doesn't
// hold the file's bytes, so each read is given them.

import cursor { Cursor }
import ./alert_table { AlertTable }
import ./byte_range { ByteRange, end_of }
import ./header { Header, block_places }
import ./narrow/chain_reading { Chain }
import ./narrow/chain_writing { chain_places }
import ./narrow/frequencies
import ./narrow/lane_coding
import ./narrow/quads
import ./unreadable { Unreadable }

pub type NarrowBlocks {
  coding: Coding,
  pub readonly is_narrow: List<Bool>,  // for each of the file's blocks
  chains: List<Chain>,
}

// A file that has no room for a decoder keeps its model, and makes one for each read.
type Coding = decoder(lane_coding.Decoder) | model(frequencies.Model)

pub spec fn NarrowBlocks.fit(self, header: Header, size: Int) -> Bool {
  chain_reading.can_be_narrow(header.shape)
    and @is_narrow.size == header.block_count()
    and every chain in @chains {
      chain.end <= size and chain.first_place < header.shape.places
    }
}

// `input` has to be a cursor over the whole file.
pub fn NarrowBlocks.read(edit input: Cursor, header: Header) -> NarrowBlocks {
  claim end_of(input) == end_of(old input)
  claim if succeeds { result.fit(header, end_of(input)) }

  if not chain_reading.can_be_narrow(header.shape) { fail Unreadable.malformed }

  model = frequencies.Model.read(edit input)
  var is_narrow = List<Bool>(), chains = List<Chain>()
  for block in 0..header.block_count() {
    invariant every chain in chains {
      chain.end <= end_of(input) and chain.first_place < header.shape.places
    }

    block_start = block * block_places
    kind = input.u8()
    if kind > 1 { fail Unreadable.malformed }
    is_narrow.push(kind == 1)
    if kind == 0 { continue }

    block_end = min(block_start + block_places, header.shape.places)
    for first_place in block_start..block_end by chain_places {
      ByteRange { start, end } = ByteRange.read(edit input)
      chains.push(Chain {
        start,
        end,
        first_place,
        places: min(chain_places, block_end - first_place),
      })
    }
  }

  chains.shrink_to_fit()
  NarrowBlocks { coding: :model(model), is_narrow, chains }
}

// Making a decoder checks the model's symbols, so it's done even if there's no room to keep it.
pub fn NarrowBlocks.prepare(edit self, has_room: Bool) fails Unreadable {
  :model(model) = @coding else return
  decoder = lane_coding.Decoder.new(model, quads.meaning_of)
  if has_room { @coding = :decoder(decoder) }
}

// Calls visit with each of some places that's in a narrow block, in any order.
pub inline fn NarrowBlocks.each_place(
  self,
  header: Header,
  table: AlertTable,
  file: [u8],
  first_place: Size,
  last_place: Size,
  visit: fn(Size, chain_reading.Place) fails Unreadable,
) {
  require first_place <= last_place < header.shape.places
  proved require @fit(header, file.size)

  first = @chains.partition_point(chain => chain.first_place + chain.places <= first_place)
  nearby = @chains[first..].first_items(last_place - first_place + 1)
  own = nearby[..nearby.partition_point(chain => chain.first_place <= last_place)]
  if own.is_empty() { return }

  var made: lane_coding.Decoder? = none
  decoder: read lane_coding.Decoder = match @coding {
    :decoder(kept) => kept
    :model(model) => {
      made = lane_coding.Decoder.new(model, quads.meaning_of)
      made else never
    }
  }

  source = chain_reading.Source { file, header, table, decoder }
  chain_reading.each_place(source, own, last_place, (place, decoded) => {
    if place >= first_place { visit(place, decoded) }
  })
}
