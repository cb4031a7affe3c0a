import cursor

fn read_model(bytes: [u8]) -> Model {
  var input = cursor.new(bytes)
  Model.read(edit input)
}

test "states are shared by the counts, and a symbol that was never seen gets one" {
  shares = share_out([
    Count { symbol: 3, count: 3_000_000 },
    Count { symbol: 7, count: 0 },
    Count { symbol: 9, count: 1_000_000 },
  ])

  expect shares.map(share => (share.symbol, share.frequency)) == [(3, 383), (7, 1), (9, 128)]
}

test "a model reads back as it was written" (first: u16, rest: List<u16>) {
  counts = ([first] + rest).first_items(state_count)
  model = Model.of_counts(context => {
    List.filled_by(counts.size, i => Count { symbol: 7 * i + context, count: counts[i] })
  })

  var bytes = List<u8>()
  model.write(edit bytes)
  expect read_model(bytes) == model
}

test "frequencies that can't make a table are refused" {
  others = [u8(1), 0, 0x80, 0x04].repeat(context_count - 1)
  expect read_model([1, 0xfc, 0x7f, 0x80, 0x04] + others) succeeds
  expect read_model([1, 0x80, 0x80, 1, 0x80, 0x04] + others) fails Unreadable.malformed
  expect read_model([1, 0, 0xff, 0x03] + others) fails Unreadable.malformed
  expect read_model([2, 0, 0x80, 0x04, 1] + others) fails Unreadable.malformed
  expect read_model([2, 0, 0x80, 0x04, 0, 0] + others) fails Unreadable.malformed
  expect read_model([0] + others) fails Unreadable.malformed
}
