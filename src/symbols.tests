import cursor

pub fn model_of(tokens: Tokens) -> Model {
  var counts = List.filled(token_count, 0)
  tokens.count_into(edit counts)
  Model.of_counts(counts)
}

fn read_model(bytes: [u8]) -> Model {
  var input = cursor.new(bytes)
  Model.read(edit input)
}

test "a large number's symbol is its width" {
  var tokens = Tokens.new()
  for number in [u32(15), 16, 31, 32, 0xffff_ffff] { tokens.add(0, number) }
  expect tokens.tokens == [15, 16, 16, 17, symbol_count - 1]
  expect tokens.large == [16, 31, 32, 0xffff_ffff]
  expect extra_bits(16) == 4 and extra_bits(symbol_count - 1) == 31
}

test "a rare symbol can still be coded" {
  var counts = List.filled(token_count, 0)
  counts[0] = 1_000_000_000_000
  counts[2] = 1
  model = Model.of_counts(counts)
  expect model.row(0) == [1023, 0, 1] and model.row(1).is_empty()
}

test "a model reads back as it was written" (numbers: List<(Context, u32)>) {
  var tokens = Tokens.new(), bytes = List<u8>()
  for (context, number) in numbers { tokens.add(context, number) }
  model = model_of(tokens)
  model.write(edit bytes)
  expect read_model(bytes) == model
}

test "frequencies that can't make a table are refused" {
  expect read_model([1, 7, 1, 0x80, 0x08]).row(7) == [1024]
  expect read_model([1, 7, 2, 0x80, 0x08, 1]) fails Unreadable.malformed
  expect read_model([1, 7, 1, 0xff, 0x07]) fails Unreadable.malformed
  expect read_model([1, 7, symbol_count + 1]) fails Unreadable.malformed
  expect read_model([2, 7, 1, 0x80, 0x08, 7, 1, 0x80, 0x08]) fails Unreadable.malformed
}

test "a batch is added as its numbers would be" (numbers: List<(u8, u32)>) {
  limit: u32 = each(16, 17, 0xffff_ffff)
  var one_by_one = Tokens.new(), batch = Tokens.new()
  for (context, number) in numbers { one_by_one.add(context, number % limit) }
  batch.add_all(numbers.map(pair => pair.0), numbers.map(pair => pair.1 % limit))
  expect batch == one_by_one
}
