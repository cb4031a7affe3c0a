import random

// Checks a batch against a plain stable sort, and takes its repairs through their skips and back.
fn expect_repairs(unsorted: Batch) {
  var keys = copy unsorted, orders = [rows.counting; batch_size]
  passes = sort(edit keys, edit orders)
  for cell, own in unsorted {
    plain = rows.counting.sorted_by(rank => own[rank])
    expect orders[cell][..] == plain and keys[cell][..] == own.sorted()
    for rank, old_rank in plain {
      expect passes[cell][rank] == own[..old_rank].count(key => key > own[old_rank])
    }

    starts = rows.of(rank => {
      if rank == 0 or keys[cell][rank] != keys[cell][rank - 1] { tier_start } else { 0 }
    })

    expect passes_of(skips_of(passes[cell], starts), starts) == passes[cell]
  }

  var undo_batch = [rows.zeros; undo_batch_size]
  undo_batch[2..2 + batch_size].copy_from(passes)
  expect old_ranks(undo_batch)[2..2 + batch_size] == orders[..]
}

test "a repair, worked by hand" {
  // The low tier passes over forecast 0 to take 1, and then over 2 as well to take 3.
  unsorted = rows.of(lane => [u8(9), 5, 9, 5].get(lane) else 255)
  expect count_descents(unsorted) == 2 and count_descents(rows.of(lane => u8(64 - lane))) == 125

  var keys = [unsorted; batch_size], orders = [rows.counting; batch_size]
  passes = sort(edit keys, edit orders)[0]
  starts = rows.of(rank => if [0, 2, 4].has(rank) { tier_start } else { 0 })
  expect orders[0][..4] == [1, 3, 0, 2] and passes[..4] == [1, 2, 0, 0]
  expect skips_of(passes, starts)[..4] == [1, 1, 0, 0]
}

test "any keys are repaired as a plain sort would" (keys: Batch) { expect_repairs(keys) }

test "orders that are nearly right, or all wrong, are repaired" {
  noise = each(1, 3, 20, 190)
  tier_size = each(1, 5, 40)
  var rng = random.new(noise), keys = empty_batch
  for cell in 0..2 {
    keys[cell] = rows.of(lane => u8((lane + rng.below(noise)) / tier_size))
  }

  expect_repairs(keys)

  keys[3] = rows.of(lane => u8((lanes - lane) / tier_size))
  expect_repairs(keys)
}

test "any passes that stay in the row give each rank once" (numbers: UndoBatch) {
  var passes = copy numbers
  for cell in 0..undo_batch_size {
    passes[cell] = rows.of(lane => u8(numbers[cell][lane] % (lanes - lane)))
  }

  for ranks in old_ranks(passes) { expect ranks.sorted() == rows.counting[..] }
}
