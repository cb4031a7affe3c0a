// Says how common each symbol is in each context. A context only lists some of the symbols, and
// the others can't be coded in it. For each context, a file has:
//
//   varint            how many symbols it lists
//   for each symbol   a varint, which is 4 for each symbol that was left out before it, plus its
//                     frequency if that's below 4. Otherwise another varint has the frequency

import cursor { Cursor }
import leb128
import ../unreadable { Unreadable }

pub const context_count = 39
pub const symbol_count = 1 << 12

// A context's frequencies add up to `state_count`.
pub const state_bits = 9
pub const state_count = 1 << state_bits

pub type Context = Int where 0 <= it < context_count
pub type Symbol = Int where 0 <= it < symbol_count

pub data Share { symbol: Symbol, frequency: Int } where 1 <= frequency <= state_count
pub data Count { symbol: Symbol, count: Size }

pub type Model { pub readonly contexts: List<List<Share>> } where contexts.size == context_count
  claim every shares in @contexts { shares.sum(share => share.frequency) == state_count }

// Each context's symbols have to be in rising order. They all get a frequency of at least 1.
pub fn Model.of_counts(counts_in: fn(Context) -> List<Count>) -> Model {
  Model { contexts: List.filled_by(context_count, context => share_out(counts_in(context))) }
}

// Gives each state in turn to the symbol that gains most from it.
fn share_out(counts: [Count]) -> List<Share> {
  require 1 <= counts.size <= state_count
  claim result.sum(share => share.frequency) == state_count

  var shares = counts.map(counted => Share { symbol: counted.symbol, frequency: 1 })
  var bids = Heap<Bid>()
  for index, counted in counts {
    bids.push(Bid { index, count: counted.count, held: 1 }, outbids)
  }

  for given in counts.size..state_count {
    invariant shares.sum(share => share.frequency) == given

    best = bids.pop(outbids) else panic("every symbol always has a bid")
    shares[best.index].frequency += 1
    bids.push(Bid { ..best, held: best.held + 1 }, outbids)
  }

  shares
}

data Bid { index: Size, count: Size, held: Int }

// One more state saves a symbol about `count / (held + 0.5)` in all.
fn outbids(a: Bid, b: Bid) -> Bool { a.count * (2 * b.held + 1) > b.count * (2 * a.held + 1) }

pub fn Model.write(self, edit out: List<u8>) {
  for shares in @contexts {
    leb128.put(edit out, u64(shares.size))
    var next = 0
    for share in shares {
      is_small = share.frequency < 4
      leb128.put(
        edit out,
        u64(4 * (share.symbol - next) + if is_small { share.frequency } else { 0 }),
      )
      if not is_small { leb128.put(edit out, u64(share.frequency)) }
      next = share.symbol + 1
    }
  }
}

pub fn Model.read(edit input: Cursor) -> Model {
  Model { contexts: List.filled_by(context_count, _ => read_shares(edit input)) }
}

fn read_shares(edit input: Cursor) -> List<Share> {
  claim if succeeds { result.sum(share => share.frequency) == state_count }

  var shares = List<Share>(), next = 0, left = state_count
  for _ in 0..input.varint_size() {
    invariant shares.sum(share => share.frequency) + left == state_count

    code = input.varint_size()
    symbol = Symbol.of(next + code / 4) else fail Unreadable.malformed
    frequency = if code % 4 > 0 { code % 4 } else { input.varint_size() }
    if not (1 <= frequency <= left) { fail Unreadable.malformed }
    shares.push(Share { symbol, frequency })
    (next, left) = (symbol + 1, left - frequency)
  }

  if left != 0 { fail Unreadable.malformed }
  shares
}
