// Limits the work of making a copy. It counts steps and not time, so that a copy has the same bytes
// on any machine. A step is about a nanosecond of one core, for the values that are slowest.

pub data OverBudget {}

pub type Budget { pub readonly left: i128 } where left >= 0

pub fn Budget.new(steps: i128) -> Budget {
  require steps >= 0

  Budget { left: steps }
}

// No work could use this up.
pub fn Budget.unlimited() -> Budget { Budget.new(1 << 100) }

// What it costs to start a loop, and make its lists.
const start_steps = 50

// Pays for a loop over some items.
pub inline fn Budget.spend(edit self, items: Size, steps_each: Size) fails OverBudget {
  steps = start_steps + i128(items) * steps_each
  if steps > @left { fail OverBudget {} }
  @left -= steps
}
