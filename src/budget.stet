// Decides whether a copy can afford to round its values again, and has every price that it pays.
//
// A copy mustn't take over twenty times as long as one of `max_values` values with no alerts. But
// an alert takes only a few bytes of a file, while the encoder checks each threshold at every place
// and hour, and each mean alert for every forecast there. So a copy gets a budget. It pays in
// advance for the work that its shape and alerts decide, and then for its means as it goes, since
// their cost depends on the values.
//
// Work is counted in steps and not timed, so that a copy has the same bytes on any machine. A step
// is about a nanosecond of one core, for the values that are slowest. Changing any number here
// changes which copies keep their values.

import parallel
import ./header { Shape }

// A copy with no alerts takes about 17 steps for each value, so twenty times that is 340. The
// budget leaves a fifth of those spare, since the prices are only estimates.
// checks/copy_times.stet and checks/drawn_copy_times.stet time real copies against the twenty.
const steps_per_value = 270

// This much is too short a time to matter, however low `max_values` is.
const free_steps = 20_000_000

// What a copy pays in advance.
const cell_steps = 130     // to decode and encode a place and hour
const forecast_steps = 50  // for each forecast there
const alert_steps = 10     // to check and count a threshold or a mean alert there
const row_steps = 200      // to write, index and compare an alert's rows at a place

// What it pays as it goes, for one forecast at one place. The price is for each hour that the work
// goes over, or for each correction.
pub table Work | steps: Size {
  rounding     | 10   // to gather and round the forecast's values
  rough_sides  | 5    // to find which side of an alert their means are on
  exact_sides  | 25   // to do that again, if a mean was too near the threshold to tell
  moving       | 5    // to find the values that have to move for an alert, in one round
  correcting   | 500  // to work out and write a correction. Only tiny numbers make it so slow
}

// Each of those also has to start a loop, and make its lists.
const start_steps = 50

// In a vector, comparing a value with an alert takes half a step.
const comparisons_per_step = 2

// Memory has a limit of its own. A check, which is one threshold or one forecast's mean at a place
// and hour, takes a few bytes.
const checks_per_value = 8
const free_checks = 1_000_000

// What a copy has to encode, and the limit that its archive was opened with.
pub data Load { shape: Shape, thresholds: Size, mean_alerts: Size, max_values: Size }

pub fn Load.fits_in_memory(self) -> Bool {
  Shape { places, hours, forecasts } = @shape
  checks_per_cell = @thresholds + @mean_alerts * forecasts
  checks_per_cell <= (checks_per_value * @max_values + free_checks) / (places * hours)
}

// Returns what's left of a copy's budget, or none if it can't pay this much.
pub fn Load.pay_in_advance(self) -> Budget? {
  Shape { places, hours, forecasts } = @shape
  alerts = @thresholds + @mean_alerts
  steps_per_cell = cell_steps
    + forecasts * forecast_steps
    + alerts * alert_steps
    + @thresholds * forecasts / comparisons_per_step
  steps_per_place = i128(hours) * steps_per_cell + alerts * row_steps
  left = i128(@max_values) * steps_per_value + free_steps - places * steps_per_place
  if left < 0 { none } else { Budget.new(left) }
}

pub data OverBudget {}

pub type Budget { left: i128 } where left >= 0

pub fn Budget.new(steps: i128) -> Budget {
  require steps >= 0

  Budget { left: steps }
}

// No work could use this up. It's for encoding that isn't a copy.
pub fn Budget.unlimited() -> Budget { Budget.new(1 << 100) }

// Pays for some hours or corrections. Each can also be compared with some alerts.
pub inline fn Budget.pay(edit self, work: Work, count: Size, comparisons: Int = 0)
    fails OverBudget {
  require comparisons >= 0

  steps = start_steps + i128(count) * (work.steps + comparisons.ceil_div(comparisons_per_step))
  if steps > @left { fail OverBudget {} }
  @left -= steps
}

// Does a job for each part of some values. Each gets an equal share of the budget, so that they can
// be done on any cores. Those that need more are then done again in turn, with all that's left.
pub inline fn Budget.share_among<T: Owned>(
  self,
  parts: [[F32]],
  job: pure fn([F32], edit Budget) -> T fails OverBudget,
) -> List<T> fails OverBudget {
  tries = parallel.map(parts, own => {
    var share = Budget.new(@left / parts.size)
    done: T? = job(own, edit share) catch OverBudget(_) { none }
    (done, share.left)
  })

  var rest = Budget.new(tries.sum(((_, left)) => left)), results = List<T>()
  for nth, (done, _) in take tries { results.push(done else job(parts[nth], edit rest)) }
  results
}
