// Compares how long jobs take, on a machine that may be busy with others.

import runtime
import tasks

fn cpu_micros() -> Int {
  runtime.read(:cpu_micros) else panic("a native build counts CPU time")
}

// Returns the CPU time that a job takes on one core, in seconds.
pub fn seconds_of<E: Copy>(job: concurrent fn() fails E) -> F64 {
  tasks.isolated(() => {
    start = cpu_micros()
    job()
    F64(cpu_micros() - start) / 1e6
  })
}

const tries = 3

// Returns whether one time is at most some multiple of another, and says so if it isn't. The
// machine's speed can change between the two, so it has several tries.
pub fn is_within<E>(name: Str, most: F64, ratio_of: fn() -> F64 fails E) -> Bool {
  var ratios = List<Text>()
  for _ in 0..tries {
    ratio = ratio_of()
    if ratio <= most { return true }
    ratios.push(ratio.to_fixed(2))
  }

  Log.line("{name}: the ratio of the times is over {most}, at {ratios.join(", ")}")
  false
}
