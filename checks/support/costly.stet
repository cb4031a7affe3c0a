// Forges small files that stand for as much as `max_values` lets in, and limits the work on them.

import smog { Archive, MeanAlert, Shape, Unreadable }
import tasks
import ../../src/alerts { Tally }
import ../../src/header { Header }
import ./forging { Means, Parts }

pub const max_values = 4_000_000

// A narrow place can cross at most this many thresholds.
pub const most_crossed = 254

// At every place and hour, one forecast is on each threshold that can be crossed.
pub data Forgery {
  is_narrow: Bool,
  shape: Shape,
  thresholds: Size,
  mean_alerts: Size = 0,
  are_all_ties: Bool = false,  // whether the mean alerts are all at 0, and differ in length instead
}

pub fn Forgery.file(self) -> List<u8> {
  var alert_rows = List<u8>()
  for index in 0..@thresholds {
    is_crossed = not @is_narrow or index < most_crossed
    alert_rows.extend(forging.steady_pair(Tally { above: 0, on: u8(is_crossed) }, is_short: false))
  }

  Parts {
    header: Header.new(@shape, 1.0, List.filled_by(@thresholds, index => F32(index + 1))),
    blocks: if @is_narrow { :narrow(1) } else { :general },
    streams: :zeros,
    alert_rows,
    means: if @mean_alerts > 0 { @means() } else { none },
  }.file()
}

// Unless they're all ties, each alert covers half of the hours, and only the first is at 0.
fn Forgery.means(self) -> Means {
  alerts = List.filled_by(@mean_alerts, index => if @are_all_ties {
    MeanAlert { hours: 2 + index, threshold: 0.0 }
  } else {
    MeanAlert { hours: @shape.hours / 2, threshold: F32(index) }
  })

  Means { alerts, count: 1, is_nudged: true }
}

fn Forgery.opens(self) -> Bool {
  _ = smog.open(@file(), max_values) catch Unreadable.too_many_values { return false }
  true
}

// Leaves nearly as many hours as `open` accepts.
pub fn Forgery.shorten(edit self) {
  while not @opens() { @shape.hours = @shape.hours * 99 / 100 }
}

// Returns whether opening a forgery and doing a job stays within some multiple of what reading may
// take. Isolated work runs on one core, so that's one core's allowance.
pub fn Forgery.is_affordable<E: Copy>(
  self,
  scale: Int,
  job: concurrent fn(Archive) fails E,
) -> Bool {
  file = @file()
  memory = scale * (40 * (max_values + file.size) + 60_000_000)
  limits = tasks.Limits { cpu: :total(30s * scale), memory }
  tasks.isolated(limits, () => job(smog.open(file, max_values))) catch tasks.StopReport(report) {
    Log.line("{self}: {report}")
    return false
  }

  true
}
