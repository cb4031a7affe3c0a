import random
import ../helpers/plain

const twos = Grid.new(1.0)

// Checks the corrected values, and returns how many were changed.
fn changed_count(originals: [F32], alerts: [MeanAlert]) -> Int {
  rounded = originals.map(value => twos.value(twos.level(value)))
  goals = alerts.map(alert => Goal { alert, sides: plain.sides(alert, originals) })
  var budget = Budget.unlimited()
  values = keep_sides(originals, rounded, goals, twos, edit budget) else rounded
  for goal in goals { expect plain.sides(goal.alert, values) == goal.sides }

  var changed = 0
  for hour, value in values {
    expect min(originals[hour], rounded[hour]) <= value <= max(originals[hour], rounded[hour])
    changed += Int(value != rounded[hour])
  }

  changed
}

test "only the values with the largest errors are corrected, if that's enough" {
  originals: List<F32> = [10.3, 10.95, 10.2, 9.9]
  expect changed_count(originals, [MeanAlert { hours: 4, threshold: 10.5 }]) == 0
  expect changed_count(originals, [MeanAlert { hours: 4, threshold: 10.2 }]) == 1
}

test "a mean that's on its threshold gets its original values, and no others change" {
  expect changed_count([0.3, 4.1, 4.1, 8.7], [MeanAlert { hours: 2, threshold: 4.1 }]) == 2
}

test "means that hover around several alerts keep their sides" (seed: u16) {
  var rng = random.new(seed)
  parts = F32([1, 4, 10, 1000][rng.below(4)])
  originals = List.filled_by(40, _ => 9.0 + (F32(rng.float()) * 2.0 * parts).round() / parts)
  alerts = List.filled_by(1 + rng.below(4), _ => MeanAlert {
    hours: rng.between(2, 12),
    threshold: 10.0 + F32(rng.between(-1, 1)) / parts,
  })

  _ = changed_count(originals, alerts)
}

// Each mean is on the threshold, so the errors cancel until one end is corrected. That takes the
// next mean off the threshold, and so on, for more rounds than there are.
test "a correction that spreads through a whole run still ends" {
  var originals = List.filled_by(200, hour => F32(if hour % 2 == 0 { 9.5 } else { 10.5 }))
  originals[199] = 10.25
  expect changed_count(originals, [MeanAlert { hours: 2, threshold: 10.0 }]) == 200
}
