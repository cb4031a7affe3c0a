// Damages and forges files, and reads what comes of that.

import ../smog { Archive, Unreadable }
import ../src/envelope

// Changes each byte of a file in turn, and cuts it short at each.
pub fn expect_damage_is_refused(file: [u8]) {
  for at in 0..file.size {
    var changed = copy file
    changed[at] ^= u8(1) << (at % 8)
    expect smog.open(changed) fails
    expect smog.open(file[..at]) fails
  }
}

// Returns all of a file but its checksum, to be changed and then resealed.
pub fn unsealed(file: [u8]) -> List<u8> { copy file[..file.size - 4] }

pub fn resealed(body: [u8]) -> List<u8> {
  var file = copy body
  envelope.seal(edit file)
  file
}

// Tries each reader even if another has refused the file. Those that answer have to agree.
pub fn read_everything(file: List<u8>) fails Unreadable {
  archive = smog.open(file, max_values: 100_000)
  shape = archive.shape()
  (place, forecast) = (shape.places - 1, shape.forecasts - 1)
  read_last_place(archive) catch _ {}
  for threshold in archive.thresholds() {
    _ = archive.episodes(place, forecast, threshold) catch _ {}
    _ = archive.alert_probability_in_span(place, 0, shape.hours - 1, threshold) catch _ {}
  }

  for alert in archive.mean_alerts() {
    _ = archive.mean_alert_probability(place, shape.hours - 1, alert) catch _ {}
    _ = archive.mean_alert_probability_in_span(place, 0, shape.hours - 1, alert) catch _ {}
    _ = archive.mean_episodes(place, forecast, alert) catch _ {}
  }

  history = archive.history(place, forecast) catch _ { List<F32>() }
  whole = archive.forecast(forecast) catch _ { List<F32>() }
  values = archive.decode()
  expect values.size == shape.value_count()
  expect whole == values.chunks(shape.forecasts).map(cell => cell[forecast])
  expect history == whole.last_items(shape.hours)
  expect archive.forecast(0).size == shape.places * shape.hours
}

fn read_last_place(archive: Archive) {
  shape = archive.shape()
  for threshold in archive.thresholds() {
    probability = archive.alert_probability(shape.places - 1, shape.hours - 1, threshold)
    expect probability <= 1.0
  }

  for ranking in archive.rankings(shape.places - 1) {
    expect ranking.order.sorted() == List.filled_by(shape.forecasts, i => u8(i))
  }
}
