// Checks every value of some large copies against the forecasts that were first encoded.

import smog
import ../demo/country
import ../checks/support/promises

fn main() {
  check_country()
  check_copies_of_copies()
}

fn check_country() {
  values = country.make_up(400, 250)
  file = smog.encode(values, country.shape(400, 250), 0.5, country.thresholds)
  if file.size != 58_487_590 { panic("the country's file has the size that it had") }

  archive = smog.open(file, max_values: values.size)
  lighter = archive.lighter_copy(2.5)
  if lighter.size != 31_138_887 { panic("the country's copy has the size that it had") }
  promises.check(smog.open(lighter), values)
  promises.check(archive, values)

  with_means =
    smog.encode_with_means(values, archive.shape(), 0.5, country.thresholds, country.mean_alerts)
  if smog.open(with_means, max_values: values.size).lighter_copy(2.5).size != 57_920_229 {
    panic("max_values leaves enough time to round the country's means again")
  }
}

// This is a tenth of the country's run, with its mean alerts. The steps don't divide each other, so
// errors would add up to more than a limit if they could.
fn check_copies_of_copies() {
  (values, shape) = (country.make_up(400, 25), country.shape(400, 25))
  file = smog.encode_with_means(values, shape, 0.1, country.thresholds, country.mean_alerts)
  var size = file.size, archive = smog.open(file)
  for error_limit in [F32(0.35), 1.0, 2.7] {
    lighter = archive.lighter_copy(error_limit)
    if lighter.size >= size { panic("each copy is lighter than the last") }
    size = lighter.size
    archive = smog.open(lighter)
    if archive.error_limit() != error_limit { panic("a copy gives its new limit") }
    promises.check(archive, values)
  }
}
