# Reviews

## 2027-01-09, of e1e8d5f
I found two bugs, both in `lighter_copy`. Neither gives a wrong value, count or episode.

### Bugs
**1. A tiny file can keep `lighter_copy` busy for minutes, within `max_values`.**
- Input: one place, 400,000 hours and 50 forecasts. Every forecast is 19 at hour 0 and at each odd
  hour, and 21 at the others. Encode it with a limit of 0.5, no thresholds, and eight mean alerts at
  20, of 2, 4, … 16 hours. Open its 26,556 bytes with `max_values: 20_000_000`, and copy it with 10.5.
- Right answer: a copy in not much longer than that many values take, by rule 8 in NOTES.md, which
  "covers making one". `decode` takes 0.09 s, and without the mean alerts the copy takes 0.5 s.
- What it did: it took 87 s, and then returned the archive's own values.
- A 186-byte file took 137 s. It has the same shape, every value is 9 × 2^-132, and its mean alerts
  are at that value, of 2, 3, … 9 hours. Its limit is 0.5 × 2^-132, and the copy's is 10.5 × 2^-132.
- The time grows with `max_values`. With 80,000 hours and 4 million, as in test/costly_copies.sh,
  the two take 19 s and 27 s. All of that script's "costliest" files together take 23 s.

**2. A copy of a copy can be rounded again and still be larger.** This is minor.
- Input: one place and one forecast, of 17, 55 and 15, with a limit of 0.5, no thresholds, and a
  mean alert of 2 hours at 35. Copy it with 2.5, which gives 16, 55 and 15 in 79 bytes. Copy that
  with 7.5.
- Right answer: the same values, in 79 bytes. NOTES.md says that a copy keeps the archive's values
  if rounding them again "would give a larger file".
- What it did: it gave 20, 55 and 15, in 80 bytes.

### For the owner to decide
README.md or NOTES.md allows each of these, but they could hurt a user.
- **With mean alerts, a copy is often no lighter.** The country's run with its three keeps 90% to
  99% of its size for limits from 1.5 to 5, and all of it from 7.5 to 100. If its forecasts are whole
  numbers, none of 14 limits from 1 to 100 saves a byte. A larger limit can also make `encode_with_means`
  write more: 64 MB at 0.5, and 181 MB at 10.
- **A copy that saves nothing still uses up its limit, and the caller isn't told.** A tenth of the
  country's run at 0.5, copied with 1.5, has 71% of its size. Copied with 1 and then with 1.5, it
  has all of it, though the first copy changed no value.
- **`max_values` can silently stop a copy from being lighter.** That tenth, with eight mean alerts
  at 125.4, copies with 2.5 to 55% of its size. Opened with `max_values` at its own number of values,
  it copies to 100%.
- **A tool that adds in F32s can get other alerts from a copy.** For 24 hours at 35.4, on that tenth
  with the three mean alerts, such sums gave the wrong count at 8 of 250,000 places and hours in the
  copy at 2.5. They gave none from the originals, or from the file at 0.5.
- **A marker for a missing value lowers a probability.** 60 and -9999 give 0.5 for a threshold of 50.
- **`max_values` refuses some real files that have no more values than it.** Ten years of hours, for
  one place and forecast, don't open with 87,600.
- **A forged file can contradict itself and still be read.** One gave a history of 99 and 10, with
  no forecast above 50 at hour 0.

### What I tried, and found right
- 655 generated ensembles, each copied three times in turn, against exact sums of my own. I checked
  every value, side and probability, and samples of the spans, episodes, histories and rankings.
  They had 1 to 255 forecasts, 1 to 20,000 hours, both kinds of block, whole numbers and other ties,
  markers, values from 1e-45 to the largest F32, and thresholds on or beside values.
- 139 of those on one core without AVX-512, whose files had the same sizes and checksums.
- A copy cut short at every length, or given twice over, was refused. Of 6,000 forgeries of it, none
  panicked, and the lighter copies that I sampled gave their archives' answers.
- A NaN or an infinity at 200 positions in a large ensemble, each refused with its own index.
- The country's run, copied with 14 limits. Its sizes are those in README.md.
- README.md's three examples, in a new project, by `stet add`.
