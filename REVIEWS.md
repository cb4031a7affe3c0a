# Reviews

## 2027-01-09, of e1e8d5f
I found two bugs, both in `lighter_copy`. Neither gives a wrong value, count or episode.

### Bugs
**1. A tiny file can keep `lighter_copy` busy for minutes, within `max_values`.**
- Input: one place, 400,000 hours and 50 forecasts. Every forecast is 19 at hour 0 and at each odd
  hour, and 21 at the others. Encode it with a limit of 0.5, no thresholds, and eight mean alerts at
  20, of 2, 4, … 16 hours. Open its 26,556 bytes with `max_values: 20_000_000`, and copy it with 10.5.
- Right answer: a copy in not much longer than that many values take, by rule 8 in NOTES.md, which
  "covers making one". `decode` takes 0.09 s, and without the mean alerts the copy takes 0.5 s.
- What it did: it took 87 s, and then returned the archive's own values.
- A 186-byte file took 137 s. It has the same shape, every value is 9 × 2^-132, and its mean alerts
  are at that value, of 2, 3, … 9 hours. Its limit is 0.5 × 2^-132, and the copy's is 10.5 × 2^-132.
- The time grows with `max_values`. With 80,000 hours and 4 million, as in test/costly_copies.sh,
  the two take 19 s and 27 s. All of that script's "costliest" files together take 23 s.

**2. A copy of a copy can be rounded again and still be larger.** This is minor.
- Input: one place and one forecast, of 17, 55 and 15, with a limit of 0.5, no thresholds, and a
  mean alert of 2 hours at 35. Copy it with 2.5, which gives 16, 55 and 15 in 79 bytes. Copy that
  with 7.5.
- Right answer: the same values, in 79 bytes. NOTES.md says that a copy keeps the archive's values
  if rounding them again "would give a larger file".
- What it did: it gave 20, 55 and 15, in 80 bytes.

### For the owner to decide
README.md or NOTES.md allows each of these, but they could hurt a user.
- **With mean alerts, a copy is often no lighter.** The country's run with its three keeps 90% to
  99% of its size for limits from 1.5 to 5, and all of it from 7.5 to 100. If its forecasts are whole
  numbers, none of 14 limits from 1 to 100 saves a byte. A larger limit can also make `encode_with_means`
  write more: 64 MB at 0.5, and 181 MB at 10.
- **A copy that saves nothing still uses up its limit, and the caller isn't told.** A tenth of the
  country's run at 0.5, copied with 1.5, has 71% of its size. Copied with 1 and then with 1.5, it
  has all of it, though the first copy changed no value.
- **`max_values` can silently stop a copy from being lighter.** That tenth, with eight mean alerts
  at 125.4, copies with 2.5 to 55% of its size. Opened with `max_values` at its own number of values,
  it copies to 100%.
- **A tool that adds in F32s can get other alerts from a copy.** For 24 hours at 35.4, on that tenth
  with the three mean alerts, such sums gave the wrong count at 8 of 250,000 places and hours in the
  copy at 2.5. They gave none from the originals, or from the file at 0.5.
- **A marker for a missing value lowers a probability.** 60 and -9999 give 0.5 for a threshold of 50.
- **`max_values` refuses some real files that have no more values than it.** Ten years of hours, for
  one place and forecast, don't open with 87,600.
- **A forged file can contradict itself and still be read.** One gave a history of 99 and 10, with
  no forecast above 50 at hour 0.

### What I tried, and found right
- 655 generated ensembles, each copied three times in turn, against exact sums of my own. I checked
  every value, side and probability, and samples of the spans, episodes, histories and rankings.
  They had 1 to 255 forecasts, 1 to 20,000 hours, both kinds of block, whole numbers and other ties,
  markers, values from 1e-45 to the largest F32, and thresholds on or beside values.
- 139 of those on one core without AVX-512, whose files had the same sizes and checksums.
- A copy cut short at every length, or given twice over, was refused. Of 6,000 forgeries of it, none
  panicked, and the lighter copies that I sampled gave their archives' answers.
- A NaN or an infinity at 200 positions in a large ensemble, each refused with its own index.
- The country's run, copied with 14 limits. Its sizes are those in README.md.
- README.md's three examples, in a new project, by `stet add`.

## 2027-01-09, of 49465dd
The review above looked mostly at copies, so this one looked at encoding and reading. I found three
bugs, all in memory or time, and no wrong value, count or episode. The two above are still open.

### Bugs
**1. Keeping many small archives open ends the program, with most of the memory free.**
- Input: one file for each of 17,000 towns. Each is `weather.make_up` of one place, 48 hours and 50
  forecasts, with a persistence of 10, a limit of 0.5 and a threshold of 35.4. That's 1,152 bytes.
  Open them all into a list, with `max_values: 2400`.
- Right answer: they open. An archive "stays encoded", and the files add up to 20 MB. Even their
  original values are only 163 MB.
- What it did: "The program ran out of memory", in `open`, with 3.4 GB in use on a 24 GB machine.
  15,000 open, and take 3 GB. Even a 43-byte file doesn't open in a task that's limited to 2 MB.

**2. With many thresholds, reading the probabilities takes far longer than decoding everything.**
- Input: the country's run with a limit of 0.5, and a threshold at each whole number from 0 to 199.
  Call `alert_count` for each place, then hour, then threshold, the order that bench/load.stet uses.
- Right answer: a few seconds, since SPEC.md says that a probability is cheap to read. With four
  thresholds, a call takes 3 ns. Here, `decode` and then sorting and counting gives the same in 6 s.
- What it did: it took 85 s. With 500 thresholds, a hundredth as many places took 4.5 s, and with
  1,000 they took 18 s. One threshold's whole map is still quick, at 0.02 s.

**3. A span of one hour decodes its place.** This is minor.
- Input: the country's run with a limit of 0.05 and its four thresholds. Call
  `alert_count_in_span(place, 30, 30, 9.0)` at every place.
- Right answer: about the 0.004 s that `alert_count` takes for the same answers. README.md says that
  a span decodes "nothing if the counts settle it", and one hour's count does.
- What it did: it took 6.2 s. `decode` takes 0.9 s.

### For the owner to decide
README.md or NOTES.md allows each of these, but they could hurt a user.
- **Each span decodes all of its place's hours.** Take a year of 16 places and 50 forecasts, with a
  limit of 0.05. Asking for every day's count took 268 s, and 14 s with a limit of 0.5. `decode` and
  then counting took 0.1 s.
- **Writing decoded values as decimals loses alerts.** A value just above 9 comes back as 9.000001.
  On a tenth of the country's run at 0.5, values with four decimals gave too low a count for that
  threshold at 252,426 of 480,000 places and hours, by up to 22 of 50.
- **A mean that's on its threshold in decimals can be an alert.** 13.8 and 16.2 are above 2 hours at
  15, as their F32s are. With that tenth rounded to one decimal, 1,296 of the 3,148 means that were
  exactly 15 over 24 hours were alerts.
- **A mean alert can make a rounded file four times as large as an exact one.** Raise every value of
  that tenth to at least 15, and give it the three mean alerts. It has 21 MB with a limit of 0, and
  3.5 MB with 0.5, but 80 to 86 MB with 0.01, 0.1, 0.3 or 1.

### What I tried, and found right
- 1,299 generated ensembles at the edges of narrow blocks: spreads of 250 to 258 steps, hourly jumps
  of 126 to 129, values near 65,536 steps, and up to 300 thresholds. About half were given a narrow
  model whatever the sample said. I checked every value, and samples of every reader's answers.
  Numbering the places backward changed no value.
- Files that five earlier commits wrote, 60 from each, gave the answers that they gave then.
- 48 files had the same checksums and answers in JavaScript, in Wasm, in a development build, with
  `--min`, without AVX-512, and on one to four cores.
- 2.16 billion values, in each kind of block, and a run of 2 million hours. I didn't check any more
  values than that, since my try at 4.3 billion outgrew this machine's memory.
- 60,000 forgeries in versions 1 to 3, of which 26,490 opened. None panicked. Where one could be
  decoded, its readers agreed on its values, and its copy gave its answers.
- 48 tasks that decoded, copied and encoded at once, with a fifth of them stopped partway.
- Time, size and the encoder's memory, for whole numbers, fill values, and maps that are mostly
  zeros. On those maps, narrow blocks were at most 10% larger than general ones.
