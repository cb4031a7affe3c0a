# Notes

## Open questions about the spec
None.

## Rules that must always hold
1. At every place and hour, each forecast stays on its original side of every alert threshold.
2. The alert probability that I read is exactly the one that the original forecasts gave.
3. No value comes back further from its original than the error limit.
4. Each rank order has every forecast exactly once.
5. One forecast's history is that forecast's own, so its episodes start and end when they first did.
6. A damaged file is refused. It doesn't give me wrong numbers, or crash my program.
7. A file that an earlier version wrote still opens, and gives the same answers.
8. With `max_values` set, a small file can't use up my memory, or keep my program busy for much
   longer than that many values would. For a copy, that's about twenty times as long as with no
   alerts.
9. Each forecast's means, taken from the values that I read back, are on their original sides of
   every mean alert.
10. Every count, probability and episode for a mean alert or a span is exactly what the original
    forecasts gave.
11. A copy gives the same counts, probabilities and episodes as the file that it was made from, for
    hourly thresholds, mean alerts and spans.
12. Making a copy changes no answer of the archive that it was made from.
13. An open archive holds at most about 10 KB, plus 40 times its file's size.

Rules 1 to 8 hold for a file with mean alerts too. They all hold for a copy, and for a copy of a
copy, whose originals are still the forecasts that were first encoded. Rule 8 covers making one.

## Other rules that a user would notice
- A value or a mean that equals a threshold is on a third side. One that was below, on or above the
  threshold is still below, on or above it. Only one that's above it counts as an alert.
- The error limit is absolute, in the values' own unit, and one limit covers the whole ensemble.
- Each place is taken to be next to the one numbered before it, as along a grid's row. Another
  numbering makes the file larger, and changes no value.
- There can be up to 255 forecasts.
- No value can be missing. A NaN or an infinity is refused. A finite marker such as -9999 is stored
  like any other value, and counts as a forecast.
- `max_values` can refuse a very long run of few forecasts. A real file with over 10,000 hours and
  under 32 forecasts can need a limit of up to 32 times its values, even if an earlier version
  opened it with less.
- A file of under about 2.5 KB with narrow blocks makes their table again for each read, which adds
  about 0.3 ms. `encode` seldom gives narrow blocks to a file so small.
- A forged file whose counts contradict each other needn't be refused.
- A mean alert's length is from 2 to the ensemble's hours, and its threshold is finite. Any other is
  refused with a reason. An archive lists them by length and then by threshold, without repeats.
- A mean at an hour is the exact mean of that many hours, ending with that one. An earlier hour than
  the first full length has no mean, and asking for its count or probability fails.
- A mean alert and an hourly threshold don't imply each other. Asking about either fails if the file
  wasn't given it.
- A span includes its first and last hours, and counts each forecast once. Hours with no mean are
  left out, and a span with no others fails. One that's empty or goes past the end panics.
- A program that gives no mean alerts compiles as it did, and gets the same bytes.
- A value comes back as the nearest multiple of a step, which is twice the error limit or up to 1%
  less. The step can be smaller still for a limit under 1e-38 or over 6e29, or in a copy.
- Where that would change the side of one of a forecast's means at a place, its values at that place
  needn't be multiples of the step. All others come back as they would without mean alerts.
- A value that wasn't negative never comes back negative.
- A value that rounding would take onto or across a threshold comes back as the nearest F32 on its
  own side, such as 50.000004. A mean alert can move it from there toward its original.
- A value more than 65,536 steps from zero comes back exactly. A zero's sign isn't kept.
- Forecasts that decode to the same value can be in any order in a rank order, whichever was higher.
  That order can differ between narrow and general blocks.
- An ensemble with no places, hours or forecasts is refused.
- An episode that's under way at the first or last hour only counts the hours that the file has.
- A file with mean alerts is in version 3, and has the blocks that it would have without them.
- Any other file is in version 2 if it has at most 64 forecasts and at least 262,144 values, and a
  sample says that at least half of its blocks can be narrow, and that they'd be at most a quarter
  larger. The rest are in version 1. The sample only has some of the places and hours, so a file in
  version 2 can turn out to have no narrow blocks.
- Where a sample chose narrow blocks, a block is narrow if the forecasts at each place and hour span
  fewer than 255 steps, where a threshold that's among the place's values counts as up to two more.
  Also, the lowest can't move more than about 127 steps in an hour, or any value be more than about
  65,000 steps from zero.
- The same input gives the same bytes on any number of cores.
- A copy has its archive's shape, thresholds and mean alerts, and gives the new limit as its own. A
  limit that's smaller than the archive's, or isn't finite, is refused with a reason.
- Any file that opens can be copied. If `decode` fails, copying fails in the same way.
- A copy's limit is measured from the original forecasts, so it only gets lighter above twice its
  archive's limit.
- A copy's values are what encoding the archive's values would give, with the new limit less the
  archive's. So the rules above on values, blocks and versions apply to that difference, and what
  they call an original is the archive's value.
- A copy keeps the archive's values if that wouldn't give a larger step, or would give a larger file.
  So it's never larger than a copy that keeps them, which is at most 5 bytes larger than the
  archive's file. With the archive's own limit, it has the same bytes.
- It also keeps them if a forged file has infinite values, or counts that its values contradict.
- It also keeps them if rounding them again would break rule 8. That's when the places, times the
  hours, times the alerts are more than 8 times `max_values`, plus a million. A threshold is one
  alert, and a mean alert is one for each forecast.
- It's also when the work would take over 270 steps for each of `max_values`, plus 20 million. A
  step is about a nanosecond. They're counted and not timed, so any machine gives the same bytes.
  Work on means is counted as it's done, so a copy can take that long and still keep its values.
- A copy whose limit isn't the one that its values were last rounded with is in version 4, which
  puts its limit in front of a file in an earlier version.
