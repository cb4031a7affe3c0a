# Notes

## Open questions about the spec
None.

## Rules that must always hold
1. At every place and hour, each forecast stays on its original side of every alert threshold. Its
   means, taken from the values that I read back, stay on their sides of every mean alert.
2. Every count and probability that I read is exactly the one that the original forecasts gave, for
   an hour or a span, and for a threshold or a mean alert.
3. No value comes back further from its original than the error limit.
4. Each rank order has every forecast exactly once.
5. One forecast's history is that forecast's own, so its episodes start and end when they first did,
   for mean alerts too.
6. A damaged file is refused. It doesn't give me wrong numbers, or crash my program.
7. A file that an earlier version wrote still opens, and gives the same answers.
8. With `max_values` set, a small file can't use up my memory, or keep my program busy for much
   longer than that many values would. Making a copy takes at most about twenty times as long as a
   copy of that many values with no alerts.
9. A copy gives the same counts, probabilities and episodes as the archive that it was made from,
   and making it changes none of that archive's answers.
10. An open archive holds at most about 10 KB, plus 40 times its file's size.

They all hold for a copy, and for a copy of a copy, whose originals are still the forecasts that
were first encoded.

## Other rules that a user would notice
### Encoding
- An ensemble with no places, hours or forecasts is refused. A finite marker for a missing value,
  such as -9999, is stored like any other value, and counts as a forecast.
- A mean alert's length is from 2 to the ensemble's hours, and its threshold is finite. Any other is
  refused with a reason. An archive lists them by length and then by threshold, without repeats.
- When several things are wrong, the reason is the first of these: the shape, the error limit, a
  threshold, the number of values, a mean alert, and a value that isn't finite.
- The same input gives the same bytes on any number of cores. How the places are numbered changes no
  value.

### Values
- A value or a mean that equals a threshold is on a third side, and stays on it. It isn't an alert.
- A value comes back as the nearest multiple of a step, which is twice the error limit or up to 1%
  less. The step can be smaller still for a limit under 1e-38 or over 6e29, or in a copy.
- A value that rounding would take onto or across a threshold comes back as the nearest F32 on its
  own side.
- Where rounding would change the side of one of a forecast's means at a place, some of its values
  there are moved toward their originals. All others come back as they would without mean alerts.
- Another tool gets the means' sides if it adds the values exactly, as F64s do for ordinary
  concentrations. A sum in F32s can round to another side.
- A value more than 65,536 steps from zero comes back exactly.
- A value that wasn't negative never comes back negative. A zero's sign isn't kept.
- Forecasts that decode to the same value can be in any order in a rank order, whichever was higher.
  That order can differ between narrow and general blocks.

### Reading
- A mean alert and an hourly threshold don't imply each other. Asking about either fails if the file
  wasn't given it.
- An hour before a mean alert's first full length has no mean, and asking for its count or
  probability fails. A span leaves such hours out, and fails if it has no others.
- A span counts each forecast once. If its counts settle it, its time only depends on its length.
- An episode that's under way at the first or last hour only counts the hours that the file has.

### Memory and time
- Reading takes at most about 40 bytes for each of `max_values`, 60 MB for each core, and 40 times
  the file's size. Making a copy takes at most about twice that.
- Each place's hours after its first 10,000 count against `max_values` too, as 32 values each. So a
  real file with more hours and under 32 forecasts can need a limit of up to 32 times its values,
  even if an earlier version opened it with less.
- A file with about a byte or more for each of `max_values` can take longer to copy than rule 8's
  twenty times, just to decode.
- To keep rule 10, a file of under about 60 KB does without some tables, so reading its general
  blocks takes about twice as long. One of under about 2.5 KB with narrow blocks makes their table
  again for each read, which adds about 0.3 ms. `encode` seldom gives those to a file so small.

### Blocks and versions
- Blocks can be narrow if an ensemble has at most 64 forecasts and at least 262,144 values, and a
  sample says that at least half of them can be, and that they'd be at most a quarter larger. The
  sample only has some of the places and hours, so it can turn out that none is.
- Each block is then narrow if the forecasts at each place and hour span fewer than 255 steps, where
  a threshold that's among the place's values counts as up to two more. Also, the lowest can't move
  more than about 127 steps in an hour, or any value be more than about 65,000 steps from zero.
- A file is in version 2 if its blocks can be narrow, and otherwise in version 1. With mean alerts,
  it's in version 3, and has the blocks that it would have without them. A copy whose limit isn't
  the one that its values were last rounded with is in version 4. A release of this package
  from before a version can't open it.

### Copies
- A copy has its archive's shape, thresholds and mean alerts, and gives the new limit as its own.
  With the archive's own limit, it has the same bytes. If `decode` fails, it fails in the same way.
- A copy's values are what encoding the archive's values would give, with the new limit less the
  archive's. So the rules above on values, blocks and versions apply to that difference, and what
  they call an original is the archive's value.
- A copy keeps the archive's values instead if any of these is so:
  - That difference wouldn't give a larger step, or would give a larger file.
  - A forged file has infinite values, or counts that its values contradict.
  - The places, times the hours, times the alerts are more than 8 times `max_values`, plus a
    million. A threshold is one alert, and a mean alert is one for each forecast.
  - The work would take over 270 steps for each of `max_values`, plus 20 million. Steps are counted
    and not timed, so any machine gives the same bytes. Work on means is counted as it's done, so a
    copy can take that long and still keep its values.
