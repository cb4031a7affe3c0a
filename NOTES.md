# Notes

## Open questions about the spec
- **Which side is a value on when it equals a threshold?** It's treated as a third side. A value that
  was below, on or above a threshold is still below, on or above it. Only a value that's above it
  counts as an alert.
- **Is the error limit absolute or relative?** It's absolute, in the values' own unit, and one limit
  covers the whole ensemble.
- **Which places are neighbors?** Places are numbered, and each is taken to be next to the one before
  it, as along a grid's row. Another numbering makes the file larger, and changes no value.
- **How many forecasts can there be?** The spec speaks of fifty. The format gives a forecast's number
  and an alert count one byte each, so it holds up to 255.
- **Can a value be missing?** No. A NaN or an infinity is refused. A finite marker such as -9999 is
  stored like any other value, and counts as a forecast.
- **Should `max_values` refuse a very long run of few forecasts?** It does, since each hour takes
  several hundred bytes to read. A real file with over 10,000 hours and under 32 forecasts can need
  a limit of up to 32 times its values, even if an earlier version opened it with less. The
  alternative is a separate limit on hours, which every caller would have to remember to set.

## Rules that must always hold
1. At every place and hour, each forecast stays on its original side of every alert threshold.
2. The alert probability that I read is exactly the one that the original forecasts gave.
3. No value comes back further from its original than the error limit.
4. Each rank order has every forecast exactly once.
5. One forecast's history is that forecast's own, so its episodes start and end when they first did.
6. A damaged file is refused. It doesn't give me wrong numbers, or crash my program.
7. A file that an earlier version wrote still opens, and gives the same answers.
8. With `max_values` set, a small file can't use up my memory, or keep my program busy for much
   longer than that many values would.

## Other rules that a user would notice
- A value comes back as the nearest multiple of a step, which is twice the error limit or up to 1%
  less. So a value that wasn't negative never comes back negative. The step can be smaller still for
  a limit under 1e-38 or over 6e29.
- A value that rounding would take onto or across a threshold comes back as the nearest F32 on its
  own side, such as 50.000004.
- A value more than 65,536 steps from zero comes back exactly. A zero's sign isn't kept.
- Forecasts that decode to the same value can be in any order in a rank order, whichever was higher.
  That order can differ between narrow and general blocks.
- An ensemble with no places, hours or forecasts is refused.
- An episode that's under way at the first or last hour only counts the hours that the file has.
- A file is in version 2 if it has at most 64 forecasts and at least 262,144 values, and a sample
  says that at least half of its blocks can be narrow, and that they'd be at most a quarter larger.
  Any other file is in version 1. The sample only has some of the places and hours, so a file in
  version 2 can turn out to have no narrow blocks.
- In version 2, a block is narrow if the forecasts at each place and hour span fewer than 255 steps,
  where a threshold that's among the place's values counts as up to two more. Also, the lowest can't
  move more than about 127 steps in an hour, or any value be more than about 65,000 steps from zero.
- The same input gives the same bytes on any number of cores.
