# Notes

## Rules that must always hold
1. A setting that we're given keeps every pipe above the safety margin in every hour that has a
   temperature, at the lowest temperature and strongest wind that any row gives that hour. A leg's
   setting does so for the hours in its window. A setting after insulating, for the house or for a leg,
   does so for all the other pipes too.
2. No lower whole degree would do, so a leg's setting, insulated or not, is never above the main
   recommendation. If no setting will do, we're told so, and none is recommended.
3. Every missing hour of weather is counted, and no other is. On a trip's dates, every hour from the
   weather's earliest row to its latest is counted in exactly one leg, under either Hours or Missing.
4. The fast estimates are within 0.001 degree of plain arithmetic, and the costs within 0.001%.
5. The pipe that's blamed really is too cold one degree lower.
6. A bad line in our files, or readings that can't support a fit, stop the command. They never turn
   into advice.
7. We're never advised or offered a setting without a warning when one of our readings, taken with the
   house at least that warm, shows a pipe at or below freezing plus the margin. For a leg's setting,
   that goes for the readings dated in its window, and after insulating, for the other pipes' readings.
8. No allowed exposure matches a spot's readings better than the fitted one, beyond rounding.

## Other rules

### Files and options
- A time counts for the hour that it falls in. Times with an offset are printed in UTC.
- A cell that's blank, `M`, `NA` or `NaN` has no value.
- The `--no-value` code can be any finite number, even 0, and is matched by value. It doesn't excuse a
  bad time or a bad value in the rest of its row.
- A second `--no-value` is refused even if it has the same code. Any other option keeps its last value.
- A temperature outside -130 to 160 °F, or a wind outside 0 to 410 km/h, is refused as a bad line,
  unless it's that code in the weather.
- A file is refused if a column that the command needs is there twice.
- A missing hour isn't filled in, checked or billed. The three longest gaps are listed.
- Several rows in one hour count once. Their strongest wind is also the one for the fit, `--hourly` and
  the count of hours with no wind speed.

### Readings and the fit
- Spot names that differ only in case are one spot.
- A reading is refused unless its hour has both temperature and wind, and the house was at least a
  degree warmer than outdoors.
- A spot is refused if its readings' winds span less than 1 mph or km/h, or if its fit, with the cap or
  without it, would take it from sheltered to fully exposed in less than that.
- Two fits are equally good if their root mean square misses are within 0.00001 degree.
- The fit and the Readings column count every line, even if several are in one hour.
- The limits on readings, here and in the warnings, are in the thermostat's units. A value within 0.001
  of a limit is on it, and a pipe within 0.001 degree of the house is neither warmer nor colder.

### The advice
- If the outdoor air never reaches the margin, the advice is that no heating is needed.
- If no setting is safe, the table and `--hourly` are for the highest setting.
- For warning 7, each reading is moved to the setting, even if that's "no heat": with the house at the
  setting, or at the outdoor temperature if that's higher, the pipe lies the same share of the way from
  indoors to outdoors. The warning names the coldest of those that are then too cold, or the first in
  the file within 0.001 of that. If none is, it picks in the same way, and in the same words, from the
  readings of rule 7 as they were measured.
- Warning 7 needs a setting. So there's none for a house or a leg with no safe one, or for insulating
  that would "not allow a lower setting".
- A winter runs from July to June. It counts toward the average and the dearest only if it has nine
  tenths of its hours from December to February.

### Trips
- A trip whose last day is the one before its first lasts all year. One that ends in the month that it
  left, a year on, has two legs in that month.
- 29 February is dated 02-28 for readings as well as hours, so it isn't one of a window's seven days.
- A leg with no temperature on its own dates is refused even if its window has some.
- The hours that decide whether a trip is full include 29 February, and any before the weather's
  earliest row or after its latest.
- The earliest trip wins a tie for dearest. So that rounding can't break one, two trips tie if they
  differ by no more than the cost of 0.00002 degree for the length of the trip.
