# Notes

## Open questions
- **Which fit decides that a spot changes too much with the wind?** The ticket puts the cap in the fit,
  and says that the refusals stay. With the cap, a pipe that reads 60 °F in still air and -20 °F in
  1 mph, at 20 °F outside, would be accepted. Without it, one that goes from 56 to 20 °F in 0.5 mph, and
  stays there in a gale, would be. To keep rule 6, a spot is refused if either fit is too steep.

## Rules that must always hold
1. At the recommended setting, every pipe stays above the safety margin in every hour that has a
   temperature, at the lowest temperature and strongest wind that any row gives that hour.
2. No lower whole degree would do. If no setting will do, we're told so, and none is recommended.
3. Every missing hour of weather is counted, and no other is.
4. The fast estimates are within 0.001 degree of plain arithmetic, and the costs within 0.001%.
5. The pipe that's blamed really is too cold one degree lower, and the setting that's promised after
   insulating it is safe for all the other pipes too.
6. A bad line in our files, or readings that can't support a fit, stop the command. They never turn
   into advice.
7. We're never advised a setting without a warning when one of our readings, taken with the house at
   least that warm, shows a pipe at or below freezing plus the margin. For a leg's setting, that goes
   for the readings dated in its window.
8. A leg's setting is the lowest whole degree that keeps every pipe above the margin in every supplied
   hour of its window, so it's never above the main recommendation. That goes for the insulated
   schedule too.
9. Every hour on the trip's dates, from the weather's earliest row to its latest, is counted in exactly
   one leg, under either Hours or Missing.
10. No allowed exposure matches a spot's readings better than the fitted one, beyond rounding.
11. We're never offered a setting after insulating without a warning when another pipe was measured at
    or below freezing plus the margin, with the house at least that warm.

## Other rules
- A time counts for the hour that it falls in. Times with an offset are printed in UTC.
- An hour is missing if it lies between the weather's earliest and latest rows and has no temperature.
  It isn't filled in, checked or billed. The three longest gaps are listed.
- A cell that's blank, `M`, `NA` or `NaN` has no value.
- Nor has a temperature or a wind in the weather that equals the `--no-value` code, by value and in the
  file's own units. That goes for any finite code, even 0. The rest of its row is read as usual: the
  time and the other value count, and are refused if they're bad.
- A repeated `--no-value` is bad input, even with the same code. Any other option keeps its last value.
- Several rows in one hour count once, with the lowest temperature and strongest wind in any of them,
  even a row with no temperature. That wind is the one for the advice, the fit, `--hourly` and the count
  of hours with no wind speed. A missing hour's wind counts for no other hour.
- A temperature outside -130 to 160 °F, or a wind outside 0 to 410 km/h, is refused as a bad line,
  unless it's that code in the weather.
- A file is refused if a column that the command needs is there twice.
- Spot names that differ only in case are one spot.
- A reading is refused unless its hour has both temperature and wind, and the house was at least a
  degree warmer than outdoors.
- A spot is refused if its readings' winds span less than 1 mph or km/h, or if its fit would take it
  from sheltered to fully exposed in less than that. So is one whose fit without the cap would.
- Two fits are equally good if their root mean square misses are within 0.00001 degree.
- A fit never has cold or wind warming a pipe, and never puts a pipe below the outdoor air.
- The fit and the Readings column count every line, even if several are in one hour.
- A spot's first warning is to check for swapped values, if some reading has the pipe warmer than the
  house and none has it colder. Values within 0.001 degree are equal.
- A spot gets a warning if its readings fall in just two hours, if their winds span less than 5 mph
  (8 km/h), if the house was never 18 °F (10 °C) above outdoors in them, or if the fit misses one by
  more than both the margin and half a degree. A warning doesn't change the setting or the exit code.
- A cold-day reading has the house at least 18 °F (10 °C) above outdoors. After those five warnings, a
  spot that has any gets one if their winds span less than 5 mph (8 km/h), unless all its winds do.
- When a setting is recommended, even "no heat", each reading is moved to it: with the house at the
  setting, or at the outdoor temperature if that's higher, the pipe lies the same share of the way from
  indoors to outdoors. If any is then at or below freezing plus the margin, its spot's last warning
  names the coldest, or the first in the file of those within 0.001 of that. If none is, the same goes
  for the readings of rule 7, as they were measured, and in the same words.
- A setting that the insulating paragraph names is tried in the same way, against every spot but the
  insulated one, and the warnings end that paragraph. "Not allow a lower setting" names none, and nor
  does the insulated schedule.
- Those limits on readings are in the thermostat's units, and a value within 0.001 of one is on it.
- The worst spot is one that's too cold one degree below the recommendation, or at the highest setting
  if none is safe. Of those, it's the first in the readings that's within 0.001 degree of the coldest.
  That goes for the advice after insulating, and for each leg, too.
- If the outdoor air never reaches the margin, the advice is that no heating is needed.
- If no setting is safe, the table and `--hourly` are for the highest setting. With `--away`, `--hourly`
  has only the trip's hours, each at its leg's setting, or at the highest if the leg has no safe one.
- A winter runs from July to June. It counts toward the average and the dearest only if it has nine
  tenths of its hours from December to February.
- `--away` takes just `MM-DD:MM-DD`, with real dates other than 02-29, in the clock that the report
  prints. A trip whose last day is the one before its first lasts all year.
- 29 February is dated 02-28, for hours and readings alike, so it isn't one of a window's seven days.
- A trip is cut into legs at the first of each month, so one that ends in the month that it left, a year
  on, has two legs in that month. A leg's window is its dates and seven days on either side.
- A leg with no temperature on its own dates is bad input, even if its window has some.
- A leg's setting is tried as the recommendation is, but against just the readings in its window. A leg
  with no safe setting gets no warning. The exit code is the main report's.
- Hours and Missing have commas, as the report's other counts of hours do.
- A year's trip is full if nine tenths of its calendar hours have a temperature. Those include 29
  February, and any hours before the weather's earliest row or after its latest.
- The earliest trip wins a tie for dearest. So that rounding can't break one, two trips tie if they
  differ by no more than the cost of 0.00002 degree for the length of the trip.
