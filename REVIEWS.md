# Reviews
Both bugs below have since been fixed, and the owner has settled the other points.

## 2027-01-08, at d1507dc
One bug was found.

### What was tried
- 1,500 drawn pairs of files against a separate calculation of the fit, the setting, the worst spot,
  insulating, the costs, the missing hours and every row of `--hourly`. They mixed units, offsets, row
  orders, repeats, blanks, quoted line breaks and six `--no-value` codes. All agreed. None had a spot
  that gets as cold as outdoors.
- 8,000 files with damaged rows, each with and without a cell that only the plain reader takes. The two
  always gave the same output, and nothing panicked.
- Odd numbers, names, line endings and options, the years 0000 and 9999, and one-day and all-year trips.
- Files doubled, cut short, piped, linked and replaced during a run, `--hourly` piped back in, and lost
  output. 500 shuffled years with `--away` and `--hourly` took half a second.

### Bug: a reading as cold as the outdoor air can lower the advice, with no warning
With no options:

    weather.csv                     readings.csv
    time,outdoor_f,wind_mph         time,spot,indoor_f,pipe_f
    2024-01-15 00:00,40,0           2024-01-15 00:00,Crawl space,60,58
    2024-01-15 01:00,40,10          2024-01-15 01:00,Crawl space,60,50
    2024-01-15 02:00,40,20          2024-01-15 02:00,Crawl space,60,42
    2024-01-15 03:00,40,35          2024-01-15 03:00,Crawl space,60,40
    2024-01-15 04:00,25,20

**The right answer** is `No setting up to 90 °F is safe`, and exit 1. README.md says that
`exposure = min(calm + per_wind × wind, 1)` is fitted by least squares. With `calm` 0.1 and `per_wind`
0.04 that matches all four readings exactly, and at 04:00 it has the pipe at 31.5 °F with the house at
90. The program gives this answer if the last reading, the coldest, is left out.

**The program** said `Set the thermostat to 69 °F`, gave no warning and exited with 0. Its fit was 20.3%
outdoor and +26.0% per 10 mph, with a worst miss of 3.6 °F. It has the pipe at 37.2 °F at 04:00, where the
exact fit, and the owner's own reading in that same wind, put it at 29.4 °F: frozen.

It takes a very drafty spot, with a reading in a wind that brings it down to the outdoor temperature.

### For the owner to decide
These were all seen, and could mislead a user, but may be what's wanted.
1. **A row with the code in one cell keeps its other value,** though the ticket says to leave the row
   out. That's NOTES.md's open question. With `--no-value -99`, adding the row `-20,-99` took the advice
   from 47 to 57 °F and added no missing hour, and the row `-99,999.9` was refused.
2. **An hour with the code for its wind is checked as calm,** as a blank is. `-30,-99` between two hours
   of 10 mph gave 72 °F, where `-30,10` gave 78. Only the report's last line says so.
3. **A second `--no-value` silently replaces the first.** With `--no-value -99 --no-value 999.9`, the row
   `-99,999.9` was read as -99 °F, and took the advice from 47 to 83 °F. An archive with a different code
   for each column still has to be cleaned by hand.
4. **Insulating cuts `calm` and `per_wind`, before exposure is capped at 1.** With the first three
   readings above, and a last hour of 20 °F and 35 mph, "to cut its exposure by 50%" takes it from 1 to
   0.75, and the report offers 89 °F. An exposure of 0.5 would allow 55. This errs on the safe side.
5. **Too little weather gets no warning.** Three hours at 45 °F gave `No heating is needed`. A download
   cut off inside its last number, `-20,2` for `-20,25`, gave 59 °F where no setting is safe.
6. **Ditto marks can hide a reading.** A lone `"` in a notes column on two lines running is one quoted
   cell, as CSV has it, so the second line isn't read. Losing a 33 °F reading that way turned 51 °F with
   two warnings into 47 °F with none. Only the Readings column shows it.

## 2027-01-08, at 82b55d0
A second review of the same code found one small bug. The bug above is still open.

### What was tried
- 943 drawn pairs of files, of up to five years, against a separate calculation of every word of the
  report, all six warnings, the `--away` schedule and its `--hourly` rows, in both units. Each file
  changed its decimals, offset, seconds and line endings every few thousand hours, and some had
  stretches repeated or out of order. Some spots were fully exposed, or warmer than the house. The
  calculation fits the line before capping it, as the program does, so it can't see the bug above.
- Seven of those differed, harmlessly. Six named another of the equally cold hours, for a fully sheltered
  spot. One estimate was off by 0.0011 degree, from rounding the two readings that it was fitted to.
- 40 years of rows by the minute, reversed five-minute rows, 123 columns, 16-digit values, 300 spots and
  1.4 million readings. Each took under a second. A bad line after 20 million took 3 s and 870 MB.
- One, two and four cores, a stalled non-blocking pipe, the options' limits, ties between spots, bare
  CRs, other encodings and swapped files.

### Bug: a tie for the worst spot can go to the second spot
With no options:

    weather.csv                     readings.csv
    time,outdoor_f,wind_mph         time,spot,indoor_f,pipe_f
    2024-01-15 00:00,10,0           2024-01-15 00:00,Kitchen,60,38
    2024-01-15 01:00,10,10          2024-01-15 01:00,Kitchen,60,38
    2024-01-15 02:00,10,20          2024-01-15 02:00,Kitchen,60,38
                                    2024-01-15 00:00,Bath,60,42
                                    2024-01-15 01:00,Bath,60,40
                                    2024-01-15 02:00,Bath,60,38

**The right answer** is `The worst spot: Kitchen`. Both fits are exact, and both have an exposure of 0.44
at 02:00, so at 58 °F both pipes fall to 36.88 °F. NOTES.md says that a tie goes to the first in the
readings, and README.md calls that proved.

**The program** said `The worst spot: Bath`, and went on to insulate Bath. That can change a cost too.
Add the 24 hours of 2024-03-15, each `10,0`, and `--away 03-15:03-15`. The last line should be `With
Kitchen insulated, the schedule would average $10.75`. It had Bath and $12.25, which saves nothing.

The second spot was named in 19 of 500 drawn ties like this one. The setting was right in all 500.

### For the owner to decide
These were all seen, with no warning, and could lead to too low a setting, but may be what's wanted.
1. **The setting after insulating isn't tried against the other pipes' readings.** In the three hours
   above, give Kitchen 45, 42 and 39 with the house at 60, and Bath 43, 36 and 43 with it at 50. The
   report says that insulating Kitchen `would allow 46 °F`, though Bath was measured at 36 °F with the
   house warmer than that. If that offer counts as advice, it breaks rule 7.
2. **A harsher row in a reading's hour can lower the advice,** since the fit takes the hour's worst
   weather, even from after the reading. Take hours of `20,0`, `20,5`, `20,10` and `-10,20`, and readings
   of 54, 52 and 50 at the start of the first three, with the house at 60. That gives 63 °F. Adding a
   squall of `12,25`, 50 minutes after the last reading, gave 49 °F, where the first fit has 28 °F.
3. **With a half-hour offset, a reading can get the next local hour's weather.** Move the readings of 2
   to 40 minutes past, with no squall. That's still 63 °F, but with `-03:30` on every time it was 53 °F.
   Without the fourth hour, the 02:40 reading was refused, though the weather has 02:00.
4. **The fit's miss is judged in the reading's weather, and grows in colder weather.** Readings of 58, 53
   and 57, with the house at 60, in `40,0`, `40,10` and `40,20`, miss by 3 °F. With an hour of `-20,10`
   the advice was 52 °F, where the reading in that same wind would put the pipe at 26.8 °F.
5. **A pipe that always reads warmer than the house is taken as fully sheltered.** Swapping the indoor
   and pipe values of three readings took the advice from 59 to 38 °F.
6. **A leg's line doesn't show weather that's missing from the rest of its window.** Without the demo's
   Februaries, `--away 01-25:01-31` went from 55 to 53 °F, with the same Hours and Missing. Only the
   main report's missing hours show it.
