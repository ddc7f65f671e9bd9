# Reviews

## 2027-01-08, at d1507dc
One bug was found.

### What was tried
- 1,500 drawn pairs of files against a separate calculation of the fit, the setting, the worst spot,
  insulating, the costs, the missing hours and every row of `--hourly`. They mixed units, offsets, row
  orders, repeats, blanks, quoted line breaks and six `--no-value` codes. All agreed. None had a spot
  that gets as cold as outdoors.
- 8,000 files with damaged rows, each with and without a cell that only the plain reader takes. The two
  always gave the same output, and nothing panicked.
- Odd numbers, names, line endings and options, the years 0000 and 9999, and one-day and all-year trips.
- Files doubled, cut short, piped, linked and replaced during a run, `--hourly` piped back in, and lost
  output. 500 shuffled years with `--away` and `--hourly` took half a second.

### Bug: a reading as cold as the outdoor air can lower the advice, with no warning
With no options:

    weather.csv                     readings.csv
    time,outdoor_f,wind_mph         time,spot,indoor_f,pipe_f
    2024-01-15 00:00,40,0           2024-01-15 00:00,Crawl space,60,58
    2024-01-15 01:00,40,10          2024-01-15 01:00,Crawl space,60,50
    2024-01-15 02:00,40,20          2024-01-15 02:00,Crawl space,60,42
    2024-01-15 03:00,40,35          2024-01-15 03:00,Crawl space,60,40
    2024-01-15 04:00,25,20

**The right answer** is `No setting up to 90 °F is safe`, and exit 1. README.md says that
`exposure = min(calm + per_wind × wind, 1)` is fitted by least squares. With `calm` 0.1 and `per_wind`
0.04 that matches all four readings exactly, and at 04:00 it has the pipe at 31.5 °F with the house at
90. The program gives this answer if the last reading, the coldest, is left out.

**The program** said `Set the thermostat to 69 °F`, gave no warning and exited with 0. Its fit was 20.3%
outdoor and +26.0% per 10 mph, with a worst miss of 3.6 °F. It has the pipe at 37.2 °F at 04:00, where the
exact fit, and the owner's own reading in that same wind, put it at 29.4 °F: frozen.

It takes a very drafty spot, with a reading in a wind that brings it down to the outdoor temperature.

### For the owner to decide
These were all seen, and could mislead a user, but may be what's wanted.
1. **A row with the code in one cell keeps its other value,** though the ticket says to leave the row
   out. That's NOTES.md's open question. With `--no-value -99`, adding the row `-20,-99` took the advice
   from 47 to 57 °F and added no missing hour, and the row `-99,999.9` was refused.
2. **An hour with the code for its wind is checked as calm,** as a blank is. `-30,-99` between two hours
   of 10 mph gave 72 °F, where `-30,10` gave 78. Only the report's last line says so.
3. **A second `--no-value` silently replaces the first.** With `--no-value -99 --no-value 999.9`, the row
   `-99,999.9` was read as -99 °F, and took the advice from 47 to 83 °F. An archive with a different code
   for each column still has to be cleaned by hand.
4. **Insulating cuts `calm` and `per_wind`, before exposure is capped at 1.** With the first three
   readings above, and a last hour of 20 °F and 35 mph, "to cut its exposure by 50%" takes it from 1 to
   0.75, and the report offers 89 °F. An exposure of 0.5 would allow 55. This errs on the safe side.
5. **Too little weather gets no warning.** Three hours at 45 °F gave `No heating is needed`. A download
   cut off inside its last number, `-20,2` for `-20,25`, gave 59 °F where no setting is safe.
6. **Ditto marks can hide a reading.** A lone `"` in a notes column on two lines running is one quoted
   cell, as CSV has it, so the second line isn't read. Losing a 33 °F reading that way turned 51 °F with
   two warnings into 47 °F with none. Only the Readings column shows it.
