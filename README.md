# Empty house thermostat

Finds the lowest thermostat setting that would have kept an empty house's pipes from freezing through
past winters. It names the pipe that forces the setting up, and says what insulating it would save.

    stet build -o tmp/thermostat
    cd tmp
    python3 ../demo/make_files.py    # writes 40 made-up years of weather, and some readings
    ./thermostat weather.csv readings.csv

That takes a few milliseconds, and the report includes:

    Set the thermostat to 55 °F.
    That keeps every pipe above 37.0 °F in the 345,758 hours of weather.

    The worst spot: Kitchen sink
    At 54 °F it falls to 36.8 °F on 2009-02-06 05:00,
    with -6.4 °F outside and a wind of 23.6 mph.

    Insulating Kitchen sink, to cut its exposure by 50%,
    would allow 47 °F, and save $416.72 in an average winter, or $16,576.31 over all the weather.
    The worst spot would then be Upstairs bath.

    Missing hours: 4,882 of 350,640, in 108 gaps. They weren't checked. The longest:

## Your own files
Both are CSV. Columns and rows may be in any order, and other columns are ignored.

    weather.csv                     readings.csv
    time,outdoor_f,wind_mph         time,spot,indoor_f,pipe_f
    2024-01-15 06:00,20,0           2024-01-15 06:10,Kitchen sink,60,50
    2024-01-15 07:00,20,8           2024-01-15 07:30,Kitchen sink,60,40

- For metric values, name a column `outdoor_c`, `wind_kmh`, `indoor_c` or `pipe_c`. The advice is in
  the indoor column's units.
- Each reading is matched with the weather of its hour, so the weather has to cover those hours.
- Take three or more readings beside each pipe, on cold days, both calm and windy, after the house
  has been at one temperature for some hours. Two, in different winds, are the least that will do.
- If the weather is in UTC, end its times with `Z`, and give the readings their offset, as in
  `2024-01-15 06:10-06:00`. Otherwise leave offsets off, and use the same clock in both files.
- If the archive writes a code such as `-99` when the station was down, add `--no-value -99`. A
  temperature or a wind of that value, in the file's own units, is then read as a blank cell. The rest
  of its row still counts, so `-20,-99` is -20 with no wind speed. A second `--no-value` is refused.

| Option | Meaning | Default |
|-|-|-|
| `--margin DEGREES` | Pipes have to stay more than this far above freezing. | 5 °F or 3 °C |
| `--highest DEGREES` | The highest setting to consider. | 90 °F or 32 °C |
| `--price DOLLARS` | The cost of a degree-day: a heating bill, divided by its heating degree-days. | 0.25 for °F, 0.45 for °C |
| `--insulation PERCENT` | How much of the worst spot's exposure insulation would remove. | 50 |
| `--away MM-DD:MM-DD` | A trip's first and last days. Adds a setting for each of its months, and their cost. | |
| `--no-value NUMBER` | The archive's code for a temperature or a wind that it doesn't have, such as -99. | |
| `--hourly` | Print each hour's temperatures and cost as CSV. The report goes to standard error. | |

    ./thermostat weather.csv readings.csv --margin 8 --price 0.31 --hourly > hours.csv

`--hourly` quotes a row's cells from its first negative number on, so read its output as CSV.

The command exits with 0 for advice, 1 if no setting is safe, 2 for bad input and 3 if output was lost.

## A setting for each month away
    ./thermostat weather.csv readings.csv --away 11-15:04-10

The report and the exit code are still for all the weather, and a schedule follows:

    Away 11-15 to 04-10
    Dates           Setting  Worst spot     Hours  Missing
    11-15 to 11-30    49 °F  Kitchen sink  14,991      369
    12-01 to 12-31    55 °F  Kitchen sink  29,305      455
    01-01 to 01-31    55 °F  Kitchen sink  28,566    1,194
    02-01 to 02-28    55 °F  Kitchen sink  26,744      376
    03-01 to 03-31    53 °F  Kitchen sink  29,467      293
    04-01 to 04-10    49 °F  Kitchen sink   9,478      122
    Over 39 full trips this averages $1,022.30, and reaches $1,178.24 in the trip from 1997-11-15.
    Holding 55 °F throughout would average $1,074.57.
    With Kitchen sink insulated, the schedule would average $758.14.

- The trip is cut into legs at the first of each month. A leg's setting is for its **window**, which is
  its dates and seven days on either side, in every year. It may be `no heat`, or `over 90 °F`.
- Hours and Missing are for the leg's own dates. A leg with no hours is refused as bad input.
- Dates are in the clock that the report prints. 29 February counts as 02-28, and can't be given.
- Warning 7, below, is also given for each leg, from just the readings dated in its window.
- Only full trips are priced, which have a temperature in nine tenths of their hours. Missing hours
  cost nothing. There are no costs if a leg has no safe setting.
- The last line insulates the main report's worst spot, and finds every leg's setting afresh.
- `--hourly` prints only the trip's hours, each at its leg's setting, or the highest if none is safe.

## The model
    indoor   = max(setting, outdoor)
    exposure = min(calm + per_wind × wind, 1)
    pipe     = indoor − exposure × (indoor − outdoor)
    cost     = price × (indoor − outdoor) / 24, for each hour

A spot gets the `calm` and `per_wind` that give its readings the least squared error, in degrees, cap
included. Neither can be negative. Where several fit equally well, as when all its windy readings are as
cold as outdoors, it gets the one with the least effect of wind. **That may flatter the pipe in lighter
winds,** so take a reading in one.

The model knows nothing of power cuts, a failed furnace, the wind's direction or a winter worse than
those supplied. Each hour stands alone, with no lag, and there's no term for heat from the ground.

## Warnings and limits
Below the advice, a spot gets a warning for each of these, in this order:
1. It read warmer than the house and never colder, so its indoor and pipe values may be swapped.
2. Its readings fall in just two different hours.
3. Their winds span less than 5 mph (8 km/h).
4. None was on a cold day, with the house at least 18 °F (10 °C) above outdoors.
5. The fit misses one by more than both the margin and half a degree.
6. The winds of its cold-day readings span less than 5 mph (8 km/h), unless it has warning 3.
7. One of its readings would be at or below freezing plus the margin at the recommended setting, or
   was so with the house at least that warm.

If the insulating paragraph names a setting, every other spot's readings are tried against that too,
and any warning 7 ends the paragraph. The insulated schedule names no settings, and gets no warnings.

A warning changes neither the setting nor the exit code. These are simple checks, so **advice with no
warning is still only as good as the readings.**
- A reading gets its whole hour's worst weather (the UTC hour, if times have offsets), so take readings
  in steady weather.
- A fit's miss grows in colder weather. The table and warning 5 give it in the reading's own weather.
- Ditto marks are CSV quotes, and can hide a line, in either file.

The weather has limits too:
- Too little weather gets no warning, and a leg's Missing leaves out the rest of its window.
- An hour with no wind speed in any of its rows is checked as calm, which may flatter a drafty spot.
  The report counts those hours.
- December to February decide whether a winter is full, and its cost covers only the hours supplied.
  With just those months, the average and the savings leave out the rest of the heating season.
- The hour that's skipped for daylight saving counts as missing, unless the times have offsets.
- -99 °F is a temperature, though some archives mean "no value" by it. If yours does, add
  `--no-value -99`.

## Speed
On four cores, 80 years of weather and 12 spots take about 4 ms and 6.5 MB, or 20 ms and 8 MB with
`--hourly`. bench/ has that load. `--away` adds about 3 ms for five months, or 8 ms for a whole year.

That's for a file in time order, with just the three columns in the order shown above, numbers that
are blank or have at most one decimal place, and no offset but UTC's. Any other file gives the same
answers more slowly, in about 20 ms, or up to 70 ms and 60 MB if its rows are out of order or have
line breaks inside quotes. A wind is set aside if its hour has no temperature so far, which adds about
half a millisecond for 100,000 such rows. `--no-value` adds about as much to look for the code, and the
parts of a file that have it are read the slower way.

The search for a setting looks only at the harshest hours, which are the windiest at each outdoor
temperature. The spots' lowest temperatures and the costs are then estimated for every hour.

## What's proved, and what's tested
The rules are numbered as in NOTES.md. The proofs are about runs that finish: that the command
doesn't crash is only tested. `stet prove --list-claims` prints the claims. src/rules.stet and
src/usual_row.stet define their main terms, and src/proofs/ has the lemmas.

### The advice (rules 1, 2 and 5)
Proved, for any fitted spots and every hour of the weather that was read:
- The recommended setting keeps every modeled pipe above the margin that was asked for, and no lower
  whole degree does. To allow for rounding, a pipe that clears the margin by 0.002 degree or less may
  count as too cold. An hour with no wind speed counts as calm.
- If any setting up to the highest is safe, one is recommended. Otherwise the exit code isn't 0.
- The blamed pipe is too cold one degree lower, or at the highest setting if none is safe. Of the pipes
  that are too cold there, it's the first whose estimate is within 0.001 degree of the coldest.
- The setting and the blamed pipe after insulating are right in the same way, with the other pipes as
  they are. Insulating never raises the setting.
- Insulating cuts the spot's `calm` and `per_wind` by the percentage in the report, to within rounding.
  In a wind that had the spot as cold as outdoors, its exposure may fall by less, or not at all.
- The command exits with 3 if it's told that a write of its advice failed.

Only tested: the fit, the table, the hour that's named as the coldest, the savings and all the
printing. So **it isn't proved that a modeled pipe matches its readings.** For rule 8, src/fit.tests
tries the fits of drawn readings against a grid of all the allowed exposures.

### The warnings (rule 7)
Proved: if one of a fitted spot's readings has the pipe at or below freezing plus the margin, with the
house at least as warm as the recommended setting, some warning is written for the report. If that's so
of a new setting after insulating, and the spot isn't the insulated one, that paragraph ends with a
warning.

Only tested: which spot and reading it names, its words and its place in the report, working out what
a reading would be at the setting, and the other six warnings.

### The schedule (rules 1, 2, 3 and 7)
Proved, for any trip and any weather:
- A leg's setting and worst spot are right in the same sense as the advice above, for exactly the
  supplied hours in its window. So is each setting of the insulated schedule. Neither is ever above the
  main recommendation.
- Each hour on the trip's dates is in exactly one leg, and no other hour is in any. From the weather's
  earliest row to its latest, a leg's Hours are just those with a temperature, and Missing is the rest.
- An hour is dated as the calendar has it, with 29 February as 02-28.
- If a reading in a leg's window has the pipe at or below freezing plus the margin, with the house at
  least as warm as the leg's setting, some warning is written for that leg.

Only tested: reading the trip's dates, that the cuts fall on the first of each month, refusing a leg
with no weather, which spot is insulated, the costs, `--hourly` and all the printing.

### The weather (rules 1 and 3)
The file is cut into pieces, for the cores to share. The SIMD reader takes a piece that has the shape
described under Speed, and the plain reader takes any other. If a piece can't be read, the plain reader
starts again on the whole file.

Proved:
- No hour that has a temperature is lost, and none is made up. Each gets the lowest temperature and the
  strongest wind of all its rows, including those with no temperature, and nothing from another
  hour's. The span runs from the earliest row to the latest. That holds for the rows that either
  reader finds, and still holds when a file's pieces are joined, whatever order the rows are in.
- The count of missing hours is exactly the number of hours in the span that have no temperature.
- If the SIMD reader accepts lines whose times have no seconds or zone, every one is a well-formed row
  with a real date and possible values, and is read as it's written. Its values are converted just
  as the plain reader's are.
- Every line below the header is in exactly one piece. A piece that's read from disk gets just its own
  lines, as long as the file doesn't change.

Only tested:
- The plain reader's CSV, times and numbers, the header's names, and the formulas for converting units.
- Taking the seconds or the zone off each time, for the SIMD reader.
- That ordinary files are read the fast way, and that the rest go to the plain reader.
- Handing each piece to a core and collecting the results. So no one proof runs from a file's bytes to
  the advice. The one `tested claim` is that the pieces give the plain reader's weather, and the tests
  try that on damaged files and a failing disk too.
- The list of gaps, and the count of hours with no wind speed.

### The archive's code
Proved:
- In a row that the plain reader accepts, a temperature or a wind that's the `--no-value` code has no
  value, and any other is read just as it is without the option. The code's cell is never refused.
- If the SIMD reader accepts lines whose times have no seconds or zone, none has the code for its
  temperature or its wind.

Only tested: reading the option, handing the code to each piece, and that the whole output is what
blank cells would give, or is unchanged for weather that doesn't have the code.

### The estimates (rule 4)
Proved:
- Each hour's estimate of a pipe's temperature is within 0.001 degree of the model in plain F64
  arithmetic, and a spot's lowest temperature is the least of those over all the weather.
- Each hour's cost is within 0.0001% of plain arithmetic, give or take 10⁻³⁰ dollars.

Adding the costs up (within 0.001%), dividing them into winters and the rows of `--hourly` are only
tested.

### Bad input (rule 6)
Proved:
- The plain reader and the readings' reader go to the end of what they're given, and pass over no line
  that they find bad.
- If the readings, a fit or the weather file as a whole is refused, the command ends with 2, and with
  no report.
- A spot whose readings' winds span less than 1 mph or km/h, give or take 0.001, is never fitted, and
  looking up the weather for a reading never gives another hour's.

Only tested: that a bad line in one piece of the weather gets the whole file refused, which other lines
and readings count as bad, and that every good reading is accepted and goes into its spot's fit.

### Checked on every run
The command stops if the weather's hours aren't in order, once each and inside the span, which the
proofs above rely on. It also checks the recommended setting against the estimates for every hour.

### The whole command
src/main.tests compares the report with a plain model, on generated files in every mix of units.
src/report.tests does so for the warnings, apart from the one on the fit's miss.
test/decades.py checks 60 years of output against a separate calculation, and that other shapes of
that file get the same report. It also compares `--no-value` with blank cells. test/away.py compares
`--away` with a plain model, on drawn trips, weather and readings.
