# Empty house thermostat

This command is for people who leave a house empty in winter, and want to heat it as little as is safe.
You give it years of hourly weather, and a few thermometer readings taken beside each pipe that could
freeze. It finds the lowest thermostat setting that would have kept those pipes above freezing, with a
margin, through all that weather. It also names the pipe that forces the setting up, and says what
insulating it would save.

To try it, run these commands from the project's folder. They need Stet and Python 3.

    stet build -o tmp/thermostat
    cd tmp
    python3 ../demo/make_files.py    # writes 40 made-up years of weather, and some readings
    ./thermostat weather.csv readings.csv

The last one prints this report:

    Set the thermostat to 55 °F.
    That keeps every pipe above 37.0 °F in the 345,758 hours of weather.

    The worst spot: Kitchen sink
    At 54 °F it falls to 36.8 °F on 2009-02-06 05:00,
    with -6.4 °F outside and a wind of 23.6 mph.

    Spot           Needs  Coldest at 55 °F  Indoor  Outdoor  Per 10 mph  Readings  Worst miss
    Kitchen sink   55 °F           37.5 °F   84.0%    16.0%       +5.3%         5      0.5 °F
    Basement main  45 °F           46.4 °F   88.4%    11.6%       +0.2%         5      0.5 °F
    Upstairs bath  47 °F           44.1 °F   86.8%    13.2%       +1.7%         5      0.3 °F
    In still air a spot follows the indoor and outdoor temperatures in those shares.
    Wind adds to the outdoor share.

    Heating to 55 °F costs $52,360.28 over all the weather.
    Over 37 full winters it averages $1,312.41, and reaches $1,499.07 in 2020-2021.
    That assumes $0.25 a degree-day. Give your own with --price.

    Insulating Kitchen sink, to cut its exposure by 50%,
    would allow 47 °F, and save $416.72 in an average winter, or $16,576.31 over all the weather.
    The worst spot would then be Upstairs bath.

    Weather: 1986-07-01 00:00 to 2026-06-30 23:00
    Missing hours: 4,882 of 350,640, in 108 gaps. They weren't checked. The longest:
      199 hours from 2004-07-10 04:00
      199 hours from 2024-12-31 11:00
      192 hours from 2010-09-05 13:00

## Your own files
The weather and the readings are both CSV files, and each place beside a pipe is called a **spot**.
Columns and rows may be in any order, and other columns are ignored.

    weather.csv                     readings.csv
    time,outdoor_f,wind_mph         time,spot,indoor_f,pipe_f
    2024-01-15 06:00,20,0           2024-01-15 06:10,Kitchen sink,60,50
    2024-01-15 07:00,20,8           2024-01-15 07:30,Kitchen sink,60,40

- For metric values, name a column `outdoor_c`, `wind_kmh`, `indoor_c` or `pipe_c`. The advice is in
  the indoor column's units.
- Each reading is matched with the weather of its hour, so the weather has to cover those hours.
- Take three or more readings beside each pipe, on cold days, both calm and windy, after the house
  has been at one temperature for some hours. Two, in different winds, are the least that will do.
- If the weather is in UTC, end its times with `Z`, and give the readings their offset, as in
  `2024-01-15 06:10-06:00`. Otherwise leave offsets off, and use the same clock in both files.
- If the archive writes a code such as `-99` when the station was down, add `--no-value -99`. A
  temperature or a wind of that value, in the file's own units, is then read as a blank cell. The rest
  of its row still counts, so `-20,-99` is -20 with no wind speed. A second `--no-value` is refused.

| Option | Meaning | Default |
|-|-|-|
| `--margin DEGREES` | Pipes have to stay more than this far above freezing. | 5 °F or 3 °C |
| `--highest DEGREES` | The highest setting to consider. | 90 °F or 32 °C |
| `--price DOLLARS` | The cost of a degree-day: a heating bill, divided by its heating degree-days. | 0.25 for °F, 0.45 for °C |
| `--insulation PERCENT` | How much of the worst spot's exposure insulation would remove. | 50 |
| `--away MM-DD:MM-DD` | A trip's first and last days. Adds a setting for each of its months, and their cost. | |
| `--no-value NUMBER` | The archive's code for a temperature or a wind that it doesn't have, such as -99. | |
| `--hourly` | Print each hour's temperatures and cost as CSV. The report goes to standard error. | |

For example, this saves every hour's estimates, for a wider margin and your own price:

    ./thermostat weather.csv readings.csv --margin 8 --price 0.31 --hourly > hours.csv

`--hourly` quotes a row's cells from its first negative number on, so read its output as CSV.

The command exits with 0 for advice, 1 if no setting is safe, 2 for bad input and 3 if output was lost.

## A setting for each month away
If you can change the setting while you're away, give the first and last days of your trip:

    ./thermostat weather.csv readings.csv --away 11-15:04-10

The report and the exit code are still for all the weather, and a schedule follows:

    Away 11-15 to 04-10
    Dates           Setting  Worst spot     Hours  Missing
    11-15 to 11-30    49 °F  Kitchen sink  14,991      369
    12-01 to 12-31    55 °F  Kitchen sink  29,305      455
    01-01 to 01-31    55 °F  Kitchen sink  28,566    1,194
    02-01 to 02-28    55 °F  Kitchen sink  26,744      376
    03-01 to 03-31    53 °F  Kitchen sink  29,467      293
    04-01 to 04-10    49 °F  Kitchen sink   9,478      122
    Over 39 full trips this averages $1,022.30, and reaches $1,178.24 in the trip from 1997-11-15.
    Holding 55 °F throughout would average $1,074.57.
    With Kitchen sink insulated, the schedule would average $758.14.

- The trip is cut into legs at the first of each month. A leg's setting is for its **window**, which is
  its dates and seven days on either side, in every year. It may be `no heat`, or `over 90 °F`.
- Hours and Missing are for the leg's own dates. A leg with no hours is refused as bad input.
- Dates are in the clock that the report prints. 29 February counts as 02-28, and can't be given.
- Warning 7, below, is also given for each leg, from just the readings dated in its window.
- Only full trips are priced, which have a temperature in nine tenths of their hours. Missing hours
  cost nothing. There are no costs if a leg has no safe setting.
- The last line insulates the main report's worst spot, and finds every leg's setting afresh.
- `--hourly` prints only the trip's hours, each at its leg's setting, or the highest if none is safe.

## The model
A spot's **exposure** says how far its temperature lies from the indoor air toward the outdoor air.

    indoor   = max(setting, outdoor)
    exposure = min(calm + per_wind × wind, 1)
    pipe     = indoor − exposure × (indoor − outdoor)
    cost     = price × (indoor − outdoor) / 24, for each hour

A spot gets the `calm` and `per_wind` that give its readings the least squared error, in degrees, cap
included. Neither can be negative. Where several fit equally well, as when all its windy readings are as
cold as outdoors, it gets the one with the least effect of wind. **That may flatter the pipe in lighter
winds,** so take a reading in one.

The model knows nothing of power cuts, a failed furnace, the wind's direction or a winter worse than
those supplied. Each hour stands alone, with no lag, and there's no term for heat from the ground.

## Warnings and limits
Below the advice, a spot gets a warning for each of these, in this order:
1. It read warmer than the house and never colder, so its indoor and pipe values may be swapped.
2. Its readings fall in just two different hours.
3. Their winds span less than 5 mph (8 km/h).
4. None was on a cold day, with the house at least 18 °F (10 °C) above outdoors.
5. The fit misses one by more than both the margin and half a degree.
6. The winds of its cold-day readings span less than 5 mph (8 km/h), unless it has warning 3.
7. One of its readings would be at or below freezing plus the margin at the recommended setting, or
   was so with the house at least that warm.

If the insulating paragraph names a setting, every other spot's readings are tried against that too,
and any warning 7 ends the paragraph. The insulated schedule names no settings, and gets no warnings.

A warning changes neither the setting nor the exit code. These are simple checks, so **advice with no
warning is still only as good as the readings.**
- A reading gets its whole hour's worst weather (the UTC hour, if times have offsets), so take readings
  in steady weather.
- A fit's miss grows in colder weather. The table and warning 5 give it in the reading's own weather.
- Ditto marks are CSV quotes, and can hide a line, in either file.

The weather has limits too:
- Too little weather gets no warning, and a leg's Missing leaves out the rest of its window.
- An hour with no wind speed in any of its rows is checked as calm, which may flatter a drafty spot.
  The report counts those hours.
- December to February decide whether a winter is full, and its cost covers only the hours supplied.
  With just those months, the average and the savings leave out the rest of the heating season.
- The hour that's skipped for daylight saving counts as missing, unless the times have offsets.
- -99 °F is a temperature, though some archives mean "no value" by it. If yours does, add
  `--no-value -99`.

## Speed
On four cores, 80 years of weather and 12 spots take about 4 ms and 6.5 MB, or 20 ms and 8 MB with
`--hourly`. bench/ has that load. `--away` adds about 3 ms for five months, or 8 ms for a whole year.

That's for a file in time order, with just the three columns in the order shown above, numbers that
are blank or have at most one decimal place, and no offset but UTC's. Any other file gives the same
answers more slowly, in about 20 ms, or up to 70 ms and 60 MB if its rows are out of order or have
line breaks inside quotes. A wind is set aside if its hour has no temperature so far, which adds about
half a millisecond for 100,000 such rows. `--no-value` adds about as much to look for the code, and the
parts of a file that have it are read the slower way.

The search for a setting looks only at the harshest hours, which are the windiest at each outdoor
temperature. The spots' lowest temperatures and the costs are then estimated for every hour.

## What's proved, and what's only tested
You can rely on the setting being the lowest that keeps every **modeled** pipe above the margin in the
weather that was read. The fit is only tested, so **it isn't proved that a modeled pipe matches its
readings.** The proofs are about runs that finish, so it's only tested that the command doesn't crash.
All the printing is only tested too.

- **The setting.** It's proved that the setting is safe in every hour, and that no lower whole degree
  is. A pipe that clears the margin by 0.002 degree or less may count as too cold, and an hour with no
  wind speed counts as calm. If any setting up to the highest is safe you get one, and otherwise the
  exit code isn't 0. It's 3 if the command is told that a write of its advice failed.
- **The worst spot.** It's proved to be too cold one degree lower, or at the highest setting if none is
  safe. Of the spots that are, it's the first in the readings within 0.001 degree of the coldest. The
  hour that's named for it and the table of spots are only tested.
- **Insulating.** The new setting and worst spot are proved in the same way, with the other pipes as
  they are, and that setting is never higher. `calm` and `per_wind` are cut by the percentage, to within
  rounding, so in a wind that had the spot as cold as outdoors its exposure may fall by less, or not at
  all. The savings are only tested.
- **A trip.** Each leg's setting and worst spot are proved in the same way for its window, as is each
  insulated setting, and none is above the main recommendation. Each hour on the trip's dates, and no
  other, is in exactly one leg, by its right date. From the weather's earliest row to its latest, it
  counts under Hours if it has a temperature, and otherwise under Missing. Reading the dates, cutting at
  the first of each month, refusing a leg with no weather, choosing the spot to insulate and the costs
  are only tested.
- **Warnings.** If a pipe was measured at or below freezing plus the margin, with the house at least as
  warm as the setting, it's proved that some warning is written. That goes for a leg and the readings in
  its window too, and for a new setting after insulating and the other spots. Which spot and reading it
  names, its words and place, moving a reading to the setting, and warnings 1 to 6 are only tested.
- **The weather.** For the rows that are read, in any order, it's proved that no hour with a temperature
  is lost or made up. Each gets the lowest temperature and strongest wind of its own rows, even those
  with no temperature. The missing hours are exactly the others, from the earliest row to the latest.
  The list of gaps and the count of hours with no wind speed are only tested.
- **The estimates.** Each hour's temperature is proved to be within 0.001 degree of plain 64-bit
  arithmetic, and a spot's lowest to be the least of those. Each hour's cost is within 0.0001%, give or
  take 10⁻³⁰ dollars. Adding costs up (within 0.001%), dividing them into winters and the rows of
  `--hourly` are only tested.
- **Bad input.** It's proved that a refused file or fit ends the command with 2 and no report, and that
  reading doesn't stop early or pass over a line that it finds bad. A reading never gets another hour's
  weather, and winds that span less than 1 mph or km/h, give or take 0.001, are never fitted. Which
  other lines and readings are bad, and that every good reading goes into its spot's fit, are only
  tested.

**No one proof runs from a file's bytes to the advice.** The weather file is cut into pieces for the
cores to share. A fast SIMD reader takes a piece that has the shape described under Speed, and a plain
reader takes any other, or starts again on the whole file if a piece can't be read.
- It's proved that every line below the header is in exactly one piece, as long as the file doesn't
  change. If the fast reader accepts lines whose times have no seconds or zone, they're well formed,
  possible, read as written, converted as the plain reader does, and free of the `--no-value` code. The
  plain reader takes that code for no value, never refuses its cell, and reads other cells as it would
  without the option.
- It's only tested that the pieces reach the cores with the code, go to the right reader, come back and
  give the plain reader's weather, and that a bad line in one gets the file refused. So are the plain
  reader's CSV, times and numbers, the header's names, the formulas for converting units, taking seconds
  or a zone off a time, reading `--no-value`, and that the code gives the whole output that blank cells
  would, or changes nothing if the weather doesn't have it.

Two things are checked on every run. The command stops if the weather's hours aren't in order, once each
and between its earliest and latest rows, which the proofs rely on. It also stops if the estimates for
every hour disagree with its recommendation.

## For programmers
`stet prove` checks the claims, and `stet prove --list-claims` prints them. Their main terms are in
src/rules.stet, src/weather/terms.stet and src/usual_row.stet, and src/proofs/ has the lemmas. NOTES.md
has the rules that must always hold.

`stet test --scripts` runs the tests. A rule's tests go beside the module that decides it, even if they
run the whole command, so src/warnings/ has all those of the warnings. These tests span modules:
- src/main.tests tries the options, the exit codes and bad input, and src/no_value.tests the archive's
  code.
- src/plain_report.tests compares the report with a plain model, in every mix of units. The warnings
  have such models too, apart from the one on the fit's miss.
- test/decades.py checks 60 years of output against a separate calculation, and test/away.py does so for
  drawn trips.

src/fit.tests tries drawn fits against a grid of all the allowed exposures. src/pieces.tests tries the
one `tested claim`, that the pieces give the plain reader's weather, on damaged files and a failing
disk. Tests share the files in src/fixtures.tests, and write files from drawn values with
src/csv_files.tests.
