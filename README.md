# Empty house thermostat

Finds the lowest thermostat setting that would have kept an empty house's pipes from freezing through
past winters. It names the pipe that forces the setting up, and says what insulating it would save.

    stet build -o tmp/thermostat
    cd tmp
    python3 ../demo/make_files.py    # writes 40 made-up years of weather, and some readings
    ./thermostat weather.csv readings.csv

That takes a few milliseconds, and the report includes:

    Set the thermostat to 55 °F.
    That keeps every pipe above 37.0 °F in the 345,758 hours of weather.

    The worst spot: Kitchen sink
    At 54 °F it falls to 36.8 °F on 2009-02-06 05:00,
    with -6.4 °F outside and a wind of 23.6 mph.

    Insulating Kitchen sink, to cut its exposure by 50%,
    would allow 47 °F, and save $416.72 in an average winter, or $16,576.31 over all the weather.
    The worst spot would then be Upstairs bath.

    Missing hours: 4,882 of 350,640, in 108 gaps. They weren't checked. The longest:

## Your own files
Both are CSV. Columns and rows may be in any order, and other columns are ignored.

    weather.csv                     readings.csv
    time,outdoor_f,wind_mph         time,spot,indoor_f,pipe_f
    2024-01-15 06:00,20,0           2024-01-15 06:10,Kitchen sink,60,50
    2024-01-15 07:00,20,8           2024-01-15 07:30,Kitchen sink,60,40

- For metric values, name a column `outdoor_c`, `wind_kmh`, `indoor_c` or `pipe_c`. The advice is in
  the indoor column's units.
- Each reading is matched with the weather of its hour, so the weather has to cover those hours.
- Take three or more readings beside each pipe, on cold days, both calm and windy, after the house
  has been at one temperature for some hours. Two, in different winds, are the least that will do.
- If the weather is in UTC, end its times with `Z`, and give the readings their offset, as in
  `2024-01-15 06:10-06:00`. Otherwise leave offsets off, and use the same clock in both files.

| Option | Meaning | Default |
|-|-|-|
| `--margin DEGREES` | Pipes have to stay more than this far above freezing. | 5 °F or 3 °C |
| `--highest DEGREES` | The highest setting to consider. | 90 °F or 32 °C |
| `--price DOLLARS` | The cost of a degree-day: a heating bill, divided by its heating degree-days. | 0.25 for °F, 0.45 for °C |
| `--insulation PERCENT` | How much of the worst spot's exposure insulation would remove. | 50 |
| `--hourly` | Print each hour's temperatures and cost as CSV. The report goes to standard error. | |

    ./thermostat weather.csv readings.csv --margin 8 --price 0.31 --hourly > hours.csv

It exits with 0 for advice, 1 if no setting is safe, 2 for bad input and 3 if output was lost.

## The model
    indoor   = max(setting, outdoor)
    exposure = min(calm + per_wind × wind, 1)
    pipe     = indoor − exposure × (indoor − outdoor)
    cost     = price × (indoor − outdoor) / 24, for each hour

`calm` and `per_wind` are fitted to each spot's readings by least squares. The model knows nothing of
power cuts, a failed furnace, the wind's direction or a winter worse than those supplied.

## Speed
On four cores, 80 years of weather and 12 spots take about 4 ms and 6.5 MB, or 20 ms and 8 MB with
`--hourly`. bench/ has that load.

That's for a file in time order, with just the three columns in the order shown above, numbers that
are blank or have at most one decimal place, and no offset but UTC's. Any other file gives the same
answers more slowly, in about 20 ms, or up to 70 ms and 60 MB if its rows are out of order or have
line breaks inside quotes.

The search for a setting looks only at the harshest hours, which are the windiest at each outdoor
temperature. The spots' lowest temperatures and the costs are then estimated for every hour.

## What's proved, and what's tested
These are proved, for any fitted spots and any hours that the search is given:
- The chosen setting keeps every modeled pipe above the margin in those hours, and no lower whole
  degree does. None is chosen only if none up to the highest is safe. To allow for rounding, a pipe
  that clears the margin by 0.002 degree or less may count as too cold.
- The same holds for the setting after insulating, with the other pipes as they are.
- The blamed pipe is too cold one degree lower, or at the highest setting if none is safe.

That the harshest hours stand for all the weather is only tested. But every run checks the
recommended setting against the estimates for every hour, and would stop if it weren't safe.

These are proved too:
- One hour's estimate of a pipe's temperature, as each SIMD lane computes it, is within 0.001 degree
  of the model in plain F64 arithmetic. The loops that take the lowest of those, or print them, are
  only tested.
- Sorting a list of observations and merging its repeats neither loses an hour nor makes one up. Rows
  of the usual shape skip that sort, and their merging is only tested.

These are only tested: reading the files and finding their span, joining the pieces that a file is
read in, the count of missing hours, converting units, the values that a repeated hour gets, the fit,
the insulated exposure, finding the coldest hour and the coldest of the failing pipes, the list of
gaps, the costs (within 0.001% of a plain version), the warnings and all that's printed. The SIMD
reader and printer are compared with plain ones, and test/decades.py checks 60 years of output against
a separate calculation.
