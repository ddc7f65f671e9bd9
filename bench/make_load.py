"""Writes the files that bench/load.sh runs on, in the current folder.

They hold 80 years of made-up weather, once in each system of units, and 12 spots of 8 readings.
"""
import math
import random
from datetime import datetime, timedelta


def make_rows(rng):
    """Yields (time, outdoor, wind) in order, with gaps, blank cells and repeated hours."""
    start, end = datetime(1946, 7, 1), datetime(2026, 7, 1)
    spell = gust = 0.0
    outage = 0
    for hour in range((end - start).days * 24):
        time = start + timedelta(hours=hour)
        season = math.cos((time.timetuple().tm_yday - 20) / 365.25 * math.tau)
        daily = math.cos((time.hour - 15) / 24 * math.tau)
        spell = 0.99 * spell + 4 * (rng.random() - 0.5)
        gust = 0.95 * gust + 6 * (rng.random() - 0.5)
        if rng.random() < 0.004:
            outage = 1 + int(rng.random() ** 8 * 50)
        if outage:
            outage -= 1
            continue
        repeats = rng.choice([1, 1, 2]) if rng.random() < 0.02 else 0
        for minute in [0] + sorted(rng.sample(range(1, 60), repeats)):
            outdoor = 45 - 27 * season + 7 * daily + spell + rng.random() - 0.5
            wind = abs(9 + gust + rng.random() - 0.5)
            yield (
                time + timedelta(minutes=minute),
                None if rng.random() < 0.005 else outdoor,
                None if rng.random() < 0.01 else wind,
            )


def write_weather(name, header, rows, to_degrees, to_speed):
    def cell(value, convert):
        return "" if value is None else f"{convert(value):.1f}"

    with open(name, "w") as out:
        out.write(f"{header}\n")
        for time, outdoor, wind in rows:
            out.write(f"{time:%Y-%m-%d %H:%M},{cell(outdoor, to_degrees)},{cell(wind, to_speed)}\n")


rng = random.Random(1)
rows = list(make_rows(rng))
write_weather("us.csv", "time,outdoor_f,wind_mph", rows, lambda f: f, lambda mph: mph)
write_weather(
    "metric.csv", "time,outdoor_c,wind_kmh", rows, lambda f: (f - 32) / 1.8, lambda mph: mph * 1.609344
)

january = [row for row in rows if (row[0].year, row[0].month) == (2026, 1) and None not in row]
january.sort(key=lambda row: row[2])
with open("readings.csv", "w") as out:
    out.write("time,spot,indoor_f,pipe_f\n")
    for spot in range(12):
        calm, per_wind = rng.uniform(0.05, 0.18), rng.uniform(0, 0.005)
        for time, outdoor, wind in (january[(len(january) - 1) * i // 7] for i in range(8)):
            pipe = 66 - (calm + per_wind * wind) * (66 - outdoor) + rng.random() - 0.5
            out.write(f"{time:%Y-%m-%d %H:%M},Spot {spot + 1},66,{pipe:.1f}\n")
