"""Writes a made-up weather.csv and readings.csv in the current folder.

usage: python3 make_files.py [YEARS]
"""
import math
import random
import sys
from datetime import datetime, timedelta

# Each spot's true exposure in still air, and what each mph of wind adds to it.
SPOTS = {
    "Kitchen sink": (0.16, 0.0052),
    "Basement main": (0.11, 0.0004),
    "Upstairs bath": (0.13, 0.0020),
}


def make_weather(years, rng):
    """Yields (time, outdoor, wind) for a northern town whose station is sometimes down."""
    start, end = datetime(2026 - years, 7, 1), datetime(2026, 7, 1)
    spell = gust = 0.0
    outage = 0
    for hour in range((end - start).days * 24):
        time = start + timedelta(hours=hour)
        season = math.cos((time.timetuple().tm_yday - 20) / 365.25 * math.tau)
        daily = math.cos((time.hour - 15) / 24 * math.tau)
        spell = 0.99 * spell + 4 * (rng.random() - 0.5)
        gust = 0.95 * gust + 6 * (rng.random() - 0.5)
        if rng.random() < 0.0003:
            outage = 1 + int(rng.random() ** 4 * 200)
        if outage:
            outage -= 1
        else:
            yield time, round(45 - 27 * season + 7 * daily + spell, 1), round(abs(9 + gust), 1)


def main(years):
    rng = random.Random(1)
    weather = list(make_weather(years, rng))
    with open("weather.csv", "w") as out:
        out.write("time,outdoor_f,wind_mph\n")
        for time, outdoor, wind in weather:
            out.write(f"{time.isoformat(' ', 'minutes')},{outdoor},{wind}\n")

    # Five mornings of the last January, from the calmest to the windiest.
    mornings = [row for row in weather if (row[0].year, row[0].month, row[0].hour) == (2026, 1, 7)]
    mornings.sort(key=lambda row: row[2])
    chosen = sorted(mornings[(len(mornings) - 1) * i // 4] for i in range(5))
    with open("readings.csv", "w") as out:
        out.write("time,spot,indoor_f,pipe_f\n")
        for time, outdoor, wind in chosen:
            for name, (calm, per_wind) in SPOTS.items():
                pipe = 66 - (calm + per_wind * wind) * (66 - outdoor) + rng.random() - 0.5
                out.write(f"{time.isoformat(' ', 'minutes')},{name},66,{pipe:.1f}\n")


main(int(sys.argv[1]) if len(sys.argv) > 1 else 40)
