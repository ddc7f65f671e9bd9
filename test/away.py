#!/usr/bin/env python3
"""Checks --away against a plain model of it, on drawn trips, weather and readings.

Temperatures and winds are whole numbers and exposures are in 128ths, so the model is exact, and
pipes often tie or land right on the limit.
"""
import csv
import os
import random
import re
import subprocess
from datetime import datetime, timedelta
from pathlib import Path

LIMIT = 37
NO_HEAT = -130
HOUR = timedelta(hours=1)
YEAR = [f"{datetime(2001, 1, 1) + timedelta(days=day):%m-%d}" for day in range(365)]
AMOUNT = r"\$([\d,]+\.\d\d)"


def dated(time):
    return f"{time.month:02}-{time.day:02}".replace("02-29", "02-28")


def hours_from(start, days):
    return [start + hour * HOUR for hour in range(days * 24)]


def legs_of(trip):
    legs = []
    for date in trip:
        if not legs or date.endswith("-01"):
            legs.append([])
        legs[-1].append(date)
    return legs


def pipe(spot, setting, outdoor, wind):
    indoor = max(setting, outdoor)
    return indoor - min(spot[0] + spot[1] * wind, 1) * (indoor - outdoor)


def advise(spots, air, highest):
    """Returns the setting, or None if none is safe, and the worst spot."""
    def worst(setting):
        return min(spots, key=lambda name: min(pipe(spots[name], setting, *each) for each in air))

    for setting in range(NO_HEAT, highest + 1):
        if all(pipe(spot, setting, *each) > LIMIT for spot in spots.values() for each in air):
            return setting, "-" if setting == NO_HEAT else worst(setting - 1)
    return None, worst(highest)


def cost_lines(weather, legs, settings, worst, insulated):
    leg_of = {date: at for at, leg in enumerate(legs) for date in leg}
    full = {}
    for year in range(min(weather).year - 1, max(weather).year + 1):
        start, again = (datetime.fromisoformat(f"{each}-{legs[0][0]}") for each in (year, year + 1))
        hours = [time for time in hours_from(start, (again - start).days) if dated(time) in leg_of]
        supplied = [(leg_of[dated(time)], weather[time][0]) for time in hours if time in weather]
        if len(supplied) * 10 >= len(hours) * 9:
            full[start] = supplied
    if not full:
        return ["No trip has enough weather for an average cost."]

    def cost(start, dial):  # At --price 24, a degree for an hour costs a dollar.
        return sum(max(dial[leg] - outdoor, 0) for leg, outdoor in full[start])

    def average(dial):
        return f"${sum(cost(start, dial) for start in full) / len(full):,.2f}"

    dearest = max(full, key=lambda start: cost(start, settings))
    lines = [
        f"Over {len(full)} full trip{'s' * (len(full) > 1)} this averages {average(settings)}, "
        f"and reaches ${cost(dearest, settings):,.2f} in the trip from {dearest:%Y-%m-%d}."
    ]
    if len(set(settings)) > 1:
        held = [max(settings)] * len(legs)
        lines.append(f"Holding {held[0]} °F throughout would average {average(held)}.")
    if worst != "-":
        lines.append(f"With {worst} insulated, the schedule would average {average(insulated)}.")
    return lines


def plain_section(span, weather, spots, readings, trip, highest):
    """Returns the section's lines, and the setting that --hourly has for each date."""
    _, worst = advise(spots, set(weather.values()), highest)
    snug = {name: (spot[0] / 4, spot[1] / 4) if name == worst else spot for name, spot in spots.items()}
    by_date = {date: [] for date in YEAR}
    for time in span:
        by_date[dated(time)].append(weather.get(time))

    lines = [f"Away {trip[0]} to {trip[-1]}", "Dates Setting Worst spot Hours Missing"]
    warnings, settings, insulated, dial = [], [], [], {}
    for leg in legs_of(trip):
        dates = f"{leg[0]} to {leg[-1]}"
        window = {YEAR[(YEAR.index(date) + days) % 365] for date in leg for days in range(-7, 8)}
        air = {each for date in window for each in by_date[date] if each}
        setting, blamed = advise(spots, air, highest)
        settings.append(setting)
        insulated.append(advise(snug, air, highest)[0])
        dial.update({date: highest if setting is None else setting for date in leg})

        own = [each for date in leg for each in by_date[date]]
        shown = {None: f"over {highest} °F", NO_HEAT: "no heat"}.get(setting, f"{setting} °F")
        lines.append(f"{dates} {shown} {blamed} {len(own) - own.count(None):,} {own.count(None):,}")
        for name in spots if setting is not None else []:
            moved = [
                (pipe((share, 0), setting, weather[time][0], 0), time)
                for time, spot, share in readings if spot == name and dated(time) in window
            ]
            coldest, time = min(moved, key=lambda each: each[0], default=(LIMIT + 1, None))
            if coldest <= LIMIT:
                warnings.append(f"Warning about {name}: its reading on {time:%Y-%m-%d %H:%M}Z for {dates}")

    costs = [] if None in settings else cost_lines(weather, legs_of(trip), settings, worst, insulated)
    return lines + warnings + costs, dial


def any_weather(rng, span):
    """Mild weather with rare cold hours, so that a window's edges matter."""
    lost, usual = rng.choice([0, 0.1, 0.1, 0.99]), rng.choice([30, 40])
    return {
        time: (rng.randint(-20, 36) if rng.random() < 0.001 else usual + rng.randrange(9), rng.randrange(20))
        for time in span if rng.random() >= lost
    }


def any_readings(rng, weather, spots):
    """Each is (time, spot, exposure). They come in pairs whose errors cancel, so the fit is exact."""
    by_wind = sorted(weather, key=lambda time: weather[time][1])
    return [
        (time, name, calm + per_wind * weather[time][1] + error)
        for name, (calm, per_wind) in spots.items()
        for time in [by_wind[0], by_wind[-1], rng.choice(by_wind)] for error in (-0.25, 0.25)
    ]


def write_files(span, weather, readings):
    rows = [
        f"{time:%Y-%m-%d %H:%M}Z,{','.join(map(str, weather.get(time, ('', ''))))}\n"
        for time in span if time in weather or time in (span[0], span[-1])
    ]
    Path("w").write_text("time,outdoor_f,wind_mph\n" + "".join(rows))

    # Half of the readings have another date by their own clock.
    rows = [
        f"{time - 12 * HOUR:%Y-%m-%d %H:%M}-12:00,{name},70,{pipe((share, 0), 70, weather[time][0], 0)}\n"
        for time, name, share in readings
    ]
    Path("r").write_text("time,spot,indoor_f,pipe_f\n" + "".join(rows))


def check(seed, days):
    rng = random.Random(seed)
    span = hours_from(datetime(rng.choice([1898, 1968, 1998, 2022]), 1, 1) + rng.randrange(17_000) * HOUR, days)
    weather = any_weather(rng, span)
    spots = {name: (rng.randint(2, 4) / 16, rng.randint(0, 2) / 128) for name in ["Attic", "Bath", "Cellar"]}
    readings = any_readings(rng, weather, spots)
    write_files(span, weather, readings)

    first = rng.choice([rng.randrange(365), rng.randint(50, 67), rng.randint(-8, 8)])
    trip = [YEAR[(first + day) % 365] for day in range(rng.choice([1, 2, 10, 365, rng.randint(1, 365)]))]
    highest = rng.choice([50, 90, 90])
    options = f"w r --price 24 --insulation 75 --highest {highest}".split()
    usual, away = (
        subprocess.run([os.environ["PROGRAM"], *options, *more], capture_output=True, encoding="utf-8")
        for more in ([], ["--away", f"{trip[0]}:{trip[-1]}", "--hourly"])
    )

    supplied = set(map(dated, weather))
    for leg in legs_of(trip):
        if supplied.isdisjoint(leg):
            refusal = f"thermostat: no weather for {leg[0]} to {leg[-1]}\n"
            assert (away.returncode, away.stdout, away.stderr) == (2, "", refusal), (seed, away)
            return

    assert away.returncode == usual.returncode and away.stderr.startswith(usual.stdout + "\n"), seed
    lines, dial = plain_section(span, weather, spots, readings, trip, highest)
    expected = "\n".join(lines) + "\n"
    section = re.sub(" +", " ", away.stderr[len(usual.stdout) + 1:])
    section = re.sub(r"would be .* at the setting (for .*), so .*", r"\1", section)
    assert re.sub(AMOUNT, "$", section) == re.sub(AMOUNT, "$", expected), (seed, section, expected)
    for amounts in zip(re.findall(AMOUNT, section), re.findall(AMOUNT, expected)):
        printed, exact = (float(amount.replace(",", "")) for amount in amounts)
        assert abs(printed - exact) < 0.011, (seed, amounts)  # Half a cent may round either way.

    rows = [(time, *map(float, rest)) for time, *rest in csv.reader(away.stdout.splitlines()[1:])]
    times = [time for time in weather if dated(time) in dial]
    assert [row[0] for row in rows] == [f"{time:%Y-%m-%d %H:%M}Z" for time in times], seed
    for time, (_, outdoor, wind, cost, *pipes) in zip(times, rows):
        setting = dial[dated(time)]
        assert (outdoor, wind) == weather[time] and cost == max(setting - outdoor, 0), (seed, time)
        for printed, spot in zip(pipes, spots.values()):
            assert abs(printed - pipe(spot, setting, outdoor, wind)) <= 0.001, (seed, time)


for seed in range(60):
    check(seed, days=[200, 800, 1200][seed % 3])
check(60, days=30 * 365)
