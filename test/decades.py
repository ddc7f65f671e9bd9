#!/usr/bin/env python3
"""Runs the built program on 60 years of weather, and checks it against sums worked out here."""
import csv
import math
import os
import subprocess
import sys
from datetime import datetime, timedelta
from pathlib import Path

LIMIT = 37
PRICE = 0.31


def read_csv(name):
    with open(name) as file:
        return list(csv.reader(file))[1:]


def fit(readings):
    """Solves the normal equations for (calm, per_wind), given each (gap, gap * wind, drop).

    The program's fit caps the exposure at 1. This can do without the cap, because the demo's spots
    stay far below it in every wind, and a line that reached it would miss a reading by many degrees.
    check_no_spot_nears_the_cap sees to that, and src/fit.tests has the spots that do reach it.
    """
    def dot(i, j):
        return sum(reading[i] * reading[j] for reading in readings)

    determinant = dot(0, 0) * dot(1, 1) - dot(0, 1) ** 2
    calm = (dot(0, 2) * dot(1, 1) - dot(1, 2) * dot(0, 1)) / determinant
    per_wind = (dot(1, 2) * dot(0, 0) - dot(0, 2) * dot(0, 1)) / determinant
    if per_wind < 0:
        return dot(0, 2) / dot(0, 0), 0
    return calm, per_wind


def needed_setting(weather, calm, per_wind):
    """Solves each cold hour for the setting that puts the pipe on the limit, with no search."""
    return 1 + math.floor(max(
        outdoor + (LIMIT - outdoor) / (1 - calm - per_wind * wind)
        for outdoor, wind in weather.values() if outdoor <= LIMIT
    ))


def cost(setting, outdoor):
    return max(setting - outdoor, 0) * PRICE / 24


def dollars(report, before, after):
    """Returns the amount that ends the text between these two phrases."""
    return float(report.split(before)[1].split(after)[0].split("$")[-1].replace(",", ""))


def fit_spots(weather):
    readings = {}
    for time, name, indoor, pipe in read_csv("readings.csv"):
        outdoor, wind = weather[time]
        gap = float(indoor) - outdoor
        readings.setdefault(name, []).append((gap, gap * wind, float(indoor) - float(pipe)))
    return {name: fit(rows) for name, rows in readings.items()}


def advise(weather, spots):
    """Returns the setting, the worst spot, and the setting once that spot's exposure is halved."""
    needs = {name: needed_setting(weather, *spot) for name, spot in spots.items()}
    worst = max(needs, key=needs.get)
    setting = needs[worst]
    needs[worst] = needed_setting(weather, *(part / 2 for part in spots[worst]))
    return setting, worst, max(needs.values())


def run(weather_file, *options, readings_file="readings.csv", stdout=subprocess.PIPE, **more):
    command = [os.environ["PROGRAM"], weather_file, readings_file, "--price", str(PRICE), *options]
    return subprocess.run(command, stdout=stdout, stderr=subprocess.PIPE, encoding="utf-8", **more)


def run_on(lines, *options):
    Path("other.csv").write_bytes("\n".join(lines).encode() + b"\n")
    return run("other.csv", *options)


def check_no_spot_nears_the_cap(weather, spots):
    strongest = max(wind for _, wind in weather.values())
    for name, (calm, per_wind) in spots.items():
        assert 0 <= calm and calm + per_wind * strongest < 0.5, name


def check_advice(report, setting, worst, lowered):
    assert report.startswith(f"Set the thermostat to {setting} °F."), report
    assert f"The worst spot: {worst}\n" in report, report
    assert f"would allow {lowered} °F" in report, report


def check_costs_and_savings(report, weather, setting, lowered):
    winters, cold_hours = {}, {}
    for time, (outdoor, _) in weather.items():
        year, month = int(time[:4]), int(time[5:7])
        winter = year if month >= 7 else year - 1
        winters.setdefault(winter, []).append(outdoor)
        cold_hours[winter] = cold_hours.get(winter, 0) + (month in (12, 1, 2))
    full = [
        winter for winter, count in cold_hours.items()
        if count * 10 >= (datetime(winter + 1, 3, 1) - datetime(winter, 12, 1)).days * 24 * 9
    ]
    today = {winter: sum(cost(setting, air) for air in hours) for winter, hours in winters.items()}
    saved = {
        winter: today[winter] - sum(cost(lowered, air) for air in hours)
        for winter, hours in winters.items()
    }
    assert f"Over {len(full)} full winters" in report, report
    for before, after, expected in [
        ("Heating to", " over all", sum(today.values())),
        ("it averages", ", and", sum(today[winter] for winter in full) / len(full)),
        ("and reaches", " in ", max(today[winter] for winter in full)),
        ("and save", " in an average", sum(saved[winter] for winter in full) / len(full)),
        ("average winter, or", " over all", sum(saved.values())),
    ]:
        assert abs(dollars(report, before, after) - expected) <= 0.005 + expected * 1e-5, (expected, report)


def check_missing_hours(report, weather):
    missing = 0
    hour, last = datetime.fromisoformat(min(weather)), datetime.fromisoformat(max(weather))
    while hour <= last:
        missing += hour.isoformat(" ", "minutes") not in weather
        hour += timedelta(hours=1)
    assert missing > 0 and f"Missing hours: {missing:,} of {missing + len(weather):,}," in report, report


def check_hourly_rows(output, weather, spots, setting):
    """Each tolerance here also has half a unit of the last printed digit."""
    rows = list(csv.reader(output.splitlines()))[1:]
    assert [row[0] for row in rows] == list(weather)
    for time, _, _, hour_cost, *pipes in rows:
        outdoor, wind = weather[time]
        expected = cost(setting, outdoor)
        assert abs(float(hour_cost) - expected) <= 0.00005 + 1e-7 + expected * 1e-5, time
        indoor = max(setting, outdoor)
        assert len(pipes) == len(spots), time
        for pipe, (calm, per_wind) in zip(pipes, spots.values()):
            assert abs(float(pipe) - indoor + (calm + per_wind * wind) * (indoor - outdoor)) <= 0.0015, time


def check_piped_weather(report):
    """Standard input can't be read in pieces, so it takes another route to the same report."""
    piped = run("/dev/stdin", input=Path("weather.csv").read_text(), check=True)
    assert piped.stdout == report, piped.stdout


def check_other_shapes_of_file(report, header, body):
    for lines in [
        [header] + body[::-1],
        [header] + body + body,
        [header] + [line for line in body for _ in range(2)],
        [header] + [f"{line[:16]}:30{line[16:]}\r" for line in body],
        [f"{line},note" for line in [header] + body],
    ]:
        assert run_on(lines).stdout == report, lines[:3]


def check_winds_in_rows_of_their_own(report, header, body):
    """A wind counts just the same, however far its row is from its hour's temperature."""
    winds = [f"{line[:16]},,{line.split(',')[2]}" for line in body]
    temperatures = [f"{line.rsplit(',', 1)[0]}," for line in body]
    for lines in [
        [line for pair in zip(winds, temperatures) for line in pair],
        [line for pair in zip(temperatures, winds) for line in pair],
        winds + temperatures,
        temperatures + [line.replace(",,", ",M,") for line in winds[::-1]],
    ]:
        assert run_on([header] + lines).stdout == report, lines[:3]


def check_the_archives_code(header, body):
    """The code gives all that blank cells do, whether it's in a few pieces or in every one.

    And naming it changes nothing for weather that doesn't have it.
    """
    read_at = {time for time, *_ in read_csv("readings.csv")}
    for code, step in [("-99", 20_011), ("999.9", 101), ("-9999", 20_011)]:
        coded = list(body)
        for at in [*range(0, len(body), step), len(body) - 1]:
            time, outdoor, wind = body[at].split(",")
            if time not in read_at:
                coded[at] = ",".join([time, *[(code, code), (code, wind), (outdoor, code)][at % 3]])
        cleaned = [line.replace(code, "") for line in coded]
        options = ["--hourly", "--away", "11-15:04-10"]
        expected = run_on([header] + cleaned, *options)
        for lines in [coded, cleaned]:
            found = run_on([header] + lines, *options, "--no-value", code)
            assert (found.returncode, found.stdout, found.stderr) == (0, expected.stdout, expected.stderr), code


def check_a_bad_line_stops_any_core(header, body):
    for at in [0, len(body) // 2, len(body) - 1]:
        refused = run_on([header, *body[:at], f"{body[at][:16]},160.1,0", *body[at + 1:]])
        assert (refused.returncode, refused.stdout) == (2, "") and f"line {at + 2}:" in refused.stderr, refused


def check_a_full_disk():
    """With 30 spots there's more output than the runtime would let go missing before it stepped in."""
    lines = [
        f"{time},{name} {copy},{indoor},{pipe}\n"
        for time, name, indoor, pipe in read_csv("readings.csv") for copy in range(10)
    ]
    Path("many.csv").write_text("time,spot,indoor_f,pipe_f\n" + "".join(lines))
    with open("/dev/full", "w") as full_disk:
        lost = run("weather.csv", "--hourly", readings_file="many.csv", stdout=full_disk)
    assert lost.returncode == 3 and lost.stderr.endswith("the disk is full\n"), lost


def main():
    subprocess.run([sys.executable, Path(__file__).parent / "../demo/make_files.py", "60"], check=True)
    weather = {time: (float(outdoor), float(wind)) for time, outdoor, wind in read_csv("weather.csv")}
    spots = fit_spots(weather)
    check_no_spot_nears_the_cap(weather, spots)
    setting, worst, lowered = advise(weather, spots)

    result = run("weather.csv", "--hourly", check=True)
    report = result.stderr
    check_advice(report, setting, worst, lowered)
    check_costs_and_savings(report, weather, setting, lowered)
    check_missing_hours(report, weather)
    check_hourly_rows(result.stdout, weather, spots, setting)

    header, *body = Path("weather.csv").read_text().splitlines()
    check_piped_weather(report)
    check_other_shapes_of_file(report, header, body)
    check_winds_in_rows_of_their_own(report, header, body)
    check_the_archives_code(header, body)
    check_a_bad_line_stops_any_core(header, body)
    if os.path.exists("/dev/full"):
        check_a_full_disk()


main()
