#!/usr/bin/env python3
# Replays a whole utility's heat wave, and one very long stream, through the built program,
# $PROGRAM. It compares the report with a plain model's, and the views with the report. It runs in
# an empty folder.
import collections, csv, datetime, json, math, os, re, subprocess
from decimal import Decimal
from pathlib import Path


def plain_model(oil_rise, minutes, readings):
    """Returns the hours of aging and the highest hot spot, by the standard's equations."""
    hours, hottest, oil, winding = 0, -math.inf, None, None
    for load, ambient in readings:
        final_oil = ambient + oil_rise * ((load**2 * 5 + 1) / 6) ** 0.9
        final_winding = 25 * load**1.6
        if oil is None:
            oil, winding = final_oil, final_winding
        oil += (final_oil - oil) * (1 - math.exp(-minutes / 180))
        winding += (final_winding - winding) * (1 - math.exp(-minutes / 7))
        hours += minutes / 60 * math.exp(15000 / 383 - 15000 / (oil + winding + 273))
        hottest = max(hottest, oil + winding)
    return hours, hottest


def check_views(options, streams, report, days, minutes):
    saved = report.read_text()
    units = json.loads(saved, parse_float=Decimal)["units"]
    totals = {Path(s).stem: units[Path(s).stem]["tally"]["aging_hours"] for s in streams}

    def show(view):
        """Yields the view's rows."""
        command = [os.environ["PROGRAM"], "--show", view, *options, *streams]
        with subprocess.Popen(command, stdout=subprocess.PIPE, text=True) as run:
            yield from csv.DictReader(run.stdout)
        assert run.returncode == 0 and report.read_text() == saved

    counts, aging, aging_over = collections.Counter(), collections.Counter(), collections.Counter()
    for row in show("intervals"):
        counts[row["unit"]] += 1
        assert int(row["interval"]) == counts[row["unit"]], row
        aging[row["unit"]] += Decimal(row["aging_hours"])
        if float(row["hot_spot"]) > 120 or float(row["top_oil"]) > 105:
            aging_over[row["unit"]] += Decimal(row["aging_hours"])
    assert aging == totals and set(counts.values()) == {days * 1440 // minutes}

    # Every unit runs hot once a day.
    for view, expected in [("days", aging), ("spells", aging_over)]:
        found = collections.defaultdict(list)
        for row in show(view):
            found[row["unit"]].append(Decimal(row["aging_hours"]))
        assert {u: (len(f), sum(f)) for u, f in found.items()} == {u: (days, expected[u]) for u in totals}, view


def check(folder, unit_count, days, minutes):
    start = datetime.datetime(2026, 7, 14)
    readings, rows = [], ["time,load,ambient\n"]
    for minute in range(0, days * 1440, minutes):
        sun = -math.cos(minute / 1440 * math.tau)
        load, ambient = round(0.9 + 0.4 * sun, 3), round(33 + 8 * sun, 1)
        readings.append((load, ambient))
        rows.append(f"{(start + datetime.timedelta(minutes=minute)).isoformat()}Z,{load},{ambient}\n")

    os.mkdir(folder)
    rises = {f"T{number}": 40 + number / 100 for number in range(unit_count)}
    Path("constants").write_text("".join(f"{u} {r} 25 5 0.9 0.8 180 7 0 2\n" for u, r in rises.items()))
    Path(folder, "stream").write_text("".join(rows))
    for unit in rises:
        os.link(f"{folder}/stream", f"{folder}/{unit}.csv")

    options = ["--constants", "constants", "--report", f"{folder}/out", "--interval", f"{minutes}m"]
    streams = [f"{folder}/{unit}.csv" for unit in rises]
    subprocess.run([os.environ["PROGRAM"], *options, *streams], check=True, stdout=subprocess.DEVNULL)

    units = json.loads(Path(folder, "out/report.json").read_text())["units"]
    for unit, rise in rises.items():
        tally = units[unit]["tally"]
        hours, hottest = plain_model(rise, minutes, readings)
        assert tally["resume_at"] == len(readings) + 1, unit
        assert abs(tally["aging_hours"] - hours) <= 1e-9 * len(readings), (unit, hours, tally)
        assert abs(tally["hottest"]["temperatures"]["hot_spot"] - hottest) <= 1e-9, (unit, hottest, tally)

    check_views(options, streams[:100], Path(folder, "out/report.json"), days, minutes)

    # Forgets all but the first unit, and starts the second over.
    forget = [f"--forget={unit}" for unit in list(rises)[1:]]
    subprocess.run([os.environ["PROGRAM"], *options, *forget, *streams[:2]], check=True, stdout=subprocess.DEVNULL)
    assert json.loads(Path(folder, "out/report.json").read_text())["units"] == dict(list(units.items())[:2])


def check_gaps(gap_count):
    """Fills gaps of each size up to the limit, and compares the total with the plain model's."""
    start, readings, rows, first_intervals = datetime.datetime(2026, 7, 14), [], [], []
    for number in range(-2, gap_count):
        load, ambient = round(0.9 + 0.4 * math.sin(number), 3), round(33 + 8 * math.cos(number), 1)
        if number >= 0:
            first_intervals.append(len(readings) + 1)
            steps, (from_load, from_ambient) = number % 100 + 2, readings[-1]
            for share in (step / steps for step in range(1, steps)):
                readings.append((from_load * (1 - share) + load * share, from_ambient * (1 - share) + ambient * share))
        rows.append(f"{(start + datetime.timedelta(minutes=len(readings))).isoformat()}Z,{load},{ambient}\n")
        readings.append((load, ambient))

    Path("constants").write_text("G 40 25 5 0.9 0.8 180 7 0 2\n")
    Path("G.csv").write_text("time,load,ambient\n" + "".join(rows))
    options = ["--constants", "constants", "--report", "gaps", "--interval", "1m", "--fill-gaps", "100"]
    hours, _ = plain_model(40, 1, readings)
    for _ in ("starts", "resumes"):
        run = subprocess.run([os.environ["PROGRAM"], *options, "G.csv"], check=True, capture_output=True, text=True)
        assert [int(n) for n in re.findall(r"G.csv: .* interval (\d+): filled", run.stderr)] == first_intervals
        tally = json.loads(Path("gaps/report.json").read_text())["units"]["G"]["tally"]
        assert tally["resume_at"] == len(readings) + 1
        assert abs(tally["aging_hours"] - hours) <= 1e-9 * len(readings), (hours, tally)

    # A row turns up for every reading from the first gap on, and that gap's own come last.
    late = [f"{(start + datetime.timedelta(minutes=at)).isoformat()}Z,1,30\n" for at in range(2, len(readings))]
    Path("G.csv").write_text("time,load,ambient\n" + "".join(rows + late[::-1]))
    run = subprocess.run([os.environ["PROGRAM"], *options, "G.csv"], capture_output=True, text=True)
    assert run.returncode == 1 and "can't resume: line 4, interval 3: " in run.stderr, run.stderr
    assert f"since line {len(rows) + len(late)} is for " in run.stderr, run.stderr


check("fleet", unit_count=1000, days=14, minutes=15)
check("year", unit_count=1, days=365, minutes=1)
check_gaps(10_000)
