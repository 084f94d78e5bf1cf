#!/usr/bin/env python3
# Runs the built watcher, $PROGRAM, on a river of 101 stations and 50 years. Agencies resend whole
# years, several at a time, and the station files are compared with a recalculation in Python. Then
# every gauge's record is withdrawn and comes back, one with a correction. The start moves a year
# earlier, before the readings for that year have come. Then every other gauge gets a usual flow and
# loses its Januaries to ice, and one of those is filled. Every other reservoir gets a town, and
# another January is filled. Last, a correction comes as every gauge loses its last year, and another as
# that comes back, and a year that's mistyped as 9024 is mended.
import datetime
import os
import pathlib
import random
import subprocess
import time

GAUGES = int(os.environ.get("GAUGES", 51))
YEARS = range(2025 - int(os.environ.get("YEARS", 50)), 2025)

rng = random.Random(1)
start = datetime.date(YEARS[0], 1, 1)
size = (datetime.date(YEARS[-1] + 1, 1, 1) - start).days
basin = pathlib.Path("basin")

# Two streams are joined at a time, and every fourth join is a reservoir.
readings = {f"g{n}": [rng.randrange(2000) for _ in range(size)] for n in range(GAUGES)}
names, sources, reservoirs = list(readings), {}, {}
estimated = set()  # the gauges that have a usual flow
supplies = {}
streams = [(name, 1000) for name in names]
while len(streams) > 1:
    name = f"s{len(names)}"
    joined = [streams.pop(rng.randrange(len(streams))) for _ in range(2)]
    mean = sum(flow for _, flow in joined)
    sources[name] = [(source, rng.randrange(4)) for source, _ in joined]
    if len(names) % 4 == 0:
        reservoirs[name] = (mean * 5, mean, mean * 2)
    names.append(name)
    streams.append((name, mean))

outlets = {source: (name, travel) for name in sources for source, travel in sources[name]}
dates = [str(start + datetime.timedelta(day)) for day in range(size + 4 * len(names))]


def describe(name):
    line = f"gauge {name}" if name in readings else f"junction {name}"
    if name in estimated:
        line += " usual=700 hold=3 codes=Ice"
    if name in reservoirs:
        line = "reservoir {} capacity={} release={} stored={}".format(name, *reservoirs[name])
    if name in supplies:
        line += f" supply={supplies[name]}"
    return line + (" to={} travel={}\n".format(*outlets[name]) if name in outlets else "\n")


def days_of(year):
    return range(dates.index(f"{year}-01-01"), dates.index(f"{year}-12-31") + 1)


def send(gauge, year):
    rows = "".join(f"{dates[day]},{readings[gauge][day]}\n" for day in days_of(year))
    (basin / "gauges" / gauge / f"{year}.csv").write_text("date,flow\n" + rows)


# Each station's flows, stored volumes and what its town drew, from the gauges' flows.
def play(gauge_flows):
    flows, volumes, drawn = dict(gauge_flows), {}, {}
    for name in sources:
        arriving = [[0] * travel + flows[source] for source, travel in sources[name]]
        flows[name] = [sum(day) for day in zip(*arriving)]
        if name in reservoirs:
            capacity, release, stored = reservoirs[name]
            volumes[name], drawn[name] = [], []
            for day, inflow in enumerate(flows[name]):
                drawn[name].append(min(supplies.get(name, 0), stored + inflow))
                inflow -= drawn[name][-1]
                released = min(release, stored + inflow)
                spilled = max(0, stored + inflow - released - capacity)
                stored += inflow - released - spilled
                flows[name][day] = released + spilled
                volumes[name].append(stored)
    return flows, volumes, drawn


def play_with(stand_in):
    return play({
        gauge: [stand_in(flows, day) if flow == "Ice" else flow for day, flow in enumerate(flows)]
        for gauge, flows in readings.items()
    })


def estimate(flows, day):
    return ([700] + [flow for flow in flows[max(day - 3, 0):day] if flow != "Ice"])[-1]


def expected_files():
    flows, volumes, drawn = play_with(estimate)
    if estimated:
        extremes = play_with(lambda *_: 0), play_with(lambda *_: 2**63 - 1)
    files, marked = {}, set(estimated)
    for name in names:
        columns = {"date": dates, "flow": flows[name]}
        if name in reservoirs:
            columns["stored"] = volumes[name]
        if name in supplies:
            columns["supplied"] = drawn[name]
        if name in marked or any(source in marked for source, _ in sources.get(name, [])):
            marked.add(name)
            zeros = [0] * len(flows[name])
            low, high = (zip(*(kind.get(name, zeros) for kind in played)) for played in extremes)
            words = ["", "flow", "stored", "both"]
            words += ["supplied", "flow+supplied", "stored+supplied", "both+supplied"]
            columns["estimated"] = [
                words[(a[0] != b[0]) + 2 * (a[1] != b[1]) + 4 * (a[2] != b[2])] for a, b in zip(low, high)
            ]
        rows = [columns.keys(), *zip(*columns.values())]
        files[name] = "".join(",".join(map(str, row)) + "\n" for row in rows)
    return files


def station(name):
    return basin / "stations" / f"{name}.csv"


def wait_for_updates(gauges, what):
    began, waiting = time.monotonic(), {f"New readings at {gauge}\n" for gauge in gauges}
    for line in watcher.stdout:
        waiting.discard(line)
        if not waiting and line.startswith("Wrote"):
            print(f"{what}: {time.monotonic() - began:.2f} s")
            return
    raise SystemExit("the watcher ended")


for gauge in readings:
    (basin / "gauges" / gauge).mkdir(parents=True)
    for year in YEARS:
        send(gauge, year)
(basin / "river.txt").write_text(f"start {start}\n" + "".join(map(describe, names)))

command = ["timeout", "300", os.environ["PROGRAM"], "basin"]
watcher = subprocess.Popen(command, stdout=subprocess.PIPE, text=True)
try:
    wait_for_updates(readings, "the first calculation")
    files = expected_files()
    for count in (1, 1, 10):
        saved = {name: station(name).stat().st_mtime_ns for name in names}
        corrected = rng.sample(list(readings), count)
        for gauge in corrected:
            year = rng.choice(YEARS)
            first = rng.choice(days_of(year)[:-7])
            readings[gauge][first:first + 7] = [rng.randrange(2000) for _ in range(7)]
            send(gauge, year)
        wait_for_updates(corrected, f"a week corrected at {count} of the gauges")

        earlier, files = files, expected_files()
        for name in names:
            assert station(name).read_text() == files[name], f"{name} has the wrong figures"
            was_rewritten = station(name).stat().st_mtime_ns != saved[name]
            assert was_rewritten == (files[name] != earlier[name]), f"{name} was rewritten"

    for gauge in readings:
        (basin / "gauges" / gauge).rename(f"{gauge}.away")
        (basin / "gauges" / gauge).mkdir()
        (basin / "gauges" / gauge / "none.csv").write_text("date,flow\n")
    wait_for_updates(readings, "every record withdrawn")
    assert station("g0").read_text() == "date,flow\n", "withdrawn days are still published"
    corrected = pathlib.Path("g0.away", f"{start.year}.csv")
    was = f"{start},{readings['g0'][0]}\n"
    readings["g0"][0] += 60
    corrected.write_text(corrected.read_text().replace(was, f"{start},{readings['g0'][0]}\n"))
    for gauge in readings:
        (basin / "gauges" / gauge / "none.csv").unlink()
        pathlib.Path(f"{gauge}.away").rename(basin / "gauges" / gauge)
    wait_for_updates(readings, "every record back")
    for name, text in expected_files().items():
        assert station(name).read_text() == text, f"{name} has the wrong figures"

    logged = (basin / "corrections.log").read_text()
    assert f"  g0: flow changed on {start} (1 day, net +60)\n" in logged, "a correction is hidden"
    new_start = datetime.date(start.year - 1, 1, 1)
    earlier_days = range((start - new_start).days)
    dates[:0] = [str(new_start + datetime.timedelta(day)) for day in earlier_days]
    (basin / "river.txt").write_text(f"start {new_start}\n" + "".join(map(describe, names)))
    time.sleep(1)
    for gauge in readings:
        readings[gauge][:0] = [rng.randrange(2000) for _ in earlier_days]
        send(gauge, new_start.year)
    wait_for_updates([], "an earlier start")
    for name, text in expected_files().items():
        assert station(name).read_text() == text, f"{name} has the wrong figures"
    assert (basin / "corrections.log").read_text() == logged, "the earlier days were logged"

    estimated.update(list(readings)[::2])
    (basin / "river.txt").write_text(f"start {new_start}\n" + "".join(map(describe, names)))
    wait_for_updates([], "usual flows")
    for gauge in estimated:
        for year in YEARS:
            first = days_of(year)[0]
            readings[gauge][first:first + 31] = ["Ice"] * 31
            send(gauge, year)
    wait_for_updates(estimated, "every January missing")
    first = days_of(YEARS[0])[0]
    readings["g0"][first:first + 31] = [rng.randrange(2000) for _ in range(31)]
    send("g0", YEARS[0])
    wait_for_updates(["g0"], "a January filled")
    for name, text in expected_files().items():
        assert station(name).read_text() == text, f"{name} has the wrong figures or marks"

    logged = (basin / "corrections.log").read_text()
    supplies.update({name: reservoirs[name][1] // 2 for name in list(reservoirs)[::2]})
    (basin / "river.txt").write_text(f"start {new_start}\n" + "".join(map(describe, names)))
    wait_for_updates([], "towns")
    assert (basin / "corrections.log").read_text() == logged, "the towns were logged"
    first = days_of(YEARS[-1])[0]
    for gauge in sorted(estimated):
        readings[gauge][first:first + 31] = [rng.randrange(2000) for _ in range(31)]
        send(gauge, YEARS[-1])
    wait_for_updates(estimated, "a January filled above the towns")
    assert ": supply changed on " in (basin / "corrections.log").read_text(), "no town was named"
    files = expected_files()
    for name, text in files.items():
        assert station(name).read_text() == text, f"{name} has the wrong figures or marks"

    for net, is_cut in ((60, True), (-60, False)):
        readings["g1"][0] += net
        send("g1", new_start.year)
        for gauge in readings:
            if is_cut:
                (basin / "gauges" / gauge / f"{YEARS[-1]}.csv").unlink()
            else:
                send(gauge, YEARS[-1])
        wait_for_updates(readings, f"a correction as a year {'goes' if is_cut else 'comes back'}")
        logged = (basin / "corrections.log").read_text()
        assert f"  g1: flow changed on {new_start} (1 day, net {net:+})\n" in logged, "a correction is hidden"
    for name, text in files.items():
        assert station(name).read_text() == text, f"{name} has the wrong figures or marks"

    latest = basin / "gauges" / "g0" / "latest.csv"
    for rows, what in (
        ("9024-01-01,5", "a mistyped year"),
        ("2025-01-01,5", "the year mended"),
        ("2025-01-01,5\n2025-01-02,6", "the next day"),
    ):
        logged = (basin / "corrections.log").read_text()
        latest.write_text(f"date,flow\n{rows}\n")
        wait_for_updates(["g0"], what)
    reports = (basin / "corrections.log").read_text()[len(logged):]
    assert [line for line in reports.splitlines() if "g0:" in line] == ["  g0: added 2025-01-02"], reports
finally:
    watcher.terminate()
    watcher.wait()
