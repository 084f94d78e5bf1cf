#!/usr/bin/env python3
# Runs the built watcher, $PROGRAM, on a river of 101 stations and 50 years, and compares its station
# files with a recalculation in Python. It goes through the scenes that main() lists, each of which
# begins where the last one ended, and prints how long each update took. GAUGES and YEARS set the size.
import datetime
import os
import pathlib
import random
import subprocess
import time

GAUGES = int(os.environ.get("GAUGES", 51))
YEARS = range(2025 - int(os.environ.get("YEARS", 50)), 2025)

rng = random.Random(1)
start = datetime.date(YEARS[0], 1, 1)
size = (datetime.date(YEARS[-1] + 1, 1, 1) - start).days
basin = pathlib.Path("basin")


def random_flows(count):
    return [rng.randrange(2000) for _ in range(count)]


# Two streams are joined at a time, and every fourth join is a reservoir.
readings = {f"g{n}": random_flows(size) for n in range(GAUGES)}
names, sources, reservoirs = list(readings), {}, {}
estimated = set()  # the gauges that have a usual flow
supplies = {}
streams = [(name, 1000) for name in names]
while len(streams) > 1:
    name = f"s{len(names)}"
    joined = [streams.pop(rng.randrange(len(streams))) for _ in range(2)]
    mean = sum(flow for _, flow in joined)
    sources[name] = [(source, rng.randrange(4)) for source, _ in joined]
    if len(names) % 4 == 0:
        reservoirs[name] = (mean * 5, mean, mean * 2)
    names.append(name)
    streams.append((name, mean))

outlets = {source: (name, travel) for name in sources for source, travel in sources[name]}
dates = [str(start + datetime.timedelta(day)) for day in range(size + 4 * len(names))]


def describe(name):
    line = f"gauge {name}" if name in readings else f"junction {name}"
    if name in estimated:
        line += " usual=700 hold=3 codes=Ice"
    if name in reservoirs:
        line = "reservoir {} capacity={} release={} stored={}".format(name, *reservoirs[name])
    if name in supplies:
        line += f" supply={supplies[name]}"
    return line + (" to={} travel={}\n".format(*outlets[name]) if name in outlets else "\n")


def write_river():
    (basin / "river.txt").write_text(f"start {dates[0]}\n" + "".join(map(describe, names)))


def days_of(year):
    return range(dates.index(f"{year}-01-01"), dates.index(f"{year}-12-31") + 1)


def folder_of(gauge):
    return basin / "gauges" / gauge


def send(gauge, year, folder=None):
    rows = "".join(f"{dates[day]},{readings[gauge][day]}\n" for day in days_of(year))
    ((folder or folder_of(gauge)) / f"{year}.csv").write_text("date,flow\n" + rows)


def resend_january(gauge, year, cells):
    first = days_of(year)[0]
    readings[gauge][first:first + 31] = cells
    send(gauge, year)


# Each station's flows, stored volumes and what its town drew, from the gauges' flows.
def play(gauge_flows):
    flows, volumes, drawn = dict(gauge_flows), {}, {}
    for name in sources:
        arriving = [[0] * travel + flows[source] for source, travel in sources[name]]
        flows[name] = [sum(day) for day in zip(*arriving)]
        if name in reservoirs:
            capacity, release, stored = reservoirs[name]
            volumes[name], drawn[name] = [], []
            for day, inflow in enumerate(flows[name]):
                drawn[name].append(min(supplies.get(name, 0), stored + inflow))
                inflow -= drawn[name][-1]
                released = min(release, stored + inflow)
                spilled = max(0, stored + inflow - released - capacity)
                stored += inflow - released - spilled
                flows[name][day] = released + spilled
                volumes[name].append(stored)
    return flows, volumes, drawn


def play_with(stand_in):
    return play({
        gauge: [stand_in(flows, day) if flow == "Ice" else flow for day, flow in enumerate(flows)]
        for gauge, flows in readings.items()
    })


def estimate(flows, day):
    return ([700] + [flow for flow in flows[max(day - 3, 0):day] if flow != "Ice"])[-1]


def expected_files():
    flows, volumes, drawn = play_with(estimate)
    if estimated:
        extremes = play_with(lambda *_: 0), play_with(lambda *_: 2**63 - 1)
    files, marked = {}, set(estimated)
    for name in names:
        columns = {"date": dates, "flow": flows[name]}
        if name in reservoirs:
            columns["stored"] = volumes[name]
        if name in supplies:
            columns["supplied"] = drawn[name]
        if name in marked or any(source in marked for source, _ in sources.get(name, [])):
            marked.add(name)
            zeros = [0] * len(flows[name])
            low, high = (zip(*(kind.get(name, zeros) for kind in played)) for played in extremes)
            words = ["", "flow", "stored", "both"]
            words += ["supplied", "flow+supplied", "stored+supplied", "both+supplied"]
            columns["estimated"] = [
                words[(a[0] != b[0]) + 2 * (a[1] != b[1]) + 4 * (a[2] != b[2])] for a, b in zip(low, high)
            ]
        rows = [columns.keys(), *zip(*columns.values())]
        files[name] = "".join(",".join(map(str, row)) + "\n" for row in rows)
    return files


def station(name):
    return basin / "stations" / f"{name}.csv"


def check_stations(files):
    for name, text in files.items():
        assert station(name).read_text() == text, f"{name} has the wrong figures or marks"


def log():
    return (basin / "corrections.log").read_text()


def check_logged(gauge, net):
    line = f"  {gauge}: flow changed on {dates[0]} (1 day, net {net:+})\n"
    assert line in log(), "a correction is hidden"


def wait_for_updates(watcher, gauges, what):
    began, waiting = time.monotonic(), {f"New readings at {gauge}\n" for gauge in gauges}
    for line in watcher.stdout:
        waiting.discard(line)
        if not waiting and line.startswith("Wrote"):
            print(f"{what}: {time.monotonic() - began:.2f} s")
            return
    raise SystemExit("the watcher ended")


# Agencies resend whole years, several at a time. Only the files that differ may be rewritten.
def correct_weeks(watcher):
    files = expected_files()
    for count in (1, 1, 10):
        saved = {name: station(name).stat().st_mtime_ns for name in names}
        corrected = rng.sample(list(readings), count)
        for gauge in corrected:
            year = rng.choice(YEARS)
            first = rng.choice(days_of(year)[:-7])
            readings[gauge][first:first + 7] = random_flows(7)
            send(gauge, year)
        wait_for_updates(watcher, corrected, f"a week corrected at {count} of the gauges")

        earlier, files = files, expected_files()
        check_stations(files)
        for name in names:
            was_rewritten = station(name).stat().st_mtime_ns != saved[name]
            assert was_rewritten == (files[name] != earlier[name]), f"{name} was rewritten"


# One gauge's record comes back with a correction.
def withdraw_and_restore_every_record(watcher):
    for gauge in readings:
        folder_of(gauge).rename(f"{gauge}.away")
        folder_of(gauge).mkdir()
        (folder_of(gauge) / "none.csv").write_text("date,flow\n")
    wait_for_updates(watcher, readings, "every record withdrawn")
    assert station("g0").read_text() == "date,flow\n", "withdrawn days are still published"

    readings["g0"][0] += 60
    send("g0", start.year, pathlib.Path("g0.away"))
    for gauge in readings:
        (folder_of(gauge) / "none.csv").unlink()
        pathlib.Path(f"{gauge}.away").rename(folder_of(gauge))
    wait_for_updates(watcher, readings, "every record back")
    check_stations(expected_files())
    check_logged("g0", 60)


# river.txt changes before the readings for that year have come.
def start_a_year_earlier(watcher):
    logged = log()
    new_start = datetime.date(start.year - 1, 1, 1)
    count = (start - new_start).days
    dates[:0] = [str(new_start + datetime.timedelta(day)) for day in range(count)]
    write_river()
    time.sleep(1)
    for gauge in readings:
        readings[gauge][:0] = random_flows(count)
        send(gauge, new_start.year)
    wait_for_updates(watcher, [], "an earlier start")
    check_stations(expected_files())
    assert log() == logged, "the earlier days were logged"


# Every other gauge gets a usual flow and loses its Januaries, and then one of those is filled.
def lose_januaries_to_ice(watcher):
    estimated.update(list(readings)[::2])
    write_river()
    wait_for_updates(watcher, [], "usual flows")
    for gauge in estimated:
        for year in YEARS:
            resend_january(gauge, year, ["Ice"] * 31)
    wait_for_updates(watcher, estimated, "every January missing")

    resend_january("g0", YEARS[0], random_flows(31))
    wait_for_updates(watcher, ["g0"], "a January filled")
    check_stations(expected_files())


# Every other reservoir gets a town, which then feels a correction. Returns the expected files.
def add_towns(watcher):
    logged = log()
    supplies.update({name: reservoirs[name][1] // 2 for name in list(reservoirs)[::2]})
    write_river()
    wait_for_updates(watcher, [], "towns")
    assert log() == logged, "the towns were logged"

    for gauge in sorted(estimated):
        resend_january(gauge, YEARS[-1], random_flows(31))
    wait_for_updates(watcher, estimated, "a January filled above the towns")
    assert ": supply changed on " in log(), "no town was named"
    files = expected_files()
    check_stations(files)
    return files


# The two corrections cancel out, so the stations end with the `files` that they began with.
def correct_as_a_year_goes_and_comes_back(watcher, files):
    readings["g1"][0] += 60
    send("g1", start.year - 1)
    for gauge in readings:
        (folder_of(gauge) / f"{YEARS[-1]}.csv").unlink()
    wait_for_updates(watcher, readings, "a correction as a year goes")
    check_logged("g1", 60)

    readings["g1"][0] -= 60
    send("g1", start.year - 1)
    for gauge in readings:
        send(gauge, YEARS[-1])
    wait_for_updates(watcher, readings, "a correction as a year comes back")
    check_logged("g1", -60)
    check_stations(files)


# Afterward, the next day's reading is only added.
def mend_a_mistyped_year(watcher):
    def send_latest(rows, what):
        (folder_of("g0") / "latest.csv").write_text(f"date,flow\n{rows}\n")
        wait_for_updates(watcher, ["g0"], what)

    send_latest("9024-01-01,5", "a mistyped year")
    send_latest("2025-01-01,5", "the year mended")
    logged = log()
    send_latest("2025-01-01,5\n2025-01-02,6", "the next day")
    reports = log()[len(logged):]
    assert [line for line in reports.splitlines() if "g0:" in line] == ["  g0: added 2025-01-02"], reports


def main():
    for gauge in readings:
        folder_of(gauge).mkdir(parents=True)
        for year in YEARS:
            send(gauge, year)
    write_river()

    command = ["timeout", "300", os.environ["PROGRAM"], "basin"]
    watcher = subprocess.Popen(command, stdout=subprocess.PIPE, text=True)
    try:
        wait_for_updates(watcher, readings, "the first calculation")
        correct_weeks(watcher)
        withdraw_and_restore_every_record(watcher)
        start_a_year_earlier(watcher)
        lose_januaries_to_ice(watcher)
        files = add_towns(watcher)
        correct_as_a_year_goes_and_comes_back(watcher, files)
        mend_a_mistyped_year(watcher)
    finally:
        watcher.terminate()
        watcher.wait()


main()
