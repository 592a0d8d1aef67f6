#!/usr/bin/env python3
# Runs the built program, $PROGRAM, on a large day where most booked trains now run as one, and
# checks where each passenger is met, where they stay on, and what they're called about.
import os
import random
import re
import subprocess
import time
from collections import defaultdict

LINES, TRAINS_PER_LINE, BOOKINGS = 400, 49, 20_000
PORTIONS = {"front": range(0, 10), "rear": range(6, 16)}
rng = random.Random(1)


def clock(minutes):
    return f"{minutes // 60:02}:{minutes % 60:02}"


def arrival(train, stop):
    return 300 + 20 * train + 12 * stop


# That's just the time to change on one platform, with no extra.
def departure(train, stop):
    return arrival(train, stop) + 5


def has_platform(stop):
    return stop % 5 != 3


with open("timetable.csv", "w") as out:
    print("train,portion,station,arrives,departs,platform,status", file=out)
    for line in range(LINES):
        for train in range(TRAINS_PER_LINE):
            for portion, stops in PORTIONS.items():
                for stop in stops:
                    times = f"{clock(arrival(train, stop))},{clock(departure(train, stop))}"
                    platform = "1" if has_platform(stop) else ""
                    print(f"N{line}-{train},{portion},S{line}-{stop},{times},{platform},", file=out)

with open("walks.csv", "w") as out:
    print("station,from,to,minutes,way,status", file=out)

expected = {}
with open("bookings.csv", "w") as out:
    print("booking,passenger,phone,date,step_free,extra_minutes,meet,"
          "from,departs,to,arrives,train", file=out)
    for number in range(BOOKINGS):
        line, train, extra = rng.randrange(LINES), rng.randrange(TRAINS_PER_LINE), rng.randrange(2)
        way = sorted(rng.sample(range(16), rng.randrange(2, 6)))
        way = sorted({*way, rng.randrange(6, 10)})  # So that some portion makes each trip.
        for a, b in zip(way, way[1:]):
            print(f"B{number},Passenger,0123,2027-01-07,yes,{extra},"
                  f"{clock(arrival(train, way[0]))},S{line}-{a},{clock(departure(train, a))},"
                  f"S{line}-{b},{clock(arrival(train, b))},O{a}", file=out)

        runs_through = any(way[0] in stops and way[-1] in stops for stops in PORTIONS.values())
        changes = [] if runs_through else [max(stop for stop in way if stop in PORTIONS["front"])]
        on, off = [way[0]] + changes, changes + [way[-1]]
        reasons = [("NO PLATFORM", stop) for stop in on + off if not has_platform(stop)]
        reasons += [("CONNECTION TOO SHORT", stop) for stop in changes if extra > 0]
        tasks = [("Entrance", way[0])] + [("Board", stop) for stop in on]
        tasks += [("Help off", stop) for stop in off]
        tasks += [("Stay on", stop) for stop in way if stop not in on + off]
        expected[f"B{number}"] = sorted((what, f"S{line}-{stop}") for what, stop in reasons or tasks)

started = time.monotonic()
result = subprocess.run(
    [os.environ["PROGRAM"], "bookings.csv", "timetable.csv", "walks.csv", "--date", "2027-01-07"],
    capture_output=True, text=True, timeout=300)
print(f"took {time.monotonic() - started:.1f} s")
assert (result.returncode, result.stderr) == (1, ""), result.stderr

printed = defaultdict(list)
sheet, calls = result.stdout.split("\n\nCALL LIST")
for section in sheet.split("\n\n")[1:]:
    station, *entries = re.split(r"\n(?=  \d)", section)
    for entry in entries:
        tasks = printed[re.search(r"B\d+", entry)[0]]
        tasks.append((re.search("Entrance|Board|Help off", entry)[0], station))
        tasks += re.findall(r"(Stay on) at (\S+)\.", entry)
for call in calls.split("\n\n")[1:-1]:
    text = " ".join(call.split())
    printed[call.split()[1]] += re.findall(r"\. ([A-Z][A-Z -]+): [^.]*?at (S[\d-]+)", text)

assert printed.keys() == expected.keys()
for reference, found in printed.items():
    assert sorted(found) == expected[reference], (reference, found, expected[reference])
