#!/usr/bin/env python3
# Runs the built program, $PROGRAM, with --offers for 1,000 calls on a large railway whose lines
# cross everywhere. Then it books every offer, and checks that nobody has to be called.
import os
import random
import re
import subprocess
import time

STATIONS, PLATFORMS, STOPS, TRAINS_PER_LINE, ROWS, CALLS = 1500, 4, 16, 60, 390_000, 1000
HEADER = "booking,passenger,phone,date,step_free,extra_minutes,meet,from,departs,to,arrives,train"
rng = random.Random(1)


def clock(minutes):
    return f"{minutes // 60:02}:{minutes % 60:02}"


def run(bookings, *options):
    result = subprocess.run(
        [os.environ["PROGRAM"], bookings, "timetable.csv", "walks.csv", "--date", "2027-01-07",
         "--tolerance", "2", *options], capture_output=True, text=True, timeout=300)
    assert result.stderr == "", result.stderr
    return result


# One train in twenty has a twin at the same times on other platforms, so neither can be offered.
# The ferry is the only way to the island, and no train goes to its quay.
with open("timetable.csv", "w") as out:
    print("train,portion,station,arrives,departs,platform,status", file=out)
    print("Ferry,,Quay,,23:00,1,\nFerry,,Island,23:30,,1,", file=out)
    rows, line = 0, 0
    while rows < ROWS:
        way = rng.sample(range(STATIONS), STOPS)
        stops = [(station, rng.randrange(PLATFORMS)) for station in way]
        first = 300 + rng.randrange(18)
        for train in range(TRAINS_PER_LINE):
            for twin in range(2 if rng.random() < 0.05 else 1):
                for stop, (station, platform) in enumerate(stops):
                    at = clock(first + 18 * train + 6 * stop)
                    print(f"N{line}-{train}-{twin},,S{station},{at},{at},{platform + twin},",
                          file=out)
                rows += STOPS
        line += 1

with open("walks.csv", "w") as out:
    print("station,from,to,minutes,way,status", file=out)
    for station in range(STATIONS):
        print(f"S{station},entrance,bridge,1,ramp,", file=out)
        for platform in range(PLATFORMS + 1):
            status = "closed" if rng.random() < 0.05 else ""
            print(f"S{station},{platform},bridge,1,stairs,", file=out)
            print(f"S{station},{platform},bridge,3,lift,{status}", file=out)

# Every booked train takes no time, so none is within the tolerance of a real one. A journey to the
# island is the slowest to look for, since everywhere else is reached first.
needs = {}
with open("bookings.csv", "w") as out:
    print(HEADER, file=out)
    for number in range(CALLS):
        way = [f"S{station}" for station in rng.sample(range(STATIONS), rng.randrange(2, 8))]
        if number % 4 == 0:
            way[-1] = "Island"
        meet = rng.randrange(360, 1000)
        needs[f"B{number}"] = f"{rng.choice(['yes', 'no'])},{rng.randrange(10)}"
        for leg in range(len(way) - 1):
            at = clock(meet + 40 * (leg + 1))
            print(f"B{number},Passenger,0123,2027-01-07,{needs[f'B{number}']},{clock(meet)},"
                  f"{way[leg]},{at},{way[leg + 1]},{at},", file=out)

started = time.monotonic()
result = run("bookings.csv", "--offers")
seconds = time.monotonic() - started
print(f"took {seconds:.1f} s")
assert seconds < 60
assert result.returncode == 1 and result.stdout.endswith("0 to meet, 1,000 to call.\n")

offers = 0
with open("accepted.csv", "w") as out:
    print(HEADER, file=out)
    for call in re.split(r"\n(?=  \d)", result.stdout)[1:]:
        reference, text = call.split()[1], " ".join(call.split())
        found = text.split("OFFER: meet by ")[1:]
        assert ("NO OFFER" in text) == (not found), call
        assert not (found and "Island" in text), call
        for offer in found:
            offers += 1
            rides = re.findall(r"Take (\S+) from (\S+) at (\S+) to (\S+) at (\S+)\.", offer)
            for train, *trip in rides:
                print(f"O{offers},Passenger,0123,2027-01-07,{needs[reference]},{offer[:5]},"
                      f"{','.join(trip)},{train}", file=out)

assert offers > CALLS // 2, offers
result = run("accepted.csv")
assert result.returncode == 0 and "Changed" not in result.stdout
assert result.stdout.endswith(f"{offers:,} to meet, 0 to call.\n")
