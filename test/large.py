#!/usr/bin/env python3
# Runs the built program, $PROGRAM, on a day as large as a national timetable, and checks which
# bookings are printed on the meeting sheet and which on the call list.
import os
import random
import re
import subprocess
import time

LINES, STOPS, TRAINS_PER_LINE, BOOKINGS = 400, 16, 64, 20_000
HUBS = 20
rng = random.Random(1)


def clock(minutes):
    return f"{minutes // 60:02}:{minutes % 60:02}"


# Every line passes through one hub, at its middle stop.
def station(line, stop):
    return f"Hub {line % HUBS}" if stop == STOPS // 2 else f"Halt {line}-{stop}"


def platform(line, stop):
    return line // HUBS + 1 if stop == STOPS // 2 else 1


def booked_time(train, stop):
    return 300 + 20 * train + 7 * stop


# Today every train is renumbered and 2 minutes later, and every tenth ends at its hub.
def is_shortened(train):
    return train % 10 == 0


# The lift to platform 1 of each hub is closed.
def has_lift(line):
    return platform(line, STOPS // 2) != 1


# Of the halts, only each line's first has walks, and every third of those has no entrance.
def has_entrance(line):
    return line % 3 != 0


with open("timetable.csv", "w") as out:
    print("train,portion,station,arrives,departs,platform,status", file=out)
    for line in range(LINES):
        for train in range(TRAINS_PER_LINE):
            for stop in range(STOPS // 2 + 1 if is_shortened(train) else STOPS):
                at = clock(booked_time(train, stop) + 2)
                where = station(line, stop)
                print(f"N{line}-{train},,{where},{at},{at},{platform(line, stop)},", file=out)

with open("walks.csv", "w") as out:
    print("station,from,to,minutes,way,status", file=out)
    for line in range(LINES):
        hub, number = station(line, STOPS // 2), platform(line, STOPS // 2)
        print(f"{hub},{number},bridge,1,stairs,", file=out)
        print(f"{hub},{number},bridge,5,lift,{'' if has_lift(line) else 'closed'}", file=out)
        door = "entrance" if has_entrance(line) else "ticket hall"
        print(f"{station(line, 0)},{door},1,2,ramp,", file=out)

to_meet, to_call = set(), set()
with open("bookings.csv", "w") as out:
    print("booking,passenger,phone,date,step_free,extra_minutes,meet,"
          "from,departs,to,arrives,train", file=out)
    for number in range(BOOKINGS):
        hub = STOPS // 2
        first, second = rng.sample(range(rng.randrange(HUBS), LINES, HUBS), 2)
        train = rng.randrange(TRAINS_PER_LINE - 1)
        start, end = rng.randrange(hub), rng.randrange(hub + 1, STOPS)
        step_free, extra = rng.random() < 0.5, rng.randrange(10)
        meet = clock(booked_time(train, start) - 20)
        details = f"B{number},Passenger,0123,2027-01-07,{'yes' if step_free else 'no'},{extra},{meet}"
        for line, run, a, b in (first, train, start, hub), (second, train + 1, hub, end):
            print(f"{details},{station(line, a)},{clock(booked_time(run, a))},"
                  f"{station(line, b)},{clock(booked_time(run, b))},O{line}-{run}", file=out)

        has_way_in = start > 0 or has_entrance(first)
        has_route = not step_free or (has_way_in and has_lift(first) and has_lift(second))
        has_time = 2 + (10 if step_free else 2) + 3 + extra <= 20
        works = has_route and has_time and not is_shortened(train + 1)
        (to_meet if works else to_call).add(f"B{number}")

started = time.monotonic()
result = subprocess.run(
    [os.environ["PROGRAM"], "bookings.csv", "timetable.csv", "walks.csv", "--date", "2027-01-07"],
    capture_output=True, text=True, timeout=300)
print(f"took {time.monotonic() - started:.1f} s")
assert (result.returncode, result.stderr) == (1, ""), result.stderr

sheet, calls = result.stdout.split("CALL LIST")
assert sorted(re.findall(r"(B\d+) Passenger", sheet)) == sorted(5 * list(to_meet))
assert sorted(re.findall(r"(B\d+) Passenger", calls)) == sorted(to_call)
for entry in re.split(r"\n(?=  \d)", sheet):
    assert not ("step-free" in entry and "stairs" in entry), entry
assert calls.endswith(
    f"{BOOKINGS:,} bookings: {len(to_meet):,} to meet, {len(to_call):,} to call.\n")
