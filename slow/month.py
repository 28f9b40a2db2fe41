#!/usr/bin/env python3
"""Times built programs on a fleet's month of logs, and checks that they all print the same.

    slow/month.py FOLDER PROGRAM...

A month is 20 bikes on 20 days, or 20 GB. A week of it is written to FOLDER, unless it's there
already, and each log is named four times.
"""
import hashlib
import itertools
import math
import multiprocessing
import os
import random
import subprocess
import sys
import time

HEADER = b"bike,load_kg,segment,speed_kmh,rate_hz,readings_mg\n"
BIKES, DAYS, ROWS, RATE, SEGMENTS = 20, 5, 8 * 3600, 400, 16_000
TAPE_READINGS = 200_000
SPREADS = [30 * 1.15**step for step in range(28)]  # from 30 to 1,300 mg

city = random.Random(1)
# Each is a name, a length in meters, and an rms from asphalt's to cobbles'.
segments = [
    (f"{city.choice(['Prinsengracht', 'Dam', 'Van Woustraat', 'Kade'])} {number}",
     city.uniform(30, 200), 60 * 12 ** city.random())
    for number in range(SEGMENTS)
]


def tape(spread):
    """Returns a long run of noise with knocks in it, and where each reading starts."""
    rng = random.Random(spread)
    words = [
        b"%d " % (rng.randint(-16_000, 16_000) if rng.random() < 0.001 else rng.gauss(1000, spread))
        for _ in range(TAPE_READINGS)
    ]
    return b"".join(words), [0, *itertools.accumulate(map(len, words))]


def write_log(number):
    rng = random.Random(number)
    bike = number % BIKES
    gain = random.Random(bike).uniform(0.7, 1.4)
    segment, meters, load, parked = rng.choice(segments), 0, 90, 0
    with open(f"log{number}.csv", "wb") as log:
        log.write(HEADER)
        for _ in range(ROWS):
            if parked == 0 and rng.random() < 1 / 270:
                parked = rng.randint(30, 150)
                load = 90 if load == 0 else max(0, round(load - rng.uniform(3, 15), 1))
            kmh = rng.uniform(0, 2) if parked else rng.uniform(9, 25)
            spread = 30 if parked else segment[2] * gain * math.sqrt(kmh / 15) * (1 - load / 300)
            text, starts = tapes[min(max(round(math.log(spread / 30, 1.15)), 0), len(tapes) - 1)]
            first = rng.randrange(TAPE_READINGS - RATE)
            log.write(f"bike {bike},{load},{segment[0]},{kmh:.1f},{RATE},".encode())
            log.write(text[starts[first] : starts[first + RATE] - 1] + b"\n")
            meters += 0 if parked else kmh / 3.6
            parked = max(parked - 1, 0)
            if meters >= segment[1]:
                segment, meters = rng.choice(segments), 0


def write_routes():
    with open("routes.csv", "w") as routes:
        routes.write("route,segment,meters,seconds\n")
        for route in range(10):
            for name, meters, _ in city.sample(segments, 40):
                routes.write(f"route {route},{name},{meters:.0f},{meters / 4.5:.1f}\n")


def run(program, arguments):
    """Returns the seconds, the peak MB and a hash of the output."""
    with open("out", "wb") as out:
        start = time.monotonic()
        # A child of this script would report the script's own peak, so GNU time starts it.
        subprocess.check_call(["time", "-o", "peak", "-f", "%M", program, *arguments], stdout=out)
        seconds = time.monotonic() - start
    with open("peak") as peak, open("out", "rb") as out:
        return seconds, int(peak.read()) / 1024, hashlib.file_digest(out, "sha256").digest()


programs = [os.path.abspath(program) for program in sys.argv[2:]]
os.makedirs(sys.argv[1], exist_ok=True)
os.chdir(sys.argv[1])
if not os.path.exists("routes.csv"):
    tapes = [tape(spread) for spread in SPREADS]
    with multiprocessing.get_context("fork").Pool() as pool:
        pool.map(write_log, range(BIKES * DAYS))
    write_routes()

logs = [f"log{number}.csv" for number in range(BIKES * DAYS)] * 4
route = ["route", "--routes", "routes.csv", "--within", "20m"]
for command in [["streets"], ["odd"], route, ["passes"]]:
    outputs = set()
    for program in programs:
        seconds, megabytes, output = min(run(program, command + logs) for _ in range(3))
        outputs.add(output)
        print(f"{command[0]:8} {seconds:6.3f} s {megabytes:6.1f} MB  {program}", flush=True)
    assert len(outputs) == 1, "the programs print different answers"
