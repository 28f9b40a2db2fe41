#!/usr/bin/env python3
"""Runs the built program on a made-up city whose true roughness is known.

The other tests run vector code a lane at a time, so this is what checks the real instructions.
"""
import csv
import io
import math
import os
import random
import subprocess

HEADER = "bike,load_kg,segment,speed_kmh,rate_hz,readings_mg\n"
RATE = 400
rng = random.Random(1)
roughness = {f"street {i}": rng.uniform(60, 700) for i in range(30)}
gains = {("a", 0): 2.0, ("a", 45): 1.25, ("b", 0): 0.8, ("c", 70): 0.5}  # Their product is 1.


def run(*arguments):
    output = subprocess.check_output([os.environ["PROGRAM"], *arguments, "--csv"], text=True)
    return list(csv.DictReader(io.StringIO(output)))


def row(bike, load, segment, kmh, readings):
    return f"{bike},{load},{segment},{kmh},{RATE},{' '.join(map(str, readings))}\n"


def plain_pass(placed):
    """Takes a (reading, line, place in the line) for each reading of a pass."""
    baseline = (2 * sum(item[0] for item in placed) + len(placed)) // (2 * len(placed))
    swings = [abs(item[0] - baseline) for item in placed]
    _, line, place = placed[swings.index(max(swings))]
    return {
        "mean_square": sum(swing**2 for swing in swings) / len(swings),
        "fourth_total": sum(swing**4 for swing in swings),
        "jolts": sum(before < 1000 <= swing for before, swing in zip([0] + swings, swings)),
        "peak_mg": max(swings),
        "peak_line": line,
        "peak_reading": place,
    }


# Each setup rides 12 streets and shares half of them with the next. A courier often stops, and
# throws parcels about. Only the runs of 5 m or more between stops count.
lines, kept_lines, expected = [HEADER], [HEADER], []
for number, ((bike, load), gain) in enumerate(gains.items()):
    for segment in list(roughness)[6 * number : 6 * number + 12] * 2:
        runs, pace = [[]], rng.uniform(8, 24)
        for _ in range(rng.randint(12, 20)):
            if rng.random() < 0.2:
                noise = [rng.randint(-32768, 32767) for _ in range(50)]
                lines.append(row(bike, 99, rng.choice(list(roughness)), 0.4, noise))
                runs.append([])
            kmh = round(pace + rng.uniform(-3, 3), 1)
            spread = roughness[segment] * gain * math.sqrt(kmh / 15)
            readings = [round(rng.gauss(980, spread)) for _ in range(rng.randint(300, 500))]
            lines.append(row(bike, load, segment, kmh, readings))
            runs[-1].append((kmh / 3.6 * len(readings) / RATE, len(lines), readings))
        placed = []
        for rows in runs:
            if sum(meters for meters, _, _ in rows) >= 5:
                for _, line, readings in rows:
                    kept_lines.append(lines[line - 1])
                    placed += [(reading, line, i + 1) for i, reading in enumerate(readings)]
        expected.append(plain_pass(placed))

for name, content in [("log", lines), ("kept", kept_lines)]:
    with open(name, "w") as file:
        file.writelines(content)

passes = run("passes", "log")
assert len(passes) == len(expected)
for found, wanted in zip(passes, expected):
    # The mean square is printed to one decimal place, and the rest are exact.
    assert abs(float(found["mean_square"]) - wanted.pop("mean_square")) < 0.051, found
    assert {column: int(found[column]) for column in wanted} == wanted, (found, wanted)

for found, gain in zip(run("bikes", "log"), gains.values(), strict=True):
    assert abs(float(found["gain"]) / gain - 1) < 0.03, found

# The fourth moment of a normal distribution is 3 times its variance squared.
streets = run("streets", "log")
assert len(streets) == len(roughness)
for found in streets:
    true_rms = roughness[found["segment"]]
    assert abs(int(found["rms"]) / true_rms - 1) < 0.04, found
    assert abs(int(found["score"]) / (true_rms * 3**0.25) - 1) < 0.04, found

assert run("streets", "kept") == streets
assert run("odd", "log") == []

# Every setup rides every street twice, and a few passes hit a kerb.
lines, kerbs = [HEADER], []
for (bike, load), gain in gains.items():
    for segment in list(roughness) * 2:
        spread, start = roughness[segment] * gain, len(lines) + 1
        rows = [[round(rng.gauss(980, spread)) for _ in range(RATE)] for _ in range(6)]
        if rng.random() < 0.03:
            second, place = rng.randrange(len(rows)), rng.randrange(RATE)
            rows[second][place] = round(980 - 24 * spread)
            kerbs.append([f"kerbs:{start}", segment, str(start + second), str(place + 1)])
        lines += [row(bike, load, segment, 15, readings) for readings in rows]

with open("kerbs", "w") as file:
    file.writelines(lines)

columns = ["start", "segment", "peak_line", "peak_reading"]
assert [[found[column] for column in columns] for found in run("odd", "kerbs")] == kerbs


def worst_error(streets):
    return max(abs(int(s["score"]) / (roughness[s["segment"]] * 3**0.25) - 1) for s in streets)


assert worst_error(run("streets", "kerbs")) < 0.04
assert worst_error(run("streets", "kerbs", "--keep-odd")) > 0.5

# Readings of every length, in a log of several parts that all the cores read at once. It's named
# often enough that some copies are read whole.
lines, expected = [HEADER], []
for number in range(150):
    placed, sizes = [], rng.choice([[9], [9, 99, 999], [1500] * 99 + [32767], [32767]])
    for _ in range(rng.randint(1, 60)):
        readings = [rng.randint(-size, size) for size in rng.choices(sizes, k=rng.randint(1, 800))]
        lines.append(row("a", 0, f"street {number}", 15, readings))
        placed += [(reading, len(lines), i + 1) for i, reading in enumerate(readings)]
    expected.append(plain_pass(placed))
    del expected[-1]["mean_square"]

with open("knocks", "w") as file:
    file.writelines(lines)

assert os.path.getsize("knocks") > 1 << 22
for found, wanted in zip(run("passes", *["knocks"] * 12), expected * 12, strict=True):
    assert {column: int(found[column]) for column in wanted} == wanted, (found, wanted)
