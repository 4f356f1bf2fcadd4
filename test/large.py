#!/usr/bin/env python3
"""Runs the built program on a deck and a survey far larger than a district's."""
import filecmp
import os
import random
import subprocess

SECTIONS = 6000  # Every third has 100 points of its own, and the two after it are copies.
SHOTS = 1000     # in each of the 300 sections that are resurveyed


def card(kind, *fields):
    return kind + "".join(str(field).rjust(8 if at else 6) for at, field in enumerate(fields))


def shapes(lines):
    """Each section's (station, elevation) pairs in hundredths, with copies worked out."""
    sections = []
    for line in lines:
        fields = [line[max(2, at):at + 8].strip() for at in range(0, len(line), 8)]
        numbers = [round(float(field or 0) * 100) for field in fields]
        if line.startswith("X1"):
            sections.append((numbers[1] // 100, numbers[8], []))
        else:
            sections[-1][2].extend(zip(numbers[1::2], numbers[0::2]))
    found = []
    for count, offset, pairs in sections:
        assert count == len(pairs)
        found.append([(station, elevation + offset) for station, elevation in pairs or found[-1]])
    return found


deck = []
for section in range(SECTIONS):
    if section % 3:
        deck.append(card("X1", section, 0, "", "", 500, 500, 500, "", "0.15"))
        continue
    deck.append(card("X1", section, 100, 400, 600, 500, 500, 500, "", ""))
    fields = [n for at in range(100) for n in (100 + min(abs(at - 50), 10), 10 * at)]
    deck += [card("GR", *fields[at:at + 10]) for at in range(0, 200, 10)]

resurveyed = range(0, SECTIONS, 20)
with open("deck", "w") as file:
    file.write("\n".join(deck) + "\n")
with open("survey", "w") as file:
    file.write("section,station,elevation,mark\n")
    for section in resurveyed:
        for shot in range(SHOTS):
            mark = "crest" if shot == 500 else ""
            file.write(f"{section},{shot * 0.3:.2f},{111 + shot * shot % 97 / 50:.2f},{mark}\n")

command = [os.environ["PROGRAM"], "deck", "survey", "--flood", "105", "--out", "new"]
report = subprocess.run(command, check=True, stdout=subprocess.PIPE, text=True).stdout
assert report.endswith(f"Crests at or below the flood: 0 of {2 * SECTIONS}\n")

with open("new") as file:
    before, after = shapes(deck), shapes(file.read().splitlines())
assert len(after) == SECTIONS
for section in range(SECTIONS):
    if section in resurveyed:
        assert len(after[section]) == 100
        assert (15000, 11100 + 2 * (500 * 500 % 97)) in after[section]
        assert {40000, 50000, 60000} <= {station for station, _ in after[section]}
    else:
        assert after[section] == before[section]


def on_map(section, station, aside):
    """The lines run at a slant, side by side and 50 apart."""
    across = 50 * section + aside
    return f"{2e6 + 0.6 * station + 0.8 * across:.3f},{6e6 + 0.8 * station - 0.6 * across:.3f}"


# The same survey as a crew would deliver it, with no sections, in no order and 2.6 too high.
with open("lines", "w") as file:
    file.write("section,station,northing,easting\n")
    for section in resurveyed:
        for station in (0, 100, 400, 990):
            file.write(f"{section},{station},{on_map(section, station, 0)}\n")
with open("survey") as file:
    rows = [line.split(",") for line in file.read().splitlines()[1:]]
random.Random(1).shuffle(rows)
with open("crew", "w") as file:
    file.write("point,northing,easting,elevation,mark\n")
    for point, (section, station, elevation, mark) in enumerate(rows):
        position = on_map(int(section), float(station), point % 21 - 10)
        file.write(f"{point},{position},{float(elevation) + 2.6:.2f},{mark}\n")

command = [os.environ["PROGRAM"], "deck", "crew", "--flood", "105", "--out", "by_map"]
command += ["--lines", "lines", "--split-gap", "0.3", "--datum-shift", "-2.6"]
by_map = subprocess.run(command, check=True, stdout=subprocess.PIPE, text=True).stdout
joins, rest = by_map.split("\n\n", 1)
assert rest == report and filecmp.cmp("new", "by_map", shallow=False)
assert [line.split()[:4] for line in joins.splitlines()[1:]] == [
    [str(section), "0", "299.7", str(SHOTS)] for section in resurveyed
]

# The first survey again, with about half of the other sections dropped, named in no order.
rng = random.Random(2)
dropped = [section for section in range(SECTIONS) if section % 20 and rng.random() < 0.5]
staying = sorted(set(range(SECTIONS)) - set(dropped))
rng.shuffle(dropped)
command = [os.environ["PROGRAM"], "deck", "survey", "--flood", "105", "--out", "shorter"]
command += ["--drop", ",".join(map(str, dropped))]
report = subprocess.run(command, check=True, stdout=subprocess.PIPE, text=True).stdout
assert report.count(" dropped ") == len(dropped)
assert report.endswith(f"Crests at or below the flood: 0 of {2 * len(staying)}\n")

with open("shorter") as file:
    lines = file.read().splitlines()
assert shapes(lines) == [after[section] for section in staying]
headers = [line for line in lines if line.startswith("X1")]
assert [int(line[2:8]) for line in headers] == staying
for line, previous, section in zip(headers[1:], staying, staying[1:]):
    assert line[32:56].split() == [str(500 * (section - previous))] * 3
