#!/usr/bin/env python3
"""Runs the built program on a list of national size and a long, messy table sorted by state."""
import csv
import os
import random
import resource
import subprocess
import time

ROWS_PER_PLACE = 100
STATE_SIZES = [11, 7, 5, 13, 38, 10, 124, 67, 16, 39, 46, 85, 84, 125, 125, 113,
               36, 20, 51, 570, 217, 18, 11, 58, 20, 72, 17, 43, 60, 212, 106, 58]
SYLLABLES = "a te pec tlan co hua ma xo chi ca na pa tu la mi zin go que ri to yu".split()
PREFIXES = ["", "", "", "San Juan ", "San Pedro ", "Santa María ", "Villa de "]
SHARED = ["Juárez", "Zaragoza", "Allende", "Matamoros", "Emiliano Zapata", "Ocampo"]

rng = random.Random(1)


def made_up_name():
    return rng.choice(PREFIXES) + "".join(rng.choices(SYLLABLES, k=rng.randint(3, 5))).title()


def plain(name):
    return name.lower().replace("á", "a").replace("í", "i")


def messy(name):
    roll = rng.random()
    if roll < 0.1:
        at = rng.randrange(len(name) - 1)
        return name[:at] + name[at + 1] + name[at] + name[at + 2:]
    if roll < 0.3:
        return name.replace("Santa María", "Sta. Ma.").replace("San ", "S. ")
    return plain(name).upper() if roll < 0.6 else name


places = []
for state, size in enumerate(STATE_SIZES, 1):
    names = set(rng.sample(SHARED, 1 + size // 150))
    while len(names) < size:
        names.add(made_up_name())
    for number, name in enumerate(sorted(names, key=plain), 1):
        places.append((f"{state:02}{number:03}", name, state, ""))

with open("list.csv", "w", newline="", encoding="utf-8") as file:
    csv.writer(file).writerows([("code", "name", "state", "founded")] + places)
with open("table.csv", "w", newline="", encoding="utf-8") as file:
    file.write("municipio,truth\n")
    for code, name, _, _ in places:
        csv.writer(file).writerows((messy(name), code) for _ in range(ROWS_PER_PLACE))

start = time.time()
with open("out.csv", "wb") as out:
    subprocess.run([os.environ["PROGRAM"], "-p", "list.csv", "table.csv"], stdout=out, check=True)
megabytes = resource.getrusage(resource.RUSAGE_CHILDREN).ru_maxrss // 1024
print(f"{time.time() - start:.1f} s, {megabytes} MB")

right = wrong = shared_right = 0
shared_codes = {code for code, name, _, _ in places if name in SHARED}
with open("table.csv", encoding="utf-8") as before, open("out.csv", encoding="utf-8") as after:
    pairs = zip(csv.reader(before), csv.reader(after), strict=True)
    next(pairs)
    for original, row in pairs:
        assert row[:2] == original and len(row) == 5, row
        right += row[2] == row[1]
        wrong += row[2] not in ("", row[1])
        shared_right += row[2] == row[1] and row[1] in shared_codes

total, shared_total = len(places) * ROWS_PER_PLACE, len(shared_codes) * ROWS_PER_PLACE
print(f"{right} right and {wrong} wrong of {total}; {shared_right} of {shared_total} namesakes")
assert right >= 0.97 * total and wrong <= 0.001 * total
assert shared_right >= 0.9 * shared_total
