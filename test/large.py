#!/usr/bin/env python3
"""Runs the built program on a made-up town, and compares its trace with who really lives there."""
import csv
import hashlib
import os
import random
import string
import subprocess
import sys
from collections import Counter, defaultdict

HOUSEHOLDS = int(sys.argv[1]) if len(sys.argv) > 1 else 20_000
MEN = "John James Robert David Carlos Ahmed Daniel Mario Peter Thomas".split()
WOMEN = "Mary Joan Linda Susan Maria Fatima Daniela Emily Ruth Sofia".split()
FAMILIES = "Smith Garcia Nguyen Patel Jones Okafor Rossi Murphy".split()
ZIP_CODES = ["", " 62704", ", 62704", ", 62740", " 62704-1234"]

# What the father, mother, son and daughter are to each of the first three.
RELATIONSHIPS = [
    ["self", "wife", "son", "daughter"],
    ["husband", "self", "son", "daughter"],
    ["father", "mother", "self", "sister"],
]

rng = random.Random(1)


def perhaps_mistyped(name):
    if rng.random() > 0.05:
        return name
    at = rng.randrange(1, len(name) - 1)
    return name[:at] + name[at + 1] + name[at] + name[at + 2:]


def household_rows(number):
    """Yields each row of one household's returns, and who it really is."""
    family = rng.choice(FAMILIES)
    # Strangers may share a birth date, so this keeps their family names more than a typo apart.
    tag = hashlib.sha256(str(number).encode()).hexdigest()[:10]
    father = rng.choice(MEN)
    names = [father, rng.choice(WOMEN), father, rng.choice(WOMEN)]
    ages = [rng.randint(45, 70), rng.randint(45, 70), rng.randint(16, 25), rng.randint(0, 25)]
    dates = [f"{2029 - age}-{rng.randint(5, 12):02}-{rng.randint(1, 28):02}" for age in ages]
    for form in range(rng.randint(1, 3)):
        address = f"{number} High St{ZIP_CODES[(number + form) % len(ZIP_CODES)]}"
        for member, relationship in enumerate(rng.choice(RELATIONSHIPS)):
            birth = rng.choices([(dates[member], ""), ("", ages[member]), ("", "")], [7, 2, 1])[0]
            name = perhaps_mistyped(names[member]), f"{perhaps_mistyped(family)}{tag}"
            row = [f"R{number}-{form}", address, *name, *birth, relationship]
            yield row, (number, member)


truth = []
with open("town.csv", "w", newline="") as file:
    writer = csv.writer(file)
    writer.writerow("return address given_name family_name birth_date age relationship".split())
    for number in range(HOUSEHOLDS):
        for row, who in household_rows(number):
            writer.writerow(row)
            truth.append(who)

with open("rules.txt", "w") as file:
    file.write("census day 2030-04-01\nresident otherwise: Lives here\n")

command = [os.environ["PROGRAM"], "--rules", "rules.txt", "--show", "trace", "town.csv"]
trace = list(csv.DictReader(subprocess.check_output(command, text=True).splitlines()))
lines = sorted(int(row["line"]) for row in trace)
assert lines == list(range(2, len(truth) + 2)), "an entry was lost or repeated"
assert len({row["address"] for row in trace}) == HOUSEHOLDS, "households were split or merged"

people = defaultdict(set)
for row in trace:
    people[row["address"], row["person"], row["outcome"]].add(truth[int(row["line"]) - 2])
assert all(len(real) == 1 for real in people.values()), "two people were merged"

counted = Counter(who for key, real in people.items() if key[2] == "resident" for who in real)
twice = [who for who, times in counted.items() if times > 1]
assert not twice, f"counted twice: {twice[:5]}"

print(f"{len(truth)} entries, {len(counted)} of {4 * HOUSEHOLDS} people counted, "
      f"{len(people) - len(counted)} to review")
assert len(counted) >= 0.99 * 4 * HOUSEHOLDS, "too few people were counted"
assert len(people) - len(counted) <= 0.03 * len(truth), "too many review cases"

# The clerk phones every household, and pastes what they learn from the report.
report = subprocess.check_output(command[:3] + ["town.csv"], text=True)
pasted = defaultdict(list)
for line in report.splitlines():
    if line.startswith("      - "):
        pasted[truth[int(line.split(":")[1].split(",")[0]) - 2]].append(line)

decisions = []
for (number, member), own in pasted.items():
    decisions += [f"same: Phoned\n{own[0]}\n{line}\n" for line in own[1:]]
    decisions += [f"different: Phoned\n{own[0]}\n{pasted[number, other][0]}\n" for other in range(member)]
    if member == 2:
        decisions.append(f"exclude: Away at college\n{own[-1]}\n")

rng.shuffle(decisions)
with open("decisions.txt", "w") as file:
    file.writelines(decisions)

settled = subprocess.run(command + ["--decisions", "decisions.txt"], text=True, capture_output=True)
assert (settled.returncode, settled.stderr) == (0, ""), settled.stderr[:500]
fates = defaultdict(set)
for row in csv.DictReader(settled.stdout.splitlines()):
    fates[truth[int(row["line"]) - 2]].add((row["address"], row["person"], row["outcome"]))
assert len(set.union(*fates.values())) == len(fates) == 4 * HOUSEHOLDS, "people were split or merged"
for (number, member), own in fates.items():
    outcomes = [fate[2] for fate in own]
    assert outcomes == ["excluded" if member == 2 else "resident"], (number, member, own)

print(f"{len(decisions)} decisions settled every case")

# An export gave everyone one birth date. Comparing every pair of them would take minutes.
with open("crowd.csv", "w") as file:
    file.write("return,address,given_name,family_name,birth_date\n")
    for number in range(100_000):
        family = "".join(rng.choices(string.ascii_lowercase, k=13))
        spellings = [family]
        if number % 100 == 0:
            spellings.append(rng.choice([family[1:], f"x{family}x", f"Lopez {family}"]))
        for home, spelling in enumerate(spellings):
            file.write(f"{number},{number} High St #{home},Ana,{spelling},1970-01-01\n")

crowd = subprocess.check_output(command[:-1] + ["crowd.csv"], text=True, timeout=60)
outcomes = Counter((int(row["return"]) % 100 == 0, row["outcome"]) for row in csv.DictReader(crowd.splitlines()))
assert outcomes == {(False, "resident"): 99_000, (True, "review"): 2_000}, outcomes
