#!/usr/bin/env python3
# Runs the built program, $PROGRAM, on large lofts. It reads each SVG file as a person would, from
# the shapes' positions alone, and compares what it shows with the records.
import bisect
import functools
import math
import os
import random
import re
import subprocess
import xml.etree.ElementTree as xml
from fractions import Fraction

SVG = "{http://www.w3.org/2000/svg}"


def closed_loft(years, birds_a_year):
    """Returns each ring's father and mother, oldest first. Cocks have the even numbers."""
    dice = random.Random(1)

    def parent(year, first_number):
        if year == 0 or dice.random() < 0.02:
            return ""
        hatched = max(0, year - dice.choice([1, 1, 2, 3]))
        return f"Y{hatched}N{dice.randrange(first_number, birds_a_year + 1, 2)}"

    return {
        f"Y{year}N{number}": (parent(year, 2), parent(year, 1))
        for year in range(years)
        for number in range(1, birds_a_year + 1)
    }


def kinship_in(loft):
    age_order = {ring: position for position, ring in enumerate(loft)}

    @functools.cache
    def kinship(a, b):
        if not a or not b:
            return Fraction(0)
        if a == b:
            return (1 + kinship(*loft[a])) / 2
        if age_order[a] < age_order[b]:
            return kinship(b, a)
        return sum(kinship(parent, b) for parent in loft[a]) / 2

    return kinship


def draw(loft, pair, generations):
    with open("loft.csv", "w") as records:
        records.write("ring,father,mother\n")
        records.writelines(f"{ring},{','.join(loft[ring])}\n" for ring in reversed(loft))
    command = [os.environ["PROGRAM"], "loft.csv", *pair, "-g", str(generations), "-o", "fan.svg"]
    subprocess.run(command, check=True)
    return xml.parse("fan.svg").getroot()


def shown_coefficient(picture):
    caption = "".join(line.text for line in picture.findall(f"{SVG}text"))
    return Fraction(caption.split("exactly ")[1])


def shown_contributions(picture):
    rows = picture.findall(f".//{SVG}g[@class='row']/{SVG}title")
    return sum(Fraction(row.text.split("exactly ")[1]) for row in rows)


def shown_rings(picture):
    """Returns the rings from the inside, each with its wedges as (from, to, bird, is_repeat)."""
    rings = {}
    for wedge in picture.findall(f".//{SVG}path[@class='wedge']"):
        numbers = [float(number) for number in re.findall(r"-?[\d.]+", wedge.get("d"))]
        start, end = (math.atan2(numbers[at], -numbers[at + 1]) for at in (0, 7))
        title = wedge.find(f"{SVG}title").text
        bird = "" if title.startswith("Unknown") else title.split(",")[0]
        rings.setdefault(numbers[2], []).append((start, end, bird, title.endswith("repeated")))
    return [sorted(rings[radius]) for radius in sorted(rings)]


def check_wedges(picture, loft, pair, generations):
    rings = shown_rings(picture)
    assert tuple(bird for _, _, bird, _ in rings[0]) == pair
    seen, repeat_count = set(), 0
    for generation, (ring, outward) in enumerate(zip(rings, rings[1:] + [[]]), 1):
        middles = [(start + end) / 2 for start, end, _, _ in outward]
        for start, end, bird, is_repeat in ring:
            assert is_repeat == (bird in seen), bird
            parents = outward[bisect.bisect(middles, start) : bisect.bisect(middles, end)]
            is_expanded = bird and not is_repeat and generation < generations and any(loft[bird])
            assert tuple(wedge[2] for wedge in parents) == (loft[bird] if is_expanded else ()), bird
            repeat_count += is_repeat
            if bird:
                seen.add(bird)
    assert len(picture.findall(f".//{SVG}path[@class='link']")) == repeat_count


# 8,000 related birds, over 40 years.
loft, pair = closed_loft(40, 200), ("Y39N2", "Y39N1")
expected = kinship_in(loft)(*pair)
assert expected > 0
for generations in [1, 6, 1000]:
    picture = draw(loft, pair, generations)
    assert shown_coefficient(picture) == expected == shown_contributions(picture)
    check_wedges(picture, loft, pair, generations)

# A very long line, which closes only at its oldest bird.
depth = 12_000
line = {"C1": ("", ""), "H1": ("C1", "")}
line.update({f"C{number}": (f"C{number - 1}", "") for number in range(2, depth + 1)})
assert shown_coefficient(draw(line, (f"C{depth}", "H1"), 6)) == Fraction(1, 2 ** (depth + 1))
