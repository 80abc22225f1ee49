#!/usr/bin/env python3
# Runs the built program, $PROGRAM, on large lofts. It reads each SVG file as a person would, from
# its words and the shapes' positions, and compares what it shows with the records.
import bisect
import collections
import functools
import itertools
import math
import os
import random
import re
import subprocess
import xml.etree.ElementTree as xml
from fractions import Fraction

from common import closed_loft, percent

SVG = "{http://www.w3.org/2000/svg}"
HUB_RADIUS, RING_DEPTH, LONGEST_BAR = 230, 100, 150


def kinship_in(loft):
    age_order = {ring: position for position, ring in enumerate(loft)}

    @functools.cache
    def kinship(a, b):
        if not a or not b:
            return Fraction(0)
        if a == b:
            return (1 + kinship(*loft[a])) / 2
        if age_order[a] < age_order[b]:
            return kinship(b, a)
        return sum(kinship(parent, b) for parent in loft[a]) / 2

    return kinship


def contributions_by_paths(loft, pair):
    """Wright's formula, over each two lines of descent that share only their last bird."""
    kinship = kinship_in(loft)

    def lines(bird):
        parents = filter(None, loft[bird])
        return [[bird]] + [[bird, *line] for parent in parents for line in lines(parent)]

    amounts = collections.Counter()
    for left, right in itertools.product(*map(lines, pair)):
        if left[-1] == right[-1] and len(set(left) & set(right)) == 1:
            amounts[left[-1]] += (1 + kinship(*loft[left[-1]])) / 2 ** (len(left) + len(right) - 1)
    return amounts


def draw(loft, pair, generations):
    with open("loft.csv", "w") as records:
        records.write("ring,father,mother\n")
        records.writelines(f"{ring},{','.join(loft[ring])}\n" for ring in reversed(loft))
    command = [os.environ["PROGRAM"], "loft.csv", *pair, "-g", str(generations), "-o", "fan.svg"]
    subprocess.run(command, check=True)
    return xml.parse("fan.svg").getroot()


def texts_in(element):
    return [text.text for text in element.iter(f"{SVG}text")]


def check_caption(picture, coefficient):
    _, _, rounded, *exact = [line.text for line in picture.findall(f"{SVG}text")]
    assert rounded == f"Inbreeding coefficient {percent(coefficient)}", rounded
    assert "".join(exact) == f"exactly {coefficient}"


def place(wedge_count):
    few = {0: "beyond the outer ring", 1: "repeated beyond the outer ring", 2: "drawn twice"}
    return few.get(wedge_count, f"drawn {wedge_count} times")


def check_legend(picture, coefficient):
    """Returns the exact amount in each row, by the row's title."""
    amounts, bars = {}, {}
    wedge_counts = collections.Counter(wedge[2] for ring in shown_rings(picture) for wedge in ring)
    for row in picture.findall(f".//{SVG}g[@class='row']"):
        *_, title, note, rounded = texts_in(row)
        assert title not in amounts, title
        tooltip = row.find(f"{SVG}title").text
        amount = amounts[title] = Fraction(tooltip.removeprefix(f"{title} contributes exactly "))
        share = [f"{percent(amount / coefficient)} of the coefficient"]
        exact = [f"exactly {amount}"] if len(str(amount)) <= 40 else []
        adds = share + exact if amount else ["adds nothing itself"]
        assert note.split(" · ") == [place(wedge_counts[title]), *adds], note
        assert rounded == percent(amount), title
        bars[title] = Fraction(row.find(f"{SVG}rect").get("width"))
    assert sum(amounts.values()) == coefficient
    largest = max(amounts.values())  # In a large loft, that may be the other ancestors' row.
    for title, bar in bars.items():
        assert abs(bar - LONGEST_BAR * amounts[title] / largest) < 0.006, title
    return amounts


def numbers_in(attribute):
    return [float(number) for number in re.findall(r"-?[\d.]+", attribute)]


def shown_rings(picture):
    """Returns the rings from the inside, each with its wedges as (from, to, bird, is_repeat)."""
    rings = {}
    for wedge in picture.findall(f".//{SVG}path[@class='wedge']"):
        numbers = numbers_in(wedge.get("d"))
        start, end = (math.atan2(numbers[at], -numbers[at + 1]) for at in (0, 7))
        title = wedge.find(f"{SVG}title").text
        bird = "" if title.startswith("Unknown") else title.split(",")[0]
        rings.setdefault(numbers[2], []).append((start, end, bird, title.endswith("repeated")))
    return [sorted(rings[radius]) for radius in sorted(rings)]


def wedge_at(rings, x, y):
    """Returns the wedge that a point is in, or on the inner edge of."""
    ring = rings[int((math.hypot(x, y) + 1 - HUB_RADIUS) / RING_DEPTH)]
    return ring[bisect.bisect(ring, (math.atan2(x, -y),)) - 1]


def check_wedges(picture, loft, pair, generations):
    rings = shown_rings(picture)
    assert tuple(bird for _, _, bird, _ in rings[0]) == pair
    seen, repeat_count = set(), 0
    for generation, (ring, outward) in enumerate(zip(rings, rings[1:] + [[]]), 1):
        middles = [(start + end) / 2 for start, end, _, _ in outward]
        for start, end, bird, is_repeat in ring:
            assert is_repeat == (bird in seen), bird
            parents = outward[bisect.bisect(middles, start) : bisect.bisect(middles, end)]
            is_expanded = bird and not is_repeat and generation < generations and any(loft[bird])
            assert tuple(wedge[2] for wedge in parents) == (loft[bird] if is_expanded else ()), bird
            repeat_count += is_repeat
            if bird:
                seen.add(bird)
    assert len(picture.findall(f".//{SVG}path[@class='link']")) == repeat_count


def check_curves(picture):
    """A curve leads from each repeat to the wedge where its bird isn't collapsed."""
    rings, starts = shown_rings(picture), []
    for curve in picture.findall(f".//{SVG}path[@class='link']"):
        numbers = numbers_in(curve.get("d"))
        start, end = wedge_at(rings, *numbers[:2]), wedge_at(rings, *numbers[-2:])
        assert end[2:] == (start[2], False), start
        starts.append(start)
    assert sorted(starts) == sorted(wedge for ring in rings for wedge in ring if wedge[3])


def check_labels(picture, amounts):
    """Each label is in its bird's wedge. Returns how many of them say what the bird adds."""
    rings, full_count = shown_rings(picture), 0
    for label in picture.findall(f".//{SVG}g[@paint-order]/{SVG}g/{SVG}g"):
        x, y, _ = numbers_in(label.get("transform"))
        _, _, bird, is_repeat = wedge_at(rings, x, y)
        lines, short = texts_in(label), [bird or "?"]
        if lines != short:
            assert amounts[bird] > 0 and not is_repeat, lines
            assert lines == [bird, f"adds {percent(amounts[bird])}"], lines
            full_count += 1
    return full_count


def check_numbers(picture):
    """Each wedge of a bird that has a row in the legend shows that row's number, once."""
    rows = [texts_in(row) for row in picture.findall(f".//{SVG}g[@class='row']")]
    numbers = {texts[1]: texts[0] for texts in rows if len(texts) == 4}
    assert list(numbers.values()) == [str(at + 1) for at in range(len(numbers))]
    rings = shown_rings(picture)
    shown = [
        (wedge_at(rings, *numbers_in(badge.get("transform"))), *texts_in(badge))
        for badge in picture.findall(f".//{SVG}g[@paint-order]/{SVG}g[{SVG}circle]")
    ]
    wedges = [wedge for ring in rings for wedge in ring if wedge[2] in numbers]
    assert sorted(shown) == sorted((wedge, numbers[wedge[2]]) for wedge in wedges)


# 8,000 related birds, over 40 years.
loft, pair = closed_loft(random.Random(1), 40, 200, unknown_rate=0.02), ("Y39N2", "Y39N1")
expected = kinship_in(loft)(*pair)
assert expected > 0
for generations in [1, 6, 1000]:
    picture = draw(loft, pair, generations)
    check_caption(picture, expected)
    check_wedges(picture, loft, pair, generations)
    check_curves(picture)
    check_numbers(picture)
    check_labels(picture, check_legend(picture, expected))

# A loft that's small enough to follow every line of descent in.
loft, pair = closed_loft(random.Random(1), 11, 10, unknown_rate=0.02), ("Y10N2", "Y10N1")
contributions = contributions_by_paths(loft, pair)
expected = sum(contributions.values())
for generations in [2, 4, 1000]:
    picture = draw(loft, pair, generations)
    check_caption(picture, expected)
    amounts = check_legend(picture, expected)
    drawn = {wedge[2] for ring in shown_rings(picture) for wedge in ring}
    for bird, amount in contributions.items():
        assert (bird in amounts) == (bird in drawn or 100 * amount >= expected), bird
    assert all(amounts[bird] == contributions[bird] for bird in loft if bird in amounts)
    full_count = check_labels(picture, amounts)
    if generations <= 4:  # No wedge is crowded.
        assert full_count == len(drawn & contributions.keys())

# A very long line, which closes only at its oldest bird.
depth = 12_000
line = {"C1": ("", ""), "H1": ("C1", "")}
line.update({f"C{number}": (f"C{number - 1}", "") for number in range(2, depth + 1)})
picture, expected = draw(line, (f"C{depth}", "H1"), 6), Fraction(1, 2 ** (depth + 1))
check_caption(picture, expected)
assert check_legend(picture, expected) == {"C1": expected}
