#!/usr/bin/env python3
# Runs the built program, $PROGRAM, with stock lists, and compares its plans and rankings with a
# slow model of the rules in README.md and NOTES.md.
import collections
import functools
import os
import random
import subprocess
import tempfile
from fractions import Fraction

from common import closed_loft, percent


class Loft:
    """A closed loft. Cocks have the even numbers, but the records only show it for most of them.

    `draw_name` gives a bird's name. `by_name` is how often a name is written, where one would do.
    """

    def __init__(self, dice, years, birds_a_year, draw_name, by_name):
        self.parents = closed_loft(dice, years, birds_a_year, unknown_rate=0.05)
        self.age_order = {ring: position for position, ring in enumerate(self.parents)}
        written = {
            ring: ["cock", "hen"][int(ring[-1]) % 2] if dice.random() < 0.8 else ""
            for ring in self.parents
        }
        self.sex = dict(written)
        for father, mother in self.parents.values():
            self.sex.update({father: "cock", mother: "hen"})
        self.names = {ring: draw_name(ring) for ring in self.parents}
        self.namesakes = collections.Counter(self.names.values())
        self.dice, self.by_name = dice, by_name
        with open("loft.csv", "w") as records:
            records.write("ring,name,sex,father,mother\n")
            for ring, parents in dice.sample(list(self.parents.items()), len(self.parents)):
                cells = [ring, self.names[ring], written[ring], *map(self.call, parents)]
                records.write(",".join(cells) + "\n")
        self.whole = 4**years

    def call(self, ring):
        """Writes a bird's ring, or perhaps its name, if that's no ring and no other bird's name."""
        name = self.names.get(ring)
        is_own = name and name not in self.parents and self.namesakes[name] == 1
        if not is_own or self.dice.random() >= self.by_name:
            return ring
        return self.dice.choice([name, name.upper(), name.replace(" ", "-"), name.replace(".", "")])

    def label(self, ring):
        return f"{ring} ({self.names[ring]})" if self.names[ring] else ring

    @functools.cache
    def kinship(self, a, b):
        """Returns it as a part of `whole`, since a million Fractions would be slow."""
        if not a or not b:
            return 0
        father, mother = self.parents[a]
        if a == b:
            return (self.whole + self.kinship(father, mother)) // 2
        if self.age_order[a] < self.age_order[b]:
            return self.kinship(b, a)
        return (self.kinship(father, b) + self.kinship(mother, b)) // 2

    def coefficient(self, pair):
        return Fraction(self.kinship(*pair), self.whole)

    def line(self, pair):
        known, generation = 0, list(pair)
        for _ in range(5):
            known += len(generation)
            generation = [parent for bird in generation for parent in self.parents[bird] if parent]
        exact = self.coefficient(pair)
        birds = " x ".join(map(self.label, pair))
        return f"{birds}: {percent(exact)}, {known} of 62 known, exactly {exact}"

    def plan_lines(self, stock, kept, pairs):
        pairs = sorted(kept + pairs, key=lambda pair: stock.index(pair[0]))
        lines = ["kept " * (pair in kept) + self.line(pair) for pair in pairs]
        spare = [bird for bird in stock if not any(bird in pair for pair in pairs)]
        lines += [f"spare {self.sex[bird] or 'unsexed'}: {self.label(bird)}" for bird in spare]
        if pairs:
            lines.append(f"average: {percent(sum(map(self.coefficient, pairs)) / len(pairs))}")
        return lines

    def ranking_lines(self, stock, bird, limit):
        pairs = [(bird, mate) if self.sex[bird] == "cock" else (mate, bird) for mate in stock]
        pairs = [pair for pair in pairs if [self.sex[ring] for ring in pair] == ["cock", "hen"]]
        pairs = [pair for pair in pairs if self.coefficient(pair) <= limit]
        return [self.line(pair) for pair in sorted(pairs, key=self.coefficient)] or ["no mate"]


def run(*arguments):
    command = [PROGRAM, "loft.csv", *arguments]
    return subprocess.run(command, check=True, capture_output=True, text=True, timeout=60).stdout


def run_with_stock(loft, rows, *arguments):
    with open("stock.csv", "w") as stock:
        stock.write("ring,mate\n" + "".join(",".join(map(loft.call, row)) + "\n" for row in rows))
    return run("--stock", "stock.csv", *arguments).splitlines()


def every_plan(cocks, hens):
    """Yields them in the order that breaks ties."""
    if not cocks:
        yield []
        return
    for hen in hens:
        for rest in every_plan(cocks[1:], [other for other in hens if other != hen]):
            yield [(cocks[0], hen), *rest]
    yield from every_plan(cocks[1:], hens)


def check_small_loft(dice):
    def draw_name(ring):
        # The last three are likely to be shared, another bird's ring, and like a ring with no row.
        other = f"Y{dice.randrange(3)}N{dice.randint(1, 4)}"
        return dice.choice(["", f"St. Malo {ring}", "Pied", other, f"De {dice.randint(101, 140)}"])

    loft = Loft(dice, dice.randint(3, 7), dice.choice([4, 6]), draw_name, dice.choice([0, 0.5, 1]))
    birds = dice.sample(list(loft.parents), dice.randint(1, 11))
    rows, kept = [], []
    while birds:
        row = [birds.pop()]
        if birds and dice.random() < 0.25:
            one, other = row[0], birds[-1]
            for cock, hen in [(one, other), (other, one)]:
                if loft.sex[cock] != "hen" and loft.sex[hen] != "cock":
                    kept.append((cock, hen))
                    row.append(birds.pop())
                    break
        rows.append(row)
    for row in list(rows):
        if len(row) == 2 and dice.random() < 0.5:
            rows.insert(dice.randint(0, len(rows)), row[1:])
    stock = list(dict.fromkeys(bird for row in rows for bird in row))

    written = dice.choice(["0", "6.25", "12.5", "18.7", "25", "100"])
    limit = Fraction(written) / 100
    free = [bird for bird in stock if not any(bird in pair for pair in kept)]
    cocks, hens = ([bird for bird in free if loft.sex[bird] == sex] for sex in ["cock", "hen"])
    plans = every_plan(cocks, hens)
    allowed = (plan for plan in plans if all(loft.coefficient(pair) <= limit for pair in plan))
    best = min(allowed, key=lambda plan: (-len(plan), sum(map(loft.coefficient, plan))))
    assert run_with_stock(loft, rows, "--max", written) == loft.plan_lines(stock, kept, best), rows
    bird = dice.choice([bird for bird in loft.parents if loft.sex[bird]])
    ranking = run_with_stock(loft, rows, loft.call(bird), "--max", written)
    assert ranking == loft.ranking_lines(stock, bird, limit)
    for pair in (kept + best)[:1]:
        fan = run(*pair)
        assert f">exactly {loft.coefficient(pair)}<" in fan
        assert run(*map(loft.call, pair)) == fan


def check_large_loft(dice):
    """Fifty cocks and fifty hens, among 8,000 related birds that are all called by name."""
    loft = Loft(dice, 40, 200, lambda ring: f"St. Malo {ring}", 1)
    young = list(loft.parents)[-600:]
    cocks = dice.sample([bird for bird in young if loft.sex[bird] == "cock"], 50)
    hens = dice.sample([bird for bird in young if loft.sex[bird] == "hen"], 50)
    stock = dice.sample(cocks + hens, 100)
    rows = [[bird] for bird in stock]
    lines = run_with_stock(loft, rows)
    pairs = [tuple(bird.split()[0] for bird in line.split(" x ")) for line in lines[:-1]]
    assert lines == loft.plan_lines(stock, [], pairs)
    assert [sorted(birds) for birds in zip(*pairs)] == [sorted(cocks), sorted(hens)]

    # No circle of cocks can lower the total by passing their hens on (Floyd and Warshall).
    change = [[loft.kinship(c, hen) - loft.kinship(c, own) for _, hen in pairs] for c, own in pairs]
    for via in range(50):
        change = [[min(d, row[via] + e) for d, e in zip(row, change[via])] for row in change]
    assert all(change[at][at] == 0 for at in range(50))

    assert run_with_stock(loft, rows, loft.call(hens[0])) == loft.ranking_lines(stock, hens[0], 1)


PROGRAM = os.path.abspath(os.environ["PROGRAM"])
with tempfile.TemporaryDirectory() as folder:
    os.chdir(folder)
    for seed in range(400):
        check_small_loft(random.Random(seed))
    check_large_loft(random.Random(1))
