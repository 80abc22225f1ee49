# What both scripts use.
import math
from fractions import Fraction


def closed_loft(dice, years, birds_a_year, unknown_rate):
    """Returns each ring's father and mother, oldest first. Cocks have the even numbers.

    After the first year, `unknown_rate` is how often a parent is blank.
    """

    def parent(year, first_number):
        if year == 0 or dice.random() < unknown_rate:
            return ""
        hatched = max(0, year - dice.choice([1, 1, 2, 3]))
        return f"Y{hatched}N{dice.randrange(first_number, birds_a_year + 1, 2)}"

    return {
        f"Y{year}N{number}": (parent(year, 2), parent(year, 1))
        for year in range(years)
        for number in range(1, birds_a_year + 1)
    }


def percent(part):
    if part in (0, 1):
        return f"{100 * part}%"
    hundredths = math.floor(10_000 * part + Fraction(1, 2))
    return {0: "<0.01%", 10_000: ">99.99%"}.get(hundredths, f"{hundredths / 100:g}%")
