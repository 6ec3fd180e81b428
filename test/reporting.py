"""Writes figures as authors print them, and as an editor enters them."""
import math
import random

# The ways to round that each value of --rounding permits. To the nearest, a tie goes either way.
ROUNDING_MODES = {
    "nearest": [lambda x: math.floor(x + 0.5), lambda x: math.ceil(x - 0.5)],
    "any": [math.floor, math.ceil],
}


def printer(rounding):
    """Returns a function that prints a value to 0 to 3 places, rounded in any permitted way."""

    def show(value):
        places = random.randrange(4)
        to_whole = random.choice(ROUNDING_MODES[rounding])
        return f"{to_whole(round(value * 10**places, 8)) / 10**places:.{places}f}"

    return show


def table_of(rows):
    return "table = " + " / ".join(f"{yes} {no}" for yes, no in rows)
