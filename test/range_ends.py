#!/usr/bin/env python3
"""Finds the ends of each recomputed range by search, and tries a figure on either side of each.

The one just inside has to pass and the one just outside has to be queried, so a range can be
neither too narrow nor too wide.
"""
import math
import random
from collections import Counter, namedtuple
from fractions import Fraction
from itertools import product

from program import review
from reference import critical_t, draw_spread, fisher, pearson, ratio, tail, wald_interval, wald_p

STUDIES = 150
NEAR = 1e-5  # How far from an end each figure is, as a share of it.

Group = namedtuple("Group", "label size means deviations counts")


class Trial:
    """Some lines for the program, and the verdicts that their figures have to get."""

    def __init__(self, rounding):
        self.rounding, self.lines, self.expected = rounding, [], []

    def ends(self, figure):
        """Returns the ends of what a figure stands for."""
        last_digit = Fraction(1, 10 ** len(figure.partition(".")[2]))
        reach = last_digit / 2 if self.rounding == "nearest" else last_digit
        return Fraction(figure) - reach, Fraction(figure) + reach

    def draw_group(self, size, cases=None):
        label = f"G{len(self.lines)}"
        name, factor = draw_spread(size)
        mean, spread = coarsely(random.uniform(-3, 3)), coarsely(random.uniform(2, 5))
        cases = cases or range(size // 10 + 1, size * 8 // 10 + 1)
        percent = coarsely(100 * random.choice(cases) / size)
        self.lines.append(f"{label}: n = {size}, M = {mean}, {name} = {spread}, {percent}%")
        low, high = (end * size / 100 for end in self.ends(percent))
        counts = [
            count
            for count in range(max(math.ceil(low), 0), min(math.floor(high), size) + 1)
            if self.rounding == "nearest" or low < count < high
        ]
        means = list(map(float, self.ends(mean)))
        deviations = [float(end) * factor for end in self.ends(spread)]
        return Group(label, size, means, deviations, counts)

    def try_ends(self, kind, values, line, figure, slack=NEAR, others=()):
        """Puts a number near each end of `values` in the {} of a line, and of its figure.

        `others` holds the values of each other method that may explain the same line.
        """
        low, high = min(values), max(values)
        inside = [min(low * (1 + NEAR), high), max(high * (1 - NEAR), low)]
        beyond = [low / (1 + slack), high * (1 + slack)]
        outside = [x for x in beyond if not any(min(other) <= x <= max(other) for other in others)]
        for numbers, verdict in (inside, "consistent"), (outside, "inconsistent"):
            for number in numbers:
                # Nine places can't show a smaller gap, and a p above 1 is refused.
                if 1e-3 < number < (1 if figure.startswith("p") else math.inf):
                    text = f"{number:.9f}"
                    self.expect(kind, line.format(text), figure.format(text), verdict)

    def try_statistic(self, kind, values, name, design, **options):
        self.try_ends(kind, values, f"{name} = {{}}, {design}", f"{name} = {{}}", **options)

    def expect(self, kind, line, figure, verdict):
        self.expected.append((kind, len(self.lines), figure, verdict))
        self.lines.append(line)

    def run(self):
        results = review(self.lines, "--rounding", self.rounding)
        for kind, index, figure, verdict in self.expected:
            assert results[index].verdicts[figure] == verdict, (kind, self.lines[index], verdict)

        tried = Counter((kind, verdict) for kind, _, _, verdict in self.expected)
        for kind, _ in tried:
            assert min(tried[kind, "consistent"], tried[kind, "inconsistent"]) >= 50, tried


def coarsely(value):
    """Prints 0 to 2 places. These figures stand for no data, so how they're rounded doesn't matter."""
    return f"{value:.{random.randrange(3)}f}"


def design_of(groups):
    return "groups = " + " vs ".join(group.label for group in groups)


def gaps(first, second):
    """Returns the least and the greatest distance between two ranges."""
    differences = [x - y for x in first for y in second]
    return max(min(differences), -max(differences), 0), max(map(abs, differences))


def try_t(trial):
    sizes = random.choices([3, 8, 25, 150], k=2)
    a, b, twin = map(trial.draw_group, sizes + sizes[:1])
    (m, n), deviations = sizes, list(product(a.deviations, b.deviations))
    pooled = [((m - 1) * x * x + (n - 1) * y * y) / (m + n - 2) for x, y in deviations]
    unpooled = [x * x / m + y * y / n for x, y in deviations]
    pairs = [gaps(a.deviations, twin.deviations)[0], a.deviations[1] + twin.deviations[1]]
    alone = [x * x / m for x in a.deviations]
    for kind, means, variances, design in [
        ("Student", b.means, [v / m + v / n for v in pooled], design_of([a, b]) + ", student"),
        ("Welch", b.means, unpooled, design_of([a, b]) + ", welch"),
        ("paired", twin.means, [x * x / m for x in pairs], design_of([a, twin]) + ", paired"),
        ("exact mu", [1], alone, f"group = {a.label}, mu = 1"),
        ("rounded mu", trial.ends("1.0"), alone, f"group = {a.label}, mu = 1.0"),
    ]:
        least, greatest = gaps(a.means, means)
        high = greatest / math.sqrt(min(variances)) if min(variances) > 0 else math.inf
        trial.try_statistic(kind, [least / math.sqrt(max(variances)), high], "t", design)

    # Welch's degrees of freedom depend only on the ratio of the two variances.
    ratios = [x * x / m / (y * y / n) for x, y in deviations]
    steps = [min(ratios) * (max(ratios) / min(ratios)) ** (i / 2000) for i in range(2001)]
    df = [(ratio + 1) ** 2 / (ratio**2 / (m - 1) + 1 / (n - 1)) for ratio in steps]
    trial.try_ends("Welch's df", df, f"t({{}}) > 0, {design_of([a, b])}, welch", "df = {}")


def try_f(trial):
    sizes = random.choices([3, 8, 25, 150], k=random.choice([2, 3, 4, 6, 13, 20]))
    groups = list(map(trial.draw_group, sizes))
    df = [len(sizes) - 1, sum(sizes) - len(sizes)]

    def grand_mean(means):
        return sum(size * mean for size, mean in zip(sizes, means)) / sum(sizes)

    def between(means):
        center = grand_mean(means)
        return sum(size * (mean - center) ** 2 for size, mean in zip(sizes, means))

    def f(means, end):
        within = sum((group.size - 1) * group.deviations[end] ** 2 for group in groups)
        return between(means) / df[0] / (within / df[1])

    # Moving each mean toward the grand mean never adds to the spread.
    closest = [group.means[0] for group in groups]
    for _ in range(1000):
        level = grand_mean(closest)
        closest = [sorted([*group.means, level])[1] for group in groups]

    # README.md allows a wider range for so many groups, which comes of holding the grand mean still.
    if len(sizes) > 12:
        middle = grand_mean([sum(group.means) / 2 for group in groups])
        farthest = [max(group.means, key=lambda mean: abs(mean - middle)) for group in groups]
        slack = NEAR + sum(sizes) * (grand_mean(farthest) - middle) ** 2 / between(farthest)
        values = [f(closest, 1), f(farthest, 0)]
        trial.try_statistic("many groups", values, "F", design_of(groups), slack=slack)
        return

    values = [f(closest, 1)] + [f(ends, 0) for ends in product(*(group.means for group in groups))]
    trial.try_statistic("F", values, "F", design_of(groups))
    p_values = [tail("F", df, end) for end in (min(values), max(values))]
    trial.try_ends("p of groups", p_values, f"F > 0, p = {{}}, {design_of(groups)}", "p = {}")


def try_chi_squared(trial):
    groups = [trial.draw_group(random.choice([25, 150, 400])) for _ in range(3)]

    def values(groups, correction):
        rows = [[[count, group.size - count] for count in group.counts] for group in groups]
        return [pearson(table, correction)[2] for table in product(*rows)]

    two = groups[:2]
    plain, corrected = values(two, 0), values(two, 0.5)
    trial.try_statistic("Pearson", plain, "chi2", design_of(two), others=[corrected])
    trial.try_statistic("Yates", corrected, "chi2", design_of(two), others=[plain])
    trial.try_statistic("three shares", values(groups, 0), "chi2", design_of(groups))


def try_rare_outcome(trial):
    """Tries an outcome that nearly nobody has, or nearly everybody."""
    sizes = random.choices([25, 150, 400], k=random.choice([3, 4]))
    near_end = random.choice([slice(None, 3), slice(-3, None)])
    groups = [trial.draw_group(size, range(size + 1)[near_end]) for size in sizes]
    tables = product(*([[x, group.size - x] for x in group.counts] for group in groups))
    values = [pearson(table, 0)[2] if all(map(sum, zip(*table))) else 0 for table in tables]
    trial.try_statistic("rare outcome", values, "chi2", design_of(groups))


def try_interval(trial, kind, start, level, intervals):
    """Tries each end of an interval, with the other at a value that passes."""
    lows, highs = zip(*intervals)
    low, high = f"{min(lows):.6f}", f"{max(highs):.6f}"
    for values, ends in (lows, "{} to " + high), (highs, low + " to {}"):
        figure = f"{level}% CI {ends}"
        if min(values) > 0:
            trial.try_ends(kind, values, f"{start}, {figure}", figure)


def try_difference(trial):
    m, n = random.choices([3, 8, 25, 150], k=2)
    a, b = sorted(map(trial.draw_group, (m, n)), key=lambda group: group.means, reverse=True)
    least, greatest = gaps(a.means, b.means)
    level, df = random.choice([50, 90, 95, 99.9]), m + n - 2
    squares = [sum((g.size - 1) * g.deviations[end] ** 2 for g in (a, b)) for end in (0, 1)]
    margins = [critical_t(df, level) * math.sqrt(total / df * (1 / m + 1 / n)) for total in squares]
    if least > 1e-3:  # Otherwise the estimate wouldn't settle the order.
        design = f"{design_of([a, b])}, student"
        trial.try_ends("diff", [least, greatest], f"diff = {{}}, {design}", "diff = {}")
        intervals = [(gap - x, gap + x) for gap in (least, greatest) for x in margins]
        try_interval(trial, "Student's ends", f"diff = {least:.9f}, {design}", level, intervals)


def try_counts(trial):
    groups = [trial.draw_group(random.choice([25, 150, 400])) for _ in range(2)]
    tables = list(product(*([[x, group.size - x] for x in group.counts] for group in groups)))
    measure, level = random.choice(["OR", "RR"]), random.choice([50, 90, 95, 99.9])
    values = [ratio(measure, table)[0] for table in tables]
    start = f"{measure} = {float(values[0]):.9f}, {design_of(groups)}"
    if min(values) <= 1 <= max(values):  # The estimate wouldn't settle the order.
        return

    intervals = [wald_interval(measure, table, level) for table in tables]
    try_interval(trial, "Wald's ends", start, level, intervals)

    methods = {
        "p of Pearson": [pearson(table, 0)[3] for table in tables],
        "p of Yates": [pearson(table, 0.5)[3] for table in tables],
        "p of Fisher": [fisher(table)[0] for table in tables],
        "p of Wald": [wald_p(measure, table) for table in tables],
    }

    for kind, p_values in methods.items():
        trial.try_ends(kind, p_values, start + ", p = {}", "p = {}", others=methods.values())


def try_p(trial):
    first, second = random.randint(2, 6), random.choice([3, 10, 60])
    statistic, rounded = coarsely(random.uniform(1, 4)), f"{second}.3"
    for name, df_text, df, clause in [
        ("t", second, [[second]], "student"),
        ("t", second, [[second]], "paired, one-tailed"),
        ("t", second, [trial.ends(str(second))], ""),
        ("t", second, [[trial.ends(str(second))[0], second + 1]], "welch"),
        ("t", rounded, [trial.ends(rounded)], ""),
        ("F", f"{first}, {rounded}", [[first], trial.ends(rounded)], ""),
        ("chi2", first, [[first]], ""),
    ]:
        kind, line = f"p of {name} {clause}", f"{name}({df_text}) = {statistic}, {clause}, "
        values = [tail(name, ends, end) for ends in product(*df) for end in trial.ends(statistic)]
        far = []
        if "one-tailed" in clause:
            values, far = [p / 2 for p in values], [1 - p / 2 for p in values]
            trial.try_ends("far tail", far, line + "p = {}", "p = {}", others=[values])
        trial.try_ends(kind, values, line + "p = {}", "p = {}", others=[far] if far else [])

        low, high = min(values), max(values + far)
        if 0.002 < low and high < 0.998:
            # The last figures of three places whose rounding reaches the range.
            reach = float(trial.ends("0.000")[1])
            at_most = math.ceil((low - reach) * 1000) / 1000
            at_least = math.floor((high + reach) * 1000) / 1000
            for inside, outside in [
                (f"p < {low * (1 + NEAR):.9f}", f"p < {low * (1 - NEAR):.9f}"),
                (f"p > {high * (1 - NEAR):.9f}", f"p > {high * (1 + NEAR):.9f}"),
                (f"p < {math.ceil(low * 1000) / 1000}", f"p < {math.floor(low * 1000) / 1000}"),
                (f"p > {math.floor(high * 1000) / 1000}", f"p > {math.ceil(high * 1000) / 1000}"),
                (f"p <= {at_most:.3f}", f"p <= {at_most - 0.001:.3f}"),
                (f"p >= {at_least:.3f}", f"p >= {at_least + 0.001:.3f}"),
                (f"ns, alpha = {high * (1 - NEAR):.9f}", f"ns, alpha = {high * (1 + NEAR):.9f}"),
            ]:
                trial.expect("bounds", line + inside, inside.split(",")[0], "consistent")
                trial.expect("bounds", line + outside, outside.split(",")[0], "inconsistent")


random.seed(2)
for rounding in "nearest", "any":
    trial = Trial(rounding)
    for _, add_lines in product(range(STUDIES), [try_t, try_f, try_chi_squared, try_p]):
        add_lines(trial)
    for _, add_lines in product(range(2 * STUDIES), [try_difference, try_counts]):
        add_lines(trial)
    for _ in range(STUDIES):
        try_rare_outcome(trial)
    trial.run()
