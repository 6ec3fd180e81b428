#!/usr/bin/env python3
"""Draws raw data, reports it as authors would, and gives the reports to the built program.

Correct reports must raise no query, and a misprinted statistic or p-value must raise one. The
statistics come from the raw data and the p-values from numerical integration, so that this shares
no method with the program.
"""
import math
import os
import random
import re
import subprocess
from statistics import mean, stdev, variance

STUDIES = 400


def integral(density, end):
    """Integrates from 0 to `end` by the tanh-sinh rule."""
    total = 0
    for step in range(-96, 97):
        angle = math.pi / 2 * math.sinh(step / 32)
        weight = math.pi / 2 * math.cosh(step / 32) / math.cosh(angle) ** 2
        total += weight * density(end / (1 + math.exp(2 * angle)))
    return total * end / 64


def f_tail(f, df1, df2):
    def density(angle):
        return math.sin(angle) ** (df1 - 1) * math.cos(angle) ** (df2 - 1)

    below = integral(density, math.atan(math.sqrt(f * df1 / df2)))
    return 1 - below / integral(density, math.pi / 2)


def chi_squared_tail(statistic, df):
    below = integral(lambda x: x ** (df - 1) * math.exp(-x * x / 2), math.sqrt(statistic))
    return 1 - below / (2 ** (df / 2 - 1) * math.gamma(df / 2))


def squares(scores):
    return variance(scores) * (len(scores) - 1)


def t_test(difference, error_variance, df):
    t = difference / math.sqrt(error_variance)
    return "t", [df], t, f_tail(t * t, 1, df)


def student(a, b):
    df = len(a) + len(b) - 2
    return t_test(mean(a) - mean(b), (squares(a) + squares(b)) / df * (1 / len(a) + 1 / len(b)), df)


def welch(a, b):
    first, second = variance(a) / len(a), variance(b) / len(b)
    df = (first + second) ** 2 / (first**2 / (len(a) - 1) + second**2 / (len(b) - 1))
    return t_test(mean(a) - mean(b), first + second, df)


def one_sample(scores, tested_mean):
    return t_test(mean(scores) - tested_mean, variance(scores) / len(scores), len(scores) - 1)


def anova(groups):
    everyone = sum(groups, [])
    within = sum(map(squares, groups))
    df = [len(groups) - 1, len(everyone) - len(groups)]
    f = abs(squares(everyone) - within) / df[0] / (within / df[1])
    return "F", df, f, f_tail(f, *df)


def pearson(rows, correction):
    statistic = 0
    for row in rows:
        for count, column in zip(row, zip(*rows)):
            expected = sum(row) * sum(column) / sum(map(sum, rows))
            statistic += max(abs(count - expected) - correction, 0) ** 2 / expected
    return "chi2", [len(rows) - 1], statistic, chi_squared_tail(statistic, len(rows) - 1)


def draw_scores(size, items):
    while True:
        scores = [sum(random.choices(range(1, 8), k=items)) / items for _ in range(size)]
        if len(set(scores)) > 1:
            return scores


def draw_study(study, show):
    """Returns the lines that summarize some groups, and tests of them with their designs."""
    items = random.choice([1, 1, 3])
    sizes = random.choices([4, 5, 8, 16, 25, 40, 150], k=random.choice([2, 3, 4, 14]))
    groups = [draw_scores(size, items) for size in sizes]
    counts = [random.randrange(1, size) for size in sizes]
    rows = [[count, size - count] for count, size in zip(counts, sizes)]
    labels = [f"S{study}G{index}" for index in range(len(sizes))]
    summaries = [
        f"{label}: n = {len(scores)}, M = {show(mean(scores))}, SD = {show(stdev(scores))}, "
        f"whole 1 to 7, items = {items}, {show(100 * count / len(scores))}%"
        for label, scores, count in zip(labels, groups, counts)
    ]

    a, b = groups[:2]
    two, every = "groups = " + " vs ".join(labels[:2]), "groups = " + " vs ".join(labels)
    tests = [
        (student(a, b), two),
        (welch(a, b), two),
        (welch(a, b), f"N = {len(a + b)}"),
        (one_sample(a, 4), f"group = {labels[0]}, mu = 4"),
        (anova(groups), every),
        (pearson(rows, 0), every),
        (pearson(rows[:2], 0.5), two),
        (pearson(rows, 0), "table = " + " / ".join(f"{yes} {no}" for yes, no in rows)),
    ]
    differences = [x - y for x, y in zip(a, b)]
    if len(a) == len(b) and variance(differences) > 1e-9:
        tests.append((one_sample(differences, 0), two + ", paired"))
    return summaries, tests


def queried_lines(lines, *options):
    run = subprocess.run(
        [os.environ["PROGRAM"], *options], input="\n".join(lines), capture_output=True, text=True
    )
    numbers = re.findall(r"^ *(\d+) .* inconsistent$", run.stdout, re.MULTILINE)
    assert (run.returncode, run.stderr) == (1 if numbers else 0, ""), run.stderr
    return {lines[int(number) - 1] for number in numbers}


def check_correct_reports(rounding, modes):
    def show(value):
        places = random.randrange(4)
        return f"{random.choice(modes)(round(value * 10**places, 8)) / 10**places:.{places}f}"

    lines = []
    for study in range(STUDIES):
        summaries, tests = draw_study(study, show)
        lines += summaries
        for (name, df, statistic, p), design in tests:
            headline = f"{name}({', '.join(map(show, df))}) = {show(statistic)}"
            lines.append(f"{headline}, p = {show(p)}, {design}")

    queried = queried_lines(lines, "--rounding", rounding)
    assert not queried, queried


def check_misprints():
    lines, misprints = [], []
    for study in range(STUDIES):
        summaries, tests = draw_study(study, lambda value: f"{value:.4f}")
        lines += summaries
        for (name, df, statistic, p), design in tests:
            start = f"{name}({', '.join(str(round(value, 2)) for value in df)})"
            misprints.append(f"{start} = {statistic:.6f}, p = {(p + 0.01) % 1:.3f}, {design}")

            # Neither a total alone nor the summaries of pairs fix the statistic.
            if not design.startswith("N =") and not design.endswith("paired"):
                misprints.append(f"{start} = {abs(statistic) + 0.1:.3f}, {design}")

    wrong = queried_lines(lines + misprints) ^ set(misprints)
    assert not wrong, wrong


random.seed(1)
check_correct_reports("nearest", [lambda x: math.floor(x + 0.5), lambda x: math.ceil(x - 0.5)])
check_correct_reports("any", [math.floor, math.ceil])
check_misprints()
