#!/usr/bin/env python3
"""Draws raw data, reports it as authors would, and gives the reports to the built program.

Correct reports must raise no query, and a misprinted statistic or p-value must raise one.
"""
import math
import random
from statistics import mean, stdev, variance

from program import review
from reference import anova, draw_scores, one_sample, pearson, student, welch

STUDIES = 400


def draw_study(study, show):
    """Returns the lines that summarize some groups, and tests of them with their designs."""
    items = random.choice([1, 1, 3])
    sizes = random.choices([4, 5, 8, 16, 25, 40, 150], k=random.choice([2, 3, 4, 14]))
    groups = [draw_scores(size, items) for size in sizes]
    counts = [random.randrange(1, size) for size in sizes]
    rows = [[count, size - count] for count, size in zip(counts, sizes)]
    labels = [f"S{study}G{index}" for index in range(len(sizes))]
    summaries = [
        f"{label}: n = {len(scores)}, M = {show(mean(scores))}, SD = {show(stdev(scores))}, "
        f"whole 1 to 7, items = {items}, {show(100 * count / len(scores))}%"
        for label, scores, count in zip(labels, groups, counts)
    ]

    a, b = groups[:2]
    two, every = "groups = " + " vs ".join(labels[:2]), "groups = " + " vs ".join(labels)
    tests = [
        (student(a, b), two),
        (welch(a, b), two),
        (welch(a, b), f"N = {len(a + b)}"),
        (one_sample(a, 4), f"group = {labels[0]}, mu = 4"),
        (anova(groups), every),
        (pearson(rows, 0), every),
        (pearson(rows[:2], 0.5), two),
        (pearson(rows, 0), "table = " + " / ".join(f"{yes} {no}" for yes, no in rows)),
    ]
    differences = [x - y for x, y in zip(a, b)]
    if len(a) == len(b) and variance(differences) > 1e-9:
        tests.append((one_sample(differences, 0), two + ", paired"))
    return summaries, tests


def queried_lines(lines, *options):
    return {line for line, result in zip(lines, review(lines, *options)) if result.ranks}


def check_correct_reports(rounding, modes):
    def show(value):
        places = random.randrange(4)
        return f"{random.choice(modes)(round(value * 10**places, 8)) / 10**places:.{places}f}"

    lines = []
    for study in range(STUDIES):
        summaries, tests = draw_study(study, show)
        lines += summaries
        for (name, df, statistic, p), design in tests:
            headline = f"{name}({', '.join(map(show, df))}) = {show(statistic)}"
            lines.append(f"{headline}, p = {show(p)}, {design}")

    queried = queried_lines(lines, "--rounding", rounding)
    assert not queried, queried


def check_misprints():
    lines, misprints = [], []
    for study in range(STUDIES):
        summaries, tests = draw_study(study, lambda value: f"{value:.4f}")
        lines += summaries
        for (name, df, statistic, p), design in tests:
            start = f"{name}({', '.join(str(round(value, 2)) for value in df)})"
            misprints.append(f"{start} = {statistic:.6f}, p = {(p + 0.01) % 1:.3f}, {design}")

            # Neither a total alone nor the summaries of pairs fix the statistic.
            if not design.startswith("N =") and not design.endswith("paired"):
                misprints.append(f"{start} = {abs(statistic) + 0.1:.3f}, {design}")

    wrong = queried_lines(lines + misprints) ^ set(misprints)
    assert not wrong, wrong


random.seed(1)
check_correct_reports("nearest", [lambda x: math.floor(x + 0.5), lambda x: math.ceil(x - 0.5)])
check_correct_reports("any", [math.floor, math.ceil])
check_misprints()
