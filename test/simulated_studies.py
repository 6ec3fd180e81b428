#!/usr/bin/env python3
"""Draws raw data, reports it as authors would, and gives the reports to the built program.

Correct reports must raise no query, and a misprinted statistic or p-value must raise one.
"""
import math
import random
import re
from statistics import mean, variance

from program import review
from reference import anova, draw_scores, one_sample, pearson, student, welch, welch_anova
from reference import spread_clause, tail
from reporting import printer, table_of

STUDIES = 400


def draw_study(study, show):
    """Returns the lines that summarize some groups, and tests of them with their designs."""
    items = random.choice([1, 1, 3])
    sizes = random.choices([4, 5, 8, 16, 25, 40, 150], k=random.choice([2, 3, 4, 14]))
    groups = [draw_scores(size, items) for size in sizes]
    counts = [random.randrange(1, size) for size in sizes]
    rows = [[count, size - count] for count, size in zip(counts, sizes)]
    labels = [f"S{study}G{index}" for index in range(len(sizes))]
    summaries = [
        f"{label}: n = {len(scores)}, M = {show(mean(scores))}, {spread_clause(scores, show)}, "
        f"whole 1 to 7, items = {items}, {show(100 * count / len(scores))}%"
        for label, scores, count in zip(labels, groups, counts)
    ]

    a, b = groups[:2]
    two, every = "groups = " + " vs ".join(labels[:2]), "groups = " + " vs ".join(labels)
    tests = [
        (student(a, b), two),
        (welch(a, b), two),
        (welch(a, b), f"N = {len(a + b)}"),
        (welch(a, b), two + ", welch"),
        (welch(a, b), f"N = {len(a + b)}, welch"),
        (one_sample(a, 4), f"group = {labels[0]}, mu = 4"),
        (anova(groups), every),
        (pearson(rows, 0), every),
        (pearson(rows[:2], 0), two),
        (pearson(rows[:2], 0.5), two),
        (pearson(rows, 0), table_of(rows)),
    ]

    # Whoever has only one of the two scores drops out. N may count the pairs or the people.
    differences = [x - y for x, y in zip(a, b)]
    if variance(differences) > 1e-9:
        for total in "", f", N = {len(differences)}", f", N = {max(len(a), len(b))}":
            tests.append((one_sample(differences, 0), f"{two}{total}, paired"))
    return summaries, tests


def draw_corrected_f(study, show):
    """Returns some summaries and Welch's F, which only its decimal places mark as corrected."""
    sizes = random.choices([4, 8, 25, 150], k=random.choice([3, 4, 6]))
    groups = {f"W{study}G{index}": draw_scores(size, 1) for index, size in enumerate(sizes)}
    summaries = [
        f"{label}: n = {len(scores)}, M = {show(mean(scores))}, {spread_clause(scores, show)}"
        for label, scores in groups.items()
    ]

    _, df, f, p = welch_anova(list(groups.values()))
    headline = f"F({df[0]}, {df[1]:.{random.choice([1, 2])}f}) = {show(f)}"
    return [*summaries, f"{headline}, p = {show(p)}, groups = " + " vs ".join(groups)]


def queried_lines(lines, *options):
    return {line for line, result in zip(lines, review(lines, *options)) if result.ranks}


def true_bound(value, show):
    """Returns a bound that a value of 0 or more meets, as tightly as some places allow."""
    scale = 10 ** random.randrange(1, 5)
    units = round(value * scale, 6)
    bounds = [f"<= {show(value)}", f">= {show(value)}"]
    if units != scale:  # No p-value is reported as less than 1.1.
        bounds.append(f"< {(math.floor(units) + 1) / scale:.4f}")
    if units > 0:
        bounds.append(f"> {(math.ceil(units) - 1) / scale:.4f}")
    return random.choice(bounds)


def another_true_report(test, design, show, alpha):
    """Reports a test with any of: bounds, ns, one tail, its own level and a rounded-down df."""
    name, df, statistic, p = test
    clauses = [design]
    may_round_down = design.startswith("groups") or design.endswith("welch")
    if name == "t" and may_round_down and random.random() < 0.5:
        df_text = math.floor(round(df[0], 8))
    else:
        df_text = ", ".join(map(show, df))
    if name == "t" and random.random() < 0.5:
        clauses.append("one-tailed")
        p = p / 2 if statistic > 0 else 1 - p / 2
    if random.random() < 0.5:
        alpha = random.choice([0.001, 0.0167, 0.1, 0.5])
        clauses.append(f"alpha = {alpha}")
    if p > alpha and random.random() < 0.5:
        clauses.append("ns")
    if random.random() < 0.8:
        clauses.append(random.choice([f"p = {show(p)}", f"p {true_bound(p, show)}"]))

    stated = true_bound(abs(statistic), show) if random.random() < 0.3 else f"= {show(statistic)}"
    return ", ".join([f"{name}({df_text}) {stated}", *clauses])


def shortened_reports(test, design, show, alpha):
    """Reports a test whole, then without its df, and then without its statistic too."""
    name, df, statistic, p = test

    # A textbook's table only has whole degrees of freedom, so its reader rounds Welch's down.
    if name == "t" and design.startswith("groups") and random.random() < 0.5:
        df = [math.floor(round(df[0], 8))]
        p = tail(name, df, statistic)

    ending = f"p = {abs(p):.4f}, {'ns, ' if p > alpha else ''}{design}"
    value = f"= {show(statistic)}"
    df_text = ", ".join(str(round(number, 4)) for number in df)
    return [f"{name}({df_text}) {value}, {ending}", f"{name} {value}, {ending}", ending]


def without_some_sizes(line):
    return re.sub(r": n = \d+,", lambda size: random.choice([size[0], ":", ": n = ?,"]), line)


def check_correct_reports(rounding, alpha):
    show = printer(rounding)
    lines = []
    for study in range(STUDIES):
        summaries, tests = draw_study(study, show)
        lines += summaries
        for (name, df, statistic, p), design in tests:
            headline = f"{name}({', '.join(map(show, df))}) = {show(statistic)}"
            lines.append(f"{headline}, p = {show(p)}, {design}")
        lines += [another_true_report(test, design, show, alpha) for test, design in tests]
        for test, design in tests:
            lines += shortened_reports(test, design, show, alpha)
        lines += draw_corrected_f(study, show)

    # A correct report is still correct if it leaves out a sample size.
    for version in lines, list(map(without_some_sizes, lines)):
        queried = queried_lines(version, "--rounding", rounding, "--alpha", str(alpha))
        assert not queried, queried


def check_misprints():
    lines, misprints = [], []
    for study in range(STUDIES):
        summaries, tests = draw_study(study, lambda value: f"{value:.4f}")
        lines += summaries
        for (name, df, statistic, p), design in tests:
            start = f"{name}({', '.join(str(round(value, 2)) for value in df)})"
            misprints.append(f"{start} = {statistic:.6f}, p = {(p + 0.01) % 1:.3f}, {design}")

            # Neither a total alone nor the summaries of pairs fix the statistic.
            if not design.startswith("N =") and not design.endswith("paired"):
                # Adding to Yates's value can give Pearson's, which wouldn't be a misprint.
                value = abs(statistic) + 0.1
                if any(abs(other[2] - value) < 0.001 for other, _ in tests if other[0] == name):
                    value += 0.01
                misprints.append(f"{start} = {value:.3f}, {design}")

    wrong = queried_lines(lines + misprints) ^ set(misprints)
    assert not wrong, wrong


random.seed(1)
check_correct_reports("nearest", 0.05)
check_correct_reports("any", 0.01)
check_misprints()
