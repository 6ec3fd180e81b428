#!/usr/bin/env python3
"""Misprints tests of raw data, and checks the heading that each query comes under."""
import random
from collections import Counter
from statistics import mean, stdev

from program import review
from reference import anova, draw_scores, one_sample, pearson, student, tail, welch
from reporting import table_of

STUDIES = 150


def side(p_values, alpha):
    """Returns whether these p-values are significant, or None if they disagree."""
    sides = {p < alpha for p in p_values}
    return sides.pop() if len(sides) == 1 else None


def rank(reported, recomputed):
    if reported is None or recomputed is None:
        return "might"
    return "no effect" if reported == recomputed else "would"


def draw_study(study):
    """Returns some summaries, and designs with the result of each method that they permit."""
    groups = [draw_scores(random.choice([5, 16, 40]), 1) for _ in range(3)]
    labels = [f"S{study}G{index}" for index in range(3)]
    summaries = [
        f"{label}: n = {len(scores)}, M = {mean(scores):.9f}, SD = {stdev(scores):.9f}"
        for label, scores in zip(labels, groups)
    ]

    rows = [random.choices(range(5, 30), k=2) for _ in range(2)]
    return summaries, [
        (f"groups = {labels[0]} vs {labels[1]}, student", [student(*groups[:2])]),
        (f"groups = {labels[0]} vs {labels[1]}, welch", [welch(*groups[:2])]),
        (f"group = {labels[0]}, mu = 3", [one_sample(groups[0], 3)]),
        (f"groups = {' vs '.join(labels)}", [anova(groups)]),
        (table_of(rows), [pearson(rows, 0), pearson(rows, 0.5)]),
    ]


def wrong_p_values(p, alpha, is_one_tailed):
    """Yields statements that are false of p, each with what a reader would conclude from it."""
    for value in alpha / 10, alpha * 0.99, alpha, alpha * 1.01, 0.45:
        figure = f"{value:.9f}"
        if abs(value / p - 1) < 0.001:
            continue

        yield f"p = {figure}", None if value == alpha else value < alpha
        if value < p:
            yield f"p {random.choice(['<', '<='])} {figure}", True if value <= alpha else None
        elif not is_one_tailed:  # The far tail would explain these.
            yield f"p {random.choice(['>', '>='])} {figure}", False if value >= alpha else None
            if value == alpha:
                yield "ns", False


def misprints(design, methods, general_alpha, rounding):
    """Yields the kind of each misprint, its line, and the rank of its one query."""
    name, df, statistic, two_tailed = methods[0]
    if not 1e-4 < two_tailed < 0.8:
        return

    is_one_tailed = name == "t" and random.random() < 0.5
    divisor, clauses = (2, ", one-tailed") if is_one_tailed else (1, "")
    p = two_tailed / divisor

    # A level that's close to p shows up a rank that comes from slightly the wrong p-value.
    alpha = random.choice([general_alpha, general_alpha, 0.0167, p * 0.98, p * 1.02])
    if alpha != general_alpha:
        alpha = round(min(alpha, 0.4), 9)
        clauses += f", alpha = {alpha:.9f}"

    def line(df, statistic, *others):
        start = f"{name}({', '.join(str(round(value, 6)) for value in df)}) = {statistic}"
        return ", ".join([start, *others]) + clauses

    right = f"{statistic:.7f}"
    for wrong, reported in wrong_p_values(p, alpha, is_one_tailed):
        yield "p", line(df, right, wrong, design), rank(reported, p < alpha)

    # With no design, a coarse statistic may be on both sides of the level.
    coarse, reach = round(abs(statistic), 1), 0.5 if rounding == "nearest" else 1
    if coarse > reach / 10 and name == "chi2":
        ends = [tail(name, df, end) for end in (coarse - reach / 10, coarse + reach / 10)]
        for wrong, reported in ("p < .00001", True), ("p = .999", False):
            yield "coarse", line(df, coarse, wrong), rank(reported, side(ends, alpha))

    # Nothing says which method a misprinted statistic came from.
    recomputed = side([method[3] / divisor for method in methods], alpha)
    for wrong in min(abs(method[2]) for method in methods) / 2, abs(statistic) + 1:
        wrong_p = tail(name, df, wrong) / divisor
        if wrong < 0.01 or wrong_p < 1e-4:
            continue

        # To a reader, the last degrees of freedom of F could be Welch's, and so rounded.
        readings = [[df[0], df[1] + shift] for shift in (-reach, reach)] if name == "F" else [df]
        printed = side([tail(name, reading, wrong) / divisor for reading in readings], alpha)
        start, its_p = (df, f"{wrong:.7f}", design), f"p = {wrong_p:.7f}"
        yield "statistic alone", line(*start), rank(printed, recomputed)
        yield "statistic and p", line(*start, its_p), rank(wrong_p < alpha, recomputed)
        yield "statistic, not p", line(*start, f"p = {p:.7f}"), rank(p < alpha, recomputed)
        if wrong_p > alpha:
            # A large one-tailed effect is only significant if it went the predicted way.
            either_way = None if is_one_tailed and recomputed else recomputed
            yield "statistic and ns", line(*start, "ns"), rank(False, either_way)

    # With no design, too small an N is ranked by the most degrees of freedom that it allows.
    if name != "chi2":
        most = [*df[:-1], 2 * (df[0] if name == "F" else 1)]
        recomputed = tail(name, most, statistic) / divisor < alpha
        yield "df and N", line(df, right, f"p = {p:.7f}", "N = 3"), rank(p < alpha, recomputed)

    wrong_df = [*df[:-1], 3 if df[-1] > 6 else 9]
    wrong_p = tail(name, wrong_df, statistic) / divisor
    wrong = line(wrong_df, right, f"p = {wrong_p:.7f}", design)
    yield "df and p", wrong, rank(wrong_p < alpha, p < alpha)


def check_ranks(general_alpha, rounding, *options):
    summaries, cases = [], []
    for study in range(STUDIES):
        lines, designs = draw_study(study)
        summaries += lines
        for design, methods in designs:
            cases += misprints(design, methods, general_alpha, rounding)

    results = review(summaries + [line for _, line, _ in cases], "--rounding", rounding, *options)
    for (_, line, expected), result in zip(cases, results[len(summaries) :], strict=True):
        assert result.ranks == [expected], (line, expected, result)

    tried = Counter((kind, expected) for kind, _, expected in cases)
    for kind in "p", "coarse", "statistic alone", "statistic and p", "statistic and ns":
        assert all(tried[kind, heading] >= 5 for heading in ("would", "might", "no effect")), tried
    assert tried["df and p", "would"] >= 5 and tried["statistic, not p", "no effect"] >= 5, tried
    assert tried["df and N", "would"] >= 5 and tried["df and N", "no effect"] >= 5, tried


random.seed(3)
check_ranks(0.05, "nearest")
check_ranks(0.2, "any", "--alpha", ".2")
