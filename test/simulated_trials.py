#!/usr/bin/env python3
"""Draws raw data, and reports it as a clinical paper would: by p-values, estimates and intervals.

Correct reports must raise no query. Misprints must raise one, under the right heading. The order of
the groups must change nothing, and each estimate and interval must have its row in the record.
"""
import math
import random
import re
from collections import Counter, namedtuple
from itertools import product
from statistics import NormalDist, mean

from program import review
from reference import anova, critical_t, fisher, one_sample, pearson, student, welch
from reference import ratio, spread_clause, wald_interval, wald_p
from reporting import printer, table_of

TRIALS = 150
INTERVAL = r"([\d.]+)% CI [\[(]?([-\d.]+)(?: to|,) ([-\d.]+)"

# A result by one method. `tails` holds its one-tailed p-values, and `designs` the ways to name it.
Result = namedtuple("Result", "designs p tails measure value level ends", defaults=[None] * 4)


def halves(p):
    return [p / 2, 1 - p / 2]


def draw_trial(trial, show):
    """Returns the lines that summarize three arms, and results from them."""
    sizes = random.choices([2, 4, 9, 30, 61, 150, 400], k=3)
    arms = [[random.gauss(i, 3 + 2 * i) for _ in range(size)] for i, size in enumerate(sizes)]
    counts = [random.choice([0, 1, size, *random.choices(range(size), k=7)]) for size in sizes]
    labels = [f"T{trial}A{index}" for index in range(3)]
    summaries = [
        f"{label}: n = {len(arm)}, M = {show(mean(arm))}, {spread_clause(arm, show)}, "
        f"{show(100 * count / len(arm))}%"
        for label, arm, count in zip(labels, arms, counts)
    ]

    two, every = "groups = " + " vs ".join(labels[:2]), "groups = " + " vs ".join(labels)
    rows = [[count, size - count] for count, size in zip(counts, sizes)]
    alone = one_sample(arms[0], 1)[3]
    results = [
        *results_of_means(*random.sample(arms[:2], 2), two),
        *results_of_counts(random.sample(rows[:2], 2), two),
        Result([f"group = {labels[0]}, mu = 1"], alone, halves(alone)),
        Result([every], anova(arms)[3], []),
    ]

    if 0 < sum(counts) < sum(sizes):
        results.append(Result([every, table_of(rows)], pearson(rows, 0)[3], []))
    return summaries, results


def results_of_means(a, b, groups):
    level = random.choice([95, 95, 90, 99, 97.5, 50])
    differences = [x - y for x, y in zip(a, b)]
    for name, test, value in [
        ("student", student(a, b), mean(a) - mean(b)),
        ("welch", welch(a, b), mean(a) - mean(b)),
        ("paired", one_sample(differences, 0), mean(differences)),
    ]:
        _, [df], t, p = test
        margin = critical_t(df, level) * value / t
        designs = [f"{groups}, {name}"] + ([] if name == "paired" else [groups])
        yield Result(designs, p, halves(p), "diff", value, level, (value - margin, value + margin))


def results_of_counts(rows, groups):
    designs, level = [groups, table_of(rows)], random.choice([95, 95, 90, 99, 97.5, 50])
    p, *tails = fisher(rows)
    yield Result(designs, p, tails)
    if all(map(sum, zip(*rows))):
        for correction in 0, 0.5:
            p = pearson(rows, correction)[3]
            yield Result(designs, p, halves(p))

    (a, b), (c, d) = rows
    for measure, is_defined in ("OR", a and b and c and d), ("RR", a and c and (b or d)):
        if is_defined:
            p, value = wald_p(measure, rows), float(ratio(measure, rows)[0])
            ends = wald_interval(measure, rows, level)
            yield Result(designs, p, halves(p), measure, value, level, ends)


def draw_matched_trial(trial, show):
    """Returns the lines for two matched arms, and their ratios. One may also have cases with no partner."""
    both, first, second, neither = random.choices(range(1, 30), k=4)
    pairs, unmatched = both + first + second + neither, random.choice([0, 0, 1, 20])
    arms = [(pairs + unmatched, both + first + random.randint(0, unmatched)), (pairs, both + second)]
    scores = random.choice(["", ", M = 5.0, SD = 1.0"])
    summaries = [
        f"T{trial}P{index}: n = {size}, {show(100 * count / size)}%{scores}"
        for index, (size, count) in enumerate(arms)
    ]

    designs, results = [f"groups = T{trial}P0 vs T{trial}P1, paired"], []
    for measure, value, variance in [
        ("OR", first / second, 1 / first + 1 / second),
        ("RR", (both + first) / (both + second), (first + second) / (both + first) / (both + second)),
    ]:
        log = NormalDist(math.log(value), math.sqrt(variance))
        p = 2 * min(log.cdf(0), 1 - log.cdf(0))
        ends = math.exp(log.inv_cdf(0.025)), math.exp(log.inv_cdf(0.975))
        results.append(Result(designs, p, halves(p), measure, value, 95, ends))
    return summaries, results


def interval_text(level, low, high):
    form = random.choice(["{}% CI {} to {}", "{}% CI [{}, {}]", "{}% CI ({}, {})"])
    return form.format(level, low, high)


def true_report(result, show, design):
    """Reports a result with any of: its interval, one tail, a bound and ns."""
    clauses, p = [design], result.p
    if result.measure:
        clauses.append(f"{result.measure} = {show(result.value)}")
        low, high = map(show, result.ends)

        # Ends that are printed to different places can be reversed, which is refused.
        if float(low) <= float(high) and random.random() < 0.8:
            clauses.append(interval_text(result.level, low, high))
    if result.tails and random.random() < 0.3:
        clauses.append("one-tailed")
        p = random.choice(result.tails)

    bound = "p < .001" if p < 0.001 else "p < .05" if p < 0.05 else "ns" if p > 0.05 else "p = .05"
    clauses.append(bound if random.random() < 0.3 else f"p = {show(p)}")
    return ", ".join(random.sample(clauses, len(clauses)))


def swapped(line):
    line = re.sub(r"groups = (\w+) vs (\w+)", r"groups = \2 vs \1", line)
    return re.sub(r"table = (\d+ \d+) / (\d+ \d+)", r"table = \2 / \1", line)


def review_both_orders(lines, *options):
    results = review(lines, *options)
    for line, result, other in zip(lines, results, review(list(map(swapped, lines)), *options)):
        assert result == other, (line, result, other)
        figures = re.findall(r"(?:diff|OR|RR) = [^,]+", line)
        figures += ["{}% CI {} to {}".format(*parts) for parts in re.findall(INTERVAL, line)]
        assert all(figure in result.verdicts for figure in figures), (line, result)
    return results


def check_correct_reports(rounding):
    show = printer(rounding)

    def garble(value):
        return show(value * random.choice([0.1, 0.9, 1]))

    lines, garbled = [], []
    for trial, draw in product(range(TRIALS), [draw_trial, draw_matched_trial]):
        summaries, results = draw(trial, show)
        lines += summaries
        garbled += summaries
        for result in results:
            lines += [true_report(result, show, design) for design in [*result.designs, ""]]
            garbled += [true_report(result, garble, design) for design in result.designs]

    # A correct report is still correct if it leaves out a sample size.
    unsized = [re.sub(r"n = \d+", random.choice([r"\g<0>", "n = ?"]), line) for line in lines]
    for version in lines, unsized:
        results = review_both_orders(version, "--rounding", rounding)
        queried = [line for line, result in zip(version, results) if result.ranks]
        assert not queried, queried

    results = review_both_orders(garbled, "--rounding", rounding)
    ranks = Counter(rank for result in results for rank in result.ranks)
    assert len(ranks) == 3 and min(ranks.values()) >= 20, ranks


def misprints(result, design):
    """Yields the kind of each misprint, its line, and the rank of its one query."""
    null, (low, high) = 0 if result.measure == "diff" else 1, result.ends
    estimate = f"{result.measure} = {result.value:.5f}"
    excludes = not low < null < high
    if min(abs(low - null), abs(high - null), abs(result.value - null)) < 0.001:
        return

    wrong = abs(result.value) + 1.001
    yield "estimate", f"{result.measure} = {wrong:.5f}, {design}", "no effect"
    for start, claims in (0.25, True), (-0.5, False), (0, None):
        interval = interval_text(result.level, f"{null + start:.5f}", f"{null + 0.5:.5f}")
        rank = "might" if claims is None else "no effect" if claims == excludes else "would"
        yield "interval", f"{estimate}, {interval}, {design}", rank

    # With no design, only the interval can speak against the estimate or the p-value.
    interval = interval_text(result.level, f"{low:.5f}", f"{high:.5f}")
    yield "outside", f"{result.measure} = {high + 0.001:.5f}, {interval}", "might"
    p = (1 - result.level / 100) * (1.01 if excludes else 0.99)
    is_known = result.level >= 95 if excludes else result.level <= 95
    rank = "might" if not is_known else "no effect" if (p < 0.05) == excludes else "would"
    yield "p", f"{estimate}, {interval}, p = {p:.5f}", rank


def check_misprints():
    summaries, cases = [], []
    for trial in range(TRIALS):
        lines, results = draw_trial(trial, lambda value: f"{value:.7f}")
        summaries += lines
        for result in results:
            # Pairs and empty cells leave an interval unchecked.
            design = result.designs[0 if result.measure == "diff" else -1]
            if result.measure and not re.search(r"paired|\b0\b", design):
                cases += misprints(result, design)

    results = review_both_orders(summaries + [line for _, line, _ in cases])
    for (_, line, expected), result in zip(cases, results[len(summaries) :], strict=True):
        assert result.ranks == [expected], (line, expected, result)

    tried = Counter((kind, expected) for kind, _, expected in cases)
    for kind in "interval", "p":
        assert all(tried[kind, heading] >= 20 for heading in ("would", "might", "no effect")), tried


random.seed(4)
check_correct_reports("nearest")
check_correct_reports("any")
check_misprints()
