"""Computes tests from raw data, and p-values by numerical integration, so that the scripts share no
method with the program. Each test returns its name, degrees of freedom, statistic and p-value.
"""
import math
import random
from fractions import Fraction
from functools import cache
from statistics import NormalDist, mean, stdev, variance


def integral(density, end):
    """Integrates from 0 to `end` by the tanh-sinh rule."""
    total = 0
    for step in range(-96, 97):
        angle = math.pi / 2 * math.sinh(step / 32)
        weight = math.pi / 2 * math.cosh(step / 32) / math.cosh(angle) ** 2
        total += weight * density(end / (1 + math.exp(2 * angle)))
    return total * end / 64


def f_tail(f, df1, df2):
    def density(angle):
        return math.sin(angle) ** (df1 - 1) * math.cos(angle) ** (df2 - 1)

    below = integral(density, math.atan(math.sqrt(f * df1 / df2)))
    return 1 - below / integral(density, math.pi / 2)


def chi_squared_tail(statistic, df):
    below = integral(lambda x: x ** (df - 1) * math.exp(-x * x / 2), math.sqrt(statistic))
    return 1 - below / (2 ** (df / 2 - 1) * math.gamma(df / 2))


def tail(name, df, statistic):
    """Returns a statistic's p-value, which for t is two-tailed."""
    df, statistic = [float(value) for value in df], float(statistic)
    if name == "t":
        return f_tail(statistic**2, 1, *df)
    return f_tail(statistic, *df) if name == "F" else chi_squared_tail(statistic, *df)


def squares(scores):
    return variance(scores) * (len(scores) - 1)


def t_test(difference, error_variance, df):
    t = difference / math.sqrt(error_variance)
    return "t", [df], t, f_tail(t * t, 1, df)


def student(a, b):
    df = len(a) + len(b) - 2
    return t_test(mean(a) - mean(b), (squares(a) + squares(b)) / df * (1 / len(a) + 1 / len(b)), df)


def welch(a, b):
    first, second = variance(a) / len(a), variance(b) / len(b)
    df = (first + second) ** 2 / (first**2 / (len(a) - 1) + second**2 / (len(b) - 1))
    return t_test(mean(a) - mean(b), first + second, df)


def one_sample(scores, tested_mean):
    return t_test(mean(scores) - tested_mean, variance(scores) / len(scores), len(scores) - 1)


def anova(groups):
    everyone = sum(groups, [])
    within = sum(map(squares, groups))
    df = [len(groups) - 1, len(everyone) - len(groups)]
    f = abs(squares(everyone) - within) / df[0] / (within / df[1])
    return "F", df, f, f_tail(f, *df)


def welch_anova(groups):
    weights = [len(scores) / variance(scores) for scores in groups]
    center = sum(weight * mean(scores) for weight, scores in zip(weights, groups)) / sum(weights)
    between = sum(weight * (mean(scores) - center) ** 2 for weight, scores in zip(weights, groups))
    noise = sum(
        (1 - weight / sum(weights)) ** 2 / (len(scores) - 1)
        for weight, scores in zip(weights, groups)
    )
    df = [len(groups) - 1, (len(groups) ** 2 - 1) / (3 * noise)]
    f = between / df[0] / (1 + 2 * (len(groups) - 2) / (3 * df[1]))
    return "F", df, f, f_tail(f, *df)


def pearson(rows, correction):
    statistic = 0
    for row in rows:
        for count, column in zip(row, zip(*rows)):
            expected = sum(row) * sum(column) / sum(map(sum, rows))
            statistic += max(abs(count - expected) - correction, 0) ** 2 / expected
    return "chi2", [len(rows) - 1], statistic, chi_squared_tail(statistic, len(rows) - 1)


def fisher(rows):
    """Returns the two-tailed p-value, and that of each tail."""
    (a, b), (c, d) = rows
    ways = [math.comb(a + b, count) * math.comb(c + d, a + c - count) for count in range(a + c + 1)]
    parts = [other for other in ways if other <= ways[a]], ways[: a + 1], ways[a:]
    return [sum(part) / sum(ways) for part in parts]


def ratio(measure, rows):
    """Returns an odds ratio or a risk ratio, and the standard error of its logarithm."""
    (a, b), (c, d) = rows
    if measure == "OR":
        return Fraction(a * d, b * c), math.sqrt(1 / a + 1 / b + 1 / c + 1 / d)
    return Fraction(a, a + b) / Fraction(c, c + d), math.sqrt(b / a / (a + b) + d / c / (c + d))


def wald_p(measure, rows):
    value, error = ratio(measure, rows)
    return 2 * NormalDist().cdf(-abs(math.log(value)) / error)


def wald_interval(measure, rows, level):
    value, error = ratio(measure, rows)
    margin = NormalDist().inv_cdf(0.5 + level / 200) * error
    return value * math.exp(-margin), value * math.exp(margin)


@cache
def critical_t(df, level):
    low, high = 0, 1000
    for _ in range(40):
        middle = (low + high) / 2
        low, high = (middle, high) if tail("t", [df], middle) > 1 - level / 100 else (low, middle)
    return low


def draw_scores(size, items):
    while True:
        scores = [sum(random.choices(range(1, 8), k=items)) / items for _ in range(size)]
        if len(set(scores)) > 1:
            return scores


def draw_spread(size):
    """Chooses SD or SE. Returns that name, and the factor that turns its figure into an SD."""
    return random.choice([("SD", 1), ("SE", math.sqrt(size))])


def spread_clause(scores, show):
    name, factor = draw_spread(len(scores))
    return f"{name} = {show(stdev(scores) / factor)}"
