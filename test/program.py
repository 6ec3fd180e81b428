"""Runs the built program, $PROGRAM, and reads its report back."""
import os
import re
import subprocess
from collections import namedtuple
from decimal import Decimal

RANKS = {
    "Queries that would change a conclusion": "would",
    "Queries that might change a conclusion": "might",
    "Queries with no known effect on a conclusion": "no effect",
}

QUERY = r"(\d+)\. ([^:]+): We could not reproduce .+\. .+\. Could you please check .+\?"
BLAME = r"error|wrong|mistake|incorrect|false|impossible|inconsistent|fraud|fabricat|misreport"

# For one line: the editor's verdict on each figure, and the rank of each query.
Result = namedtuple("Result", "verdicts ranks")


def review(lines, *options):
    """Returns a Result for each line, and checks what has to hold of any report."""
    labelled = [line if ":" in line else f"L{index}: {line}" for index, line in enumerate(lines)]
    run = subprocess.run(
        [os.environ["PROGRAM"], *options], input="\n".join(labelled), capture_output=True, text=True
    )
    assert run.stderr == "", run.stderr
    for_authors, record = run.stdout.split("\n\nFor the editor: ")
    results = {line.split(":")[0]: Result({}, []) for line in labelled}
    for row in record.splitlines()[3:]:
        number, label, figure, verdict = re.split(" {2,}", row.strip())
        assert labelled[int(number) - 1].startswith(label + ":"), row
        results[label].verdicts[figure] = verdict

    queries = list(read_queries(for_authors))
    assert run.returncode == (1 if queries else 0)
    position = {label: index for index, label in enumerate(results)}
    order = [(list(RANKS.values()).index(rank), position[label]) for label, rank in queries]
    assert order == sorted(order)
    for label, rank in queries:
        results[label].ranks.append(rank)

    for line, (verdicts, ranks) in zip(labelled, results.values(), strict=True):
        assert verdicts and len(ranks) == list(verdicts.values()).count("inconsistent"), line
        assert [row for row in verdicts if row.startswith(("SD", "SE"))] == spread_rows(line), line
    return list(results.values())


def spread_rows(line):
    """Returns the figures that the record has to show for a line's SD or SE."""
    error, size = re.search(r"SE = ([\d.]+)", line), re.search(r"\bn = (\d+)", line)
    if not (error and size):
        return re.findall(r"S[DE] = [\d.]+", line)

    value = Decimal(error[1])
    return [f"{error[0]} (SD {(value * Decimal(size[1]).sqrt()).quantize(value):f})"]


def read_queries(text):
    """Yields the label and the rank of each query."""
    if text == "No queries for the authors.":
        return

    count = 0
    for paragraph in text.split("\n\n"):
        if paragraph in RANKS:
            rank = RANKS[paragraph]
            continue

        count += 1
        query = re.fullmatch(QUERY, " ".join(paragraph.split()))
        assert query and int(query[1]) == count and not re.search(BLAME, paragraph), paragraph
        yield query[2], rank
