#!/usr/bin/env python3
"""Runs the built program on large tables whose orders are known from theory."""
import os
import re
import subprocess
from fractions import Fraction
from time import monotonic


# Methods, each as its matrix and its weights.


def collocation(stages):
    """An implicit method on evenly spaced times. An odd number of stages s gives order s + 1."""
    times = [Fraction(i, stages - 1) for i in range(stages)]

    def integral(j, end):
        basis = [Fraction(1)]
        for other in times[:j] + times[j + 1:]:
            pairs = zip([0] + basis, basis + [0])
            basis = [(lower - other * same) / (times[j] - other) for lower, same in pairs]
        return sum(term * end ** (k + 1) / (k + 1) for k, term in enumerate(basis))

    matrix = [[integral(j, time) for j in range(stages)] for time in times]
    return matrix, matrix[-1][:]


def extrapolation(order):
    """Euler's method with 1, 2, ... steps, extrapolated: an explicit method of this order."""
    matrix, weights = [[]], [Fraction(0)]
    for steps in range(1, order + 1):
        share = Fraction(1, steps)
        for other in range(1, order + 1):
            if other != steps:
                share *= Fraction(steps, steps - other)
        weights[0] += share
        earlier = [0]
        for _ in range(steps - 1):
            matrix.append([Fraction(j in earlier, steps) for j in range(len(matrix))])
            earlier.append(len(weights))
            weights.append(share)
    return matrix, weights


def squared(matrix, weights):
    """The same method, with every zero written out."""
    return [row + [0] * (len(matrix) - len(row)) for row in matrix], weights


# Their text, and ways to spoil it. Rows and columns of the matrix count from 0.


def write(order, matrix, weights, replaced={}):
    lines = [f"order {order}"]
    for i, row in enumerate(matrix):
        cells = [replaced.get((i, j), str(entry)) for j, entry in enumerate(row)]
        lines.append(f"{sum(row)} | {' '.join(cells)}")
    return "\n".join(lines + [f"| {' '.join(map(str, weights))}", ""])


def rounded(text):
    """The table with each fraction rounded to 30 places."""
    return re.sub(r"\d+/\d+", lambda match: f"{round(Fraction(match[0]) * 10**30)}e-30", text)


def suspecting(text, is_suspect):
    """The text with a ? on each number that's chosen by its row and column. The times are column
    0, and the weights are the last row."""
    heading, *rows = text.splitlines()
    for i, row in enumerate(rows):
        time, cells = row.split("|")
        words = [time.strip(), *cells.split()]
        for j, word in enumerate(words):
            if word not in ["", "?"] and is_suspect(i, j):
                words[j] += "?"
        rows[i] = f"{words[0]} | {' '.join(words[1:])}"
    return "\n".join([heading, *rows, ""])


def with_typo(text, row, column, wrong_digit):
    """Changes a rounded entry of the matrix, in the digit that's this far from its end."""
    heading, *rows = text.split("\n")
    time, bar, *cells = rows[row].split()
    cells[column] = f"{int(cells[column].removesuffix('e-30')) + 10 ** wrong_digit}e-30"
    rows[row] = " ".join([time, bar, *cells])
    return "\n".join([heading, *rows])


def beyond_repair(order, matrix):
    """Orders and typos that no one entry can mend: too high an order, and a swapped pair."""
    last = len(matrix) - 1
    swapped = {(last, 0): str(matrix[last][1]), (last, 1): str(matrix[last][0])}
    return [(order + 1, {}), (order, swapped)]


# Running the program.


def run(command, text, timeout=None):
    arguments = [os.environ["PROGRAM"], *command.split(), "-"]
    return subprocess.run(arguments, input=text, capture_output=True, text=True, timeout=timeout)


def generous_timeout(baseline):
    """Seconds enough for anything that takes about as long as this does."""
    start = monotonic()
    baseline()
    return 5 + 20 * (monotonic() - start)


# Exact tables.


def expect_order(order, method):
    result = run("check", write(order, *method))
    assert result.returncode == 0 and f"Order reached: {order}." in result.stdout, result


def expect_repair(order, method, replaced):
    result = run("repair", write(order, *method, replaced))
    assert result.returncode == 0, result.stderr
    assert result.stdout.split() == write(order, *method).split(), result.stderr


def expect_no_repair(text, timeout):
    result = run("repair", text, timeout)
    assert result.returncode == 1 and result.stderr.startswith("No repair"), result.stderr


def expect_quick_refusals(order, method):
    """However a table is wrong or marked, finding no repair takes about as long as finding one."""
    matrix, weights = method
    last = len(matrix) - 1
    timeout = generous_timeout(lambda: expect_repair(order, method, {(last, 0): "1/19"}))
    for claimed, typos in beyond_repair(order, matrix):
        text = write(claimed, matrix, weights, typos)
        heading, body = text.split("\n", 1)
        with_unused_stage = write(claimed, matrix + [[0]], weights + [0], typos)
        for marked in [
            text,
            write(claimed, matrix, weights, {**typos, (2, 0): "?"}),
            heading + "\n" + re.sub(r"(?<=\d)(?=\s)", "?", body),  # Everything is suspect.
            with_unused_stage.replace("\n0 | 0\n|", "\n? | ?\n|"),  # Nothing settles these.
        ]:
            expect_no_repair(marked, timeout)


# Rounded tables.


def expect_rounded_repair(order, method, replaced, options=""):
    result = run(f"repair --tolerance 1e-24 {options}", rounded(write(order, *method, replaced)))
    assert result.returncode == 3, result.stderr
    assert result.stderr.count("becomes") == len(replaced), result.stderr
    for found, wanted in zip(result.stdout.split(), write(order, *method).split(), strict=True):
        assert found == wanted or abs(Fraction(found) - Fraction(wanted)) < 1e-20, (found, wanted)
    assert run("check --tolerance 1e-24", result.stdout).returncode == 3


def expect_blamed(text, tolerance, code, entries):
    """Within 30 seconds, the repair or its choices name just these entries, and the blanks."""
    result = run(f"repair --tolerance {tolerance}", text, timeout=30)
    named = re.findall(r"\b[abc]\[[\d,]+\](?! was blank)", result.stderr)
    assert (result.returncode, named) == (code, entries), result.stderr


def expect_quick_repair_with_suspect_weights():
    typo = rounded(write(10, *extrapolation(10), {(45, 0): "0.05"}))
    expect_blamed(suspecting(typo, lambda i, j: i == 46), "1e-24", 3, ["a[46,1]"])


def expect_quick_choices_for_a_late_digit():
    """Beside a blank row and four marks, any entry of the typo's row could be the mistake."""
    text = rounded(write(8, *collocation(7), {(3, j): "?" for j in range(7)}))
    late = with_typo(text, row=5, column=5, wrong_digit=2)
    marks = [(0, 6), (2, 6), (4, 7), (7, 3)]
    its_row = ["c[6]"] + [f"a[6,{j + 1}]" for j in range(7)]
    expect_blamed(suspecting(late, lambda i, j: (i, j) in marks), "1e-28", 1, its_row)


def expect_typo_found_under_any_marks(order, method):
    """Wherever correct entries are marked, a typo in a[6,6] is still found, and soon."""
    text = rounded(write(order, *method))
    weights = len(method[0])
    for wrong_digit in [3, 27]:
        typed = with_typo(text, row=5, column=5, wrong_digit=wrong_digit)
        timeout = generous_timeout(lambda: run("repair --tolerance 1e-28", typed))
        for is_suspect in [
            lambda i, j: i == weights,
            lambda i, j: i == 3,
            lambda i, j: i != 5 and j == 2,
            lambda i, j: i != 5 and (i + 3 * j) % 11 == 0,
        ]:
            result = run("repair --tolerance 1e-28", suspecting(typed, is_suspect), timeout)
            assert "a[6,6] was" in result.stderr, result.stderr


def expect_quick_rounded_refusals(order, method):
    """A table that's far from its order isn't fitted again for each entry that might be slightly
    off."""
    matrix, weights = method
    for claimed, typos in beyond_repair(order, matrix):
        text = rounded(write(claimed, matrix, weights, {**typos, (2, 0): "?"}))
        result = run("repair --tolerance 1e-24", text, timeout=15)
        assert result.stderr.startswith("No repair was found"), result.stderr


if __name__ == "__main__":
    expect_order(14, collocation(13))
    expect_order(10, extrapolation(10))
    expect_repair(10, extrapolation(10), {(45, 44): "1/19"})
    expect_repair(10, squared(*extrapolation(10)), {(1, 0): "1/19"})
    expect_repair(12, collocation(11), {(5, j): "?" for j in range(11)})
    expect_no_repair(write(15, *collocation(13)), timeout=45)
    expect_quick_refusals(12, collocation(11))
    expect_quick_refusals(9, extrapolation(9))
    expect_rounded_repair(14, collocation(13), {(12, 0): "0.05"})
    expect_rounded_repair(10, extrapolation(10), {(2, 0): "?", (45, 44): "0.05"})
    expect_rounded_repair(12, collocation(11), {(5, j): "?" for j in range(11)})
    expect_rounded_repair(14, collocation(13), {(12, 0): "0.05"}, "--places 100")
    expect_rounded_repair(10, collocation(9), {(5, j): "?" for j in range(9)}, "--places 100")
    too_high = run("repair --tolerance 1e-24", rounded(write(15, *collocation(13))), timeout=45)
    assert too_high.returncode == 1 and too_high.stderr.startswith("No repair"), too_high.stderr
    expect_quick_repair_with_suspect_weights()
    expect_quick_choices_for_a_late_digit()
    expect_typo_found_under_any_marks(10, collocation(9))
    expect_quick_rounded_refusals(12, collocation(11))
    expect_quick_rounded_refusals(9, extrapolation(9))
