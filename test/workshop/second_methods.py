"""Works out the server's figures again, by methods that it doesn't use."""
import math
from fractions import Fraction


def chances_of_finishing(history):
    """Each step's chance of leading to a finished piece. The server solves for visits instead."""
    names = list(history)
    rows = []
    for name in names:
        total = sum(history[name].values())
        rows.append([(name == to) - Fraction(history[name][to], total) for to in names])
        rows[-1].append(Fraction(history[name]["finished"], total))

    for at in range(len(names)):
        rows[at] = [cell / rows[at][at] for cell in rows[at]]
        for other, row in enumerate(rows):
            if other != at:
                rows[other] = [cell - row[at] * pivot for cell, pivot in zip(row, rows[at])]
    return {name: row[-1] for name, row in zip(names, rows)}


def chance_of_filling(lacking, batches):
    """By Fourier inversion, where the server adds up counts. The average has to be within 10,000 of `lacking`."""
    points, total = 8192, 0
    batches = [(pieces, float(chance)) for pieces, chance in batches if pieces]
    for point in range(points):
        angle = math.pi * (point + 0.5) / points
        half = math.sin(angle / 2)
        size = math.exp(sum(n / 2 * math.log1p(-4 * p * (1 - p) * half**2) for n, p in batches))
        if size < 1e-20:
            break
        turn = sum(n * math.atan2(p * math.sin(angle), 1 - 2 * p * half**2) for n, p in batches)
        total += size * math.sin(turn - (lacking - 0.5) * angle) / half
    return 0.5 + total / points / 2


def check_chances(order, estimate, chances):
    """`chances` has each step's chance of finishing, in the route's order."""
    lacking, per_blank = order["quantity"] - order["finished"], next(iter(chances.values()))
    underway = [(pieces, chances[name]) for name, pieces in order["waiting"].items()]

    def chance_with(blanks):
        return chance_of_filling(lacking, underway + [(blanks, per_blank)])

    def will_do(blanks):
        average = sum(pieces * chance for pieces, chance in underway) + blanks * per_blank
        return average >= lacking and chance_with(blanks) >= estimate["confidence"]

    blanks = estimate["blanks_to_start"]
    assert will_do(blanks) and (blanks == 0 or not will_do(blanks - 1))
    for name, added in [("chance_now", 0), ("chance_with_blanks", blanks)]:
        assert -1e-9 < chance_with(added) - estimate[name] < 1e-4 + 1e-9, (name, added)
