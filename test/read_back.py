#!/usr/bin/env python3
"""Writes random cakes, runs $PROGRAM on them, and reads the pages back as a cook would.

It shares nothing with the program: the exact amounts are worked out here from what was written.
"""
import math
import os
import random
import re
import subprocess
from collections import Counter
from fractions import Fraction as F
from pathlib import Path

CAKES = 400
SYSTEMS = ["cups", "metric", "ounces"]
OUNCE = F("28.349523125")
UNITS = {
    "cup": ("ml", 240), "cups": ("ml", 240), "tbsp": ("ml", 15), "tsp": ("ml", 5), "ml": ("ml", 1),
    "g": ("g", 1), "oz": ("g", OUNCE), "lb": ("g", 16 * OUNCE), "": ("", 1),
}
GLYPHS = dict(zip("½⅓⅔¼¾⅛⅜⅝⅞", map(F, "1/2 1/3 2/3 1/4 3/4 1/8 3/8 5/8 7/8".split())))
OWNED = {"cup": "¼⅓½⅔¾", "cups": "¼⅓½⅔¾", "tsp": "⅛¼½¾", "oz": "⅛¼⅜½⅝¾⅞"}
CUP_GRAMS = {"flour": 125, "sugar": 200, "butter": 227, "salt": 288}
AMOUNTS = {
    "flour": ["2 cups", "7/3 cups", "350 g", "1 lb"], "sugar": ["3/4 cup", "180 g", "6 tbsp"],
    "butter": ["1 cup", "4 oz", "113 g"], "salt": ["1 tsp", "3/2 tsp", "9 g"],
    "milk": ["250 ml", "2/3 cup"], "chocolate": ["200 g", "6 oz"], "eggs": ["2", "4", "6"],
}
SPLITS = [[F(1)], [F(1)], [F(1, 2)] * 2, [F(1, 3), F(2, 3)], [F(1, 8), F(3, 8), F(1, 2)]]
PANS = {  # Each pan's name in a recipe and in a page's name, and its area in square inches.
    ("9 in round", "9in-round"): math.pi * 4.5**2,
    ("2 x 8 in round", "2x8in-round"): 2 * math.pi * 4**2,
    ("9 x 13 in", "9x13in"): 117,
    ("20 cm square", "20cm-square"): (20 / 2.54) ** 2,
}
BAKE = "Bake at {350°F} for 25 to 30 minutes, then 1 hour at 120 C."


def write_recipe(rng, file, header, extra_line="", extra_step=""):
    """Returns each portion in step order, as (name, base unit, exact amount)."""
    lines, uses = [], []
    for name in rng.sample(sorted(AMOUNTS), rng.randint(1, 5)):
        amount = rng.choice(AMOUNTS[name])
        number, _, unit = amount.partition(" ")
        base, size = UNITS[unit]
        lines.append(f"{amount} {name}")
        for nth, share in enumerate(rng.choice(SPLITS[:3] if name == "eggs" else SPLITS)):
            mark = f"rest of the {name}" if nth == 0 else f"{share} of the {name}"
            uses.append((f"Add {{{mark}}}.", (name, base, F(number) * size * share)))
    rng.shuffle(uses)
    steps = [step for step, _ in uses] + [extra_step, BAKE]
    text = header + ["ingredients:"] + lines + [extra_line, "steps:"] + steps
    Path("in", file).write_text("\n".join(text), encoding="utf-8")
    return [portion for _, portion in uses]


def read_amounts(html):
    """Returns each amount as (name, {base unit: amount}), and checks that a kitchen can measure it."""
    found = []
    for text, name in re.findall(r'<span class="amount"><b>(.*?)</b> (.*?)</span>', html):
        if name.startswith("of the "):
            continue
        amount = Counter()
        for term in text.split(" + "):
            digits, glyph, unit = re.fullmatch(r"(\d*)([^\d ]?) ?([a-z]*)", term).groups()
            assert glyph in OWNED.get(unit, ""), f"nobody can measure {text} {name}"
            base, size = UNITS[unit]
            amount[base] += (int(digits or 0) + GLYPHS.get(glyph, 0)) * size
        if name.startswith("egg"):
            assert (name == "egg") == (text == "1"), f"{text} {name}"
        found.append(("eggs" if name == "egg" else name, amount))
    return found


def totals(amounts):
    total = Counter()
    for name, amount in amounts:
        for base, value in amount.items():
            total[name, base] += value
    return total


def blocks(html, kind):
    return re.findall(rf'class="{kind}">(.*?)</[uo]l>', html, re.S)


def check_page(html, system, parts, tolerances):
    """Checks the sums. Returns, for each portion, the range of batches that it's close enough to."""
    ranges, listed = [], []
    oven = "175°C (350°F)" if system == "metric" else "350°F"
    sections = zip(parts, blocks(html, "ingredients"), blocks(html, "steps"), strict=True)
    for (portions, batches), ingredients, steps in sections:
        assert BAKE.replace("{350°F}", oven) in steps
        assert totals(read_amounts(steps)) == totals(read_amounts(ingredients))
        listed += read_amounts(ingredients)
        for (name, base, exact), (shown, amount) in zip(portions, read_amounts(steps), strict=True):
            assert shown == name
            [(shown_base, value)] = amount.items()
            if shown_base != base:
                value *= F(CUP_GRAMS[name], 240) ** (1 if base == "g" else -1)
            batch = value / exact / batches
            ranges.append((batch / (1 + tolerances[name]), batch / (1 - tolerances[name])))
    assert totals(listed) == totals(read_amounts(blocks(html, "shopping")[0]))
    return ranges


def write_cake(rng, name):
    tolerance, nudge, serves = rng.choice([2, 5, 10]), rng.choice([0, 10, 25]), rng.randint(4, 16)
    batches, pan = rng.choice([F(1, 2), F(1), F(2)]), rng.choice(sorted(PANS))
    servings = rng.sample(range(1, 60), 3)
    sizes = [f"{n} servings" for n in servings] + [text for text, _ in PANS]
    common = ["title: Cake", f"tolerance: {tolerance}%"]
    header = common + [f"nudge: {nudge}%", f"serves: {serves}", f"pan: {pan[0]}", f"sizes: {', '.join(sizes)}"]
    icing = write_recipe(rng, f"{name}-icing.recipe", common)
    cake = write_recipe(rng, f"{name}.recipe", header, f"{batches} batch {name} icing", "Spread {icing}.")

    asked = {f"serves-{n}": F(n, serves) for n in servings}
    # The program's pi is good to seven digits, so a pan's batch is only known that closely.
    slack = {slug: 0 for slug in asked}
    for (_, slug), area in PANS.items():
        asked[slug], slack[slug] = F(area / PANS[pan]), F(1, 10**6)
    limits = {
        slug: (batch * (1 - F(nudge, 100) - slack[slug]), batch * (1 + F(nudge, 100) + slack[slug]))
        for slug, batch in asked.items()
    }
    tolerances = {name: F(20 if name == "salt" else tolerance, 100) for name in AMOUNTS}
    return [(icing, batches), (cake, 1)], tolerances, limits


def check_index(html, reasons):
    """Each withheld size has a sentence that names what the terminal blamed for it, once each."""
    blamed = {}
    for cake, size, ingredient in reasons:
        blamed.setdefault((cake, size), []).append(ingredient)
    sentences = re.findall(r"Not for .*?: the (.*?) can", html)
    for ingredients, sentence in zip(blamed.values(), sentences, strict=True):
        *others, last = dict.fromkeys(ingredients)
        assert sentence == (f"{', '.join(others)} and {last}" if others else last), sentence


def main():
    rng = random.Random(2027)
    os.mkdir("in")
    kitchen = ["tolerance for salt: 20%"] + [f"cup of {n}: {g} g" for n, g in CUP_GRAMS.items()]
    Path("in/kitchen.txt").write_text("\n".join(kitchen))
    cakes = {f"cake{n}": write_cake(rng, f"cake{n}") for n in range(CAKES)}
    run = subprocess.run([os.environ["PROGRAM"], "in", "site"], capture_output=True, encoding="utf-8")
    assert run.returncode == 1, run.stderr
    reasons = re.findall(r"(cake\d+)\.recipe: withheld (.*?): (\w+) \(", run.stderr)
    assert all(ingredient in AMOUNTS for _, _, ingredient in reasons)
    check_index(Path("site/index.html").read_text(encoding="utf-8"), reasons)
    reported = Counter(name for name, _ in {(name, size) for name, size, _ in reasons})

    made = 0
    for name, (parts, tolerances, limits) in cakes.items():
        withheld = 0
        for slug, limit in limits.items():
            paths = {system: Path(f"site/{name}.{slug}.{system}.html") for system in SYSTEMS}
            if not any(path.exists() for path in paths.values()):
                withheld += 1
                continue
            # One batch, inside the nudge, has to explain every portion in every system.
            ranges = [limit]
            for system, path in paths.items():
                ranges += check_page(path.read_text(encoding="utf-8"), system, parts, tolerances)
            assert max(low for low, _ in ranges) <= min(high for _, high in ranges), f"{name} {slug}"
            made += 1
        assert withheld == reported[name], f"{name} has sizes that vanished without a reason"

    print(f"{made} sizes were read back, and {reported.total()} were withheld")
    assert made > reported.total(), "most sizes should be possible"


main()
