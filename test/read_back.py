#!/usr/bin/env python3
"""Writes random cakes, runs $PROGRAM on them, and reads the pages back as a cook would.

It shares nothing with the program: the exact amounts are worked out here from what was written.
It then lets some of their eggs be beaten, and does it all again.
Last, it does both for new cakes, which have small amounts that can be pinched.
"""
import math
import os
import random
import re
import subprocess
from collections import Counter
from dataclasses import dataclass, field, replace
from fractions import Fraction as F
from pathlib import Path

CAKES = 600
SYSTEMS = ["cups", "metric", "ounces"]
OUNCE = F("28.349523125")
UNITS = {
    "cup": ("ml", 240), "cups": ("ml", 240), "tbsp": ("ml", 15), "tsp": ("ml", 5), "ml": ("ml", 1),
    "g": ("g", 1), "oz": ("g", OUNCE), "lb": ("g", 16 * OUNCE), "": ("", 1), "pinch": ("ml", F(5, 16)),
}
GLYPHS = dict(zip("½⅓⅔¼¾⅕⅖⅗⅘⅙⅚⅛⅜⅝⅞", map(F, "1/2 1/3 2/3 1/4 3/4 1/5 2/5 3/5 4/5 1/6 5/6 1/8 3/8 5/8 7/8".split())))
OWNED = {"cup": "¼⅓½⅔¾", "cups": "¼⅓½⅔¾", "tsp": "⅛¼½¾", "oz": "⅛¼⅜½⅝¾⅞"}
CUP_GRAMS = {"flour": 125, "sugar": 200, "butter": 227, "salt": 288}
MEASURED = {
    "flour": ["2 cups", "7/3 cups", "350 g", "1 lb"], "sugar": ["3/4 cup", "180 g", "6 tbsp"],
    "butter": ["1 cup", "4 oz", "113 g"], "salt": ["1 tsp", "3/2 tsp", "9 g"],
    "milk": ["250 ml", "2/3 cup"], "chocolate": ["200 g", "6 oz"],
}
# The kitchen lets lemons be cut, and only some recipes let apples be.
COUNTED = {"eggs": ["2", "4", "6"], "yolks": ["6", "10"], "lemons": ["2", "3/2", "5"], "apples": ["4", "6", "14"]}
BEATEN = {"no": None, "18 g, 1 tbsp": {"g": 18, "ml": 15}, "2 oz, 55 ml": {"g": 2 * OUNCE, "ml": 55}}
AMOUNTS = MEASURED | COUNTED
# With these, the kitchen lets salt and eggs be pinched, and only some recipes let nutmeg be.
SMALL = {"salt": ["1/2 tsp", "1 tsp", "4 g"], "nutmeg": ["1/2 tsp", "3/4 tsp", "5 g"]}
SPLITS = [[F(1)], [F(1)], [F(1, 2)] * 2, [F(1, 3), F(2, 3)], [F(1, 8), F(3, 8), F(1, 2)]]
PI = F(355, 113)
assert abs(PI - math.pi) < 1e-6
PANS = {  # Each pan's name in a recipe, in a page's name and in words, and its area in square inches.
    ("9 in round", "9in-round", "one 9-inch round pan"): PI * F(9, 2) ** 2,
    ("2 x 8 in round", "2x8in-round", "two 8-inch round pans"): 2 * PI * 4**2,
    ("9 x 13 in", "9x13in", "one 9 × 13-inch pan"): F(117),
    ("20 cm square", "20cm-square", "one 20 cm square pan"): (20 / F("2.54")) ** 2,
}
BAKE = "Bake at {350°F} for 25 to 30 minutes, then 1 hour at 120 C."

# Each of these kinds of case is counted, so that none can drop out unnoticed.
CASES = [
    "a cut fruit", "a nested recipe", "a recipe that's used twice", "a nudge",
    "eggs that no nudge helps", "too little to measure", "too little to measure after a nudge",
]
BEATEN_CASES = [
    "a beaten size", "a beaten size with a nudge", "whole and beaten on one line", "a leftover egg that's used",
    "beaten egg that can't be measured",
]
PINCH_CASES = [
    "a pinch alone", "a pinch after spoons", "a pinch of a weight", "two pinches in one total",
    "too little to pinch", "no leave to pinch",
]
seen = Counter()


@dataclass
class Ingredient:
    name: str
    base: str  # "ml", "g", or "" if it's counted
    tolerance: F
    cup_grams: int | None
    can_be_cut: bool
    can_be_pinched: bool = False
    beaten: dict | None = None  # The size of one in "g" and in "ml", once it may be beaten.


@dataclass
class Recipe:
    name: str
    smaller: dict  # The batches that it lists of each smaller recipe, by name.
    portions: list = field(default_factory=list)  # (Ingredient, amount), in step order
    shares: list = field(default_factory=list)  # (smaller recipe's name, batches), in step order
    batches: F = F(0)  # How many of it go into one cake.


@dataclass
class Cake:
    recipes: dict
    nudge: F
    asked: dict  # The batch that fills each size, by the size's name in a page's name.


def write_recipe(rng, name, header, smaller, most_ingredients, small):
    recipe, tolerance = Recipe(name, smaller), rng.choice([2, 5, 10])
    header = [f"title: {name}", f"tolerance: {tolerance}%"] + header
    lines, uses, amounts = [], [], AMOUNTS | small
    for food in rng.sample(sorted(amounts), rng.randint(1, most_ingredients)):
        amount = rng.choice(amounts[food])
        number, _, unit = amount.partition(" ")
        base, size = UNITS[unit]
        percent = 20 if food in SMALL else tolerance
        ingredient = Ingredient(food, base, F(percent, 100), CUP_GRAMS.get(food), food == "lemons")
        if food == "flour" and rng.random() < 0.3:
            ingredient.cup_grams = 150
            header.append("cup of flour: 150 g")
        if food == "apples" and rng.random() < 0.5:
            ingredient.can_be_cut = True
            header.append("can be cut: apple")
        ingredient.can_be_pinched = food in small and (food == "salt" or rng.random() < 0.7)
        if food == "nutmeg" and ingredient.can_be_pinched:
            header.append("can be pinched: nutmeg")
        if food in COUNTED and rng.random() < 0.4:
            ingredient.tolerance = 0
            header.append(f"tolerance for {food}: 0%")
        lines.append(f"{amount} {food}")
        for nth, share in enumerate(rng.choice(SPLITS[:3] if food in COUNTED else SPLITS)):
            portion = F(number) * size * share
            mark = f"rest of the {food}" if nth == 0 else mark_for(rng, ingredient, share, portion)
            uses.append((mark, recipe.portions, (ingredient, portion)))
    for other, batches in smaller.items():
        lines.append(f"{batches} batch {other}")
        for nth, share in enumerate(rng.choice(SPLITS)):
            mark = rng.choice([f"{share} of the {other}", f"{share * batches} batch {other}"])
            uses.append((f"rest of the {other}" if nth == 0 else mark, recipe.shares, (other, share * batches)))
    rng.shuffle(uses)
    for _, kept_in, use in uses:
        kept_in.append(use)
    steps = [f"Add {{{mark}}}." for mark, _, _ in uses] + [BAKE]
    text = "\n".join(header + ["ingredients:"] + lines + ["steps:"] + steps)
    Path("in", f"{name}.recipe").write_text(text, encoding="utf-8")
    return recipe


def mark_for(rng, ingredient, share, portion):
    """A step gives a portion as a share, or as an amount, by volume or by weight."""
    marks = [f"{share} of the", f"{portion} {ingredient.base}"]
    if ingredient.cup_grams:
        other = "g" if ingredient.base == "ml" else "ml"
        marks.append(f"{convert(ingredient, portion, other)} {other}")
    return f"{rng.choice(marks)} {ingredient.name}"


def convert(ingredient, amount, base):
    if base == ingredient.base:
        return amount
    if ingredient.beaten:
        return amount * ingredient.beaten[base]
    assert {base, ingredient.base} == {"g", "ml"}
    return amount * F(ingredient.cup_grams, 240) ** (1 if base == "g" else -1)


def write_cake(rng, name, small):
    nudge, serves, pan = rng.choice([0, 10, 25]), rng.randint(4, 16), rng.choice(sorted(PANS))
    servings = rng.sample(range(1, 60), 3)
    sizes = [f"{n} servings" for n in servings] + [text for text, _, _ in PANS]
    header = [f"nudge: {nudge}%", f"serves: {serves}", f"pan: {pan[0]}", f"sizes: {', '.join(sizes)}"]

    # Each smaller recipe is used by one or more of those that come before it.
    names = [name] + [f"{name}-{part}" for part in ["icing", "filling", "syrup"][: rng.choice([1, 1, 2, 3])]]
    smaller = {each: {} for each in names}
    for at in range(1, len(names)):
        for user in rng.sample(names[:at], rng.randint(1, at)):
            smaller[user][names[at]] = rng.choice([F(1, 2), F(1), F(2)])
    most = 5 if len(names) == 2 else 3  # With more, few sizes of a large cake would be published.
    recipes = {each: write_recipe(rng, each, header if each == name else [], smaller[each], most, small) for each in names}

    def make(each, batches):
        recipes[each].batches += batches
        for other, count in smaller[each].items():
            make(other, batches * count)

    make(name, F(1))
    asked = {f"serves-{n}": F(n, serves) for n in servings}
    asked |= {slug: area / PANS[pan] for (_, slug, _), area in PANS.items()}
    return Cake(recipes, F(nudge, 100), asked)


def spans(html):
    return re.findall(r'<span class="amount"><b>(.*?)</b> (.*?)</span>', html)


def read_amounts(html, cut):
    """Returns each amount as (name, {base unit: amount}), and checks that a kitchen can measure it."""
    found = []
    for text, shown in spans(html):
        if shown.startswith("of the "):
            continue
        plural = shown.removeprefix("beaten ") + "s"
        name, amount = plural if plural in COUNTED else shown, Counter()
        for term in text.split(" + "):
            digits, glyph, unit = re.fullmatch(r"(\d*)([^\d ]?) ?([a-z]*)", term).groups()
            assert glyph in ("¼½¾" if name in cut else OWNED.get(unit, "")), f"nobody can measure {text} {name}"
            base, size = UNITS[unit]
            amount[base] += (int(digits or 0) + GLYPHS.get(glyph, 0)) * size
            seen["a cut fruit"] += name in cut and glyph != ""
        if name in COUNTED:
            assert all(shown.startswith("beaten ") == (base != "") for base in amount), f"{text} {shown}"
            assert (shown != name) == (amount[""] <= 1), f"{text} {shown}"
        found.append((name, amount))
    return found


def read_shares(html):
    """Returns each share of a smaller recipe as (its name, the share)."""
    return [
        (name.removeprefix("of the "), F(1) if text == "all" else GLYPHS.get(text) or F(text))
        for text, name in spans(html)
        if name.startswith("of the ")
    ]


def totals(amounts):
    total = Counter()
    for name, amount in amounts:
        for base, value in amount.items():
            total[name, base] += value
    return total


def blocks(html, kind):
    return re.findall(rf'class="{kind}">(.*?)</[uo]l>', html, re.S)


def check_page(html, system, cake):
    """Checks the sums. Returns, for each portion, the range of batches that it's close enough to."""
    ranges, listed, all_cut = [], [], set()
    oven = "175°C (350°F)" if system == "metric" else "350°F"
    titles = re.findall("<h2>(.*?)</h2>", html)[:-1]
    assert sorted(titles) == sorted(cake.recipes), "each recipe is made once"
    for title, ingredients, steps in zip(titles, blocks(html, "ingredients"), blocks(html, "steps"), strict=True):
        recipe = cake.recipes[title]
        cut = {ingredient.name for ingredient, _ in recipe.portions if ingredient.can_be_cut}
        all_cut |= cut
        used, in_list = read_amounts(steps, cut), read_amounts(ingredients, cut)
        assert BAKE.replace("{350°F}", oven) in steps
        assert totals(used) == totals(in_list)
        listed += in_list
        for (ingredient, exact), (shown, amount) in zip(recipe.portions, used, strict=True):
            assert shown == ingredient.name
            [(base, value)] = amount.items()
            batch = value / convert(ingredient, exact * recipe.batches, base)
            ranges.append((batch / (1 + ingredient.tolerance), batch / (1 - ingredient.tolerance)))
    assert totals(listed) == totals(read_amounts(blocks(html, "shopping")[0], all_cut))
    check_shares(html, titles, cake)
    return ranges


def check_shares(html, titles, cake):
    """A smaller recipe is made before it's needed, and the steps use all of it in the right shares."""
    used, users = Counter(), Counter()
    for title, ingredients, steps in zip(titles, blocks(html, "ingredients"), blocks(html, "steps")):
        recipe = cake.recipes[title]
        for text, uses in [(ingredients, recipe.smaller.items()), (steps, recipe.shares)]:
            expected = [(name, count * recipe.batches / cake.recipes[name].batches) for name, count in uses]
            assert read_shares(text) == expected
        for name, share in read_shares(steps):
            assert titles.index(name) < titles.index(title)
            used[name] += share
        users.update(recipe.smaller.keys())
        seen["a nested recipe"] += title != titles[-1] and bool(recipe.smaller)
    assert used == {title: 1 for title in titles[:-1]}
    seen["a recipe that's used twice"] += max(users.values()) > 1


def smallest_measures(ingredient, portion, total, system):
    """The least that a system can show of an ingredient, in each way that it has for this portion."""
    spoon, gram, ounce = ("ml", F(5, 8)), ("g", 1), ("g", OUNCE / 8)
    if ingredient.beaten:
        return [("", 1), gram, spoon] + [ounce] * (system != "metric")
    if ingredient.base == "":
        return [("", F(1, 4) if ingredient.can_be_cut else 1)]
    if ingredient.can_be_pinched:
        spoon = UNITS["pinch"]
    if ingredient.base == "g":
        return [gram] + [ounce] * (system != "metric") + [spoon] * bool(ingredient.cup_grams)
    can_weigh = bool(ingredient.cup_grams) and convert(ingredient, portion, "g") >= 5
    return [spoon] + [gram] * (can_weigh and system == "metric") + [ounce] * (can_weigh and system == "ounces" and total >= 45)


def has_whole_near(exact, tolerance):
    return math.ceil(exact * (1 - tolerance)) <= exact * (1 + tolerance)


def unmeasurable(cake, batch):
    """The (recipe, ingredient) pairs with a portion that some system can't show closely enough."""
    found = set()
    for recipe in cake.recipes.values():
        factor = batch * recipe.batches
        for ingredient, portion in recipe.portions:
            total = sum(amount for other, amount in recipe.portions if other is ingredient) * factor
            for system in SYSTEMS:
                ways = smallest_measures(ingredient, portion * factor, total, system)
                exacts = (convert(ingredient, portion * factor, base) / least for base, least in ways)
                if not any(has_whole_near(exact, ingredient.tolerance) for exact in exacts):
                    found.add((recipe.name, ingredient.name))
    return found


def whole_things(cake):
    """Each portion of something that can't be cut or beaten, as (how many go in one cake, its tolerance)."""
    return {
        (portion * recipe.batches, ingredient.tolerance)
        for recipe in cake.recipes.values()
        for ingredient, portion in recipe.portions
        if ingredient.base == "" and not ingredient.can_be_cut and not ingredient.beaten
    }


def nudge_range(cake, asked):
    """There's no nudge if the things that can't be cut are whole already."""
    nudge = cake.nudge * any((count * asked).denominator > 1 for count, _ in whole_things(cake))
    return asked * (1 - nudge), asked * (1 + nudge)


def announced_range(html, asked):
    """The batches that fit what a page says about its nudge. If it says nothing, there was none."""
    remark = re.search(r"The batch is (less than 1|\d+)% (smaller|larger)", html)
    if not remark:
        return asked, asked
    seen["a nudge"] += 1
    percent = 0 if remark[1] == "less than 1" else int(remark[1])
    changes = [F(max(2 * percent - 1, 0), 200), F(2 * percent + 1, 200)]
    return tuple(sorted(asked * (1 + change if remark[2] == "larger" else 1 - change) for change in changes))


def check_footer(html, cake):
    """The note on rounding owns up to every tolerance that's looser than the one that it gives."""
    usual, exceptions = re.search(r"rounded by at most (\d+)%(.*?)\. A cup", html).groups()
    for recipe in cake.recipes.values():
        for ingredient, _ in recipe.portions:
            percent = ingredient.tolerance * 100
            assert percent <= int(usual) or f"{ingredient.name} {percent}%" in exceptions


def check_takes(html, counts):
    """A list's lines with beaten amounts, and no others, say the fewest that supply them."""
    for line in re.findall("<li>(.*?)</li>", html):
        text = re.sub("<.*?>", "", line)
        if "beaten" in text or "takes" in text:
            whole, one, taken, noun = re.fullmatch(r"(.* (?:egg|yolk)s? \+ )?.* beaten (\w+) \(takes (\d+) (\w+)\)", text).groups()
            assert int(taken) - 1 < counts[f"{one}s"] <= int(taken), text
            assert noun == (one if taken == "1" else f"{one}s"), text
            seen["whole and beaten on one line"] += bool(whole)


def check_beaten(html, cake, low, high):
    """Checks what's beaten on a page whose batch is from `low` to `high`, and what the page says of it."""
    in_dish, cracked, beaten = Counter(), Counter(), []
    for title, ingredients, steps in zip(re.findall("<h2>(.*?)</h2>", html), blocks(html, "ingredients"), blocks(html, "steps")):
        recipe, counts = cake.recipes[title], Counter()
        by_name = {ingredient.name: ingredient for ingredient, _ in recipe.portions}
        cut = {name for name, ingredient in by_name.items() if ingredient.can_be_cut}
        for (ingredient, exact), (name, amount) in zip(recipe.portions, read_amounts(steps, cut)):
            if name in COUNTED and "" not in amount:
                count, tolerance = exact * recipe.batches, ingredient.tolerance
                assert math.ceil(count * high * (1 - tolerance)) > count * low * (1 + tolerance), "whole ones would do"
        for name, amount in read_amounts(ingredients, cut):
            if name in COUNTED:
                counts[name] = sum(value / convert(by_name[name], F(1), base) for base, value in amount.items())
                beaten += [name for base in amount if base]
        check_takes(ingredients, counts)
        in_dish.update(counts)
        cracked.update({name: math.ceil(count) for name, count in counts.items()})
    check_takes(blocks(html, "shopping")[0], in_dish)
    assert re.findall(r"come out in whole (.*?)\. Where", html) == ([joined(beaten)] if beaten else [])
    seen["a leftover egg that's used"] += any(math.ceil(in_dish[name]) < cracked[name] for name in beaten)


def check_pinches(html, system, cake, low, high):
    """A step only has a pinch with her leave, where nothing else would do, and the page says what one is."""
    pinched = Counter()
    for title, steps in zip(re.findall("<h2>(.*?)</h2>", html), blocks(html, "steps")):
        recipe = cake.recipes[title]
        texts = [text for text, name in spans(steps) if not name.startswith("of the ")]
        for (ingredient, portion), text in zip(recipe.portions, texts, strict=True):
            if "pinch" not in text:
                continue
            assert ingredient.can_be_pinched
            exact, tolerance = portion * recipe.batches, ingredient.tolerance
            total = sum(amount for other, amount in recipe.portions if other is ingredient) * recipe.batches
            for base, least in smallest_measures(replace(ingredient, can_be_pinched=False), exact * low, total * low, system):
                count = convert(ingredient, exact, base) / least
                assert math.ceil(count * high * (1 - tolerance)) > count * low * (1 + tolerance), "it needs no pinch"
            pinched[ingredient.name] += 1
            seen["a pinch alone" if text == "1 pinch" else "a pinch after spoons"] += 1
            seen["a pinch of a weight"] += ingredient.base == "g"
    assert all(text.count("pinch") == text.split(" + ").count("1 pinch") <= 1 for text, _ in spans(html))
    assert (" A pinch is half of ⅛ tsp.</footer>" in html) == ("pinch" in html) == bool(pinched)
    seen["two pinches in one total"] += any(count > 1 for count in pinched.values())


def joined(names):
    *others, last = dict.fromkeys(names)
    return f"{', '.join(others)} and {last}" if others else last


def check_published(cake, asked, pages):
    """One batch, inside the nudge, has to explain every portion in every system."""
    ranges = [nudge_range(cake, asked)]
    for system, html in pages.items():
        ranges += check_page(html, system, cake) + [announced_range(html, asked)]
        check_footer(html, cake)
    low, high = max(low for low, _ in ranges), min(high for _, high in ranges)
    assert low <= high
    for system, html in pages.items():
        check_beaten(html, cake, low, high)
        check_pinches(html, system, cake, low, high)


def suitable_batches(cake, asked):
    """Batches within the nudge that suit the things that stay whole, nearest first."""
    things, (low, high) = whole_things(cake), nudge_range(cake, asked)

    def suits_eggs(batch):
        return low <= batch <= high and all(has_whole_near(count * batch, tolerance) for count, tolerance in things)

    # Each stretch of batches that suits the eggs ends at a limit of the nudge, or of a tolerance.
    edges = {asked, low, high} | {
        whole / count / (1 + sign * tolerance)
        for count, tolerance in things
        for whole in range(math.floor(count * low), math.ceil(count * high) + 1)
        for sign in [-1, 0, 1]
    }
    return sorted(filter(suits_eggs, edges), key=lambda batch: abs(batch - asked))


def check_withheld(cake, asked, blamed):
    """The size had to be withheld, and just the ingredients that were in the way are blamed."""
    things, (low, high) = whole_things(cake), nudge_range(cake, asked)
    suitable = suitable_batches(cake, asked)
    for recipe in cake.recipes.values():
        for ingredient, _ in recipe.portions:
            if ingredient.name == "nutmeg" and (recipe.name, "nutmeg") in blamed and ingredient.base == "ml":
                seen["too little to pinch" if ingredient.can_be_pinched else "no leave to pinch"] += 1
    if not suitable:
        assert blamed == unmeasurable(cake, asked), blamed
        seen["eggs that no nudge helps"] += 1
        return

    assert any(blamed == unmeasurable(cake, batch) for batch in suitable), f"{blamed}, but {suitable[0]} suits the eggs"
    # Nor would it have helped to round any egg up or down, or to leave the batch alone.
    rounded = {way(count * asked) / count for count, _ in things for way in [math.floor, math.ceil]}
    assert all(unmeasurable(cake, batch) for batch in rounded | {asked} if batch in suitable)
    seen["too little to measure" if low == high else "too little to measure after a nudge"] += 1


def check_index(html, reasons):
    """Each withheld size has a sentence that names what the terminal blamed for it, once each."""
    sentences = re.findall(r"Not for .*?: the (.*?) can", html)
    for blamed, sentence in zip(reasons.values(), sentences, strict=True):
        assert sentence == joined(ingredient for _, ingredient in blamed), sentence


def read_reasons(stderr):
    """Returns the (recipe, ingredient) pairs that are blamed for each (cake, size)."""
    reasons, pans = {}, {words: slug for _, slug, words in PANS}
    for line in stderr.splitlines():
        pattern = r"recipe-pages: (\w+)\.recipe: withheld (.*?): (\w+) \((.*)\.recipe:(\d+)\): a step needs .*"
        cake, size, ingredient, recipe, number = re.fullmatch(pattern, line).groups()
        assert Path("in", f"{recipe}.recipe").read_text("utf-8").splitlines()[int(number) - 1].endswith(ingredient)
        slug = pans.get(size) or f"serves-{size.split()[0]}"
        reasons.setdefault((cake, slug), []).append((recipe, ingredient))
    return reasons


def run_program():
    """Returns what it printed, what it blamed, and each published (cake, size)'s pages by system."""
    run = subprocess.run([os.environ["PROGRAM"], "in", "site"], capture_output=True, encoding="utf-8")
    assert run.returncode == 1, run.stderr
    reasons, pages = read_reasons(run.stderr), {}
    check_index(Path("site/index.html").read_text("utf-8"), reasons)
    for path in Path("site").glob("*.*.*.html"):
        name, slug, system, _ = path.name.split(".")
        pages.setdefault((name, slug), {})[system] = path.read_text("utf-8")
    assert not pages.keys() & reasons.keys() and all(sorted(each) == SYSTEMS for each in pages.values())
    return run.stdout, reasons, pages


def allow_beating(rng, cakes):
    """The kitchen lets eggs be beaten. Recipes have their own setting for yolks, and some do for eggs."""

    def add_setting(file, line):
        path = Path("in", file)
        path.write_text(f"{line}\n{path.read_text('utf-8')}", encoding="utf-8")

    add_setting("kitchen.txt", "beaten egg: 50 g, 3 tbsp")
    for cake in cakes.values():
        for recipe in cake.recipes.values():
            for name, ingredient in {each.name: each for each, _ in recipe.portions}.items():
                if name == "eggs":
                    ingredient.beaten = {"g": 50, "ml": 45}
                if name == "yolks" or (name == "eggs" and rng.random() < 0.4):
                    value = rng.choice(sorted(BEATEN))
                    ingredient.beaten = BEATEN[value]
                    add_setting(f"{recipe.name}.recipe", f"beaten {name}: {value}")


def check_withheld_again(cake, asked, blamed, first_blamed):
    """It has the second try's reasons, unless those blame eggs that the first try had made whole."""
    whole = {
        (recipe.name, ingredient.name)
        for recipe in cake.recipes.values()
        for ingredient, _ in recipe.portions
        if ingredient.base == "" and not ingredient.can_be_cut
    }
    if not first_blamed & whole:
        assert not blamed & whole, "a nudge suits the eggs"
        if blamed == first_blamed and any(unmeasurable(cake, batch) & whole for batch in suitable_batches(cake, asked)):
            return
    check_withheld(cake, asked, blamed)
    seen["beaten egg that can't be measured"] += any(
        ingredient.beaten and (recipe.name, ingredient.name) in blamed
        for recipe in cake.recipes.values()
        for ingredient, _ in recipe.portions
    )


def without_sizes(pages):
    return {system: re.sub('<nav aria-label="Size">.*?</nav>', "", html, flags=re.S) for system, html in pages.items()}


def for_each_size(cakes, check):
    for name, cake in cakes.items():
        for slug, asked in cake.asked.items():
            try:
                check((name, slug), cake, asked)
            except AssertionError as error:
                raise AssertionError(f"{name} is wrong for {slug}") from error


def check_cases(pages, reasons, cases):
    print(f"{len(pages)} sizes were read back, and {len(reasons)} were withheld: {dict(+seen)}")
    for case in cases:
        assert seen[case] >= 20, f"too few cases had {case}"
    seen.clear()


def check_cakes(rng, small, cases, later_cases):
    os.mkdir("in")
    kitchen = ["tolerance for salt: 20%", "can be cut: lemon"] + [f"cup of {n}: {g} g" for n, g in CUP_GRAMS.items()]
    if small:
        kitchen += ["tolerance for nutmeg: 20%", "can be pinched: salt, egg"]
    Path("in/kitchen.txt").write_text("\n".join(kitchen))
    cakes = {f"cake{n}": write_cake(rng, f"cake{n}", small) for n in range(CAKES)}
    output, reasons, pages = run_program()

    def check_first_try(size, cake, asked):
        if size in reasons:
            check_withheld(cake, asked, set(reasons[size]))
        else:
            check_published(cake, asked, pages[size])

    for_each_size(cakes, check_first_try)
    assert "Beaten" not in output
    assert len(pages) + len(reasons) == sum(len(cake.asked) for cake in cakes.values())
    assert len(pages) > len(reasons), "most sizes should be possible"
    check_cases(pages, reasons, cases)

    allow_beating(rng, cakes)
    output, later_reasons, later_pages = run_program()

    def check_second_try(size, cake, asked):
        if size in pages:
            assert without_sizes(later_pages[size]) == without_sizes(pages[size]), "whole eggs come first"
        elif size in later_reasons:
            check_withheld_again(cake, asked, set(later_reasons[size]), set(reasons[size]))
        else:
            check_published(cake, asked, later_pages[size])
            html = later_pages[size]["metric"]
            seen["a beaten size"] += "(takes" in html
            seen["a beaten size with a nudge"] += "(takes" in html and "The batch is" in html
            seen["a beaten size with a pinch"] += "(takes" in html and "pinch" in html

    for_each_size(cakes, check_second_try)
    assert output.endswith(f"\nBeaten amounts are used in {seen['a beaten size']} sizes.\n"), output
    check_cases(later_pages, later_reasons, later_cases)


def main():
    rng = random.Random(int(os.environ.get("SEED", 2027)))
    check_cakes(rng, {}, CASES, BEATEN_CASES)
    os.mkdir("pinched")
    os.chdir("pinched")
    check_cakes(rng, SMALL, PINCH_CASES, ["a beaten size with a pinch"])


main()
