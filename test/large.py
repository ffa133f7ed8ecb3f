#!/usr/bin/env python3
"""Runs $PROGRAM on recipes that are far larger, deeper and odder than a blog's."""
import os
import subprocess
import time
from pathlib import Path


def recipe(header, ingredients, steps=None):
    steps = steps or [f"Add {{{line}}}." for line in ingredients]
    return "\n".join(["title: Big", "tolerance: 5%", *header, "ingredients:", *ingredients, "steps:", *steps])


def run(case, files, exit_code, expected):
    os.mkdir(case)
    for name, text in files.items():
        Path(case, f"{name}.recipe").write_text(text)
    start = time.monotonic()
    result = subprocess.run([os.environ["PROGRAM"], case, f"{case}-site"], capture_output=True, encoding="utf-8")
    print(f"{case}: {time.monotonic() - start:.1f} s")
    output = result.stdout + result.stderr
    assert result.returncode == exit_code and expected in output, output[:1000]


SIZES = ["serves: 12", "sizes: 7 servings, 30 servings"]
run("wide", {"a": recipe(SIZES, [f"{100 + n} g spice{n}" for n in range(5000)])}, 0, "10 pages")
run("split", {"a": recipe(SIZES, ["5000 cups flour"], ["Add {1 cup flour}."] * 5000)}, 0, "10 pages")
run("blamed", {"a": recipe(SIZES, [f"1/8 tsp spice{n}" for n in range(5000)])}, 1, "spice4999")
run("counts", {"a": recipe(SIZES, [f"{20 + n} nut{n}" for n in range(200)])}, 0, "10 pages")

# Hardly any batch suits all of these, so the search for one has a long way to go.
FUSSY = SIZES + ["nudge: 99%", "tolerance for nut: 0%", "tolerance for seed: 0%"]
fussy = FUSSY + [f"tolerance for pip{n}: 0.01%" for n in range(200)]
run("exact", {"a": recipe(FUSSY, ["99999989 nut", "99999971 seed"])}, 0, "10 pages")
run("fussy", {"a": recipe(fussy, ["6000 nut", "9000 seed"] + [f"{2001 + 7 * n} pip{n}" for n in range(200)])}, 0, "10 pages")

# Each layer uses the next two, so there are far too many paths to follow one at a time.
layers = {f"r{n}": recipe([], [f"1/2 batch r{n + 1}", f"1/2 batch r{n + 2}", "300 g sugar"]) for n in range(500)}
ends = {name: recipe([], ["300 g sugar"]) for name in ["r500", "r501"]}
run("deep", {"a": recipe(SIZES, ["1 batch r0"]), **layers, **ends}, 0, "10 pages")

# Each of these has its own size of egg, so the shopping list's exact count has a very long bottom.
BEATEN = "beaten egg: 50 g, 3 tbsp"
eggy = {f"r{n}": recipe([f"beaten egg: 50.{n:03} g, 45.{n:03} ml"], ["1 egg"]) for n in range(500)}
run("eggy", {"a": recipe(SIZES, [f"1 batch {name}" for name in eggy]), **eggy}, 0, "used in 2 sizes")
run("beaten", {"a": recipe(SIZES + [BEATEN], ["5000 eggs"], ["Add {1 egg}."] * 5000)}, 0, "used in 2 sizes")
kinds = [f"beaten egg{n}: 50 g, 3 tbsp" for n in range(5000)]
run("kinds", {"a": recipe(SIZES + kinds, [f"1 egg{n}" for n in range(5000)])}, 0, "used in 2 sizes")

PINCHED = ["serves: 4", "sizes: 1 serving, 3 servings"]
spices = [f"spice{n}" for n in range(5000)]
run("pinches", {"a": recipe(PINCHED + ["can be pinched: salt"], ["1250 tsp salt"], ["Add {1/4 tsp salt}."] * 5000)}, 0, "10 pages")
run("spices", {"a": recipe(PINCHED + [f"can be pinched: {', '.join(spices)}"], [f"1/4 tsp {each}" for each in spices])}, 0, "10 pages")

huge = "9" * 4000
run("huge", {"a": recipe(SIZES, [f"{huge} eggs"])}, 1, "more than any kitchen can measure")
run("huge-beaten", {"a": recipe(SIZES + [BEATEN], [f"{huge} eggs"])}, 1, "more than any kitchen can measure")
run("tiny", {"a": recipe(SIZES, [f"1/{huge} tsp salt"])}, 1, "salt")
run("heaped", {"a": recipe(SIZES, ["12 eggs"], ["Beat {eggs}" + " 2 level" * 50_000 + " scant" * 50_000 + " cups"])}, 2, '"2 level scant')
run("numbers", {"a": recipe(SIZES, ["12 large brown eggs"], ["Beat {eggs}" + " 2 big {=red} figs" * 50_000 + " 1,2" * 50_000 + " more eggs"])}, 2, '"2" wouldn')
run("wordy", {"a": recipe(SIZES, ["12 eggs"], ["Beat {eggs}" + " for 2 minutes" * 50_000])}, 0, "10 pages")

run("shares", {"a": recipe(SIZES, ["60000 apples"], ["Add {1/5000 the apples}."] * 5000)}, 0, "10 pages")
run("braces", {"a": recipe(SIZES, ["12 eggs"], ["Beat {eggs}" + " {=big}" * 50_000 + " {=red" * 50_000 + "}"])}, 2, "isn't closed")

# Each of these writes the dish's pan the other way around, and has ten eggs that aren't scaled.
crust = recipe(["pan: 13 x 9 in"], ["{=1} egg"] * 10, ["Brush {pan}."])
crusts = {f"r{n}": crust for n in range(500)}
bars = recipe(["pan: 9 x 13 in", "sizes: 8 in square"], [f"1 batch {name}" for name in crusts])
run("crusts", {"a": bars, **crusts}, 0, "501 recipes")
page = Path("crusts-site/a.8in-square.cups.html").read_text(encoding="utf-8")
assert "1 egg (×5000)" in page and page.count("Brush one 8-inch square pan.") == 500
