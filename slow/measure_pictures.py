#!/usr/bin/env python3
"""Prints README.md's figures for how often a creature gets past its own picture. It takes minutes.

    stet build && SITE=site/tmp/site slow/measure_pictures.py
"""
import pathlib
import sys
from concurrent.futures import ThreadPoolExecutor

sys.path.insert(0, str(pathlib.Path(__file__).parent.parent / "test"))
from support.chromium import open_tab
from support.pictures import set_limit, try_picture

OFFERS = 150
LIMITS = [90, 80, 70, 60, 45]

PICTURES = {
    "a line of 3 pixels outside 900": dict(size=900, width=1000, height=1000, ink="white", line=3),
    "a line of 1 pixel outside 900": dict(size=900, width=1000, height=1000, ink="white", line=1),
    **{f"solid, {size} pixels": dict(size=size, width=size + 8, height=size + 8) for size in [200, 120, 64, 32]},
}


def measure(name):
    misses = dict.fromkeys(LIMITS, 0)
    with open_tab() as tab:
        tab.open()
        for _ in range(OFFERS):
            # Locking a part holds the offer while the limit changes.
            tab.click("[data-lock=tail]")
            tab.click("[data-lock=tail]")
            for limit in LIMITS:
                set_limit(tab, limit)
                if try_picture(tab, paper="white", **PICTURES[name])[0]:
                    break
                misses[limit] += 1
            set_limit(tab, 45)
            tab.click(".verdicts button")
    return f"{name}: " + ", ".join(f"{count} at {limit}%" for limit, count in misses.items())


with ThreadPoolExecutor(3) as pool:
    for line in pool.map(measure, PICTURES):
        print(line, flush=True)
