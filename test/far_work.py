#!/usr/bin/env python3
# Runs the built program on work that's far from the murals, which mustn't slow it down.
import os

import harness

city = harness.City()


def count_line(murals, plans):
    """Returns the report's last line. Each plan is one permit's works."""
    city.set_lists(
        murals=murals,
        buildings=[],
        applications=[{"id": f"P{n}", "title": "Work", "status": "approved"} for n in range(len(plans))],
        revisions=[{"permit": f"P{n}", "number": 1, "status": "active", "work_starts": "2027-06-01", "works": works}
                   for n, works in enumerate(plans)],
    )
    return city.report(timeout=20).splitlines()[-1]


def mural(x, width, height, spot):
    return {"id": f"M{x}", "title": "Mural", "left": [x, 0], "right": [x + width, 0], "bottom": 0, "top": height,
            "spots": [{"name": "Spot", "position": spot, "eye_height": 2}]}


def shelter(x, y):
    return [[x, y], [x + 4, y], [x + 4, y - 2], [x, y - 2]]


def demolish(x, y):
    return {"kind": "demolish", "outline": shelter(x, y)}


def resurface(x, y):
    return {"kind": "resurface", "start": [x, y], "end": [x + 4, y], "bottom": 0, "top": 3}


def build(x, y):
    return {"kind": "build", "outline": shelter(x, y), "height": 3}


# One permit renews the bus shelter in front of each of 500 murals.
street = range(0, 50_000, 100)
murals = [mural(x, 20, 10, [x + 10, -20]) for x in street]
renewal = [work(x + 8, -10) for x in street for work in (demolish, build)]
assert count_line(murals, [renewal]) == "Murals threatened: 500 of 500."


def seconds(murals, plans):
    """The processor time of a run that finds nothing."""
    began = os.times().children_user
    assert count_line(murals, plans) == f"Murals threatened: 0 of {len(murals)}."
    return os.times().children_user - began


# Work that's off a painting and its views costs little beside the painting itself, whatever its kind, on
# whichever side it lies and however it comes to be looked at.
murals = [mural(x, 100, 40, [x + 50, -20]) for x in range(10)]
nearby = build(50, 3)
alone = seconds(murals, [[nearby]])
for work in (demolish, resurface, build):
    for x, y in [(-500, 0), (500, 0), (50, 500), (50, -500)]:
        taken = seconds(murals, [[nearby] + [work(x, y)] * 1000])
        assert taken < 5 * alone + 0.5, f"{work.__name__} at {x}, {y} took {taken:.1f} s, against {alone:.1f} s"

    # The search's box around a long view takes in much that's nowhere near it.
    seen_from_afar = [mural(x, 100, 40, [2000, -2000]) for x in range(10)]
    taken = seconds(seen_from_afar, [[work(1500, -100)]] * 300)
    assert taken < 5 * alone + 0.5, f"{work.__name__} beside a long view took {taken:.1f} s, against {alone:.1f} s"
