#!/usr/bin/env python3
# Runs the built program's breakdown on a mural with the most points there can be, which 300 permits threaten.
import datetime
import math
import time

import harness

SIZE, PERMITS = 250, 300
POINTS = (4 * SIZE) ** 2


def work(n):
    """The first 200 permits each clad a meter of the wall. The rest build a round tower that hides all of it."""
    if n < 200:
        return {"kind": "resurface", "start": [n, 0], "end": [n + 1, 0], "bottom": 0, "top": SIZE}
    angles = [math.tau * corner / 40 for corner in range(40)]
    outline = [[SIZE / 2 + 9 * math.cos(angle), -290 + 9 * math.sin(angle)] for angle in angles]
    return {"kind": "build", "outline": outline, "height": 300}


def work_starts(n):
    return str(datetime.date(2027, 2, 1) + datetime.timedelta(days=n))


applications = [{"id": f"P{n}", "title": "Work", "status": "approved" if n < 100 else "pending"}
                for n in range(PERMITS)]
city = harness.City()
city.set_lists(
    murals=[{"id": "M", "title": "Mural", "left": [0, 0], "right": [SIZE, 0], "bottom": 0, "top": SIZE,
             "spots": [{"name": "Spot", "position": [SIZE / 2, -300], "eye_height": 2}]}],
    buildings=[{"id": "B", "outline": [[0, 0], [SIZE, 0], [SIZE, 9], [0, 9]], "height": SIZE}],
    applications=applications,
    revisions=[{"permit": f"P{n}", "number": 1, "status": "active", "work_starts": work_starts(n), "works": [work(n)]}
               for n in range(PERMITS)],
)

began = time.monotonic()
report = city.report("--breakdown", timeout=20)
print(f"{PERMITS} permits on {POINTS:,} points took {time.monotonic() - began:.1f} s")


def share(meters):
    """The share of the view that this much of the wall's length makes up."""
    percent = max(round(100 * meters / SIZE), 1) if meters else 0
    return f"{percent}% ({POINTS * meters // SIZE} of {POINTS})"


expected = [f"Lost by {work_starts(n)}: {share(n + 1 if n < 200 else SIZE)}" for n in range(201)]
expected += [f"Permit P{n} ({application['status']}) takes {share(1 if n < 200 else SIZE)}, "
             f"and stopping it saves {share(0)}" for n, application in enumerate(applications)]
expected += [f"Stopping every pending permit saves {share(SIZE - 100)}"]
assert [line[4:] for line in report.splitlines() if line.startswith("    ")] == expected
assert report.count("; other threats: 100 approved, 199 pending\n") == 200
