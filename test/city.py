#!/usr/bin/env python3
# Runs the built program on a large city: 250,000 buildings, 25,000 permits and 2,500 murals. Set
# SIDE to try another number of lots along each side, in hundreds.
import datetime
import os
import re
import time

import harness

SIDE = 100 * int(os.environ.get("SIDE", 5))
LOTS = SIDE * SIDE


def place(lot, east, north):
    """Each lot is 40 m square. Its building is in the north half, and its yard is in the south."""
    return [500_000 + 40 * (lot % SIDE) + east, 4_400_000 + 40 * (lot // SIDE) + north]


def rectangle(lot, west, east, south, north):
    return [place(lot, x, y) for x, y in [(west, south), (east, south), (east, north), (west, north)]]


def work_starts(lot):
    return str(datetime.date(2027, 2, 1) + datetime.timedelta(days=lot * 7919 % 701))


def building(lot):
    return {"id": f"B{lot}", "outline": rectangle(lot, 0, 20, 20, 35), "height": 12}


def mural(n):
    lot = 100 * n
    spots = [("Yard", 10, 0), ("Corner", 30, 2), ("Hill", 300, -400)]
    return {
        "id": f"M{lot}", "title": "Mural", "left": place(lot, 0, 20), "right": place(lot, 20, 20),
        "bottom": 0, "top": 10,
        "spots": [{"name": name, "position": place(lot, x, y), "eye_height": 2 if y >= 0 else 300}
                  for name, x, y in spots],
    }


def application(n):
    return {"id": f"P{10 * n}", "title": "Yard works", "status": "pending" if n % 20 == 0 else "approved"}


def revision(n):
    """The first revision would fill the yard. The second fills its west half, which hides half of the mural."""
    lot, number = 10 * (n // 2), 1 + n % 2
    work = {"kind": "build", "outline": rectangle(lot, 0, 20 // number, 5, 15), "height": 12}
    return {"permit": f"P{lot}", "number": number, "status": "active", "work_starts": work_starts(lot),
            "works": [work]}


city = harness.City()
city.set_lists(
    murals=map(mural, range(LOTS // 100)),
    applications=map(application, range(LOTS // 10)),
    revisions=map(revision, range(LOTS // 5)),
    buildings=map(building, range(LOTS)),
)


def timed_report(*options):
    began = time.monotonic()
    text = city.report(*options)
    print(f"{LOTS:,} buildings took {time.monotonic() - began:.1f} s", *options)
    return text


report = timed_report()
*listings, summary = report.split("\n\n")
assert summary == f"Murals threatened: {LOTS // 100} of {LOTS // 100}.\n", summary
for listing, lot in zip(listings, sorted(range(0, LOTS, 100), key=work_starts), strict=True):
    assert listing.split("\n")[:3] == [
        f"{work_starts(lot)}  Mural (M{lot})",
        f"  Permit P{lot}, revision 2, hides it from {work_starts(lot)}: Yard works",
        "  View from Yard: 50% lost (1600 of 3200 points)",
    ], listing

# The breakdown only adds lines. Every other mural's permit is pending.
listings, objections = timed_report("--breakdown").split("\nPending permits to object to: ")
assert "".join(line for line in listings.splitlines(keepends=True) if not line.startswith("    ")) == report
assert listings.count("takes 50% (1600 of 3200), and stopping it saves 50% (1600 of 3200)\n") == LOTS // 100
assert objections == f"{LOTS // 200}.\n" + "".join(
    f"{work_starts(lot)}  Permit P{lot}, revision 2: Yard works\n  hides Mural (M{lot}); no other threat\n"
    for lot in sorted(range(0, LOTS, 200), key=work_starts))

# A date keeps just the listings and the objections that are due by then. Each mural has one permit.
UNTIL = "2027-12-31"
due = [listing for listing in listings.split("\n\n")[:-1] if listing[:10] <= UNTIL]
targets = [lines for lines in re.findall(r"(?m)^.*\n  hides .*\n", objections) if lines[:10] <= UNTIL]
assert 0 < len(targets) < len(due) < LOTS // 100
assert timed_report("--until", UNTIL, "--breakdown") == "\n\n".join([
    *due,
    f"Murals threatened by {UNTIL}: {len(due)} of {LOTS // 100}.",
    f"Pending permits to object to: {len(targets)}.\n" + "".join(targets),
])
