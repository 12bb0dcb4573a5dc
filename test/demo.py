#!/usr/bin/env python3
# Runs the built program against the demo city, over a real socket, as README.md does.
import functools
import http.server
import pathlib
import subprocess

import harness

demo = pathlib.Path(__file__).resolve().parent.parent / "demo"
url = harness.serve(functools.partial(http.server.SimpleHTTPRequestHandler, directory=demo))


def run(office="office", stdout=subprocess.PIPE, options=()):
    done = harness.run(f"{url}/register", f"{url}/{office}", *options, stdout=stdout)
    return done.returncode, done.stdout


assert run() == (0, (demo / "report.txt").read_text())
assert run(options=["--breakdown"]) == (0, (demo / "breakdown.txt").read_text())
assert run(options=["--until", "2027-06-30"]) == (0, (demo / "until.txt").read_text())
assert run(office="missing") == (1, "")
with open("/dev/full", "w") as full_disk:
    assert run(stdout=full_disk) == (3, None)
    assert run(stdout=full_disk, options=["--breakdown"]) == (3, None)
