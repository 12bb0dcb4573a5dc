#!/usr/bin/env python3
# Runs the built program against the demo city, over a real socket, as README.md does.
import functools
import http.server
import os
import pathlib
import subprocess
import threading

demo = pathlib.Path(__file__).resolve().parent.parent / "demo"
handler = functools.partial(http.server.SimpleHTTPRequestHandler, directory=demo)
server = http.server.ThreadingHTTPServer(("127.0.0.1", int(os.environ["PORT"])), handler)
threading.Thread(target=server.serve_forever, daemon=True).start()


def run(office="office", stdout=subprocess.PIPE, options=()):
    url = f"http://127.0.0.1:{server.server_port}"
    settings = {"MURALS_URL": f"{url}/register", "PERMITS_URL": f"{url}/{office}"}
    done = subprocess.run([os.environ["PROGRAM"], *options], env={**os.environ, **settings}, stdout=stdout,
                          text=True)
    return done.returncode, done.stdout


assert run() == (0, (demo / "report.txt").read_text())
assert run(options=["--breakdown"]) == (0, (demo / "breakdown.txt").read_text())
assert run(options=["--until", "2027-06-30"]) == (0, (demo / "until.txt").read_text())
assert run(office="missing") == (1, "")
with open("/dev/full", "w") as full_disk:
    assert run(stdout=full_disk) == (3, None)
    assert run(stdout=full_disk, options=["--breakdown"]) == (3, None)
