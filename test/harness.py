"""What the scripts share: a fake server, and a way to run the built program against it."""
import http.server
import json
import os
import subprocess
import threading
import urllib.parse

PAGE_SIZE = 1000


def serve(handler):
    """Answers requests until the script ends, and returns the server's address."""
    server = http.server.ThreadingHTTPServer(("127.0.0.1", int(os.environ["PORT"])), handler)
    threading.Thread(target=server.serve_forever, daemon=True).start()
    return f"http://127.0.0.1:{server.server_port}"


def run(murals_url, permits_url, *options, stdout=subprocess.PIPE, timeout=None):
    settings = {"MURALS_URL": murals_url, "PERMITS_URL": permits_url}
    return subprocess.run([os.environ["PROGRAM"], *options], env={**os.environ, **settings}, stdout=stdout, text=True,
                          timeout=timeout)


class City:
    """Stands in for both the mural register and the permit office."""

    def __init__(self):
        self.pages = pages = {}

        class Handler(http.server.BaseHTTPRequestHandler):
            def do_GET(self):
                url = urllib.parse.urlsplit(self.path)
                body = pages[url.path][int(url.query.removeprefix("cursor=") or 0)]
                self.send_response(200)
                self.send_header("Content-Length", str(len(body)))
                self.end_headers()
                self.wfile.write(body)

            def log_message(self, *_):
                pass

        self.url = serve(Handler)

    def set_lists(self, **lists):
        """Takes the items of each list by its name, as in murals=[...]."""
        for name, items in lists.items():
            self.pages[f"/{name}"] = paged(list(items))

    def report(self, *options, timeout=None):
        """Returns what the program prints. The run has to succeed."""
        done = run(self.url, self.url, *options, timeout=timeout)
        done.check_returncode()
        return done.stdout


def paged(items):
    """Returns the body of each page. A cursor is a page's number."""
    parts = [items[start:start + PAGE_SIZE] for start in range(0, len(items), PAGE_SIZE)] or [[]]
    return [
        json.dumps({"version": "1", "total": len(items), "items": part,
                    "next": str(n + 1) if n + 1 < len(parts) else None}).encode()
        for n, part in enumerate(parts)
    ]
