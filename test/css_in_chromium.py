#!/usr/bin/env python3
"""Takes the CSS that the built page shows, and has Chromium apply it at every width."""
import base64
import functools
import http.server
import json
import os
import pathlib
import queue
import shutil
import subprocess
import sys
import tempfile
import threading

# It rises, falls, jumps both ways, stays level, and has a stretch of one pixel.
HANDLES = [
    {"width": 321, "size": 16.01, "jump_from": 12},
    {"width": 767, "size": 54, "jump_from": 40.5},
    {"width": 1024, "size": 33.33},
    {"width": 1280, "size": 33.33},
    {"width": 1281, "size": 240},
    {"width": 2000, "size": 12, "jump_from": 240},
    {"width": 3840, "size": 100},
]

# Chromium prints a size to six digits.
TOLERANCE = 0.001

results = queue.Queue()


def size_before(handle):
    return handle.get("jump_from", handle["size"])


def expected_size(width):
    if width < HANDLES[0]["width"]:
        return size_before(HANDLES[0])
    for left, right in zip(HANDLES, HANDLES[1:]):
        if width < right["width"]:
            share = (width - left["width"]) / (right["width"] - left["width"])
            return left["size"] + share * (size_before(right) - left["size"])
    return HANDLES[-1]["size"]


class Handler(http.server.SimpleHTTPRequestHandler):
    def translate_path(self, path):
        if path == "/measure.html":
            return str(pathlib.Path(__file__).parent / "support" / "measure.html")
        return super().translate_path(path)

    def do_POST(self):
        body = self.rfile.read(int(self.headers["Content-Length"]))
        self.send_response(204)
        self.end_headers()
        results.put(json.loads(body))

    def log_message(self, *_):
        pass


def measure(chromium):
    audit = {
        "curves": [["body", {"handles": HANDLES}]],
        "requirement": {"enlargement": 200, "zooms": [500], "widths": {"from": 1, "to": 3840}},
    }
    handler = functools.partial(Handler, directory=os.environ["SITE"])
    server = http.server.ThreadingHTTPServer(("127.0.0.1", 0), handler)
    threading.Thread(target=server.serve_forever, daemon=True).start()
    encoded = base64.b64encode(json.dumps(audit).encode()).decode()
    address = f"http://127.0.0.1:{server.server_port}/measure.html#audit={encoded}"

    with tempfile.TemporaryDirectory(ignore_cleanup_errors=True) as profile:
        command = [chromium, "--headless", "--disable-background-networking",
                   f"--user-data-dir={profile}", address]
        if os.environ.get("STET_NO_BROWSER_SANDBOX") == "1":
            command.append("--no-sandbox")
        with subprocess.Popen(command, stderr=subprocess.DEVNULL) as browser:
            try:
                return results.get(timeout=60)
            finally:
                browser.terminate()


def main():
    names = [os.environ.get("CHROME_PATH", ""), "chromium", "chrome-headless-shell", "google-chrome"]
    chromium = next(filter(None, map(shutil.which, names)), None)
    if not chromium:
        pathlib.Path(os.environ["SKIP_FILE"]).write_text("Chromium wasn't found.")
        return

    measured = measure(chromium)
    for width, size in zip(range(1, 3841), measured["sizes"], strict=True):
        if abs(size - expected_size(width)) > TOLERANCE:
            sys.exit(f"At {width} px, the size is {size} and not {expected_size(width)}:\n"
                     + measured["css"])


main()
