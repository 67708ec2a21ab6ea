"""Opens one of this folder's pages in Chromium, beside the built site, and hears what it posts."""
import contextlib
import functools
import http.server
import json
import math
import os
import pathlib
import queue
import shutil
import signal
import subprocess
import sys
import tempfile
import threading

results = queue.Queue()


class Handler(http.server.SimpleHTTPRequestHandler):
    def translate_path(self, path):
        if path.startswith("/support/"):
            return str(pathlib.Path(__file__).parent / pathlib.Path(path).name)
        return super().translate_path(path)

    def do_POST(self):
        body = self.rfile.read(int(self.headers["Content-Length"]))
        self.send_response(204)
        self.end_headers()
        results.put(json.loads(body))

    def log_message(self, *_):
        pass


@functools.cache
def origin():
    handler = functools.partial(Handler, directory=os.environ["SITE"])
    server = http.server.ThreadingHTTPServer(("127.0.0.1", 0), handler)
    threading.Thread(target=server.serve_forever, daemon=True).start()
    return f"http://127.0.0.1:{server.server_port}"


def skip(reason):
    pathlib.Path(os.environ["SKIP_FILE"]).write_text(reason)
    sys.exit()


def find_or_skip():
    names = [os.environ.get("CHROME_PATH", ""), "chromium", "chrome-headless-shell", "google-chrome"]
    return next(filter(None, map(shutil.which, names)), None) or skip("Chromium wasn't found.")


def new_profile():
    return tempfile.TemporaryDirectory(ignore_cleanup_errors=True)


def set_zoom(profile, zoom):
    """This is the browser's own zoom setting, which it keeps as a power of 1.2."""
    preferences = {"partition": {"default_zoom_level": {"x": math.log(zoom / 100, 1.2)}}}
    pathlib.Path(profile, "Default").mkdir()
    pathlib.Path(profile, "Default", "Preferences").write_text(json.dumps(preferences))


def visit(page, profile, timeout=60):
    """Returns what the page posts, and then kills the browser, as a crash would."""
    command = [find_or_skip(), "--headless", "--disable-background-networking",
               f"--user-data-dir={profile}", f"{origin()}/support/{page}"]
    if os.environ.get("STET_NO_BROWSER_SANDBOX") == "1":
        command.append("--no-sandbox")
    with subprocess.Popen(command, stderr=subprocess.DEVNULL, start_new_session=True) as browser:
        try:
            return results.get(timeout=timeout)
        finally:
            with contextlib.suppress(ProcessLookupError):
                os.killpg(browser.pid, signal.SIGKILL)
