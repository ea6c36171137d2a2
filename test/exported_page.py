#!/usr/bin/env python3
"""Opens the built editor in Chromium, and measures the pages that it exports.

exported_page/check.html runs the five checks, each of which is a check_*.js file beside it. They
work the editor through editor.js."""
import http.server
import os
import pathlib
import queue
import shutil
import signal
import subprocess
import sys
import tempfile
import threading

CHECKS = {f"/{file.name}": str(file) for file in pathlib.Path(__file__).with_suffix("").iterdir()}
verdicts = queue.Queue()


class Handler(http.server.SimpleHTTPRequestHandler):
    def __init__(self, *args):
        super().__init__(*args, directory=os.environ["SITE"])

    def translate_path(self, path):
        return CHECKS.get(path) or super().translate_path(path)

    def do_POST(self):
        verdict = self.rfile.read(int(self.headers["Content-Length"])).decode()
        self.send_response(204)
        self.end_headers()
        verdicts.put(verdict)

    def log_message(self, *args):
        pass


def verdict_from(address):
    with tempfile.TemporaryDirectory(ignore_cleanup_errors=True) as profile:
        # Chromium's sandbox can't start as root, and this opens only the project's own pages.
        flags = ["--headless", "--no-sandbox", f"--user-data-dir={profile}"]
        chromium = os.environ.get("CHROME_PATH") or shutil.which("chromium") or "google-chrome"
        browser = subprocess.Popen(
            [chromium, *flags, address], stderr=subprocess.DEVNULL, start_new_session=True
        )
        try:
            return verdicts.get(timeout=120)
        finally:
            os.killpg(browser.pid, signal.SIGKILL)
            browser.wait()


server = http.server.ThreadingHTTPServer(("127.0.0.1", 0), Handler)
threading.Thread(target=server.serve_forever, daemon=True).start()
verdict = verdict_from(f"http://127.0.0.1:{server.server_port}/check.html")
sys.exit(0 if verdict == "ok" else verdict)
