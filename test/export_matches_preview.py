#!/usr/bin/env python3
"""Opens the built editor in Chromium, exports its sample, and checks that the exported file is laid
out just as the preview is. Then changes every setting of every block, and checks that both are
drawn with those values. Then it fits a page of new blocks, and checks that no word of the export is
split across lines. Last, it fills every field with long words, and checks that none sticks out. The
checks themselves are in export_matches_preview/check.html."""
import http.server
import os
import pathlib
import queue
import shutil
import signal
import subprocess
import sys
import tempfile
import threading

CHECKS = {f"/{file.name}": str(file) for file in pathlib.Path(__file__).with_suffix("").iterdir()}
verdicts = queue.Queue()


class Handler(http.server.SimpleHTTPRequestHandler):
    def __init__(self, *args):
        super().__init__(*args, directory=os.environ["SITE"])

    def translate_path(self, path):
        return CHECKS.get(path) or super().translate_path(path)

    def do_POST(self):
        verdict = self.rfile.read(int(self.headers["Content-Length"])).decode()
        self.send_response(204)
        self.end_headers()
        verdicts.put(verdict)

    def log_message(self, *args):
        pass


def verdict_from(address):
    with tempfile.TemporaryDirectory(ignore_cleanup_errors=True) as profile:
        # Chromium's sandbox can't start as root, and this opens only the project's own pages.
        flags = ["--headless", "--no-sandbox", f"--user-data-dir={profile}"]
        chromium = os.environ.get("CHROME_PATH") or shutil.which("chromium") or "google-chrome"
        browser = subprocess.Popen(
            [chromium, *flags, address], stderr=subprocess.DEVNULL, start_new_session=True
        )
        try:
            return verdicts.get(timeout=120)
        finally:
            os.killpg(browser.pid, signal.SIGKILL)
            browser.wait()


server = http.server.ThreadingHTTPServer(("127.0.0.1", 0), Handler)
threading.Thread(target=server.serve_forever, daemon=True).start()
verdict = verdict_from(f"http://127.0.0.1:{server.server_port}/check.html")
sys.exit(0 if verdict == "ok" else verdict)
