#!/usr/bin/env python3
"""Plays the built page in Chromium, and checks what would come out of the speakers.

Stet's page tests can't hear Web Audio, keep a page busy or fill a real browser's storage. The
checks themselves are in listen/checks.js, and each runs in a fresh page, which
posts back its complaint or "ok".
"""
import http.server
import os
import pathlib
import queue
import shutil
import subprocess
import sys
import tempfile
import threading

SITE = pathlib.Path(os.environ["SITE"])
SCRIPT = pathlib.Path(__file__).parent / "listen" / "checks.js"
BROWSER = os.environ.get("CHROME_PATH") or shutil.which("chromium")

verdicts = queue.Queue()


class Handler(http.server.SimpleHTTPRequestHandler):
    def __init__(self, *args):
        super().__init__(*args, directory=SITE)

    def do_GET(self):
        if self.path.startswith("/?"):
            page = (SITE / "index.html").read_bytes()
            self.reply("text/html", page.replace(b"<title>", b'<script src="/checks.js"></script><title>', 1))
        elif self.path == "/checks.js":
            self.reply("text/javascript", SCRIPT.read_bytes())
        else:
            super().do_GET()

    def do_POST(self):
        verdict = self.rfile.read(int(self.headers["Content-Length"])).decode()
        self.reply("text/plain", b"")
        verdicts.put(verdict)

    def reply(self, content_type, body):
        self.send_response(200)
        self.send_header("Content-Type", content_type)
        self.end_headers()
        self.wfile.write(body)

    def log_message(self, *args):
        pass


def verdicts_from(address):
    with tempfile.TemporaryDirectory(ignore_cleanup_errors=True) as profile:
        flags = ["--headless", "--no-sandbox", "--disable-background-networking", f"--user-data-dir={profile}"]
        with subprocess.Popen([BROWSER, *flags, address], stderr=subprocess.DEVNULL) as browser:
            try:
                return list(iter(lambda: verdicts.get(timeout=240), "done"))
            finally:
                browser.terminate()


server = http.server.ThreadingHTTPServer(("127.0.0.1", 0), Handler)
threading.Thread(target=server.serve_forever, daemon=True).start()
results = verdicts_from(f"http://127.0.0.1:{server.server_port}/?0")
print("\n".join(results))
sys.exit(not all(result.endswith(": ok") for result in results))
