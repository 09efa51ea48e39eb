#!/usr/bin/env python3
"""Listens to the built page in Chromium, by running the cases in cases.js.

A page test stops at the Speaker port, so only this hears what browser_speaker.stet does.
To run it alone: stet build && SITE=site/tmp/site test/live_sound.py
"""
import functools
import http.server
import json
import os
import queue
import shutil
import subprocess
import sys
import tempfile
import threading
from pathlib import Path
from urllib.parse import parse_qs, urlsplit

HERE = Path(__file__).parent
SITE = Path(os.environ["SITE"])
SCRIPTS = ["/rig.js", "/ear.js", "/cases.js"]
SECONDS_FOR_A_CASE = 120

reports = queue.Queue()


class Handler(http.server.SimpleHTTPRequestHandler):
    """Serves the site, with the test's scripts ahead of the page's own."""

    def do_GET(self):
        query = parse_qs(urlsplit(self.path).query)
        for report in query.get("report", []):
            reports.put(json.loads(report))

        if "case" in query:
            tags = "".join(f'<script src="{name}"></script>' for name in SCRIPTS).encode()
            page = (SITE / "index.html").read_bytes()
            self.reply("text/html", page.replace(b"<script", tags + b"<script", 1))
        elif self.path in SCRIPTS:
            self.reply("text/javascript", (HERE / self.path[1:]).read_bytes())
        else:
            super().do_GET()

    def reply(self, kind, body):
        self.send_response(200)
        self.send_header("Content-Type", f"{kind}; charset=utf-8")
        self.end_headers()
        self.wfile.write(body)

    def log_message(self, *_):
        pass


def start_chromium(address, profile):
    names = [os.environ.get("CHROME"), os.environ.get("CHROME_PATH")]
    names += ["chromium", "chromium-browser", "google-chrome", "chrome-headless-shell"]
    program = next((name for name in names if name and shutil.which(name)), None)
    if program is None:
        sys.exit("Chromium wasn't found. Put it on PATH, or set CHROME_PATH.")

    flags = ["--headless", "--disable-background-networking", "--enable-logging=stderr"]
    flags.append(f"--user-data-dir={profile}")
    # Chromium keeps its sandbox, unless whoever runs the tests has turned that off for Stet's too.
    if os.environ.get("STET_NO_BROWSER_SANDBOX") == "1":
        flags.append("--no-sandbox")
    with open(Path(profile) / "log", "wb") as log:
        return subprocess.Popen([program, *flags, address], stdout=log, stderr=log)


def count_failures():
    failures = 0
    while True:
        report = reports.get(timeout=SECONDS_FOR_A_CASE)
        if report["failure"]:
            failures += 1
            print(f"FAILED: {report['title']}\n{report['failure']}")
        else:
            print(f"ok: {report['title']}")
        if report["isLast"]:
            return failures


def main():
    handler = functools.partial(Handler, directory=SITE)
    server = http.server.ThreadingHTTPServer(("127.0.0.1", 0), handler)
    threading.Thread(target=server.serve_forever, daemon=True).start()
    with tempfile.TemporaryDirectory(ignore_cleanup_errors=True) as profile:
        chromium = start_chromium(f"http://127.0.0.1:{server.server_port}/?case=0", profile)
        try:
            return 1 if count_failures() else 0
        except queue.Empty:
            return f"A case never reported. Chromium said:\n{(Path(profile) / 'log').read_text()}"
        finally:
            chromium.terminate()
            chromium.wait()


sys.exit(main())
