#!/usr/bin/env python3
"""Starts a fresh copy by each command under "Starting it" in README.md, and opens its mail's links.

It builds the app from nothing and needs README.md's own ports, so it isn't in the gate.
"""
import json
import os
import re
import shutil
import signal
import subprocess
import tempfile
import time
import urllib.request
import uuid
from contextlib import contextmanager
from pathlib import Path
from subprocess import PIPE

PROJECT = Path(__file__).resolve().parent.parent
MAIL_SETTINGS = ["SMTP", "SMTP_LOGIN", "MAIL_FROM", "SITE_URL"]


def ways_to_start():
    """Returns each command, with the address that README.md then says to open."""
    section = (PROJECT / "README.md").read_text().split("## Starting it")[1].split("\n## ")[0]
    return re.findall(r"^    ([^\n]+)\n.*?(http://[\d.:]+\d)", section, re.M | re.S)


def wait_for(what, attempt, seconds):
    deadline = time.monotonic() + seconds
    while time.monotonic() < deadline:
        if found := attempt():
            return found
        time.sleep(0.5)
    raise TimeoutError(f"{what} didn't come")


@contextmanager
def fresh_copy_running(command):
    """Yields the path of what it prints."""
    with tempfile.TemporaryDirectory() as folder:
        for name in subprocess.check_output(["git", "ls-files"], cwd=PROJECT, text=True).split():
            Path(folder, "app", name).parent.mkdir(parents=True, exist_ok=True)
            shutil.copy(PROJECT / name, Path(folder, "app", name))
        log = Path(folder, "log")
        env = {name: value for name, value in os.environ.items() if name not in MAIL_SETTINGS}
        with log.open("w") as printed:
            app = subprocess.Popen(
                f"exec env {command}",
                shell=True,
                cwd=Path(folder, "app"),
                env=env,
                stdout=printed,
                stderr=printed,
                start_new_session=True,
            )
        try:
            wait_for("the server", lambda: "http: listening" in log.read_text(), 600)
            yield log
        finally:
            os.killpg(app.pid, signal.SIGTERM)
            app.wait()


def visitor(address):
    """Returns a function that makes calls as one browser would."""
    browser = urllib.request.build_opener(urllib.request.HTTPCookieProcessor())

    def call(name, /, **arguments):
        headers = {
            "content-type": "application/json",
            "origin": address,
            "idempotency-key": str(uuid.uuid4()),
        }
        url, body = f"{address}/_calls/{name}", json.dumps(arguments).encode()
        return json.load(browser.open(urllib.request.Request(url, body, headers)))

    return call


@contextmanager
def page_at(link):
    """Yields a function that reads its HTML. `--dump-dom` often does so before it's drawn."""
    with tempfile.TemporaryDirectory() as profile:
        flags = f"--headless --no-sandbox --user-data-dir={profile} --remote-debugging-pipe"
        command = f"exec chromium {flags} 3<&0 4>&1 >/dev/null 2>&1"
        with subprocess.Popen(command, shell=True, stdin=PIPE, stdout=PIPE, bufsize=0) as browser:

            def ask(method, session=None, **params):
                request = {"id": 1, "method": method, "params": params, **(session or {})}
                browser.stdin.write(json.dumps(request).encode() + b"\0")
                while True:
                    message = b""
                    while (byte := browser.stdout.read(1)) not in (b"\0", b""):
                        message += byte
                    if "id" in (reply := json.loads(message)):
                        return reply.get("result")

            try:
                tab = ask("Target.createTarget", url=link)
                session = ask("Target.attachToTarget", flatten=True, **tab)
                html = "document.body.innerHTML"
                yield lambda: str(ask("Runtime.evaluate", session, expression=html))
            finally:
                ask("Browser.close")


def choose_password(log, subject, password):
    """Follows the link in the mail that was printed with this subject, and signs in."""
    pattern = rf"{subject}.*?(http://[\d.:]+)/reset#(\w+)"
    link = wait_for("the mail", lambda: re.search(pattern, log.read_text(), re.S), 60)
    address, code = link.groups()
    with page_at(f"{address}/reset#{code}") as html:
        wait_for(
            f'"Choose a password" at {address}/reset',
            lambda: "<h1>Choose a password</h1>" in html(),
            30,
        )
    asha = visitor(address)
    asha("reset/set_password", code=code, password=password)
    asha("account/sign_in", email="asha@example.com", password=password)
    assert asha("account/me")["role"] == "collector"


def main():
    ways = ways_to_start()
    assert ways
    for command, address in ways:
        with fresh_copy_running(command) as log:
            admin = visitor(address)
            admin("account/sign_in", email="you@example.com", password="choose a long one")
            admin("people/invite", name="Asha", email="asha@example.com", role="collector")
            choose_password(log, "You're invited", "her first password")
            visitor(address)("reset/send_link", email="asha@example.com")
            choose_password(log, "Reset your password", "her second password")
        print(f"both links work after: {command}")


main()
