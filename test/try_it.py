#!/usr/bin/env python3
"""Follows "Try it" in README.md in Chromium, on a copy of the project.

The start command, the line to wait for and the address are read from README.md, and a link is
opened just as it's printed.
"""
import contextlib
import os
import pathlib
import re
import shutil
import signal
import subprocess
import time

import chromium

PROJECT = pathlib.Path(__file__).resolve().parent.parent
PASSWORD = "a long password"

# The rows of README.md's table, down to "Canceled".
FIGURES = ".standing h2, .last-day strong + p, .ledger .eyebrow, .ledger dd"
WITH_GIFT = ["Premium", "Last day in 394 days", "395 days granted", "0", "395", "0"]
ONCE_CANCELED = ["Basic", "Last day in 364 days", "395 days granted", "0", "365", "30"]


class Terminal:
    def __init__(self, process, log):
        self.process, self.log = process, log
        self.read_up_to = 0

    def wait_for(self, pattern, seconds=30):
        """Only looks at what was printed after the last match."""
        def complaint():
            return f"Wanted {pattern!r}, but it printed:\n{self.log.read_text()}"

        def find():
            assert self.process.poll() is None, complaint()
            return re.compile(pattern, re.MULTILINE | re.DOTALL).search(self.log.read_text(), self.read_up_to)

        match = chromium.wait_for(find, complaint, seconds)
        self.read_up_to = match.end()
        return match

    def link_for(self, email):
        return self.wait_for(f'to "{re.escape(email)}".*?"(http[^"]*)"')[1]


@contextlib.contextmanager
def running(command, folder, **settings):
    # A newcomer's terminal has none of the variables that a script is given, such as PORT.
    usual = {name: os.environ[name] for name in ["PATH", "HOME"]}
    log = pathlib.Path(f"{folder}.log")
    process = subprocess.Popen(
        command,
        shell=True,
        cwd=folder,
        env=usual | settings,
        stdin=subprocess.DEVNULL,
        stdout=log.open("w"),
        stderr=subprocess.STDOUT,
        start_new_session=True,
    )
    try:
        yield Terminal(process, log)
    finally:
        with contextlib.suppress(ProcessLookupError):
            os.killpg(process.pid, signal.SIGKILL)
        process.wait()


@contextlib.contextmanager
def started_as_readme_says():
    """Gives the terminal, and the address to open."""
    words = (PROJECT / "README.md").read_text().split("## Try it\n")[1].split("\n## ")[0]
    [command] = re.findall(r"^    (.+)", words, re.MULTILINE)
    line = re.search(r"Wait until it prints `(.+?)`", words)[1]
    address = re.search(r"http://[\w.]+:\d+", words)[0]

    not_cloned = shutil.ignore_patterns(".git", ".env", "data", "out", "tmp", "node_modules")
    shutil.copytree(PROJECT, "copy", ignore=not_cloned)
    with running(command, "copy") as terminal:
        terminal.wait_for(f"^{re.escape(line)}$", seconds=300)
        yield terminal, address


def wait_if_near_midnight():
    """The example has to be done on one day."""
    seconds_left = -time.time() % (24 * 3600)
    if seconds_left < 120:
        time.sleep(seconds_left + 1)


def sign_in(window, email, password):
    window.type("Email", email)
    window.type("Password", password)
    window.click("Sign in")


def invite(blogger, name, email):
    blogger.click("Invite a reader")
    blogger.type("Their name", name)
    blogger.type("Their email", email)
    blogger.click("Invite")


def do_the_six_steps(blogger):
    sign_in(blogger, "you@example.com", PASSWORD)
    blogger.expect("main h2", ["No readers yet"])
    invite(blogger, "Ann", "ann@example.com")
    blogger.click("Ann", "Add time", "Annual plan", "Add piece", "Add time", "Gift month")
    blogger.choose("Tier", "Premium")
    blogger.click("Add piece")
    blogger.expect(FIGURES, WITH_GIFT)
    blogger.click("Actions for piece 2", "Cancel the rest", "Cancel 30 days")
    blogger.expect(FIGURES, ONCE_CANCELED)


def sign_in_by_link(browser, terminal, email, password):
    """Opens the next link that's printed for them, and returns its window."""
    window = browser.private_window(terminal.link_for(email))
    window.expect("h1", ["Choose a password"])
    window.type("Password", password)
    window.click("Set password", "Sign in with it")
    sign_in(window, email, password)
    return window


with chromium.started() as browser, started_as_readme_says() as (terminal, address):
    wait_if_near_midnight()
    blogger = browser.private_window(address)
    do_the_six_steps(blogger)
    ann = sign_in_by_link(browser, terminal, "ann@example.com", "her first password")
    ann.expect(FIGURES, ONCE_CANCELED)
