#!/usr/bin/env python3
"""Follows "Try it" in README.md in Chromium, on a copy of the project.

The start command, the line to wait for and the address are read from README.md. It then has the
app print each kind of link, and fails unless every one opens its page just as it's printed.
"""
import contextlib
import os
import pathlib
import re
import shlex
import shutil
import signal
import socket
import subprocess
import time

import chromium

PROJECT = pathlib.Path(__file__).resolve().parent.parent
PASSWORD = "a long password"

# The rows of README.md's table, down to "Canceled".
FIGURES = ".standing h2, .last-day strong + p, .ledger .eyebrow, .ledger dd"
WITH_GIFT = ["Premium", "Last day in 394 days", "395 days granted", "0", "395", "0"]
ONCE_CANCELED = ["Basic", "Last day in 364 days", "395 days granted", "0", "365", "30"]


class Terminal:
    def __init__(self, process, log):
        self.process, self.log = process, log
        self.read_up_to = 0

    def wait_for(self, pattern, seconds=30):
        """Only looks at what was printed after the last match."""
        def complaint():
            return f"Wanted {pattern!r}, but it printed:\n{self.log.read_text()}"

        def find():
            assert self.process.poll() is None, complaint()
            return re.compile(pattern, re.MULTILINE | re.DOTALL).search(self.log.read_text(), self.read_up_to)

        match = chromium.wait_for(find, complaint, seconds)
        self.read_up_to = match.end()
        return match

    def link_for(self, email):
        return self.wait_for(f'to "{re.escape(email)}".*?"(http[^"]*)"')[1]


@contextlib.contextmanager
def running(command, folder, **settings):
    # A newcomer's terminal has none of the variables that a script is given, such as PORT.
    usual = {name: os.environ[name] for name in ["PATH", "HOME"]}
    log = pathlib.Path(f"{folder}.log")
    process = subprocess.Popen(
        command,
        shell=True,
        cwd=folder,
        env=usual | settings,
        stdin=subprocess.DEVNULL,
        stdout=log.open("w"),
        stderr=subprocess.STDOUT,
        start_new_session=True,
    )
    try:
        yield Terminal(process, log)
    finally:
        with contextlib.suppress(ProcessLookupError):
            os.killpg(process.pid, signal.SIGKILL)
        process.wait()


def is_in_use(port):
    with socket.socket() as probe:
        return probe.connect_ex(("127.0.0.1", port)) == 0


@contextlib.contextmanager
def started_as_readme_says():
    """Gives the terminal, and the address to open."""
    words = (PROJECT / "README.md").read_text().split("## Try it\n")[1].split("\n## ")[0]
    if is_in_use(8080):  # by the app itself, if someone is working on it
        words = words.replace("8080", os.environ["PORT"]).replace("\n    ", f"\n    PORT={os.environ['PORT']} ")

    [command] = re.findall(r"^    (.+)", words, re.MULTILINE)
    line = re.search(r"Wait until it prints `(.+?)`", words)[1]
    address = re.search(r"http://[\w.]+:\d+", words)[0]

    not_cloned = shutil.ignore_patterns(".git", ".env", "data", "out", "tmp", "node_modules")
    shutil.copytree(PROJECT, "copy", ignore=not_cloned)
    with running(command, "copy") as terminal:
        terminal.wait_for(f"^{re.escape(line)}$", seconds=300)
        yield terminal, address


def wait_if_near_midnight():
    """The example has to be done on one day."""
    seconds_left = -time.time() % (24 * 3600)
    if seconds_left < 120:
        time.sleep(seconds_left + 1)


def sign_in(window, email, password):
    window.type("Email", email)
    window.type("Password", password)
    window.click("Sign in")


def invite(blogger, name, email):
    blogger.click("Invite a reader")
    blogger.type("Their name", name)
    blogger.type("Their email", email)
    blogger.click("Invite")


def do_the_six_steps(blogger):
    sign_in(blogger, "you@example.com", PASSWORD)
    blogger.expect("main h2", ["No readers yet"])
    invite(blogger, "Ann", "ann@example.com")
    blogger.click("Ann", "Add time", "Annual plan", "Add piece", "Add time", "Gift month")
    blogger.choose("Tier", "Premium")
    blogger.click("Add piece")
    blogger.expect(FIGURES, WITH_GIFT)
    blogger.click("Actions for piece 2", "Cancel the rest", "Cancel 30 days")
    blogger.expect(FIGURES, ONCE_CANCELED)


def open_link(browser, link):
    window = browser.private_window(link)
    window.expect("h1", ["Choose a password"])
    return window


def sign_in_by_link(browser, terminal, email, password):
    """Opens the next link that's printed for them, and returns its window."""
    window = open_link(browser, terminal.link_for(email))
    window.type("Password", password)
    window.click("Set password", "Sign in with it")
    sign_in(window, email, password)
    return window


def follow_every_link(browser, terminal, address):
    blogger = browser.private_window(address)
    do_the_six_steps(blogger)
    ann = sign_in_by_link(browser, terminal, "ann@example.com", "her first password")
    ann.expect(FIGURES, ONCE_CANCELED)

    blogger.click("Accounts")
    blogger.expect("h1", ["Accounts"])
    invite(blogger, "Bo", "bo@example.com")
    open_link(browser, terminal.link_for("bo@example.com"))
    blogger.click("Actions for bo@example.com", "Send invitation again")
    bo = sign_in_by_link(browser, terminal, "bo@example.com", "his first password")
    bo.expect(FIGURES, ["No membership yet"])

    ann.click("Sign out", "Forgot your password?")
    ann.expect("h1", ["Forgot your password?"])
    ann.type("Email", "ann@example.com")
    ann.click("Send a link")
    ann = sign_in_by_link(browser, terminal, "ann@example.com", "her second password")
    ann.expect(FIGURES, ONCE_CANCELED)

    blogger.click("Actions for ann@example.com", "Correct address")
    blogger.type("New address", "anne@example.com")
    blogger.click("Save address")
    ann = sign_in_by_link(browser, terminal, "anne@example.com", "her third password")
    ann.expect(FIGURES, ONCE_CANCELED)


def invite_on_the_built_server(browser):
    """Its link leads to SITE_URL, though the blogger reaches it at another address."""
    os.mkdir("built")
    with running(
        shlex.quote(os.environ["PROGRAM"]),
        "built",
        ADMIN_EMAIL="you@example.com",
        ADMIN_PASSWORD=PASSWORD,
        PORT=os.environ["PORT"],
        SITE_URL="https://blog.example.com",
        SMTP="log",
    ) as terminal:
        terminal.wait_for("^ready ")
        blogger = browser.private_window(os.environ["URL"])
        sign_in(blogger, "you@example.com", PASSWORD)
        invite(blogger, "Ann", "ann@example.com")
        link = terminal.link_for("ann@example.com")
        assert link.startswith("https://blog.example.com/reset#"), link


with chromium.started() as browser:
    invite_on_the_built_server(browser)
    with started_as_readme_says() as (terminal, address):
        wait_if_near_midnight()
        follow_every_link(browser, terminal, address)
