#!/usr/bin/env python3
"""Runs the built server with the largest imports, and then with 2,000 readers, each of whom has
three years of monthly pieces.

It fails if an import, a grant to all of them or a correction is refused, or if an answer is wrong
or slow.
"""
import contextlib
import csv
import datetime
import http.client
import json
import os
import subprocess
import time
import uuid

READERS, MONTHS = 2_000, 36
EPOCH = datetime.date(1970, 1, 1)
SETTINGS = {"ADMIN_EMAIL": "admin@example.com", "ADMIN_PASSWORD": "a-long-password", "SMTP": "log"}


class Blogger:
    def __init__(self):
        self.cookie = ""
        self.connection = http.client.HTTPConnection("127.0.0.1", os.environ["PORT"], timeout=30)
        for _ in range(200):
            try:
                self.connection.connect()
                break
            except ConnectionRefusedError:
                time.sleep(0.1)
        self.call("account/sign_in", email=SETTINGS["ADMIN_EMAIL"], password=SETTINGS["ADMIN_PASSWORD"])

    def send(self, method, path, body=None):
        headers = {
            "content-type": "application/json",
            "cookie": self.cookie,
            "idempotency-key": str(uuid.uuid4()),
            "origin": os.environ["URL"],
        }
        self.connection.request(method, path, body, headers)
        reply = self.connection.getresponse()
        text = reply.read().decode("utf-8-sig")
        assert reply.status == 200, (path, reply.status, text)
        self.cookie = reply.getheader("set-cookie", self.cookie).split(";")[0]
        return text

    def call(self, export, **arguments):
        return json.loads(self.send("POST", f"/_calls/{export}", json.dumps(arguments)))


def fill(blogger):
    for number in range(READERS):
        blogger.call("people/invite", name=f"Reader {number}", email=f"r{number}@example.com")
    ids = [reader["id"] for reader in blogger.call("roster/list")["readers"]]
    for month in range(MONTHS):
        starts = datetime.date(2090, 1, 1) + datetime.timedelta(days=25 * month)
        tier = "premium" if month % 3 == 0 else "basic"
        grant = {"tier": tier, "days": 30, "starts": str(starts), "source": "purchase", "note": ""}
        blogger.call("pieces/grant", reader_ids=ids, grant=grant)


def check(blogger):
    began = time.monotonic()
    blogger.call("roster/list")
    seconds = time.monotonic() - began
    print(f"Listed {READERS} readers in {seconds:.2f} s.")
    assert seconds < 5

    rows = sheet(blogger)
    last_day = datetime.date(2090, 1, 1) + datetime.timedelta(days=30 * MONTHS - 1)
    assert len(rows) == READERS
    assert all(row[3:] == [str(last_day), "360", "720", ""] for row in rows), rows[0]


def timed(blogger, export, **arguments):
    began = time.monotonic()
    answer = blogger.call(export, **arguments)
    seconds = time.monotonic() - began
    print(f"{export} took {seconds:.2f} s.")
    assert seconds < 10
    return answer


def import_rows(blogger, rows, encoding="utf8"):
    file = "\n".join(["Reference,Email,Tier,Days,Starts,Note", *rows])
    assert len(rows) == READERS and len(file.encode(encoding)) <= 512_000
    proposal = timed(blogger, "import_preview/of_file", file=file, encoding=encoding)["ready"]
    timed(blogger, "imports/confirm", file=file, seen=proposal["plan"], encoding=encoding)
    return proposal


def undo(blogger):
    timed(blogger, "imports/undo", seen=blogger.call("imports/list")[0]["undo"])


def sheet(blogger):
    return list(csv.reader(blogger.send("GET", "/readers.csv").splitlines()))[1:]


def start_at_noon(blogger):
    """Moves the blog to a zone where today has hours to go, and returns its date."""
    hours_ahead = 12 - datetime.datetime.now(datetime.timezone.utc).hour
    was = blogger.call("blog/settings")
    blogger.call("blog/change", settings={"was": was, "now": was | {"zone": f"Etc/GMT{-hours_ahead:+}"}})
    return EPOCH + datetime.timedelta(days=blogger.call("breaks/calendar")["today"])


def import_new_readers(blogger, today):
    """Each has 30 days from today, and there's a break of 3 days among them."""
    first, last, last_day = (today + datetime.timedelta(days=days) for days in (9, 11, 32))
    blogger.call("people/invite", name="Ann", email="ann@example.com")
    blogger.call("breaks/add", entered={"first_day": str(first), "last_day": str(last), "reason": ""})
    rows = [f"R-{number},new{number}@example.com,basic,30,{today}," for number in range(READERS)]
    gains = import_rows(blogger, rows)["gains"]
    after = {"active": ["basic", (last_day - EPOCH).days]}
    assert [gain["effect"]["after"] for gain in gains] == [after] * READERS, gains[0]
    assert [row[3] for row in sheet(blogger)] == [""] + [str(last_day)] * READERS


def import_for_one_reader(blogger, today):
    """The pieces interrupt each other, and each note is as long as JSON can make it."""
    rows = []
    for number in range(READERS):
        starts = today + datetime.timedelta(days=5 * (number - 1_000))
        rows.append(f"{number},ann@example.com,{('basic', 'premium')[number % 2]},7,{starts},{chr(1) * 200}")
    import_rows(blogger, rows)
    undo(blogger)


def invite_everyone(blogger, today):
    import_rows(blogger, [f"{number},new{number}@example.com,basic,1,{today}," for number in range(READERS)])
    ids = [person["id"] for person in blogger.call("people/list") if person["is_uninvited"]]
    assert len(ids) == READERS
    timed(blogger, "people/send_invitations", ids=ids)
    assert not any(person["is_uninvited"] for person in blogger.call("people/list"))


def import_accents(blogger, today):
    """Each note is three times as long in UTF-8 as it was saved, and each domain has two spellings."""
    rows = [f"A{number},r{number}@müller.de,basic,1,{today},{'€' * 200}" for number in range(READERS)]
    assert len(import_rows(blogger, rows, "windows_1252")["plan"]["newcomers"]) == READERS
    rows = [f"B{number},r{number}@xn--mller-kva.de,basic,1,{today}," for number in range(READERS)]
    plan = import_rows(blogger, rows)["plan"]
    assert plan["newcomers"] == []
    timed(blogger, "people/invite", name="Bo", email="r0@xn--mller-kva.de")
    timed(blogger, "people/invite_again", id=plan["sales"][0]["buyer"]["account"])
    timed(blogger, "reset/send_link", email="r0@xn--mller-kva.de")


def correct_an_address(blogger):
    """The new address is as long as one can be."""
    before = sheet(blogger)
    person = blogger.call("people/list")[-1]
    email = f"{'w' * 64}@{'w' * 63}.{'w' * 63}.{'w' * 57}.com"
    seen = {"id": person["id"], "email": person["email"], "is_mailed": True}
    timed(blogger, "addresses/correct", seen=seen, email=email)
    rows = [[email if cell == person["email"] else cell for cell in row] for row in before]
    assert sheet(blogger) == sorted(rows, key=lambda row: row[1])


@contextlib.contextmanager
def serving(data):
    server = subprocess.Popen(
        [os.environ["PROGRAM"]],
        env=os.environ | SETTINGS | {"DATA": data},
        stdout=subprocess.DEVNULL,
        stderr=open("server.log", "w"),
    )
    try:
        yield Blogger()
    finally:
        server.terminate()
        server.wait()


with serving("imports") as blogger:
    today = start_at_noon(blogger)
    import_new_readers(blogger, today)

with serving("imports") as blogger:
    undo(blogger)
    assert [row[0] for row in sheet(blogger)] == ["Ann"]
    import_for_one_reader(blogger, today)
    invite_everyone(blogger, today)
    import_accents(blogger, today)

with serving("data") as blogger:
    fill(blogger)
    check(blogger)
    correct_an_address(blogger)
