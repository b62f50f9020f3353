#!/usr/bin/env python3
"""Runs the built server with 2,000 readers, each of whom has three years of monthly pieces.

It fails if a grant to all of them is refused, or if the blogger's list is wrong or slow.
"""
import csv
import datetime
import http.client
import json
import os
import subprocess
import time
import uuid

READERS, MONTHS = 2_000, 36
SETTINGS = {"ADMIN_EMAIL": "admin@example.com", "ADMIN_PASSWORD": "a-long-password", "SMTP": "log"}


class Blogger:
    def __init__(self):
        self.cookie = ""
        self.connection = http.client.HTTPConnection("127.0.0.1", os.environ["PORT"], timeout=30)
        for _ in range(200):
            try:
                self.connection.connect()
                break
            except ConnectionRefusedError:
                time.sleep(0.1)
        self.call("account/sign_in", email=SETTINGS["ADMIN_EMAIL"], password=SETTINGS["ADMIN_PASSWORD"])

    def send(self, method, path, body=None):
        headers = {
            "content-type": "application/json",
            "cookie": self.cookie,
            "idempotency-key": str(uuid.uuid4()),
            "origin": os.environ["URL"],
        }
        self.connection.request(method, path, body, headers)
        reply = self.connection.getresponse()
        text = reply.read().decode("utf-8-sig")
        assert reply.status == 200, (path, reply.status, text)
        self.cookie = reply.getheader("set-cookie", self.cookie).split(";")[0]
        return text

    def call(self, export, **arguments):
        return json.loads(self.send("POST", f"/_calls/{export}", json.dumps(arguments)))


def fill(blogger):
    for number in range(READERS):
        blogger.call("people/invite", name=f"Reader {number}", email=f"r{number}@example.com")
    ids = [reader["id"] for reader in blogger.call("roster/list")["readers"]]
    for month in range(MONTHS):
        starts = datetime.date(2090, 1, 1) + datetime.timedelta(days=25 * month)
        tier = "premium" if month % 3 == 0 else "basic"
        grant = {"tier": tier, "days": 30, "starts": str(starts), "source": "purchase", "note": ""}
        blogger.call("pieces/grant", reader_ids=ids, grant=grant)


def check(blogger):
    began = time.monotonic()
    blogger.call("roster/list")
    seconds = time.monotonic() - began
    print(f"Listed {READERS} readers in {seconds:.2f} s.")
    assert seconds < 5

    rows = list(csv.reader(blogger.send("GET", "/readers.csv").splitlines()))[1:]
    last_day = datetime.date(2090, 1, 1) + datetime.timedelta(days=30 * MONTHS - 1)
    assert len(rows) == READERS
    assert all(row[3:] == [str(last_day), "360", "720", ""] for row in rows), rows[0]


server = subprocess.Popen(
    [os.environ["PROGRAM"]],
    env=os.environ | SETTINGS,
    stdout=subprocess.DEVNULL,
    stderr=open("server.log", "w"),
)
try:
    blogger = Blogger()
    fill(blogger)
    check(blogger)
finally:
    server.terminate()
    server.wait()
