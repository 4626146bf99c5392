#!/usr/bin/env python3
"""Runs a very busy winter through the built server, and prints how long the survey takes.

All the reports are of one species and one age, which is the slowest case for the suggestions.
"""
import itertools
import json
import os
import re
import subprocess
import time
import urllib.request
from concurrent.futures import ThreadPoolExecutor
from pathlib import Path

URL = os.environ["URL"]
PASSWORD = "a-long-test-password"
WALKERS = 50
REPORTS_EACH = 60
MARKERS = ["windy_gap", "high_cairn", "trailhead", "old_mill", "frozen_tarn", "black_bog"]
HEADINGS = ["north", "east", "southwest", "west", "unknown"]


class Client:
    cookie = ""

    def call(self, export, **arguments):
        headers = {"content-type": "application/json", "origin": URL, "cookie": self.cookie}
        body = json.dumps(arguments).encode()
        request = urllib.request.Request(f"{URL}/_calls/{export}", body, headers)
        with urllib.request.urlopen(request, timeout=30) as reply:
            self.cookie = reply.headers.get("set-cookie", self.cookie).split(";")[0]
            return json.load(reply)


def wait_for_log(pattern):
    for _ in range(3000):
        if found := re.search(pattern, Path("server.log").read_text()):
            return found
        time.sleep(0.01)
    raise TimeoutError(f"The server never logged {pattern}")


def joined(name):
    walker = Client()
    details = {"name": name, "email": f"{name}@example.com", "password": PASSWORD}
    walker.call("account/join", **details, code=None)
    code = wait_for_log(rf'(?s)to "{name}@example.com".*?mail:   (\S+)\n')[1]
    walker.call("account/join", **details, code=code)
    return walker


def send_reports(walker):
    places = itertools.cycle(itertools.product(MARKERS, HEADINGS))
    for hours, (marker, heading) in zip(range(REPORTS_EACH), places):
        answers = {"marker": marker, "species": "lynx", "heading": heading, "prints": "clean"}
        walker.call("reports/send", answers=answers, minutes_ago=hours * 60)


def check_survey():
    walkers = [joined(f"walker{number}") for number in range(WALKERS)]
    with ThreadPoolExecutor(8) as pool:
        list(pool.map(send_reports, walkers))

    ranger = Client()
    ranger.call("account/sign_in", email="ranger@example.com", password=PASSWORD)
    began = time.monotonic()
    survey = ranger.call("survey/of_winter", chosen=None)
    print(f"The survey took {time.monotonic() - began:.2f} s.")

    # In early July, some of the reports belong to the winter before.
    surveys = [ranger.call("survey/of_winter", chosen=winter) for winter in survey["winters"]]
    assert sum(len(each["animals"]) for each in surveys) == WALKERS * REPORTS_EACH
    assert any(each["suggestions"] for each in surveys)


settings = {"SMTP": "log", "ADMIN_EMAIL": "ranger@example.com", "ADMIN_PASSWORD": PASSWORD}
with open("server.log", "w") as log:
    server = subprocess.Popen([os.environ["PROGRAM"]], env=os.environ | settings, stdout=log, stderr=log)
    try:
        wait_for_log("listening on")
        check_survey()
    finally:
        server.terminate()
        server.wait()
