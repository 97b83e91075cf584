#!/usr/bin/env python3
"""Reads a month's history from the built server just as its store starts to compact its files.

The store does that a minute after it starts, if much has been saved, and stops any read that's
still going ten seconds later. Run this in an empty folder, with PROGRAM and PORT set. It takes
about two minutes.
"""
import http.client
import json
import os
import subprocess
import time
from datetime import datetime, timedelta

SECONDS = 30 * 86_400
TOKENS = {role: f"token-of-the-{role}-for-tests" for role in ("feed", "clerk", "supervisor")}


def stamp(second):
    return f"{(datetime(2024, 1, 1) + timedelta(seconds=second)).isoformat()}Z"


def call(role, path, body=None):
    connection = http.client.HTTPConnection("127.0.0.1", int(os.environ["PORT"]), timeout=600)
    headers = {"authorization": f"Bearer {TOKENS[role]}", "content-type": "application/json"}
    connection.request("POST" if body else "GET", path, body, headers)
    reply = connection.getresponse()
    text = reply.read()
    connection.close()
    assert reply.status == (201 if body else 200), (path, reply.status, text[:500])
    return json.loads(text)


def batches(name, rows):
    starts = range(0, len(rows), 1000)
    return [(f"/{name}", json.dumps({name: rows[first : first + 1000]})) for first in starts]


# The rate moves each second, and each of 400 products is quoted again every hour.
gram = dict(currency="EUR", weight=1, unit="gram", purity={"karat": 24})
posts = batches("rates", [
    dict(currency="EUR", aed_per_unit=f"4.00{at % 10}", at=stamp(at)) for at in range(SECONDS)
]) + batches("quotes", [
    dict(gram, dealer="noor", product=f"p{number}", side="ask", price=75 + number)
    | dict(at=stamp(at), expires=stamp(at + 7200))
    for at in range(0, SECONDS, 3600)
    for number in range(400)
])

settings = {f"{role.upper()}_TOKENS": f"{role}:{token}" for role, token in TOKENS.items()}
with open("server.log", "a") as log:
    server = subprocess.Popen(
        [os.environ["PROGRAM"]], env=os.environ | settings, stdout=subprocess.PIPE, stderr=log
    )
try:
    assert server.stdout.readline().startswith(b"ready"), "the server didn't start"
    started = time.monotonic()
    for path, batch in posts:
        call("feed", path, batch)
    time.sleep(max(started + 58 - time.monotonic(), 0))
    began = time.monotonic()
    [whole] = call("clerk", f"/history?from={stamp(0)}&to={stamp(SECONDS)}")["intervals"]
    print(f"{time.monotonic() - began:.2f} s")
    assert [whole["ask"]["prices"][name] for name in ("low", "high")] == ["300.0000", "300.6750"]
finally:
    server.kill()
