"""Starts the built server and calls it, for the scripts here and in slow/.

It also has the little that their requests and their arithmetic share. None of that comes from the
program, so that a slip there can't hide.
"""
import http.client
import json
import os
import subprocess
import time
from concurrent.futures import ThreadPoolExecutor
from datetime import datetime, timedelta, timezone

TOKENS = {role: f"token-of-the-{role}-for-tests" for role in ("feed", "clerk", "supervisor")}
DUBAI = timezone(timedelta(hours=4))


class Server:
    """Runs PROGRAM on the folder `data`, and kills it at the end of a `with`."""

    def __init__(self, data="data", port_offset=0):
        self.data, self.port = data, int(os.environ["PORT"]) + port_offset

    def __enter__(self):
        self.start()
        return self

    def __exit__(self, *_):
        self.kill()

    def start(self):
        settings = {f"{role.upper()}_TOKENS": f"{role}:{token}" for role, token in TOKENS.items()}
        settings |= {"DATA": self.data, "PORT": str(self.port)}
        command, env = [os.environ["PROGRAM"]], os.environ | settings
        with open(f"{self.data}.log", "a") as log:
            self.process = subprocess.Popen(command, env=env, stdout=subprocess.PIPE, stderr=log)
        if not self.process.stdout.readline().startswith(b"ready"):
            self.kill()
            raise AssertionError("the server didn't start")

    def kill(self):
        self.process.kill()
        self.process.wait()

    def restart(self):
        self.kill()
        self.start()

    def call(self, role, path, body=None, or_status=None, timeout=600):
        """Posts `body`, which may already be JSON text, or else gets. Returns the reply's JSON."""
        connection = http.client.HTTPConnection("127.0.0.1", self.port, timeout=timeout)
        headers = {"authorization": f"Bearer {TOKENS[role]}", "content-type": "application/json"}
        sent = json.dumps(body) if isinstance(body, dict) else body
        connection.request("POST" if body else "GET", path, sent, headers)
        reply = connection.getresponse()
        text = reply.read()
        connection.close()
        assert reply.status in (201 if body else 200, or_status), (path, reply.status, text[:500])
        return json.loads(text)

    def timed_call(self, role, path, body=None, **options):
        began = time.monotonic()
        reply = self.call(role, path, body, **options)
        print(f"{time.monotonic() - began:.2f} s  {path}")
        return reply

    def post(self, name, rows):
        """Posts any number of quotes or rates."""
        for batch in batches(rows):
            assert self.call("feed", f"/{name}", {name: batch}) == {"saved": len(batch)}

    def record(self, trades):
        with ThreadPoolExecutor(16) as pool:
            list(pool.map(lambda trade: self.call("clerk", "/trades", trade), trades))


def batches(rows):
    """Splits the rows into the largest batches that a feed may post."""
    return [rows[first : first + 1000] for first in range(0, len(rows), 1000)]


class Timeline:
    """Counts seconds from the midnight that begins a date."""

    def __init__(self, date, zone=timezone.utc):
        self.start = datetime.fromisoformat(date).replace(tzinfo=zone)

    def stamp(self, second):
        """The time with the zone's offset. Dubai's has a +, which a URL has to escape."""
        return (self.start + timedelta(seconds=second)).isoformat().replace("+00:00", "Z")

    def utc_stamp(self, second):
        return (self.start + timedelta(seconds=second)).astimezone(timezone.utc).strftime("%FT%TZ")

    def date(self, day):
        return (self.start + timedelta(days=day)).strftime("%F")


def gram_at(price, currency="AED"):
    return dict(price=price, currency=currency, weight=1, unit="gram", purity={"karat": 24})


def shown(amount, places):
    """Rounds an exact fraction as a reply should, with a half going away from zero."""
    scale = 10**places
    units = (abs(amount) * 2 * scale + 1) // 2
    return f"{'-' if amount < 0 and units else ''}{units // scale}.{units % scale:0{places}}"
