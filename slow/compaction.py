#!/usr/bin/env python3
"""Reads a month's history from the built server just as its store starts to compact its files.

The store does that a minute after it starts, if much has been saved, and stops any read that's
still going ten seconds later. Run this in an empty folder, with PROGRAM and PORT set. It takes
about two minutes.
"""
import json
import sys
import time
from pathlib import Path

sys.path.insert(0, str(Path(__file__).resolve().parent.parent / "test"))
from harness import Server, Timeline, batches, gram_at

SECONDS = 30 * 86_400
stamp = Timeline("2024-01-01").stamp


def encoded(name, rows):
    """The posts are encoded beforehand, so that they can all be sent within that minute."""
    return [(f"/{name}", json.dumps({name: batch})) for batch in batches(rows)]


# The rate moves each second, and each of 400 products is quoted again every hour.
posts = encoded("rates", [
    dict(currency="EUR", aed_per_unit=f"4.00{at % 10}", at=stamp(at)) for at in range(SECONDS)
]) + encoded("quotes", [
    dict(gram_at(75 + number, "EUR"), dealer="noor", product=f"p{number}", side="ask")
    | dict(at=stamp(at), expires=stamp(at + 7200))
    for at in range(0, SECONDS, 3600)
    for number in range(400)
])

with Server() as server:
    started = time.monotonic()
    for path, batch in posts:
        server.call("feed", path, batch)
    time.sleep(max(started + 58 - time.monotonic(), 0))
    history = server.timed_call("clerk", f"/history?from={stamp(0)}&to={stamp(SECONDS)}")
    [whole] = history["intervals"]
    assert [whole["ask"]["prices"][name] for name in ("low", "high")] == ["300.0000", "300.6750"]
