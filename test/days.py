#!/usr/bin/env python3
"""Checks and signs a very busy day on the built server, against Python's own fractions.

Every quote has its own odd weight, so the gains have few factors in common. Pass a number of trades
to time a larger day.
"""
import random
import sys
import time
from concurrent.futures import ThreadPoolExecutor
from datetime import datetime
from fractions import Fraction

from harness import DUBAI, Server, Timeline, gram_at, shown

TRADES = int(sys.argv[1]) if len(sys.argv) > 1 else 5_000
DEALERS = 20
DAY = "/days/2024-01-05"
stamp = Timeline("2024-01-05", DUBAI).stamp
rng = random.Random(1)


def draw_terms():
    """Returns terms near 300 AED a gram, what they cost and their grams of pure gold."""
    weight, fineness = f"{rng.uniform(1, 1000):.6f}", f"{rng.uniform(900, 1000):.3f}"
    grams = Fraction(weight) * Fraction(fineness) / 1000
    price = f"{rng.uniform(299, 301) * float(grams):.6f}"
    purity = {"fineness": fineness}
    terms = dict(price=price, currency="AED", weight=weight, unit="gram", purity=purity)
    return terms, Fraction(price), grams


def post_asks(asks):
    server.post("quotes", [
        dict(terms, dealer=dealer, side="ask", at=stamp(at), expires=stamp(at + 60))
        for dealer, at, terms in asks
    ])


# Each dealer quotes once a minute, except in the day's first. A hundredth of the trades are void.
asks = {minute: [draw_terms() for _ in range(DEALERS)] for minute in range(1, 1440)}
best = {minute: min(price / grams for _, price, grams in asks[minute]) for minute in asks}
trades = sorted((rng.randrange(86_400), f"T-{number}", *draw_terms()) for number in range(TRADES))
voided = [reference for _, reference, *_ in trades[::100]]


def load():
    for minute, quoted in asks.items():
        post_asks((f"dealer-{n}", minute * 60, terms) for n, (terms, _, _) in enumerate(quoted))
    server.record([
        dict(terms, reference=reference, direction="buy", at=stamp(at))
        for at, reference, terms, _, _ in trades
    ])
    for reference in voided:
        server.call("clerk", f"/trades/{reference}/void", {"reason": "mistyped"})


def total(gains):
    half = len(gains) // 2
    return total(gains[:half]) + total(gains[half:]) if half else sum(gains)


def check(status, tolerance):
    counts = dict(better=0, equal=0, worse=0, no_rate=0, no_quote=0)
    gains, not_compared, out = [], [], []
    for index, (at, reference, _, paid, grams) in enumerate(trades):
        if index % 100 == 0:
            continue
        if at // 60 not in best:
            counts["no_quote"] += 1
            not_compared.append(reference)
            continue
        worth = best[at // 60] * grams
        gains.append(worth - paid)
        counts["better" if paid < worth else "worse" if paid > worth else "equal"] += 1
        if abs(worth - paid) * 10_000 > worth * tolerance:
            out.append((-abs(worth - paid), at, reference))

    day = server.timed_call("supervisor", f"{DAY}?tolerance={tolerance}")
    assert (day["status"], day["counts"], day["gain"]) == (status, counts, shown(total(gains), 2))
    exceptions = not_compared + [reference for _, _, reference in sorted(out)]
    assert [report["trade"]["reference"] for report in day["exceptions"]] == exceptions
    assert [report["trade"]["reference"] for report in day["voided"]] == voided
    return day


def sign(version, ask):
    """Signs while a feed keeps posting the ask."""
    with ThreadPoolExecutor(1) as pool:
        body = {"version": version, "note": "\N{COIN}" * 500}
        signing = pool.submit(server.timed_call, "supervisor", f"{DAY}/signoffs", body)
        waits = []
        while not waits or not signing.done():
            time.sleep(0.1)
            began = time.monotonic()
            post_asks([ask])
            waits.append(time.monotonic() - began)
        print(f"{max(waits):.2f} s  the feed's longest wait")
        return signing.result()


def race(version, ask):
    """The sign-off is refused, unless it was saved before the ask was."""
    with ThreadPoolExecutor(1) as pool:
        path, body = f"{DAY}/signoffs", {"version": version}
        signing = pool.submit(server.timed_call, "supervisor", path, body, or_status=409)
        time.sleep(0.1)
        post_asks([ask])
        reply = signing.result()
    if reply.get("error") != "stale_version":
        at = stamp(ask[1]).replace("+", "%2B")
        market = server.call("clerk", f"/best?at={at}")["ask"]["best"]
        times = [datetime.fromisoformat(row["receipt"]["at"]) for row in (reply, market["quote"])]
        assert times == sorted(times), times


def strike_the_best():
    """Strikes each minute's best ask, in no order, with the longest reason."""
    strikes = []
    for minute in rng.sample(list(asks), len(asks)):
        prices = sorted((price / grams, n) for n, (_, price, grams) in enumerate(asks[minute]))
        quote = dict(dealer=f"dealer-{prices[0][1]}", side="ask", at=stamp(minute * 60))
        strike = dict(quote, reason="\N{COIN}" * 500)
        strikes.append(server.call("supervisor", "/strikes", strike))
        if best[minute] == prices[0][0]:
            best[minute] = prices[1][0]
    return strikes


with Server() as server:
    load()
    server.restart()
    version = check("open", 0)["version"]

    # Neither ask changes the results. The second is late, so the write has to find that out.
    signoffs = [sign(version, ("dear", at, gram_at(900))) for at in (86_400, 3600)]
    server.restart()
    day = check("signed", 10)
    assert (day["version"], day["signoffs"], day["changes"]) == (version, signoffs, [])

    # This one does change them, and is posted once the sign-off has begun.
    minute = trades[-1][0] // 60
    race(version, ("cheap", minute * 60, gram_at(290)))
    best[minute] = 290
    day = check("changed", 10)
    changed = [name for at, name, *_ in trades if at // 60 == minute and name not in voided]
    assert [change["reference"] for change in day["changes"]] == changed

    strikes = strike_the_best()
    server.restart()
    day = check("changed", 10)
    assert day["strikes"] == strikes

    days = server.timed_call("supervisor", "/days?from=2024-01-01&to=2024-04-02")["days"]
    assert len(days) == 92
    assert days[4] == {name: day[name] for name in ("date", "status", "counts", "gain")}
