#!/usr/bin/env python3
"""Runs the built server on a day of quotes, sent in the largest batches and out of order.

It strikes some, kills the server, and then checks the largest history and page of trades against
Python's own fractions. Pass a number of days to time a longer history.
"""
import random
import sys
import time
from fractions import Fraction

from harness import Server, Timeline, batches, shown

SECONDS = 86_400 * (int(sys.argv[1]) if len(sys.argv) > 1 else 1)
stamp = Timeline("2024-01-01").stamp

# A unit, the weight, the purity, and the grams of pure gold in that.
LOTS = [
    ("gram", 1, {"karat": 22}, Fraction(22, 24)),
    ("kilogram", 1, {"fineness": 995}, Fraction(995)),
    ("troy_ounce", 1, {"fineness": 999.9}, Fraction("31.1034768") * Fraction("0.9999")),
    ("tola", 10, {"fineness": 999}, Fraction("116.638038") * Fraction("0.999")),
]
USUAL_RATES = {"AED": 1, "USD": 3.6725, "EUR": 4.02, "INR": 0.0442}
rng = random.Random(1)


def draw_terms():
    """Returns terms near 300 AED a gram, and their price per pure gram in their own currency."""
    unit, weight, purity, grams = rng.choice(LOTS)
    currency = rng.choice(list(USUAL_RATES))
    price = f"{rng.uniform(295, 305) * float(grams) / USUAL_RATES[currency]:.6f}"
    terms = dict(price=price, currency=currency, weight=weight, unit=unit, purity=purity)
    return terms, Fraction(price) / grams


# Each side has a quote a second, from one of 20 dealers. Rates change each minute.
rates = {
    (currency, minute): f"{usual * rng.uniform(0.999, 1.001):.12f}"
    for currency, usual in USUAL_RATES.items()
    if currency != "AED"
    for minute in range(SECONDS // 60)
}
quotes = {
    side: [(rng.randrange(20), rng.randrange(60), *draw_terms()) for _ in range(SECONDS)]
    for side in ("bid", "ask")
}
trades = [(second, rng.choice(["buy", "sell"]), *draw_terms()) for second in range(0, 50_000, 50)]
struck = {side: set(rng.sample(range(80_000), 1000)) for side in quotes}


def in_dirhams(terms, price, second):
    return price * Fraction(rates.get((terms["currency"], second // 60), 1))


def best(side, second):
    latest = {quotes[side][at][0]: at for at in range(max(second - 60, 0), second + 1)}
    counted = [at for at in latest.values() if at not in struck[side]]
    standing = [quotes[side][at] for at in counted if second < at + quotes[side][at][1]]
    prices = [in_dirhams(terms, price, second) for _, _, terms, price in standing]
    return (max if side == "bid" else min)(prices, default=None)


def post_all(name, rows):
    shuffled = batches(rows)
    rng.shuffle(shuffled)
    began = time.monotonic()
    for batch in shuffled:
        server.post(name, batch)
    print(f"{time.monotonic() - began:.2f} s  posting {len(rows)} {name}")


def load():
    post_all("rates", [
        dict(currency=currency, aed_per_unit=rate, at=stamp(minute * 60))
        for (currency, minute), rate in rates.items()
    ])
    post_all("quotes", [
        dict(terms, dealer=f"dealer-{dealer}", side=side, at=stamp(at), expires=stamp(at + lasts))
        for side in quotes
        for at, (dealer, lasts, terms, _) in enumerate(quotes[side])
    ])
    # Lots that were each quoted once, under a label of their own, before that day or after it.
    post_all("quotes", [
        dict(terms, dealer="lots", product=f"lot{at}", side=side)
        | dict(at=stamp(at), expires=stamp(at + 30))
        for at in [*range(-25_030, -30), *range(SECONDS, SECONDS + 25_000)]
        for side, (terms, _) in [("bid", draw_terms()), ("ask", draw_terms())]
    ])
    for second, direction, terms, _ in trades:
        trade = dict(terms, reference=f"T-{second}", direction=direction, at=stamp(second))
        server.call("clerk", "/trades", trade)
    for side in struck:
        for at in struck[side]:
            quote = dict(dealer=f"dealer-{quotes[side][at][0]}", side=side, at=stamp(at))
            server.call("supervisor", "/strikes", dict(quote, reason="mistyped"))


def check_history():
    path = f"/history?from={stamp(0)}&to={stamp(80_000)}&step=8"
    intervals = server.timed_call("clerk", path)["intervals"]
    assert len(intervals) == 10_000
    path = f"/history?from={stamp(0)}&to={stamp(SECONDS)}"
    whole = server.timed_call("clerk", path)["intervals"][0]
    for side in quotes:
        for index in rng.sample(range(10_000), 200):
            prices = [p for at in range(index * 8, index * 8 + 8) if (p := best(side, at))]
            expected = [shown(p, 4) for p in (prices[0], max(prices), min(prices), prices[-1])]
            found = intervals[index][side]["prices"]
            assert [found[name] for name in ("open", "high", "low", "close")] == expected, found
        assert whole[side]["prices"]["close"] == shown(best(side, SECONDS - 1), 4)


def check_trades():
    path = f"/trades?from={stamp(0)}&to={stamp(SECONDS)}&limit=1000"
    page = server.timed_call("supervisor", path, timeout=30)  # It should take about a second.
    for report, (second, direction, terms, price) in zip(page["trades"], trades, strict=True):
        market = best("ask" if direction == "buy" else "bid", second)
        gain = (market - in_dirhams(terms, price, second)) * (1 if direction == "buy" else -1)
        assert report["market"]["best"]["aed_per_gram"] == shown(market, 4), report
        assert report["verdict"] == ("better" if gain > 0 else "worse" if gain else "equal"), report
        assert report["aed_per_gram"] == shown(in_dirhams(terms, price, second), 4), report
        assert report["gain_per_gram"] == shown(gain, 4), report
        grams = next(grams for unit, _, _, grams in LOTS if unit == terms["unit"])
        assert report["gain"] == shown(gain * grams, 2), report


with Server() as server:
    load()
    server.restart()
    check_history()
    check_trades()
    server.process.terminate()
    assert server.process.wait(30) == 0, "the server didn't stop cleanly"
