#!/usr/bin/env python3
"""Checks that rows which barely bear on an answer don't slow it, on the built server.

Each case loads a plain input into one server and a harder one into another. The harder may take
twice as long. Pass `full` for the sizes that users reported, and then the names of any cases.
"""
import random
import sys
import time
from fractions import Fraction

from harness import DUBAI, Server, Timeline, gram_at, shown

IS_FULL = sys.argv[1:2] == ["full"]
HOUR, DAY = 3600, 86_400
TIMELINE = Timeline("2024-01-01", DUBAI)
stamp, date = TIMELINE.utc_stamp, TIMELINE.date
rng = random.Random(1)


def compare(plain, harder, path, body=None):
    """Returns both replies. The servers take turns, and each one's least time counts."""
    times, replies = ([], []), [None, None]
    for _ in range(2 if IS_FULL else 7):
        for index, server in enumerate([plain, harder]):
            began = time.monotonic()
            replies[index] = server.call("supervisor", path, body)
            times[index].append(time.monotonic() - began)
    quick, slow = map(min, times)
    print(f"{quick:.2f} s and {slow:.2f} s  {path}")
    assert slow <= 2 * quick + 0.02, "the harder input took over twice as long"
    return replies


def compare_days(plain, harder, days):
    """Lists the days, and checks and signs the last. Both servers have to give the same results."""
    last = f"/days/{date(days[-1])}"
    lists = compare(plain, harder, f"/days?from={date(days[0])}&to={date(days[-1] + 1)}")
    checks = compare(plain, harder, last)
    assert lists[0] == lists[1] and checks[0]["version"] == checks[1]["version"]
    assert checks[0]["counts"]["better"] + checks[0]["counts"]["worse"] > 400
    compare(plain, harder, f"{last}/signoffs", {"version": checks[0]["version"]})


def draw_gram():
    return gram_at(f"{rng.uniform(310, 315):.2f}")


def quote(terms, dealer, product, side, at, lasts):
    times = dict(at=stamp(at), expires=stamp(at + lasts))
    return dict(terms, dealer=f"dealer-{dealer}", product=product, side=side, **times)


def buys(days):
    return [
        dict(draw_gram(), reference=f"T-{day}-{number}", direction="buy")
        | dict(at=stamp(day * DAY + rng.randrange(DAY)))
        for day in days
        for number in range(500)
    ]


def withdrawn_bars(plain, harder):
    """200 bars a day are each withdrawn after an hour. They'd expire in two hours, or in a year."""
    days = range(83, 90) if IS_FULL else range(8, 10)
    bars = [(at, draw_gram()) for at in range(0, days.stop * DAY, 432)]
    trades = buys(days)
    for server, lasts in [(plain, 2 * HOUR), (harder, 365 * DAY)]:
        server.post("quotes", [
            quote(terms, number % 20, f"bar{number}", "ask", *times)
            for number, (at, terms) in enumerate(bars)
            for times in [(at, lasts), (at + HOUR, 0)]
        ])
        server.record(trades)
    compare_days(plain, harder, days)


def ounce_at(price, currency):
    purity = {"fineness": 999.9}
    return dict(price=f"{price:.2f}", currency=currency, weight=1, unit="troy_ounce", purity=purity)


def rate(currency, aed_per_unit, at):
    return dict(currency=currency, aed_per_unit=f"{aed_per_unit:.6f}", at=stamp(at))


def unused_currencies(plain, harder):
    """20 dealers quote in USD. The harder input also has a daily rate for 160 other currencies."""
    days = range(92 if IS_FULL else 3)
    quotes = [
        quote(ounce_at(rng.uniform(2640, 2660), "USD"), dealer, "gold", side, at, 2 * HOUR)
        for at in range(0, days.stop * DAY, HOUR)
        for dealer in range(20)
        for side in ("bid", "ask")
    ]
    trades = buys(days)
    for server in (plain, harder):
        server.post("rates", [rate("USD", 3.6725, 0)])
        server.post("quotes", quotes)
        server.record(trades)
    others = [f"X{chr(65 + number // 26)}{chr(65 + number % 26)}" for number in range(160)]
    harder.post("rates", [rate(other, 2, day * DAY) for day in days for other in others])
    compare_days(plain, harder, days)


def moving_rate(plain, harder):
    """200 quotes stand on each side, and EUR moves each second. One of them may be in EUR."""
    seconds = 30 * DAY if IS_FULL else DAY // 2
    euro_rates = [rng.randrange(4_000_000, 4_010_001) for _ in range(seconds)]
    in_dollars = {
        (side, hour): [("USD", middle + rng.randrange(10)) for _ in range(200)]
        for side, middle in [("bid", 2641), ("ask", 2650)]
        for hour in range(seconds // HOUR)
    }
    mixed = {key: [("EUR", 2430)] + prices[1:] for key, prices in in_dollars.items()}
    for server, books in [(plain, in_dollars), (harder, mixed)]:
        post_rates(server, euro_rates)
        post_books(server, books)
    histories = compare(plain, harder, f"/history?from={stamp(0)}&to={stamp(seconds)}&step={HOUR}")
    for history, books in zip(histories, [in_dollars, mixed]):
        check_history(history, books, euro_rates)


def any_moving_rate(plain, harder):
    """The same, however the quotes are shared among EUR, USD and GBP, which has no rate."""
    mixes = [
        (in_euros, counts)
        for in_euros in (2300, 2430, 2600)
        for counts in [(1, 199, 0), (100, 100, 0), (200, 0, 0), (1, 0, 199)]
    ]
    hours = 4  # for each mix
    euro_rates = [rng.randrange(4_000_000, 4_010_001) for _ in range(len(mixes) * hours * HOUR)]
    mixed = {}
    for number, (in_euros, counts) in enumerate(mixes):
        usual = zip(counts, [("EUR", in_euros), ("USD", 2650), ("GBP", 2000)])
        prices = [price for count, price in usual for _ in range(count)]
        for hour in range(number * hours, (number + 1) * hours):
            for side in ("bid", "ask"):
                drawn = [(currency, price + rng.randrange(10)) for currency, price in prices]
                mixed[side, hour] = rng.sample(drawn, len(drawn))
    in_dollars = {key: [("USD", price) for _, price in prices] for key, prices in mixed.items()}
    for server, books in [(plain, in_dollars), (harder, mixed)]:
        post_rates(server, euro_rates)
        post_books(server, books)
    for first in range(0, len(euro_rates), hours * HOUR):
        compare(plain, harder, f"/history?from={stamp(first)}&to={stamp(first + hours * HOUR)}")
    whole = f"/history?from={stamp(0)}&to={stamp(len(euro_rates))}&step={HOUR}"
    check_history(harder.call("clerk", whole), mixed, euro_rates)


def equal_prices(plain, harder):
    """300 asks in USD are replaced in turn, and none is the best. Their prices may be equal."""
    for server, spread in [(plain, 10), (harder, 0)]:
        server.post("rates", [rate("USD", 3.6725, 0)])
        server.post("quotes", [quote(gram_at(300), "best", "gold", "ask", 0, DAY)] + [
            quote(ounce_at(2650 + rng.uniform(0, spread), "USD"), at % 300, "gold", "ask", at, 600)
            for at in range(DAY)
        ])
    histories = compare(plain, harder, f"/history?from={stamp(0)}&to={stamp(DAY)}")
    assert histories[0] == histories[1]


def post_rates(server, euro_rates):
    server.post("rates", [rate("USD", 3.6725, 0)])
    server.post("rates", [rate("EUR", units / 1e6, at) for at, units in enumerate(euro_rates)])


def post_books(server, books):
    """`books` has the currency and the price of each product, for each side and hour."""
    server.post("quotes", [
        quote(ounce_at(price, currency), number % 20, f"p{number}", side, hour * HOUR, 2 * HOUR)
        for (side, hour), prices in books.items()
        for number, (currency, price) in enumerate(prices)
    ])


def check_history(history, books, euro_rates):
    for (side, hour), prices in books.items():
        best = max if side == "bid" else min
        dollars = [price * 3_672_500 for currency, price in prices if currency == "USD"]
        euros = [price for currency, price in prices if currency == "EUR"]
        rates = euro_rates[hour * HOUR : (hour + 1) * HOUR]
        expected = {}
        deciding = dict(open=rates[0], high=max(rates), low=min(rates), close=rates[-1])
        for name, at_rate in deciding.items():
            millionths = best(dollars + [price * at_rate for price in euros])
            grams = Fraction("31.1034768") * Fraction("0.9999")
            expected[name] = shown(millionths / grams / 1_000_000, 4)
        found = history["intervals"][hour][side]["prices"]
        assert {name: found[name] for name in expected} == expected, (side, hour, found)


for case in [withdrawn_bars, unused_currencies, moving_rate, any_moving_rate, equal_prices]:
    name = case.__name__
    if name in sys.argv[2:] or not sys.argv[2:]:
        print(name)
        with Server(f"{name}-plain", 0) as plain, Server(f"{name}-harder", 1) as harder:
            case(plain, harder)
