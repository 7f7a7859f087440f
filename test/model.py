#!/usr/bin/env python3
# Runs the built program twice over real HTTP, on every day from October 2021 to the end of 2026,
# with random data that's revised in between. Both reports are compared with a plain model, and so
# is the detail of what has changed since the first. A last run finds no change, and is one line.
import datetime as dt
import itertools
import random
import re
from decimal import Decimal
from fractions import Fraction

import harness

MARKET = dt.timezone(dt.timedelta(hours=10))
FIRST, LAST = dt.date(2021, 10, 1), dt.date(2026, 12, 31)
DATES = [FIRST + dt.timedelta(days=n) for n in range((LAST - FIRST).days + 1)]
CAUSES = ["Price changes", "Meter changes", "New data"]


# ## The data. Prices are in 100,000ths of a dollar per MWh, and energy is in Wh.

def random_edition(rng, number, slots):
    prices = {slot: rng.randint(-1000_00000, 20000_00000) for slot in slots}
    return number, rng.choice(["provisional", "final", "final"]), prices


def random_readings(rng, half_hour, qualities):
    minutes = rng.choice([5, 15, 30])
    return [(start, minutes, rng.randrange(10**7), rng.randrange(10**7), rng.choice(qualities))
            for start in range(half_hour * 30, half_hour * 30 + 30, minutes)]


def first_data(rng):
    editions = [random_edition(rng, 1, range(rng.choice([0, 100, 287, 288, 288, 288])))]
    qualities = rng.choice([["actual"], ["actual"], ["actual", "estimated", "substituted"]])
    half_hours = range(rng.choice([0, 30, 48, 48, 48]))
    return editions, {half_hour: random_readings(rng, half_hour, qualities) for half_hour in half_hours}


def revised(rng, editions, readings):
    editions = [] if rng.random() < 0.05 else list(editions)
    for number in range(2, 2 + rng.randrange(3)):
        editions.append(random_edition(rng, number, rng.sample(range(288), rng.choice([1, 40, 288]))))
    rng.shuffle(editions)

    readings = dict(readings)
    for half_hour in rng.sample(range(48), rng.choice([0, 1, 48])):
        readings[half_hour] = [] if rng.random() < 0.01 else random_readings(rng, half_hour, ["actual"])
    return editions, readings


# ## The servers

def market_time(date, minutes):
    return dt.datetime.combine(date, dt.time(), MARKET) + dt.timedelta(minutes=minutes)


def adelaide_label(moment):
    def first_sunday(month):  # The clocks change at 02:00 standard time.
        first = dt.date(moment.year, month, 1)
        return market_time(first + dt.timedelta(days=6 - first.weekday()), 150)

    is_winter = first_sunday(4) <= moment < first_sunday(10)
    return moment.astimezone(dt.timezone(dt.timedelta(hours=9.5 if is_winter else 10.5))).isoformat()


def editions_reply(date):
    def label(slot):
        return market_time(date, slot * 5 + 5).strftime("%Y/%m/%d %H:%M:%S")

    return harness.json_reply({"editions": [
        {"edition": number, "status": status,
         "prices": [{"interval_end": label(slot), "price": price / 10**5} for slot, price in prices.items()]}
        for number, status, prices in served[date][0]]})


def readings_reply(date):
    return harness.json_reply({"readings": [
        {"start": adelaide_label(market_time(date, start)), "minutes": minutes,
         "export_kwh": out / 1000, "import_kwh": into / 1000, "quality": quality}
        for rows in served[date][1].values() for start, minutes, out, into, quality in rows]})


# ## The model. It holds power, in Wh an hour, and sales are positive.

def model_day(editions, readings):
    prices, power, is_settled = {}, {}, {}
    for _, status, published in sorted(editions):
        for slot, price in published.items():
            prices[slot], is_settled["price", slot] = price, status == "final"
    for rows in readings.values():
        for start, minutes, out, into, quality in rows:
            for slot in range(start // 5, (start + minutes) // 5):
                power[slot] = (out * 60 // minutes, -into * 60 // minutes)
                is_settled["reading", slot] = quality == "actual"
    return prices, power, sum(is_settled.values()) == 2 * 288


def dollars(products):  # Each is a price times a power, which lasts for a twelfth of an hour.
    return Fraction(sum(products), 10**5 * 10**6 * 12)


def model_earnings(prices, power, _):
    exact = [dollars(prices[slot] * power[slot][way] for slot in prices.keys() & power.keys()) for way in (0, 1)]
    return [Fraction(int(amount * 100 + Fraction(1 if amount > 0 else -1, 2)), 100) for amount in exact]


def model_causes(was, now):
    (old_price, old_power, _), (new_price, new_power, _) = was, now
    had, has = old_price.keys() & old_power.keys(), new_price.keys() & new_power.keys()
    changed = [
        [slot for slot in had if new_price.get(slot) != old_price[slot]],
        [slot for slot in had if new_power.get(slot) != old_power[slot]],
        has - had,
    ]
    effects = [
        lambda slot, way: (new_price.get(slot, 0) - old_price[slot]) * old_power[slot][way],
        lambda slot, way: new_price.get(slot, 0) * (new_power.get(slot, (0, 0))[way] - old_power[slot][way]),
        lambda slot, way: new_price[slot] * new_power[slot][way],
    ]
    return {cause: (len(slots), [dollars(effect(slot, way) for slot in slots) for way in (0, 1)])
            for cause, slots, effect in zip(CAUSES, changed, effects) if slots}


# ## Comparing a report with the model

def number(cell):
    return Fraction(cell.replace(",", ""))


def amounts(cells):
    discharging, charging, net = map(number, cells[:3])
    assert discharging + charging == net, cells
    return [discharging, charging]


def add_up(pairs):
    return [sum(pair[way] for pair in pairs) for way in (0, 1)]


def blocks_of(table):
    blocks = {}
    for line in table.splitlines()[1:]:
        title, label, *cells = re.split(r"  +", line)
        if title:
            block = blocks[title] = {}
        block[label] = cells
    return blocks


def check_report(text, previous, current):
    _, earnings_table, headline, changes_table = text.split("\n\n")
    rows = [re.split(r"  +", line) for line in earnings_table.splitlines()[1:]]
    assert [row[0] for row in rows] == [str(date) for date in DATES] + ["Total"]
    blocks = blocks_of(changes_table)
    before = [model_earnings(*day) for day in previous]
    after = [model_earnings(*day) for day in current]

    for row, was, now, earned_before, earned in zip(rows, previous, current, before, after):
        assert amounts(row[3:]) == earned and (row[6] == "final") == now[2], row
        for way in (0, 1):
            mwh = Fraction(abs(sum(power[way] for power in now[1].values())), 12 * 10**6)
            assert abs(number(row[1 + way]) - mwh) <= Fraction(1, 2000), row

        shown = {label: cells for label, cells in blocks.get(row[0], {}).items() if label in CAUSES}
        expected = model_causes(was, now)
        assert shown.keys() == expected.keys(), row
        for cause, (count, exact) in expected.items():
            assert number(shown[cause][0]) == count, row
            assert all(abs(a - b) <= Fraction(1, 100) for a, b in zip(amounts(shown[cause][1:]), exact)), row
        assert add_up([earned_before] + [amounts(cells[1:]) for cells in shown.values()]) == earned, row

    total = blocks.pop("Total")
    assert amounts(total["Previously reported"]) == add_up(before)
    assert amounts(total["This report"]) == amounts(rows[-1][3:]) == add_up(after)
    assert number(headline.split(": ")[1]) == sum(add_up(after)) - sum(add_up(before))
    for cause in CAUSES:
        parts = [amounts(block[cause][1:]) for block in blocks.values() if cause in block]
        assert amounts(total[cause][1:]) == add_up(parts), cause


def detail_lines(date, was, now, block):
    def nearest(amount, unit):
        return (2 * abs(amount) + unit) // (2 * unit) * (1 if amount > 0 else -1)

    def price(value):
        return f"{Decimal(value).scaleb(-5):,.5f}"

    def kwh(power):
        return f"{Decimal(nearest(abs(power), 12)).scaleb(-3):,.3f}"

    def cell(show, old, new):
        before, after = ("none" if value is None else show(value) for value in (old, new))
        return before if old == new else f"{before} -> {after}"

    def signed(cents):
        return [f"{Decimal(amount).scaleb(-2):+,.2f}" if amount else "0.00" for amount in cents + [sum(cents)]]

    (old_prices, old_power, _), (new_prices, new_power, _) = was, now
    rows = {"Price": [], "Meter": []}
    for slot in sorted(old_prices.keys() & old_power.keys()):
        old_price, new_price = old_prices[slot], new_prices.get(slot)
        ways = list(zip(old_power[slot], new_power.get(slot, (None, None))))
        ends = "%02d:%02d" % divmod(slot * 5 + 5, 60)
        if new_price != old_price:
            cells = [ends, cell(price, old_price, new_price)] + [kwh(old) for old, _ in ways]
            rows["Price"].append((cells, [((new_price or 0) - old_price) * old for old, _ in ways]))
        if any(old != new for old, new in ways):
            cells = [ends, cell(price, new_price, new_price)] + [cell(kwh, old, new) for old, new in ways]
            rows["Meter"].append((cells, [(new_price or 0) * ((new or 0) - old) for old, new in ways]))

    for cause in rows:
        count, *figures = block.get(f"{cause} changes", ["0"] * 4)
        assert number(count) == len(rows[cause]), date
        left = [int(amount * 100) for amount in amounts(figures)]
        for cells, products in rows[cause]:
            cents = [nearest(product, 10**3 * 10**6 * 12) for product in products]
            left = [left[way] - cents[way] for way in (0, 1)]
            yield [date, cause] + cells + signed(cents)
        if any(left):
            yield [date, cause, "Rounding"] + signed(left)


def check_detail(text, usual, previous, current):
    start, table = text.rsplit("\n\n", 1)
    assert start + "\n" == usual.replace("these days were last reported", "report 000001")
    blocks = blocks_of(usual.split("\n\n")[3])
    expected = (line for date, was, now in zip(map(str, DATES), previous, current)
                for line in detail_lines(date, was, now, blocks.get(date, {})))
    for line, cells in itertools.zip_longest(table.splitlines()[1:], expected, fillvalue=""):
        assert re.split(r"  +", line) == cells, (line, cells)


def check_line(text, current):
    cents = int(sum(add_up([model_earnings(*day) for day in current])) * 100)
    final_days = sum(is_final for _, _, is_final in current)
    assert text == (f"No change for BAT1 from {FIRST} to {LAST} since these days were last reported: "
                    f"earnings {Decimal(cents).scaleb(-2):,.2f}, {final_days:,} of {len(DATES):,} days final\n"), text


def run_report(copy_name, *options):
    printed = harness.report(FIRST, LAST, *options)
    with open(f"data/BAT1.reports/{copy_name}", "rb") as kept:
        assert kept.read() == printed.encode()
    return printed


harness.Server(editions_reply, readings_reply).start()
rng = random.Random(1)

served = {date: first_data(rng) for date in DATES}
first = [model_day(*served[date]) for date in DATES]
check_report(run_report("000001.txt"), [({}, {}, False)] * len(DATES), first)

served = {date: revised(rng, *served[date]) for date in DATES}
second = [model_day(*served[date]) for date in DATES]
second_report = run_report("000002.txt")
check_report(second_report, first, second)
check_detail(harness.report(FIRST, LAST, "--since", "1", "--detail"), second_report, first, second)
check_line(run_report("000003.txt", "--brief", "--detail"), second)
