#!/usr/bin/env python3
# Runs a large carmaker's year, and two extreme parts lists, through the built program, $PROGRAM.
import calendar
import json
import os
import random
from datetime import date, timedelta

from harness import STATEMENTS, run, write_csv

PARTS, SUBASSEMBLIES, SYSTEMS, MODELS = 30_000, 3_000, 300, 10
OPTIONS = "option,part,from,country,price"


# Also logs how long the command took.
def output_of(*arguments):
    output, seconds = run(*arguments)
    print(f"{seconds:5.1f} s  {' '.join(arguments)}")
    return output


def cents(amount):
    return int(amount.replace(",", "").replace(".", ""))


def set_rules(year, models, subassemblies):
    with open("rules.json", "w") as file:
        json.dump({
            "year": year,
            "region": ["US", "CA", "MX"],
            "models": {name: {"threshold": 75, "planned_units": 400_000} for name in models},
            "subassemblies": {name: {"threshold": 75} for name in subassemblies},
        }, file)
    output_of("rules", "rules.json")


def extreme(year, parts, expected):
    set_rules(year, ["n0"], [])
    write_csv("extreme/production.csv", "date,model,units", [(f"{year}-01-01", "n0", 1)])
    write_csv("extreme/parts.csv", "parent,part,quantity", parts)
    write_csv("extreme/prices.csv", "part,supplier,price", [("leaf", "S", "0.01")])
    output_of("load", f"{year}-01", "extreme")
    last_line = output_of("report").splitlines()[-1].split()
    assert last_line[-3:] == [expected, expected, "100.00%"], last_line

    write_csv("options.csv", OPTIONS, [("local", "leaf", f"{year}-01-01", "US", "0.02")])
    projection = output_of("project", "--options", "options.csv")
    _, value, _, share, *_ = projection.splitlines()[-1].split()
    assert (cents(value), share) == (cents(expected) * (2 * 400_000 - 1), "99.99%"), (value, share)
    os.remove("ledger.json")


# One cent, 100,000 levels down.
DEPTH = 100_000
extreme(2024, [(f"n{i}", f"n{i + 1}", 1) for i in range(DEPTH)] + [(f"n{DEPTH}", "leaf", 1)], "0.01")

# One cent that's reached by 2 ** 50 paths.
diamonds = [("n50", "leaf", 1)]
for i in range(50):
    for side in "ab":
        diamonds += [(f"n{i}", f"{side}{i}", 1), (f"{side}{i}", f"n{i + 1}", 1)]
extreme(2025, diamonds, "11,258,999,068,426.24")

rng = random.Random(1)
models = [f"model{i}" for i in range(MODELS)]
variants = [(model, f"{model}-{trim}") for model in models for trim in ("base", "sport")]
parts = [(name, f"system{i}", 1) for _, name in variants for i in rng.sample(range(SYSTEMS), 100)]
for count, parent, children, child in [
    (SYSTEMS, "system", SUBASSEMBLIES, "sub"),
    (SUBASSEMBLIES, "sub", PARTS, "part"),
]:
    for i in range(count):
        used = {*range(i, children, count), *rng.sample(range(children), 5)}
        parts += [(f"{parent}{i}", f"{child}{j}", rng.randint(1, 2)) for j in sorted(used)]

# One part in ten has no statement, and one in ten has one that ends during the year.
statements = [
    (f"S{i}", f"supplier{i % 900}", f"part{i}", "CN" if i % 10 == 2 else "MX", "2026-01-01",
     f"2026-{rng.randint(1, 12):02}-{rng.randint(1, 28):02}" if i % 10 == 1 else "2026-12-31")
    for i in range(PARTS) if i % 10
]


# Until the year is complete, each model has a sourcing room and the tables that go with it.
def check_risks(month):
    lines = output_of("report", "--top", str(PARTS)).splitlines()
    assert sum("nearest their thresholds" in line for line in lines) == MODELS
    starts = [at for at, line in enumerate(lines) if "Parts that stop being regional" in line]
    assert len(starts) == MODELS

    lists = {}
    for parent, part, _ in parts:
        lists.setdefault(parent, []).append(part)
    ends = {part: to for _, _, part, country, _, to in statements if country == "MX"}
    for model, start in zip(models, starts):
        inside = {name for owner, name in variants if owner == model}
        for _ in range(3):
            inside = {part for parent in inside for part in lists[parent]}
        expected = {
            part: max(str(date.fromisoformat(to) + timedelta(1)), f"2026-{month + 1:02}-01")
            for part, to in ends.items()
            if part in inside and f"2026-{month:02}-01" <= to < "2026-12-31"
        }
        rows = [line.split() for line in lines[start + 2:lines.index("", start)]]
        assert {part: day for _, part, day, _ in rows} == expected, model


# Fifty options share all of the parts between them, and their rows begin on every day of the year.
options = [
    (f"option{i % 50}", f"part{i}", str(date(2026, 1, 1) + timedelta(i % 365)),
     ["CN", "MX", ""][i % 3], f"0.{i % 97 + 1:02}" if i % 3 == 2 or i % 7 else "")
    for i in range(PARTS)
]


# The value and the foreign value of each item on a day, with these rows of an option.
def work_out(prices, rows, day):
    regional = {part for _, _, part, country, _, to in statements if country == "MX" and day <= to}
    value = {part: cents(price) for part, _, price in prices}
    for _, part, begins, country, price in rows:
        if begins <= day and country:
            (regional.add if country == "MX" else regional.discard)(part)
        if begins <= day and price:
            value[part] = cents(price)
    foreign = {part: 0 if part in regional else price for part, price in value.items()}
    for parent, part, quantity in reversed(parts):
        is_originating = part.startswith("system") and foreign[part] * 4 <= value[part]
        value[parent] = value.get(parent, 0) + quantity * value[part]
        passed_on = 0 if is_originating else foreign[part]
        foreign[parent] = foreign.get(parent, 0) + quantity * passed_on
    return value, foreign


# With just December to come, one of the options is worked out here too.
def check_projection(month, production, prices):
    write_csv("options.csv", OPTIONS, options)
    lines = [line.split() for line in output_of("project", "--options", "options.csv").splitlines()]
    rows = [line for line in lines if "meets" in line or "SHORT" in line]
    assert len(rows) == 51 * MODELS
    if month != 11:
        return

    report = [line.split() for line in output_of("report", "--model", "model0").splitlines()]
    built, value, regional = (sum(cents(row[at]) for row in report[3:14]) for at in (1, 2, 3))
    basis = [(name, units) for _, model, name, units in production if model == "model0"]
    days = [work_out(prices, options[::50], f"2026-12-{day:02}") for day in range(1, 32)]
    worth = sum(units * day[0][name] for day in days for name, units in basis)
    foreign = sum(units * day[1][name] for day in days for name, units in basis)
    vehicles = 31 * sum(units for _, units in basis)
    assert [cents(amount) for amount in rows[1][1:3]] == [
        value + worth * (400_000 - built) // vehicles,
        regional + (worth - foreign) * (400_000 - built) // vehicles,
    ], rows[1]


set_rules(2026, models, [f"system{i}" for i in range(SYSTEMS)])
write_csv("month/parts.csv", "parent,part,quantity", parts)
write_csv("month/statements.csv", STATEMENTS, statements)
for month in range(1, 13):
    days = range(1, calendar.monthrange(2026, month)[1] + 1)
    production = [
        (f"2026-{month:02}-{day:02}", model, name, rng.randint(1, 900))
        for day in days for model, name in variants
    ]
    prices = [
        (f"part{i}", f"supplier{i % 900}", f"0.{rng.randint(1, 99):02}") for i in range(PARTS)
    ]
    write_csv("month/production.csv", "date,model,variant,units", production)
    write_csv("month/prices.csv", "part,supplier,price", prices)
    output_of("load", f"2026-{month:02}", "month")
    if month in (1, 11):
        check_risks(month)
        check_projection(month, production, prices)

# The statement that matters most has to bring just the share that the report promised.
report = output_of("report", "--model", "model0", "--top", "1")
supplier, part, *_, promised = report.splitlines()[-1].split()
write_csv("late.csv", STATEMENTS, [("late", supplier, part, "US", "2026-01-01", "2026-12-31")])
assert "model0 is revised, because of statement late" in output_of("statements", "late.csv")
assert f"Running share: {promised}," in output_of("report", "--model", "model0")

# Ending it before the year takes that share away, and putting the end off gives it back.
for last_day, is_kept in [("2025-12-31", False), ("2026-12-31", True)]:
    output_of("end", "late", last_day, "--reason", "a move")
    assert f"model0 is revised, because of the ending of late on {last_day}" in output_of("history")
    assert (f"Running share: {promised}," in output_of("report", "--model", "model0")) == is_kept
assert "because of the withdrawal of late" in output_of("withdraw", "late", "--reason", "audit")

# Thousands of statements at once revise every month, and each revision's causes have to be found.
# Those that repeat what's on file for the whole year are never among them.
write_csv("late.csv", STATEMENTS, [
    (f"{'again' if i % 10 == 3 else 'late'}{i}", f"supplier{i % 900}", f"part{i}", "MX",
     "2026-01-01", "2026-12-31")
    for i in range(PARTS) if i % 10 in (0, 1, 3)
])
revisions = output_of("statements", "late.csv")
assert revisions.count("is revised, because of statements late") == 12 * MODELS
assert " again" not in revisions
assert output_of("history").count("Loaded") == 12
print(f"The ledger has {os.path.getsize('ledger.json') >> 20} MB.")
