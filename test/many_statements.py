#!/usr/bin/env python3
# A supplier may send a statement with each shipment, so one part can have thousands. They mustn't
# cost the built program, $PROGRAM, much more than as many statements for different parts do.
import json
import os

from harness import STATEMENTS, run, write_csv


def day(number):
    return f"2026-01-{number % 31 + 1:02}"


SHAPES = {
    "for a day each": lambda i: (f"S{i}", "S", "p0", "US", day(i), day(i)),
    "for ever later days": lambda i: (f"S{i}", "S", "p0", "US", day(0), day(i.bit_length())),
    "for the same days": lambda i: (f"S{i}", "S", "p0", "US", day(0), day(30)),
    "from two countries": lambda i: (f"S{i}", "S", "p0", ["US", "MX"][i % 2], day(0), day(30)),
    "that disagree": lambda i: (f"S{i}", "S", "p0", "US" if i % 62 else "CN", day(i), day(i)),
    "from a supplier each": lambda i: (f"S{i}", f"T{i}" if i else "S", "p0", "US", day(i), day(i)),
    "for a hundred parts": lambda i: (
        f"S{i // 100}", "S", f"p{i % 100}", "US", day(i // 100), day(30)
    ),
    "under one id": lambda i: ("S0", "S", f"p{i}", ["US", "CN"][i % 2], day(0), day(30)),
}


# What each command costs in seconds, when `count` statements are made by `statement`.
def costs(count, statement):
    write_csv("parts.csv", "parent,part,quantity", [("Car", f"p{i}", 1) for i in range(count)])
    write_csv("prices.csv", "part,supplier,price", [(f"p{i}", "S", 1) for i in range(count)])
    write_csv("early.csv", STATEMENTS, [statement(i) for i in range(count // 2)])
    write_csv("late.csv", STATEMENTS, [statement(i) for i in range(count)])
    run("rules", "rules.json")
    run("load", "2026-01", ".")
    found = {
        "adding the first half": run("statements", "early.csv").seconds,
        "adding the rest": run("statements", "late.csv").seconds,
        "repeating them": run("statements", "late.csv").seconds,
        "ending one": run("end", "S0", day(0), "--reason", "a move").seconds,
        "withdrawing one": run("withdraw", "S0", "--reason", "audit").seconds,
        "reporting": run("report").seconds,
    }
    os.remove("ledger.json")
    return found


with open("rules.json", "w") as file:
    json.dump({
        "year": 2026,
        "region": ["US", "MX"],
        "models": {"Car": {"threshold": 75, "planned_units": 999}},
    }, file)
write_csv("production.csv", "date,model,units", [(day(i), "Car", 1) for i in range(31)])

# The count doubles, so that a cost that grows with its square fails before it fills the memory.
for count in (1_000 * 2**n for n in range(6)):
    usual = costs(count, lambda i: (f"S{i}", "S", f"p{i}", "US", day(0), day(30)))
    for shape, statement in SHAPES.items():
        for command, seconds in costs(count, statement).items():
            limit = 0.5 + 5 * usual[command]
            assert seconds < limit, (
                f"{count} {shape}: {command} took {seconds:.1f} s, over {limit:.1f}"
            )
