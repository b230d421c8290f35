#!/usr/bin/env python3
# A supplier may send a statement with each shipment, so one part can have thousands. They mustn't
# cost the built program, $PROGRAM, much more than as many statements for different parts do.
import json
import os
import resource
import subprocess

STATEMENTS = "statement,supplier,part,country,from,to"


def write(path, header, rows):
    with open(path, "w") as file:
        file.write(header + "\n" + "".join(",".join(map(str, row)) + "\n" for row in rows))


def day(number):
    return f"2026-01-{number % 31 + 1:02}"


# The seconds of processor time that a command takes, which other work on the machine leaves alone.
def cost(*arguments):
    before = resource.getrusage(resource.RUSAGE_CHILDREN)
    subprocess.run([os.environ["PROGRAM"], *arguments], check=True, stdout=subprocess.DEVNULL)
    after = resource.getrusage(resource.RUSAGE_CHILDREN)
    return after.ru_utime + after.ru_stime - before.ru_utime - before.ru_stime


# What each command costs, when `count` statements are made by `statement`.
def costs(count, statement):
    write("parts.csv", "parent,part,quantity", [("Car", f"p{i}", 1) for i in range(count)])
    write("prices.csv", "part,supplier,price", [(f"p{i}", "S", 1) for i in range(count)])
    write("late.csv", STATEMENTS, [statement(i) for i in range(count)])
    cost("rules", "rules.json")
    cost("load", "2026-01", ".")
    found = {"adding": cost("statements", "late.csv")}
    os.remove("ledger.json")
    return found


with open("rules.json", "w") as file:
    json.dump({
        "year": 2026, "region": ["US", "MX"], "models": {"Car": {"threshold": 75, "planned_units": 999}},
    }, file)
write("production.csv", "date,model,units", [(day(i), "Car", 1) for i in range(31)])

usual = costs(2_000, lambda i: (f"S{i}", "S", f"p{i}", "US", day(i), day(i)))
found = costs(2_000, lambda i: (f"S{i}", "S", "p0", "US", day(i), day(i)))
assert found["adding"] < 0.5 + 5 * usual["adding"], (found, usual)
