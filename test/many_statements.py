#!/usr/bin/env python3
# A supplier may send a statement with each shipment, so one part can have thousands. They mustn't
# cost the built program, $PROGRAM, much more than as many statements for different parts do.
import json
import os
import resource
import subprocess

STATEMENTS = "statement,supplier,part,country,from,to"


def write(path, header, rows):
    with open(path, "w") as file:
        file.write(header + "\n" + "".join(",".join(map(str, row)) + "\n" for row in rows))


def day(number):
    return f"2026-01-{number % 31 + 1:02}"


SHAPES = {
    "for a day each": lambda i: (f"S{i}", "S", "p0", "US", day(i), day(i)),
    "for ever later days": lambda i: (f"S{i}", "S", "p0", "US", day(0), day(i.bit_length())),
    "for the same days": lambda i: (f"S{i}", "S", "p0", "US", day(0), day(30)),
    "from two countries": lambda i: (f"S{i}", "S", "p0", ["US", "MX"][i % 2], day(0), day(30)),
    "that disagree": lambda i: (f"S{i}", "S", "p0", "US" if i % 62 else "CN", day(i), day(i)),
    "from a supplier each": lambda i: (f"S{i}", f"T{i}" if i else "S", "p0", "US", day(i), day(i)),
    "for a hundred parts": lambda i: (
        f"S{i // 100}", "S", f"p{i % 100}", "US", day(i // 100), day(30)
    ),
    "under one id": lambda i: ("S0", "S", f"p{i}", ["US", "CN"][i % 2], day(0), day(30)),
}


# The seconds of processor time that a command takes, which other work on the machine leaves alone.
def cost(*arguments):
    before = resource.getrusage(resource.RUSAGE_CHILDREN)
    subprocess.run([os.environ["PROGRAM"], *arguments], check=True, stdout=subprocess.DEVNULL)
    after = resource.getrusage(resource.RUSAGE_CHILDREN)
    return after.ru_utime + after.ru_stime - before.ru_utime - before.ru_stime


# What each command costs, when `count` statements are made by `statement`.
def costs(count, statement):
    write("parts.csv", "parent,part,quantity", [("Car", f"p{i}", 1) for i in range(count)])
    write("prices.csv", "part,supplier,price", [(f"p{i}", "S", 1) for i in range(count)])
    write("early.csv", STATEMENTS, [statement(i) for i in range(count // 2)])
    write("late.csv", STATEMENTS, [statement(i) for i in range(count)])
    cost("rules", "rules.json")
    cost("load", "2026-01", ".")
    found = {
        "adding the first half": cost("statements", "early.csv"),
        "adding the rest": cost("statements", "late.csv"),
        "repeating them": cost("statements", "late.csv"),
        "ending one": cost("end", "S0", day(0), "--reason", "a move"),
        "withdrawing one": cost("withdraw", "S0", "--reason", "audit"),
        "reporting": cost("report"),
    }
    os.remove("ledger.json")
    return found


with open("rules.json", "w") as file:
    json.dump({
        "year": 2026,
        "region": ["US", "MX"],
        "models": {"Car": {"threshold": 75, "planned_units": 999}},
    }, file)
write("production.csv", "date,model,units", [(day(i), "Car", 1) for i in range(31)])

# The count doubles, so that a cost that grows with its square fails before it fills the memory.
for count in (1_000 * 2**n for n in range(6)):
    usual = costs(count, lambda i: (f"S{i}", "S", f"p{i}", "US", day(0), day(30)))
    for shape, statement in SHAPES.items():
        for command, seconds in costs(count, statement).items():
            limit = 0.5 + 5 * usual[command]
            assert seconds < limit, (
                f"{count} {shape}: {command} took {seconds:.1f} s, over {limit:.1f}"
            )
