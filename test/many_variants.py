#!/usr/bin/env python3
# A model may have thousands of variants, and thousands of parts that lack statements. Together they
# mustn't cost the built program, $PROGRAM, much more than the variants alone do.
import json
import os

from harness import STATEMENTS, run, write_csv

PARTS, MISSING, EXTRAS = 5_000, 1_500, 14
NAMES = [f"p{i}" for i in range(PARTS)] + [f"x{bit}" for bit in range(EXTRAS)]


def extras(v):
    return [(f"v{v}", f"x{bit}", 1) for bit in range(EXTRAS) if v >> bit & 1]


def on_car(v):
    return [(f"v{v}", "Car", 1)] + extras(v)


def on_a_plainer_one(v):
    return [(f"v{v}", f"v{v & v - 1}", 1), extras(v)[0]] if v else on_car(v)


def on_its_own_trim(v):
    return [(f"v{v}", f"trim{v}", 1), (f"trim{v}", "Car", 1)] + extras(v)


# Loads the months, and then adds the missing statements. Returns the report and the revisions.
def check(variants, months, rows_of=on_car, models=("Car",), with_threshold=(), lapsing=False):
    with open("rules.json", "w") as file:
        json.dump({
            "year": 2026,
            "region": ["US"],
            "models": {name: {"threshold": 75, "planned_units": 999_999} for name in models},
            "subassemblies": {name: {"threshold": 100} for name in with_threshold},
        }, file)
    run("rules", "rules.json")

    statements = [(f"S-{name}", "S", name, "US", "2026-01-01", "2026-12-31") for name in NAMES]
    write_csv("late.csv", STATEMENTS, statements[:MISSING])
    write_csv("statements.csv", STATEMENTS, statements[MISSING:] + [
        (f"T-{name}", "S", name, "US", "2026-01-01", f"2026-01-{i % 28 + 1:02}")
        for i, name in enumerate(NAMES[:MISSING]) if lapsing
    ])
    write_csv("prices.csv", "part,supplier,price", [(name, "S", 1) for name in NAMES])
    write_csv("parts.csv", "parent,part,quantity", [("Car", name, 1) for name in NAMES[:PARTS]] + [
        row for v in range(variants) for row in rows_of(v)
    ])
    for month in range(1, months + 1):
        write_csv("production.csv", "date,model,variant,units", [
            (f"2026-{month:02}-{v % 28 + 1:02}", models[v % len(models)], f"v{v}", 1)
            for v in range(variants)
        ])
        run("load", f"2026-{month:02}", ".")

    report, reporting = run("report")
    revisions, adding = run("statements", "late.csv")
    _, usual_reporting = run("report")
    _, withdrawing = run("withdraw", "S-p0", "--reason", "audit")
    os.remove("ledger.json")
    print(f"{variants} variants: {reporting:.1f} s to report, and {adding:.1f} s to add")
    assert reporting < 0.5 + 4 * usual_reporting, f"with none missing, {usual_reporting:.1f} s"
    assert adding < 0.5 + 4 * withdrawing, f"a withdrawal took {withdrawing:.1f} s"
    return report, revisions


SHAPES = {
    "built on one another": {"rows_of": on_a_plainer_one},
    "with a trim each": {"rows_of": on_its_own_trim},
    "on a model with a threshold": {"with_threshold": ["Car"]},
    "with a threshold each": {"with_threshold": [f"v{v}" for v in range(5_000)]},
    "shared out among models": {"models": [f"model{i}" for i in range(9)]},
    "with cover that lapses on every day": {"lapsing": True},
}
for shape, settings in SHAPES.items():
    print(shape, end=", ")
    check(5_000, 1, **settings)

# Each part is worth 1.00, so its statement gains that much in every vehicle.
report, revisions = check(16_000, 12)
assert "(10 of 1,500)" in report
assert report.splitlines()[-1].split()[2:6] == ["2026-01-01", "2026-12-28"] + ["192,000.00"] * 2
causes = ", ".join(sorted(f"S-{name}" for name in NAMES[:MISSING]))
assert revisions.count(f"Car is revised, because of statements {causes}\n") == 12
