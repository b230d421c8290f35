# regional

Adds up a carmaker's regional content month by month. For each model it shows the running share,
the share needed from now on, the sourcing room that's left, and the missing origin statements that
matter most. When a statement is withdrawn, it reworks the months already reported and says why.

Build it with `stet build -o tmp/regional`, and try the example:

    tmp/regional rules example/rules.json
    tmp/regional load 2026-01 example/2026-01
    tmp/regional load 2026-02 example/2026-02
    tmp/regional withdraw FL-9 --reason "failed its audit"
    tmp/regional report

The withdrawn statement is for a 120.00 pump, but it takes the engine below its own threshold:

    2026-01 Sedan is revised, because of the withdrawal of FL-9
      was 81.00% (16,200,000.00 of 20,000,000.00, 1,000 built)
      now 74.40% (14,880,000.00 of 20,000,000.00, 1,000 built)
      engine was originating in 1,000 of 1,000, and is now originating in 0 of 1,000

So the report ends:

    Running share: 72.90%, which is short of the threshold
    Shortfall so far: 840,000.00
    Still to build: 10,000, worth 200,000,000.00 at the average for 2026-02
    Share needed from now on: 75.42%
    Foreign value allowed from now on: 49,160,000.00
    Sourcing room: NONE; 804.00 a vehicle less has to be foreign than in 2026-02

    Missing statements that matter most (3 of 3):
    Supplier  Part        From        To             Uncovered          Gain  Share with it
    Fab       controller  2026-01-12  2026-02-23  2,400,000.00  4,240,000.00         83.50%
    Flow      pump        2026-01-12  2026-02-23    240,000.00  2,640,000.00         79.50%
    Comfy     seat        2026-02-23  2026-02-23    600,000.00    600,000.00         74.40%

*Gain* is the regional value that this one statement would add, if it named a country in the region.
It includes any subassembly that would change status, so gains don't add up. For the same reason,
moving a part inside a subassembly can use more of the room than its price. The lines about the rest
of the year are forecasts, from the planned units and the latest month's average vehicle.

## Commands
| Command | What it does |
|-|-|
| `rules FILE` | Sets a year's rules. Revising them needs `--reason TEXT`. |
| `load MONTH FOLDER` | Loads a month. Correcting one needs `--reason TEXT`. |
| `statements FILE` | Adds statements that came between loads. |
| `withdraw STATEMENT --reason TEXT` | Withdraws a statement, for all of its parts and dates. |
| `report` | Shows the year to date. It takes `--year N`, `--model NAME` and `--top N`. |
| `history` | Lists every load and revision, with its cause. |

All evidence, including what's been corrected, is kept in ledger.json, or the file that `--ledger`
names. Repeating a command changes nothing. The exit code is 1 if a command is refused or a file
can't be used, 2 for a wrong command line, and 3 if it was carried out but its output was lost.

## Files
The rules are JSON, as in [example/rules.json](example/rules.json): the region's countries, each
model's threshold and planned units, and the thresholds of any subassemblies. A subassembly that
meets its threshold counts as wholly regional. One that doesn't keeps its regional part, or with
`roll_down` counts as wholly foreign. A month's folder has these CSV files:

| File | Columns | |
|-|-|-|
| production.csv | date, model, units, and optionally variant | A variant has its own parts list, and is averaged with its model. |
| parts.csv | parent, part, quantity | Give each parent's list once, however often it's used. |
| prices.csv | part, supplier, price | A model or subassembly has no supplier. Its price is its whole value, parts included, and the excess over its parts is regional. With no row, it's worth just its parts. |
| statements.csv | statement, supplier, part, country, from, to | Optional. Statements are remembered. They cover vehicles built from `from` through `to`. |

[NOTES.md](NOTES.md) has the decisions that were made where the spec is silent.

## What's proved, and what's only tested
Proved, for every input:
- Of the statements filed under a part, only its supplier's count, on their dates, and until they're
  withdrawn. The part is regional just when one covers the date and none that does is from outside.
- A made item's foreign value is the sum of what its direct parts pass on, each times its quantity,
  and is never more than it's worth. Turning a part foreign never makes anything more regional.
- Adding vehicles to a month's totals is exact, and so is adding months into a year's.
- Thresholds are tested on exact amounts, and the share that's worked out for showing reaches a
  threshold just when they do.
- The room is right to the cent. If the rest of the year is worth what's forecast, then reaching the
  share needed, or staying within the foreign value allowed, makes the threshold.
- Adding to the journal never changes or removes an earlier entry.

Only tested: reading the files, and joining them into parts lists and days; filing statements under
their parts; choosing which months to rework, and naming the causes; finding and ranking missing
statements; and the printed text. Random years of loads, corrections and withdrawals are compared
with a slow model that takes each vehicle apart. Saving is tested with simulated crashes, power
losses and commands that run at once. A year of 30,000 parts and 20 variants, built daily, takes
under a second to load each month and about 4 seconds to report, and its ledger is 56 MB.
