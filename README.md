# regional

A carmaker pays lower duties on a model when enough of its value, averaged over the year, comes from
within a trade region. `regional` is a command for the analysts who keep track of that. Each month
they load what was built, what it's made of and where the parts come from. The command remembers it
all, and reports how each model stands and what the rest of its year has to achieve.

## A month's files
The examples on this page run in order, from the top of the project, starting with no ledger.json.
Build the command first, with `stet build -o tmp/regional`. A line of `...` stands for output that's
left out, and the dates in the numbered headings will be your own.

The year's rules name the region's countries, and the share of each model's value that has to come
from there. That's the model's *threshold*. A *subassembly* is something that the carmaker makes
from other parts, and it can have a threshold too.

    $ cat example/rules.json
    {
      "year": 2026,
      "region": ["US", "CA", "MX"],
      "models": { "Sedan": { "threshold": 75, "planned_units": 12000 } },
      "subassemblies": { "engine": { "threshold": 75, "roll_down": false } }
    }

Each month is a folder of CSV files. They say what was built, what each thing is made of, and what
each is worth. The last file has the suppliers' *statements*, which say what country a part comes
from between two dates.

    $ cat example/2026-01/production.csv
    date,model,units
    2026-01-12,Sedan,450
    2026-01-26,Sedan,550
    $ cat example/2026-01/parts.csv
    parent,part,quantity
    Sedan,body,1
    Sedan,engine,1
    ...
    engine,pump,1
    ...
    $ cat example/2026-01/prices.csv
    part,supplier,price
    Sedan,,20000.00
    engine,,5000.00
    ...
    pump,Flow,120.00
    ...
    $ cat example/2026-01/statements.csv
    statement,supplier,part,country,from,to
    ...
    CO-3,Comfy,seat,MX,2025-02-15,2026-02-14
    ...
    FL-9,Flow,pump,MX,2026-01-01,2026-12-31
    ...

## Terms
- A bought part is *regional* if a statement covers the day on which its vehicle was built, and no
  statement for that day names a country outside the region. Otherwise it's *foreign*.
- What a model or a subassembly is worth beyond its parts is the carmaker's *own work*, which is
  regional.
- A subassembly that meets its threshold is *originating*, and counts as wholly regional. One that's
  short keeps its regional part, or with `roll_down` counts as wholly foreign. Whether it's
  originating is its *status*, and a cheap part can change that.
- The *ledger* is the file that keeps all that's been loaded. A *revision* is a change to the
  figures of a month that's already in it.
- A model's *basis month* is the one that its forecasts start from. It's the latest month that built
  at least a tenth as many as the model's busiest of the year, so a year's only month is its basis,
  however small.
- The *days to come* are all the days of the year's months that aren't loaded, skipped ones
  included.
- The *sourcing room* is how much more of each vehicle that's still to be built can be foreign than
  in the basis month, with the year's threshold still met.

## Loading months, and reading the report
Set the rules once a year, load each month, and ask for the report:

    $ tmp/regional rules example/rules.json
    #1 2026-03-02 Set the rules for 2026
    $ tmp/regional load 2026-01 example/2026-01
    #2 2026-03-02 Added 6 statements
    #3 2026-03-02 Loaded 2026-01
      2026-01 Sedan: 81.00% (16,200,000.00 of 20,000,000.00, 1,000 built)
    $ tmp/regional load 2026-02 example/2026-02
    #4 2026-03-02 Loaded 2026-02
      2026-02 Sedan: 78.00% (15,600,000.00 of 20,000,000.00, 1,000 built)
    $ tmp/regional report
    Sedan in 2026, with a threshold of 75.00%

      Month    Built          Value       Regional   Share  Year to date  Revised by
      2026-01  1,000  20,000,000.00  16,200,000.00  81.00%        81.00%
      2026-02  1,000  20,000,000.00  15,600,000.00  78.00%        79.50%

      Running share: 79.50%, which meets the threshold
      Room so far: 1,800,000.00
      Still to build: 10,000, worth 200,000,000.00 at the average for 2026-02
      Share needed from now on: 74.10%
      Foreign value allowed from now on: 51,800,000.00
      Sourcing room: 780.00 a vehicle more can be foreign than in 2026-02

      Subassemblies nearest their thresholds on 2026-02-23 (1 of 1):
      Subassembly   Share  Threshold  Margin
      engine       76.00%     75.00%   50.00

      Parts that stop being regional (1 of 1):
      Supplier  Part  Foreign from  Covered in 2026-02
      Comfy     seat  2026-03-01            600,000.00

      Missing statements that matter most (2 of 2):
      Supplier  Part        From        To             Uncovered          Gain  Share with it
      Fab       controller  2026-01-12  2026-02-23  2,400,000.00  1,600,000.00         83.50%
      Comfy     seat        2026-02-23  2026-02-23    600,000.00    600,000.00         81.00%

*Room so far* is how much of the loaded months' value could turn foreign with the threshold still
met. The four lines after it are forecasts, from the planned units and the basis month's average
vehicle. The sourcing room keeps nothing in reserve, and moving a part inside a subassembly can use
more of it than the part's price. So the first two tables show what could use it up.

- The first table has the subassemblies that meet their thresholds. *Margin* is the most regional
  value that one of them can lose and still meet its threshold. Like the room, it's measured after
  the subassemblies inside it change status.
- In the second, *Foreign from* is the first day to come on which the statements leave the part
  foreign. *Covered* is the part's value in the basis month's vehicles in which it was regional.
- The third has the parts that were used with no statement. *Gain* is the regional value that this
  one statement would add, if it named a country in the region. It includes any subassembly that
  would change status, so gains don't add up.

## Projecting the year's end
The report offers 780.00 of room a vehicle, yet buying the 120.00 pump abroad misses the year,
because the engine is then no longer originating. To see that, try it as an *option*, which is a
change to where some parts come from or what they cost:

    $ cat example/options.csv
    option,part,from,country,price
    pump abroad,pump,2026-03-01,CN,95.00
    local gearbox,gearbox,2026-07-01,US,3300.00
    dearer turbo,turbo,2026-04-01,,870.00
    swap,pump,2026-03-01,CN,
    swap,controller,2026-05-01,MX,
    $ tmp/regional project --options example/options.csv
    Sedan in 2026, with a threshold of 75.00%

      Still to build: 10,000 over 306 days, like those of 2026-02

      At the year's end           Value        Regional   Share            Room  Result  Meets if held until
      As things stand    240,000,000.00  181,800,000.00  75.75%    1,800,000.00  meets
      pump abroad        239,750,000.00  168,600,000.00  70.32%  -11,212,500.00  SHORT   2026-11-20
      local gearbox      241,803,921.56  201,643,137.25  83.39%   20,290,196.08  meets
      dearer turbo       240,629,084.96  171,015,686.27  71.07%   -9,456,127.45  SHORT   2026-11-19
      swap               240,000,000.00  185,573,856.20  77.32%    5,573,856.20  meets

      Subassemblies that change status:
      Option        Subassembly  From        Status
      pump abroad   engine       2026-03-01  not originating
      dearer turbo  engine       2026-04-01  not originating
      swap          engine       2026-03-01  not originating

**Building is taken to be even over calendar days,** with no weekends or shutdowns. The basis
month's vehicles are worked out as if built on each day to come, by the statements on file. Their
average is multiplied by the units still to build, and added to the year to date.

Rows with the same `option` are tried together, and apart from the other options. A row says that
from that day on, wherever the part is bought, it comes from that country at that price, whatever
its statements say. Of a part's rows only the latest that has begun counts, and an empty country or
price is as things stand. Own work stays as it was, so a new price changes the value of all that
holds the part, and thresholds are tested on the new values. Loaded months never change.

**Once an option has given a part a country or a price, its later-dated rows for that part have to
give one too.** An empty cell there could mean "as before" or "as things stand", so it's refused. To
change just the price after a move, repeat the country.

*Meets if held until* is the earliest day to which an option that's short can be put off, with the
threshold still met. A later day needn't meet it, if the option helps on some days and harms on
others. The last table gives the first day on which a subassembly's status isn't as things stand.

## Ending a statement, or withdrawing it
Use `end` when a statement was right up to some day, as when its supplier moves the part:

    $ tmp/regional end FL-9 2026-06-30 --reason "the pump moves abroad"
    Statement FL-9 now ends on 2026-06-30.
    $ tmp/regional report
    ...
      Parts that stop being regional (2 of 2):
      Supplier  Part  Foreign from  Covered in 2026-02
      Comfy     seat  2026-03-01            600,000.00
      Flow      pump  2026-07-01            120,000.00
    ...

January and February stay as they were. The day is for all of the statement's parts, even those that
are added later. If the move is put off or brought forward, end it again. Your export can go on
listing the statement with its first dates.

- **An end can revise a loaded month,** if it changes what was covered there. The revisions are
  printed after that line, just as `history` shows them.
- **An end never lengthens a statement.** A day that's after the `to` of all its parts is refused.
  If it's after only some, those keep their own last days, and are named in a warning. Longer cover
  needs a new statement.
- **Putting an end off can overlap a later statement.** If the two name different countries, `end`
  gives the warning that loading its rows would. Its warnings come last, even if nothing has
  changed.

Use `withdraw` when a statement was never right, as when it fails an audit. It then covers no date
at all, so the loaded months are worked out again. A statement that's been ended can still be
withdrawn. Without the pump's statement, the engine falls below its own threshold:

    $ tmp/regional withdraw FL-9 --reason "failed its audit"
    #6 2026-03-02 Withdrew statement FL-9: failed its audit
      2026-01 Sedan is revised, because of the withdrawal of FL-9
        was 81.00% (16,200,000.00 of 20,000,000.00, 1,000 built)
        now 74.40% (14,880,000.00 of 20,000,000.00, 1,000 built)
        engine was originating in 1,000 of 1,000, and is now originating in 0 of 1,000
    ...
    $ tmp/regional report
    ...
      Running share: 72.90%, which is short of the threshold
      Shortfall so far: 840,000.00
      Still to build: 10,000, worth 200,000,000.00 at the average for 2026-02
      Share needed from now on: 75.42%
      Foreign value allowed from now on: 49,160,000.00
      Sourcing room: NONE; 804.00 a vehicle less has to be foreign than in 2026-02
    ...

## Commands
| Command | What it does |
|-|-|
| `rules FILE` | Sets a year's rules. Revising them needs `--reason TEXT`. |
| `load MONTH FOLDER` | Loads a month. Correcting one needs `--reason TEXT`. |
| `statements FILE` | Adds statements that came between loads. |
| `withdraw STATEMENT --reason TEXT` | Withdraws a statement, for all of its parts and dates. |
| `end STATEMENT DATE --reason TEXT` | Gives a statement a new last day, for all of its parts. |
| `report` | Shows the year to date. It takes `--year N`, `--model NAME` and `--top N`, the most rows in each ranked table. |
| `project` | Projects the year's end. It takes `--year N`, `--model NAME` and `--options FILE`, a CSV file with the columns option, part, from, country, and optionally price. |
| `history` | Lists every load and revision, with its cause. |

All evidence, including what's been corrected, is kept in ledger.json, or the file that `--ledger`
names. Repeating a command changes nothing. The exit code is 1 if a command is refused or a file
can't be used, 2 for a wrong command line, and 3 if it was carried out but its output was lost.

## More about a month's files
| File | Columns | Notes |
|-|-|-|
| production.csv | date, model, units, and optionally variant | A variant is a version of a model with its own whole parts list, which can name the model as a part. It's averaged with its model. Each model's variants need their own names, such as Sedan LX and Truck LX, and a month that gives one name to two models is refused. |
| parts.csv | parent, part, quantity | Give each parent's list once, however often it's used. A list can't contain itself, directly or through others, even if it's in no vehicle. |
| prices.csv | part, supplier, price | A model or subassembly has no supplier. Its price is its whole value, parts included, and the excess over its parts is regional. With no row, it's worth just its parts. |
| statements.csv | statement, supplier, part, country, from, to | This file is optional, since statements are remembered. They cover vehicles built from `from` through `to`, unless they're ended sooner. |

A part that's left out of a parts list counts as the carmaker's own work, so a price that's in no
parts list gets a warning. A part that's dropped from only some lists, or from the prices too, gets
none. A model that built only variants gets a warning if its own list is in nothing that was built.
If that's meant, give the model a production row with no variant and 0 units.

[NOTES.md](NOTES.md) has the rules that must always hold, and the finer points.

## What's proved, and what's only tested
Each proof is for every input, and covers the commands that finish. The proofs are about working
the figures out, so these things are only tested, everywhere:
- reading CSV and JSON, accepting a valid command without a panic, and refusing bad files;
- that a part with a supplier is taken as bought, and not as the carmaker's own work;
- that the tables and projections are given the right models, basis months, plans and totals so far;
- all that's printed, with the warnings, and the order of each table's rows.

What follows is proved, except where it says otherwise.

**Statements.** A bought part is regional on a day just when a statement from its supplier covers
that day, and none that does is from outside the region. A withdrawn statement covers no day. An
ended one covers no day after its last, and none outside the dates that its supplier gave. Ending it
leaves the days up to its last as they were, except for any that an earlier end had taken away. An
end is never accepted for a day that's after the `to` of all the statement's parts. A statement
that's read is refused just when its id already means something else. Otherwise it's filed once, and
no other statement changes.

**Counting.** Every row that's read from a month's files is kept, and no two are about the same
thing. Only what the month's vehicles use is counted. Each subassembly and vehicle has just the
parts, price and rule that it was given. Its foreign value is what its direct parts count as
foreign, each times its quantity, and is never more than it's worth. Turning a part foreign never
makes anything more regional. A model's units, value and regional value count each row of production
once, by the statements for that row's day.

**Thresholds.** Exact amounts are compared with a threshold, and a rounded share reaches it just
when they do. A model's year adds up each of its loaded months once, as last reported. The counts of
vehicles in which a subassembly was originating are only tested.

**The rest of the year.** What's still to build is the plan less what's been built, valued at the
basis month's average. If the rest of the year is just those units and is worth just that, any one
of these makes the threshold: reaching the share needed, keeping within the foreign value allowed,
or keeping within the sourcing room. Each is measured after subassemblies change status, and takes
it that the loaded months aren't revised. The amounts, with the room so far, are right to the cent,
and the share is rounded up by less than a hundredth of a percent.

If the rest of the year is worth more than its forecast, only the foreign value allowed is proved to
hold. The share needed may then be too low, even when it's "none". If it's worth less, nothing is
proved.

**Revisions.** After any commands, each loaded month's reported units, value and regional value are
those that the evidence now on file gives. They change only with a new entry in the history: a
correction, revised rules, new statements, a withdrawal or an end. All but new statements need a
reason, which is saved as it was given. The proof takes it that the ledger is read back as it was
saved. That's tested, and a checksum checks it on every command. When statements are added together,
it's only tested that those which a revision names are enough, and that each one matters. That it
names at least one is checked on every revision.

**Printing revisions.** The compiler checks that every command that changes the ledger does so
through one function. That this prints each revision is only tested.

**Evidence.** What counts is each year's latest rules, each month's latest files, every statement
and withdrawal, and each statement's latest end. A change to any of those takes effect if it's
accepted, and does nothing if it's refused or already on file. It adds at most one entry to the
history, with just the new evidence, and never changes or removes an earlier one. A statement that's
withdrawn or isn't on file can't be ended. That a whole command is saved entirely or not at all is
only tested, with simulated crashes, power losses and commands that run at once.

**Margins.** On the day that the table gives, each subassembly that's listed meets its threshold,
still does after losing its margin, and doesn't after losing a cent more. Its share is rounded down.
Choosing that day, and which subassemblies are listed, is only tested.

**Parts that stop being regional.** The parts that are found are just those that are worth
something, were regional at any depth in one of the model's vehicles of the basis month, and are
foreign on some day to come. Each is given with the first such day, going by its supplier in the
basis month. The report shows only the first `--top` of them, and only for a model that has a
"Sourcing room" line. The amounts covered, and that none is listed twice, are only tested.

**Gains.** In each month, a new regional statement for the days when a part has none lowers the
model's foreign value by just the gain that's worked out. Which parts are listed as missing one,
their dates and uncovered value, and adding gains up over the year are only tested.

**Projections.** As things stand and with each option, the totals are the year to date plus the
average vehicle times the units still to build, rounded down once to a cent. The average is of the
basis month's vehicles on every day to come, by that day's statements and the option's latest rows.
A vehicle that's later loaded with those prices and origins, and the same parts, rules and own work,
is counted just as it was projected. Share, room and result are exact for the two totals. It's only
tested that building and loading a whole year as projected gives those totals, and that the table of
subassemblies that change status is right. No option is projected that leaves a part's country or
price empty after giving one.

**Holding an option.** By those projections, an option that's short meets the threshold if it's held
until the day given, and not if it's held until any earlier day to come. If it's short and some day
would do, a day is given.

**Projecting changes nothing.** It only reads files, which the compiler checks.

**Older ledgers.** The compiler checks that what was saved can still be read. That it gives the same
answers is only tested, on three ledgers. One is from before `end` was added, and one has every kind
of entry. The third holds mistakes that were once accepted: a parts list that contains itself, a
variant that two models share, and an end that's after its statement's `to`. That one is also
revised and corrected.

**Refused months.** No month is loaded or corrected with a parts list that contains itself, at any
depth, whether or not it's in a vehicle. Nor is one that gives a variant's name to two models.

In the tests, random loads, corrections, statements, withdrawals, ends and revised rules over two
years are compared with a slow model that takes each vehicle apart. That covers the figures, their
causes, the missing statements and the report's lines on where a model stands. The two tables under
the room are compared with it on random months, statements and ends, and so are projections, with
random options. The examples on this page are run as a test too.

## How long it takes
These timings are from one machine, and yours will differ.

A year of 30,000 parts and 20 variants, built daily, takes under a second to load each month and
about 4 seconds to report, and its ledger is 56 MB. Adding 9,000 late statements that revise all of
it takes 7 to 10 seconds. Memory grows with a month's variants times the parts in each, and is 2 GB
for 16,000 variants of 5,000 parts. If 1,500 of those parts lack statements, such a year takes about
8 seconds to report, and as long to add them. Adding them is slower if each is inside thousands of
subassemblies that have thresholds: 3 seconds for each month with 5,000 of those.

Projecting the year of 30,000 parts from January takes under a second with fifty options of one part
each, and about 2 seconds with 600 parts each. If each of the fifty names all 30,000, it takes 25
seconds.
