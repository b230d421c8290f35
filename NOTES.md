# Notes

README.md explains the terms that are used here.

## Rules that must always hold
1. A part without a statement covering its date counts as foreign. A withdrawn statement covers
   nothing, an ended one covers no day after its last, and `end` never lengthens one.
2. Each cent of material is counted once, however deeply it's nested or widely it's shared.
3. I'm never told that a model or a subassembly meets its threshold when its exact totals fall
   short, even by a cent.
4. If I stay within the room, or reach the share needed from now on, the model makes its threshold,
   provided that the rest of the year is what the report says is still to build, in units and in
   value, and that the evidence for past months stands. Room and share are measured after
   subassemblies change status, so a part that tips one uses more room than its price. Both start
   from the model's basis month, and neither keeps a hidden margin.
5. A reported month always agrees with the evidence now on file. It never changes without a revision
   that names the cause, and the command that makes a revision always prints it.
6. Evidence that I've loaded is never lost or counted twice, and a command that's refused or
   interrupted is never half done.
7. A subassembly that loses its margin still meets its threshold, and one that loses a cent more
   doesn't.
8. No part that belongs in the table of parts that stop being regional is missed, or dated late.
9. If the days to come are built just as projected, with an option's origins and prices, the year
   ends with that option's figures.
10. An option that's held until the day shown meets the threshold, and one that's held until any
    earlier day doesn't.
11. Projecting never changes what's on file.
12. A parts list that contains itself is never loaded, wherever it is.
13. A ledger that an earlier version wrote still opens, gives the same answers, and can be revised
    and corrected. That includes one from before `end` was added, and one that holds a parts list
    that contains itself, a variant that two models share, or an end that's after every `to` of its
    statement.

## Other rules
- The year is the calendar year.
- The carmaker's own work needs no statement, and has no limit. Something that it makes outside the
  region has to be loaded as a bought part.
- A subassembly with no threshold just passes its parts through.
- A subassembly that's worth nothing is originating. So an option that puts a price on its free
  parts lists it as changing status if it's left short of its threshold, and not otherwise. It's
  left out of a month's counts of the vehicles in which each subassembly was originating.
- The day that `end` gives applies to a statement's parts from any country. A part whose cover would
  start after it gets none. Giving the same day again changes nothing, whatever the reason.
- An ended statement's rows stay on file with their first dates. Loading those again changes
  nothing, and a row with other dates is refused, even if its `to` is the new last day.
- A month that's too small to be the basis still counts in the year to date.
- A model with a "Sourcing room" line, even "NONE", gets two tables before its missing statements.
  Each shows at most `--top` rows, omits anything worth nothing, and is left out if it's empty.
  - *Subassemblies nearest their thresholds* is for the last day of the basis month on which the
    model was built. It has those that meet their thresholds that day, and are at any depth in any
    of the model's vehicles of that month. The smallest margin comes first, and ties go by name.
  - In *Parts that stop being regional*, the most covered comes first, and ties go by supplier and
    then part.
- If the report has no "Still to build" line for a model, `project` prints the report's sentence
  instead, and no table.
- An option gets a row for every projected model, in the order that its file first names it. Its
  rows change a part only where that's bought, and not where a basis month makes it.
  - Holding an option leaves its rows' dates alone, so a row that begins later still waits for its
    own day.
  - *Subassemblies that change status* has those with a threshold, at any depth in the model's
    basis-month vehicles. They go by option, then by day, then by name.
  - Refused, with the option and the part: a row with neither a country nor a price, or a price of
    zero; a repeated option, part and date; and a part that no model buys for its basis month's
    vehicles. That counts parts that are free, and models that are hidden or aren't projected.
  - Also refused: an option that on any day to come takes a projected model's basis-month vehicles
    past the limit on a month's value.
- A part has one supplier and one price in a month. For two sources, or a change in the middle of a
  month, use two part names and a variant for each.
- Amounts are in one currency and in whole cents, quantities are whole, and a threshold has at most
  two decimal places. Anything finer is refused and never rounded.
- A price can be at most 10^15, and so can a model's value in a month. Units can be at most 10^12.
  These limits only keep the arithmetic exact.
- Names are compared exactly, after the spaces around a cell are dropped. Extra columns are ignored,
  but a `variant` column, or an option's `price` column, is refused if its name has a capital.
- Refused: a repeated row in production, parts or prices; a part with no price or no supplier; an
  item with both a supplier and a parts list; a made item that's priced below its parts; a vehicle
  worth nothing; and a model that the rules don't name.
- A variant's name is refused for two models only within one month. A variant can have another
  model's name, and is then built from that model's list.
- A parts list that contains itself, a variant that two models share, and an end that's after every
  `to` of its statement are refused even if they only repeat what an older ledger has on file.
- Only what the month's vehicles use has to be priced. A row with 0 units builds nothing.
- A model's parts list gets a warning if the model built something, and the list is in no vehicle
  that was built, of any model. Only a production row for the model itself, with no variant,
  silences that. Any other list gets the warning if no list has it as a part, and no production row
  is for it, even with 0 units.
- A price gets a warning if its name is nowhere in parts.csv, and is neither a model in the rules
  nor a variant in production.csv, even one with 0 units. That's the last line from `load`, and from
  `rules` for the year's latest month. It names the ten dearest, with ties by name, and counts the
  rest. It refuses nothing and changes no figure.
- A vehicle is never rolled up or down itself, even if its name also has a subassembly's rule.
- A statement's id belongs to one supplier. Parts can be added to it, but what it says of a part
  can't change except by `end`, and once it's withdrawn it stays so. A replacement needs a new id.
- Statements that name different countries for the same days get a warning when any of them is
  loaded or ended. It lists them by part, each once. Days after an ended statement's last don't
  count.
- A part with a statement from outside the region is foreign, but isn't listed as missing one.
- A month counts as reported once it's loaded. Months can come in any order. One that's skipped is
  flagged, and a year is complete only when all twelve are loaded.
- Once the planned units have been built, no share needed is shown until the plan is raised.
- When statements are added together, a revision names some that give its figures without the rest,
  and wouldn't if any one of them were left out. A subassembly's status is one of the figures. Of
  two that say the same thing, it names the first by id.
- A load's new statements are an entry of their own, before the month's.
- The ledger has a checksum, and is refused once it's been damaged, edited or reformatted. That
  catches accidents, but not someone who works the checksum out again.
- An entry's date is the day in UTC on which it was made.
- A file in a month's folder can't be a broken link, or one that leads out of that folder. Other
  files there are ignored, so statements under any name but statements.csv aren't loaded.
