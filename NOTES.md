# Notes

## Open questions about the spec
The spec is a brief, so these are decisions that the owner should confirm.

- **What is a part's date?** It's the day on which the vehicle that holds it was built. The files
  have no purchase dates or stock.
- **What is a model's value?** Its price in the month's price list, which is its whole cost, parts
  included. What a model or a subassembly costs beyond its parts is the carmaker's own work, and
  counts as regional with no statement. Something made outside the region has to be loaded as a
  bought part.
- **Should there be a limit on that own work?** There's none, so a part that's left out of a parts
  list counts as regional, with no warning. Without its gearbox's row, the example's January is 96%
  and not 81%. The rules could give the most own work to expect, or a bought part that's priced but
  in no list could get a warning, which would be noisy if the price list is the whole company's.
- **What is a subassembly's status?** If the rules give it a threshold and it meets it, it's
  originating, and all of its value counts as regional. If it falls short, its regional part still
  counts, unless the rules say `roll_down`. With no threshold, it just passes its parts through.
- **Does a withdrawal reach back?** Yes. A withdrawn statement covers no date at all.
- **What if two statements for a part disagree?** The part is foreign on the days when either one
  names a country outside the region.
- **How much is still to be built?** The rules give each model's planned units for the year. Those
  not yet built are valued at the model's average in the latest month that built any, however few.
  If the example's February builds just one 300.00 shell, the share needed falls from 74.46% to
  38.64%. The year's average, or a planned value in the rules, would be steadier.
- **Is a room that rests on the forecast enough?** No figure could be safe for every way that the
  year might go, so rule 4 has conditions. The report shows the forecast, but keeps no margin for
  its being wrong, and doesn't say how near each subassembly is to its own threshold. After the
  example's January it shows 1,309.09 a vehicle, but buying the 120.00 pump abroad uses 1,320.00 and
  misses the year. Nor does it say that statements which are about to end will use some of the room.
- **Which year?** The calendar year.

## Rules that must always hold
1. A part without a statement covering its date counts as foreign, and a withdrawn statement covers
   nothing.
2. Each cent of material is counted once, however deeply it's nested or widely it's shared.
3. I'm never told that a model or a subassembly meets its threshold when its exact totals fall
   short, even by a cent.
4. If I stay within the room, or reach the share needed from now on, the model makes its threshold,
   provided that the rest of the year is what the report says is still to build, in units and in
   value, and that the evidence for past months stands. Room and share are measured after
   subassemblies change status, so a part that tips one uses more room than its price.
5. A reported month never changes without a revision that names the cause, and always agrees with
   the evidence now on file.
6. Evidence that I've loaded is never lost or counted twice, and a command that's refused or
   interrupted is never half done.

## Other rules
- A part has one supplier and one price in a month. For two sources, or a change in the middle of a
  month, use two part names and a variant for each.
- Amounts are in one currency and in whole cents, quantities are whole, and a threshold has at most
  two decimal places. Anything finer is refused and never rounded.
- A price can be at most 10^15, and so can a model's value in a month. Units can be at most 10^12.
  These limits only keep the arithmetic exact.
- Names are compared exactly, after the spaces around a cell are dropped. Extra columns are ignored,
  but a `variant` column whose name has a capital is refused.
- Refused: a repeated row in production, parts or prices; a parts list that contains itself; a part
  with no price or no supplier; an item with both a supplier and a parts list; a made item that's
  priced below its parts; a vehicle worth nothing; and a model that the rules don't name.
- Only what the month's vehicles use has to be priced. A row with 0 units builds nothing.
- A parts list that's in no vehicle gets a warning, unless it's that of a model that built nothing.
  A row with 0 units for it silences the warning.
- A vehicle is never rolled up or down itself, even if its name also has a subassembly's rule.
- A statement's id belongs to one supplier. Parts can be added to it, but what it says of a part
  can't change, and once it's withdrawn it stays so. A replacement needs a new id.
- Statements that name different countries for the same days get a warning when any of them is
  loaded. It lists them by part, each once.
- A part with a statement from outside the region is foreign, but isn't listed as missing one.
- A month counts as reported once it's loaded. Months can come in any order. One that's skipped is
  flagged and treated as still to come, and a year is complete only when all twelve are loaded.
- Once the planned units have been built, no share needed is shown until the plan is raised.
- When statements are added together, a revision names some that give its figures without the rest,
  and wouldn't if any one of them were left out. A subassembly's status is one of the figures. Of
  two that say the same thing, it names the first by id.
- A load's new statements are an entry of their own, before the month's.
- The ledger has a checksum, and is refused once it's been damaged, edited or reformatted. That
  catches accidents, but not someone who works the checksum out again.
- An entry's date is the day in UTC on which it was made.
- A file in a month's folder can't be a broken link, or one that leads out of that folder. Other
  files there are ignored, so statements under any name but statements.csv aren't loaded.
