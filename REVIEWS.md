# Reviews
Both bugs below have since been fixed, and the owner has settled questions 1, 2, 3, 10, 11 and 13.
README.md and NOTES.md have the rules that came of them.

## 2027-01-09, after `end` was added
I tried these through the built program:
- 1,400 random histories of loads, corrections, statements, ends, withdrawals and revised rules in a
  leap year, against a model of my own. The running share, the foreign value allowed, the revisions
  and their causes, the three ranked tables and the projections with options all matched.
- Odd numbers, dates, headers and paths, the largest amounts, years 0 and 9999, links, pipes, files
  cut short, full and closed output, and 120 commands at once.
- Years with up to 16,000 variants a month.

### Bugs
**1. A parts list that names itself can take a foreign part out of the vehicle, with no warning.**
- *Input:* the example, with `Sedan,gearbox,1` in 2026-01/parts.csv mistyped as `gearbox,gearbox,1`.
  Run `rules example/rules.json`, and then `load 2026-01 example/2026-01`.
- *Right answer:* a refusal. NOTES.md refuses "a parts list that contains itself" and "an item with
  both a supplier and a parts list". At the least it's a warning, since "a parts list that's in no
  vehicle gets a warning". Just deleting the row does get one.
- *What it did:* exit code 0, no warning, and `2026-01 Sedan: 96.00%`. The true share is 81.00%.
- It can change the verdict. Mistype `Sedan,engine,1` as `engine,engine,1` instead, load January and
  withdraw FL-9. Nothing is revised or warned of, and the report says "81.00%, which meets the
  threshold". The true share is 74.40%, which is short.

**2. `report` takes minutes when there are many variants and statements are missing.**
- *Input:* a model Car of 5,000 bought parts, of which 1,500 have no statement. Each month has
  16,000 variants, the size that README.md names. Variant number v lists Car, and those of 14 extra
  parts that are the bits of v. One of each is built, on day v % 28 + 1. Load all twelve months, and
  run `report`.
- *Right answer:* seconds. A month loads in 1.3 s, and the same report takes 5 s once no statement
  is missing. Finding missing statements is what the report is for.
- *What it did:* it took 335 s. With 5,000 variants it took 103 s, against 2.6 s.
- Adding those 1,500 statements with `statements` took 112 s and 6.4 GB, though a withdrawal that
  reworks the same twelve months takes 6.5 s. README.md gives 2 GB for this size.

### For the owner to decide
These are as README.md or NOTES.md says, or neither rules them out, but each could hurt. The figures
are from the example.
1. **Should `end` say when it revises a reported month?** With the year mistyped, `end FL-9
   2025-06-30` prints its usual line, and takes the year from 79.50% (meets) to 72.90% (short).
2. **Should `end` print a day that isn't the statement's last?** `end CO-3 2026-06-30` prints "now
   ends on 2026-06-30", but the seat's cover still stops on 14 February. The warning is only on
   standard error, and isn't in `history`. This goes with the open question in NOTES.md.
3. **Should putting an end off warn of different countries?** End FL-9 on 30 June, add a statement
   that the pump is from CN from 1 July, and then end FL-9 on 30 September. The pump stays foreign
   from 1 July, and there's no warning until one of the two is loaded again.
4. **Should a row that an end leaves with no days get a warning?** After `end FL-9 2026-01-31`, a
   new part under FL-9 from 1 July is "Added", and covers nothing. A withdrawn statement gets one.
5. **Should own work have a limit?** With the gearbox left out of both parts.csv and prices.csv,
   January is 96.00% and not 81.00%, with no warning.
6. **Should the basis month go by value too?** If February builds just 100 shells worth 300.00 each,
   it's the basis, and the share needed falls from 74.46% to 38.08%.
7. **Should a file with no final line end get a warning?** Cut short by two bytes, January's
   production.csv loads as 505 vehicles and not 1,000. A price of 800.00 that's cut to 8 loads too.
8. **Should a near miss in an optional name get a warning?** An option's `unit_price` column is
   ignored, so "pump abroad" is projected at the old price. So is a `variants` column, and a file
   named Statements.csv, with which January is 25.90%.
9. **Should one changed statement refuse a whole month?** If a supplier renews CO-3 under the same
   id, every load that has the new row is refused until the export is edited, even after CO-3 is
   withdrawn.

### A gap in the claims
No claim says that a part with a supplier is counted as bought. In a copy, I made the program take
the gearbox for the carmaker's own work. January came out at 96.00%, and `stet prove` still passed.
The committed program gets this right, and README.md now says that it's only tested.

## 2027-01-09, a second review of the same code
**I found no new bug.** The two above are still open. I tried these through the built program:
- 1,500 random histories over two years, with odd names, free parts, the largest amounts and
  quantities, and variants inside one another. Each gave the same reports and projections as a new
  ledger loaded with just its final evidence, in another order. Nothing panicked, no refusal changed
  the ledger, and `report --model` agreed with the whole report.
- What spreadsheets write: times in dates, exponents, lone CRs, stray marks and spaces, and repeated
  columns. Also repeated and reordered keys in the rules, and odd command lines.
- 300 loads that were sent a signal, of which 102 were stopped by it, a limit on file size, and 90
  commands at once through different links to one ledger. Nothing was lost or half done.
- README.md's year of 30,000 parts, grown in other ways. With five such years on file, `end` takes
  18 s. With 100 models, 3,000 late statements take 22 s over six months. Projecting 3,000 options
  takes 46 s. A ledger of over 2 GB still opens.

### More for the owner to decide
These too are as README.md or NOTES.md says, or neither clearly rules them out. The figures are from
the example unless another input is given.

10. **Should two models be able to share a variant's name?** Sedan is worth 20,000.00 with 8,000.00
    foreign, Truck is worth 40,000.00 with 4,000.00 foreign, and each has a variant LX. With the
    rows `LX,Sedan,1` and `LX,Truck,1`, every LX holds both cars. Both models come out at 80.00% of
    60,000.00 each, with no warning. With two names, Sedan is 60.00%, which is short of 75%.
11. **Should a variant with 0 units silence the warning for its model's list?** Build 1,000 of
    Sport, priced at 22,000.00, whose list has a seat but leaves out `Sport,Sedan,1`. January is
    100.00%, with a warning that Sedan's list isn't counted. Add `Base,Sedan,1` and a row of 0 units
    for Base, and it's still 100.00%, with no warning at all.
12. **Should a load's warnings be kept?** With `Sedna,gearbox,1`, January is 96.00% and not 81.00%.
    `load` warns and exits with 0, but neither `report` nor `history` ever mentions it.
13. **Should an option's new price undo its move?** With the rows `pump,2026-03-01,CN,` and
    `pump,2026-04-01,,100`, the pump is regional again from April, and the option "meets" at 75.17%.
    With CN in both rows it's short, at 70.30%. The status table shows the engine falling short on
    1 March in both cases, and never coming back. A row that's dated 2027 by mistake also "meets".
14. **Should a suspect amount get a warning?** A gearbox priced 0.00 makes January 96.00%, though an
    option's price of zero is refused. One priced `3.000`, meaning 3,000, is read as 3.00. With the
    engine's threshold written as 0.75, withdrawing FL-9 revises nothing, and January "meets" at
    81.00% and not 74.40%.
15. **Should a month be able to be partly loaded, or unloaded?** A production.csv with only its
    header loads with no warning, and a month that stops on its 2nd day counts as whole. Its days
    are never to come again, and once it's the twelfth, the report gives "the year's result".
16. **Should a skipped month hide a part's real last day?** Skip January, and let FL-9 run from
    1 February to 30 June. The pump is listed as foreign from 2026-01-01, and 1 July isn't shown.
17. **How large may the ledger grow?** Take eleven months of README.md's large year, with a
    threshold on each of its 3,300 subassemblies. Each late statement of one row then adds about
    6 MB, so 40 of them took the ledger from 59 MB to 286 MB. With 40 models, 92 of them took it from
    93 MB to 2.1 GB, and adding the last took 29 s and 12 GB of memory. It never shrinks.
