# Notes

## Open questions about the spec
The spec is a brief, so these are decisions that the owner should confirm.

- **What is a part's date?** It's the day on which the vehicle that holds it was built. The files
  have no purchase dates or stock.
- **What is a model's value?** Its price in the month's price list, which is its whole cost, parts
  included. What a model or a subassembly costs beyond its parts is the carmaker's own work, and
  counts as regional with no statement. Something made outside the region has to be loaded as a
  bought part.
- **What is a subassembly's status?** If the rules give it a threshold and it meets it, it's
  originating, and all of its value counts as regional. If it falls short, its regional part still
  counts, unless the rules say `roll_down`. With no threshold, it just passes its parts through.
- **Does a withdrawal reach back?** Yes. A withdrawn statement covers no date at all.
- **What if two statements for a part disagree?** The part is foreign on the days when either one
  names a country outside the region.
- **How much is still to be built?** The rules give each model's planned units for the year. Those
  not yet built are valued at the model's average in the latest month that built any.
- **Which year?** The calendar year.

## Rules that must always hold
1. A part without a statement covering its date counts as foreign, and a withdrawn statement covers
   nothing.
2. Each cent of material is counted once, however deeply it's nested or widely it's shared.
3. I'm never told that a model or a subassembly meets its threshold when its exact totals fall
   short, even by a cent.
4. If I stay within the room, or reach the share needed from now on, the model makes its threshold.
5. A reported month never changes without a revision that names the cause, and always agrees with
   the evidence now on file.
6. Evidence that I've loaded is never lost or counted twice, and a command that's refused or
   interrupted is never half done.
