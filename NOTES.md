# Notes

## Open questions
- **Is confirming the new label enough for an increase, when a cheaper label is still on a trolley?**
  Here it isn't, since somebody could hang that one later. The increase also waits until the cheaper
  label is discarded. If it's simply lost, a person has to decide when to say so.
- **What do the registers read, and what does the printer take?** The spec doesn't say. Here they
  are a CSV file of `sku,price`, and pages of plain text.
- **What is walking order?** Here it's by the number of the aisle, then the bay, then the shelf.
- **Can an item hang in two places, such as its shelf and a display?** Here it has one place.
- **Should staff be able to take back a mistaken confirmation?** Here `discard` and `reprint` print
  the label again, but leave the price raised over the old label. It comes down by confirming the old
  label's code, or by a list with the old price. An undo would have to remember the replaced labels.
- **Should a sheet's code confirm labels at all?** Here it does, unless a print died on that sheet.
  The program can't see a jam behind a print queue, and `status` gives that sheet's code, so staff can
  still confirm labels that never came out. Confirming each label is safer, and much more typing.

## Rules that must always hold
1. The register never charges more than any label that might be on the shelf, whenever the program
   is killed or the power fails.
2. A price cut is safe in the register file before its label goes to the printer.
3. A price goes up only after staff confirm a label for that very change. Confirming an outdated
   label never raises it.
4. Every pending label is on exactly one current sheet, and sheets are in walking order.
5. A label that may have been printed before is marked as a reprint.
6. Nothing that a command reported as done is lost, and a list of changes is taken whole or not at
   all.
7. The register never charges more than a label that counted when it was reported lost, until staff
   discard that label or confirm it afresh.

## Other rules
- A pending label gets its sheet at the next `print`. Until then `status` counts it as to print.
- Every change takes a new label, even a new name, a move, or a return to the price on the shelf. So
  undoing a mistaken cut is an increase like any other. A row that changes nothing takes none.
- A new item is taken to have no label yet, so its first price goes to the register at once. Items
  are never removed.
- A move leaves a label in the old place, which counts until it's discarded.
- `init` refuses a folder that has a register.csv of somebody else's.
- The labels that hung at `init` are sheet 0, and `show` gives their codes.
- Either copy of a reprinted label can be confirmed. The other counts until it's discarded.
- A confirmed label that's reported lost becomes unconfirmed, even if it's outdated or from sheet 0.
  No other label replaces it, and `status` lists it. `reprint` ignores a label that no longer counts.
- A label that's reported lost by its own code can only be confirmed or discarded by its own code.
  A sheet that's reported lost as a whole can still be confirmed or discarded as a whole.
- `reprint` prints nothing for a label that's outdated, or whose place another copy has taken. A
  confirmed label is printed again only by its own code.
- A label that's confirmed only after a newer one was printed may have been hung last, so it counts
  until it's discarded, or a still newer one is confirmed. If the newer one was confirmed first, that
  is printed again.
- Confirming a label that was thought to be gone brings the register back down to it.
- An increase is never made in part: the register stays where it is until it can go all the way.
- While a print runs, a sheet that the printer hasn't taken can't be confirmed, discarded or
  reprinted, and a second print waits. Other commands go ahead.
- A printing program that can't be started leaves its sheet in doubt, like any other failure.
- A sheet's number is never used again, so there can be gaps after a crash.
- A list is refused whole for one bad row or a repeated SKU, and a report for one bad code.
- Lists are UTF-8 with commas, and other columns are ignored, though no two may share a name. A price
  is 0 or more, in whole cents. SKUs are compared exactly, so 007 isn't 7.
- A name or SKU that's too long for its label is shortened. A price never is. A place that's too
  long is written as `at 12/101/10`, for its aisle, bay and shelf.
