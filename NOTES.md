# Notes

## Open questions
- **Is confirming the new label enough for an increase, when a cheaper label is still on a trolley?**
  Here it isn't, since somebody could hang that one later. The increase also waits until the cheaper
  label is discarded. If it's simply lost, a person has to decide when to say so.
- **What do the registers read, and what does the printer take?** The spec doesn't say. Here they
  are a CSV file of `sku,price`, and pages of plain text.
- **What is walking order?** Here it's by the number of the aisle, then the bay, then the shelf.
- **Can an item hang in two places, such as its shelf and a display?** Here it has one place.

## Rules that must always hold
1. The register never charges more than any label that might be on the shelf, whenever the program
   is killed or the power fails.
2. A price cut is safe in the register file before its label goes to the printer.
3. A price goes up only after staff confirm a label for that very change. Confirming an outdated
   label never raises it.
4. Every pending label is on exactly one current sheet, and sheets are in walking order.
5. A label that may have been printed before is marked as a reprint.
6. Nothing that a command reported as done is lost, and a list of changes is taken whole or not at
   all.
