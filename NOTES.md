# Notes

## Rules that must always hold
1. The register never charges more than any label that might be hanging in any of an item's places,
   ended ones included, whenever the program is killed or the power fails.
2. A price cut is safe in the register file before its label goes to the printer.
3. A price goes up only while every place that the item has holds a confirmed label for that very
   change, or for one that `cancel` has gone back to. Confirming an outdated label never raises it.
4. Every pending label is on exactly one current sheet, and sheets are in walking order. A print
   gives each place that's due a label exactly one, and an ended display none.
5. A label that may have been printed before is marked as a reprint, and never of another place's.
6. Nothing that a command reported as done is lost, and a list of changes is taken whole or not at
   all.
7. The register never charges more than a label that counted when it was reported lost, until staff
   discard that label or confirm it afresh.
8. Once `unconfirm` has reported success, the register file charges no more than the labels that the
   mistake had replaced and that weren't discarded, even after a kill or a power cut.
9. `unconfirm` never raises a price, never stops a label counting, and changes no other item.
10. `cancel` makes no label due, and changes no other item.
11. A cancel is taken whole or not at all, even after a kill or a power cut, and repeating it
    changes nothing.
12. Confirming a sheet never confirms a cancelled label, or stops an unconfirmed one counting.
13. `unconfirm` succeeds only if it left out no label of the sheets that it was given.
14. Each name, price, SKU and code stays within its own label.

## Other rules
- An item has a home and any number of displays. Each of these places has its own label, and a
  report or a recovery leaves the labels of the item's other places alone.
- A cheaper label that's unaccounted for, in any place, holds an increase, even once the new labels
  are confirmed.
- Walking order is by the number of the aisle, then the bay, then the shelf.
- A pending label gets its sheet at the next `print`. Until then `status` counts it as to print.
- A list's new price or name takes a new label in every place, even a return to the price on the
  shelf, which is then an increase like any other. A move alone takes one only in the new home, and
  a row that changes nothing takes none.
- `cancel` goes back to the price and name on the confirmed labels that count in the item's home and
  displays. They and their copies are current again. The labels of the cancelled lists are outdated,
  even one that says the same, and count until they're discarded.
- A label is cancelled if it was printed after the confirmed label that `cancel` went back to in its
  place, and isn't a copy. In any other place, ended ones included, it's cancelled if it was printed
  after that label and has another price or name. It stays so unless a later `cancel` goes back to
  it.
- Once staff confirm a cancelled label by its own code, the next label in that place replaces it as
  usual, even if that one is confirmed by its sheet's code.
- `cancel` trusts a confirmed label. That's so if `unconfirm` couldn't take it back, or if it was
  only due a reprint, which `cancel` drops. It gives no warning that a shelf may be left bare.
- If a place has several confirmed labels that agree, `cancel` treats them as copies of one label.
  The one that was printed last is taken to be up, and `status` lists the rest.
- `cancel` leaves a place alone if its current label stands confirmed. An item has nothing to cancel
  if all of its places do, but is still refused if its confirmed labels there disagree.
- `cancel` undoes no move or display, so it refuses an item whose new place has no confirmed label.
  A SKU that's given twice gets two lines. A refusal names the first SKU that can't be cancelled.
- A new display gets a label at the latest listed price, which is never marked as a reprint. An
  increase that's being held then waits for that label too.
- Ending a display makes an increase that waited for nothing else. `To take down` has every label
  that counts there, even an outdated one.
- A display that's listed twice in one list is added, or ended, once.
- A new item is taken to have no label yet, so its first price goes to the register at once. Items
  are never removed.
- A move or `unplace` leaves labels in the old place, which are outdated and count until they're
  discarded. Confirming one replaces no label and has none printed again.
- If the item returns there, they're like any other outdated label in that place. So the new label
  replaces one that was confirmed before it was printed, and `cancel` can go back to one.
- A catalog's row that repeats a SKU has to give the name again, as well as the price.
- `init` refuses a folder that has a register.csv of somebody else's. Files in its `sheets` folder
  may be overwritten.
- register.csv can't be a symbolic link out of the folder, and a hard link to it keeps old prices.
- The labels that hung at `init` are sheet 0, in the catalog's order, and `show` gives their codes.
- A line that gives an item's next step gives that of the first place in walking order with a label
  to print or hang, whichever label the line is about.
- Either copy of a reprinted label can be confirmed. The other counts until it's discarded.
- A confirmed label that's reported lost becomes unconfirmed, even if it's outdated or from sheet 0.
  No other label replaces it, and `status` lists it. `reprint` ignores a label that no longer
  counts.
- A label that's reported lost by its own code can only be confirmed or discarded by its own code.
  A sheet that's reported lost as a whole can still be confirmed or discarded as a whole.
- `reprint` prints nothing for a label that's outdated, or whose place another copy has taken. A
  confirmed label is printed again only by its own code.
- A label that's confirmed only after a newer one was printed may have been hung last, so it counts
  until it's discarded, or a still newer one is confirmed. If the newer one was confirmed first,
  that is printed again.
- Confirming a label that was thought to be gone brings the register back down to it.
- `unconfirm` leaves a label unconfirmed and counting. The labels that its confirmations replaced
  count again as they did before, except any discarded since, even if it was confirmed twice, is
  outdated or was reported lost. The register falls to the lowest label that counts.
- If the label stood as its place's current one, it's to hang again on its own sheet, even if it had
  been lost before it was confirmed. A label that's due stays due, and a lost one stays lost.
- If a replaced label has been confirmed again since, `unconfirm` keeps what staff last said of it.
- `unconfirm` takes its codes in order, as if they were separate commands. So if a label on one
  sheet replaced a label on another, newer first is refused. Older first leaves the replaced label
  out and then brings it back, so it exits with 1, and a repeat of that command is refused.
- For a label that stopped counting and was confirmed again, `unconfirm` brings back what it
  replaced earlier only if no other label of its place was confirmed from then on. While the item
  doesn't have that place, confirming any other label of the item has the same effect.
- To `unconfirm`, a sheet's code means all of its labels that still count, even if it's in doubt. A
  label that was never confirmed, or is already taken back, succeeds and changes nothing.
- `unconfirm` refuses sheet 0 and its labels, and the own code of a label that no longer counts. It
  refuses a label that an earlier `unconfirm` brought back or an older build confirmed, by its own
  code or its sheet's, for as long as that label counts, even if it's confirmed again.
- An increase is never made in part: the register stays where it is until it can go all the way.
- While a print runs, a sheet that the printer hasn't taken can't be confirmed, unconfirmed,
  discarded or reprinted, and a second print waits. Other commands go ahead.
- A print's sheets are fixed when it starts, so no list, `unplace` or `cancel` stops a label that it
  has released. That label counts, but if the print dies, no later one repeats it.
- A printing program that can't be started, reads the terminal or leaves a process running leaves
  its sheet in doubt, like any other failure. In `print | PROGRAM`, its failure may go unnoticed.
- A sheet's number is never used again, so there can be gaps after a crash.
- A list is refused whole for one bad row, and a report for one bad code. `change` also refuses a
  repeated SKU, or a move onto one of that item's displays. `place` and `unplace` refuse an unknown
  SKU, and `unplace` a home.
- Lists are UTF-8 with commas, and other columns are ignored, though no two may share a name. A
  price is 0 or more, in whole cents. SKUs are compared exactly, so 007 isn't 7.
- One list may add both 007 and 7, if the store had neither. Only 0 to 9 count as digits there.
- A right-to-left character is any in the blocks that Unicode keeps for those scripts, digits and
  punctuation included. One that's cut out of a long name or SKU puts no marks on the page.
- A name that's wider than the label's 35 columns keeps its first 20, then `...`, then its last 12.
  A character, with its accents or as a joined emoji, is kept whole or not at all, and any column
  that's spare goes at the end of the line.
- A SKU that's too long for its label loses its end. A price is never shortened. A place that's too
  long is written as `at 12/101/10`, for its aisle, bay and shelf.
