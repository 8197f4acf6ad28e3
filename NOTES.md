# Notes

README.md explains the words that are used here.

## Rules that must always hold
1. The register never charges more than any label that might be hanging in any of an item's places,
   ended ones included, whenever the program is killed or the power fails. That includes a label
   that counted when it was reported lost, until staff discard it or confirm it afresh.
2. A price cut is safe in the register file before its label goes to the printer.
3. A price goes up only while every place that the item has holds a confirmed label for that very
   change, or for one that `cancel` has gone back to. Confirming an outdated label never raises it.
4. Every pending label is on exactly one current sheet, and sheets are in walking order. A print
   gives each place that's due a label exactly one, and an ended display none.
5. A label that may have been printed before is marked as a reprint, and never of another place's.
6. Nothing that a command reported as done is lost, and a list or a cancel is taken whole or not at
   all, even after a kill or a power cut.
7. `unconfirm` succeeds only if it left out no label of the sheets that it was given. The register
   file then charges no more than the labels that the mistake had replaced and that weren't
   discarded.
8. `unconfirm` never raises a price, never stops a label counting, and changes no other item.
9. `cancel` makes no label due and changes no other item, and repeating it changes nothing.
10. Confirming a sheet never confirms a cancelled label, or stops an unconfirmed one counting.
11. Each name, price, SKU and code stays within its own label.

## Other rules

### Lists
- Lists are UTF-8 with commas, and other columns are ignored, though no two may share a name. A
  price is 0 or more, in whole cents.
- A list is refused whole for one bad row, and `change` also refuses a repeated SKU. A display
  that's listed twice is added, or ended, once.
- One list may add both 007 and 7, if the store had neither. Only 0 to 9 count as digits there.
- A row that changes nothing takes no label. One that returns to the price on the shelf does, and is
  an increase like any other.
- An increase is never made in part: the register stays where it is until it can go all the way.
- A new item is taken to have no label yet, so its first price goes to the register at once. Items
  are never removed.
- A new display gets a label at the latest listed price, which is never marked as a reprint. An
  increase that's being held then waits for that label too.
- `To take down` has every label that counts in an ended display, even an outdated one.
- Sheet 0 is in the catalog's order.

### Printing
- Walking order is by the number of the aisle, then the bay, then the shelf.
- A pending label gets its sheet at the next `print`. Until then `status` counts it as to print.
- A sheet's number is never used again, so there can be gaps after a crash. The codes of a sheet
  that was never sent, and of its labels, are refused for good.
- While a print runs, a sheet that the printer hasn't taken can't be confirmed, unconfirmed,
  discarded or reprinted, and a second print waits. Other commands go ahead.
- A print's sheets are fixed when it starts, so no list stops a label that it has released. If the
  label is outdated by the time that the print dies, no later print repeats it.
- A printing program that can't be started leaves its sheet in doubt, like any other failure.
- A right-to-left character is any in the blocks that Unicode keeps for those scripts, digits and
  punctuation included. One that's cut out of a long name or SKU puts no marks on the page.
- A name that's wider than the label's 35 columns keeps its first 20, then `...`, then its last 12.
  A character, with its accents or as a joined emoji, is kept whole or not at all, and any column
  that's spare goes at the end of the line.
- A SKU that's too long for its label loses its end. A price is never shortened. A place that's too
  long is written as `at 12/101/10`, for its aisle, bay and shelf.

### Confirming, discarding and losing labels
- A report is refused whole for one bad code.
- A line that gives an item's next step gives that of the first place in walking order with a label
  to print or hang, whichever label the line is about.
- Either copy of a reprinted label can be confirmed. The other counts until it's discarded.
- A label that's confirmed only after a newer one was printed may have been hung last, so it counts
  until it's discarded, or a still newer one is confirmed. If the newer one was confirmed first,
  that is printed again. If a label is confirmed twice, the first time is the one that's kept.
- Confirming a label that was thought to be gone brings the register back down to it.
- Any label that counts can be reported lost, even one that's outdated or from sheet 0. No other
  label then replaces it, and `status` lists it. A sheet that's reported lost as a whole can still
  be confirmed or discarded as a whole.
- `reprint` prints nothing for a label that's outdated, or whose place another copy has taken.
  Confirming a label in a place that its item has left has none printed either.

### Taking back a confirmation
- The labels that a confirmation replaced come back as they were, even if its own label was
  confirmed twice, is outdated or was reported lost. If one of them has been confirmed again since,
  `unconfirm` keeps what staff last said of it.
- A label that stood as its place's current one is to hang again on its own sheet, even if it had
  been lost before it was confirmed.
- `unconfirm` takes its codes in order, as if they were separate commands. So if a label on one
  sheet replaced a label on another, newer first is refused. Older first leaves the replaced label
  out and then brings it back, so it exits with 1, and a repeat of that command is refused.
- For a label that stopped counting and was confirmed again, `unconfirm` brings back what it
  replaced earlier only if no other label of its place was confirmed from then on. While the item
  doesn't have that place, confirming any other label of the item has the same effect.
- `unconfirm` takes the code of a sheet that's in doubt.
- A label that an earlier `unconfirm` brought back, or an older build confirmed, is refused by its
  sheet's code as well as its own, for as long as it counts.

### Cancelling
- The copies of the labels that `cancel` goes back to are current again too. The labels of the
  cancelled lists are outdated, even one that says the same.
- A label is cancelled if it was printed after the confirmed label that `cancel` went back to in its
  place, and isn't a copy. In any other place, ended ones included, it's cancelled if it was printed
  after that label and has another price or name. It stays so unless a later `cancel` goes back to
  it.
- Once staff confirm a cancelled label by its own code, the next label in that place replaces it as
  usual, even if that one is confirmed by its sheet's code.
- `cancel` also goes back to a confirmed label that was only due a reprint, which is then no longer
  due, and to one that was left behind in a place that its item has returned to.
- If a place has several confirmed labels that agree, `cancel` treats them as copies of one label.
  The one that was printed last is taken to be up, and `status` lists the rest.
- `cancel` leaves a place alone if its current label stands confirmed. An item has nothing to cancel
  if all of its places do, but is still refused if its confirmed labels there disagree.
- A SKU that's given twice gets two lines. A refusal names the first SKU that can't be cancelled.
