# Reviews

## 2027-01-07, at 9f96fa3

**No bug found.** The cases below that could hurt someone are for the owner to decide.

### What I tried, on the built program
- About 2,800 random runs of 70 steps, with lists, moves, displays, jammed prints, late reports and
  cancels. A third began on an older build's store. Where staff told the truth, the register was
  never above a real label. Where they didn't, nothing panicked. Following `status` and `show`
  always ended at the listed prices, and a cancel that was repeated at once changed nothing.
- About 55 odd lists: quotes, byte-order marks, line ends, decimal commas, huge numbers, and wide or
  invisible characters. Also lists from a pipe, the register file as a list, and odd codes and SKUs.
- Each of the store's files cut short, links to the folder and the register, a full or closed
  output, printing programs that are missing or slow, and a cancel and a second print during a
  print.
- 300 SIGKILLs at random moments in a cancel of 3,000 items. Each was taken whole or not at all.
- 50,000 items moved and repriced, and then reported by their own codes. `print` took 5 s, and every
  other command under half a second.

### For the owner to decide, worst first
Each starts with tea at 5.00 (0-01B) and jam at 3.00 (0-02C), both in aisle 1.

1. **Should a sheet's code confirm a cancelled label?** List tea at 6.00 and jam at 35.00, `print`,
   and `cancel jam`. `status` says that S1J has 1 label to hang. Hang tea's and `confirm S1J`. That
   confirms jam's 35.00 label too, forgets 0-02C, and asks for a new 3.00 label. A second
   `cancel jam` then **charges 35.00 while the shelf says 3.00**. README.md says to discard the
   cancelled label first, but the program doesn't insist.
2. **Should `unconfirm` of a sheet succeed when it can't take the mistake back?** List tea at 6.00,
   `print`, and `confirm S1J` by mistake. Do the same with 7.00 and S2T. `unconfirm S1J S2T` exits
   with 0 and **charges 6.00 while the shelf says 5.00**. It only notes that it left out a label,
   where that label's own code is refused with advice to list the shelf's price. The same happens
   after `confirm S1J`, `discard 1-01K`, `unconfirm S1J`. Leaving such labels out is what was asked
   for, but rule 8 in NOTES.md, as it's worded, promises 5.00.
3. **Should `cancel` trust a confirmation that `unconfirm` couldn't take back?** After the first
   case in 2, list tea at 5.00, as README.md advises. A `cancel tea` before its new label is
   confirmed puts the register back up to 6.00.
4. **Should a store that was restored from a backup be detected?** Copy the folder, list tea at
   4.00, `print`, and put the copy back. The register is at 5.00 with a 4.00 label out, and the next
   print uses the code 1-01K again. Only README.md warns of it. Likewise, as it says, nothing
   protects a label that hung at a display before `place`.
5. **Should `cancel` stop part of the way up?** List tea at 6.00, `print`, `reprint 0-01B` and
   `confirm S1J`, so that the lost label holds tea at 5.00. List 0.50 by mistake, and `cancel tea`.
   Tea sells at 0.50 until 0-01B is discarded, though no label says less than 5.00.
6. **Should `cancel` warn that a shelf may be left bare?** List jam at 35.00, `print`, and hang it
   in place of the old label. `cancel jam`, and discard 1-01K as `status` asks. Nothing is left to
   do, and jam has no label. Nor is one printed if `cancel` drops a reprint (the open question in
   NOTES.md), as it does for a label that was reported lost to a build from before `unconfirm`.
7. **Should a printing program be allowed to leave a process running?** With `--via` a script that
   runs `cat >> tray; sleep 5 </dev/null >/dev/null 2>&1 &` and exits with 0, the page comes out,
   but `print` fails with "its output may be truncated". Each retry prints that sheet again and
   fails again. That's safe, but neither the message nor README.md says what's wrong.
8. **Should `print > FILE` sync the file?** strace shows that it doesn't, though it syncs the state
   that says the sheets were taken. A power cut could lose the pages, and they'd need `reprint`.
9. **Should register.csv be allowed to be a link?** If it's a symbolic link out of the folder, a
   `change` exits with 1, as does every later command, and the register keeps its old prices. A hard
   link to it is left with the old prices, with no warning.

### What README.md calls proved
Every claim was still proved after either of these slips, which I made in a scratch copy. README.md
now lists both rules as only tested. The program itself keeps them.
- `unconfirm` forgets what the item's other confirmations replaced. Only `stet test --thorough`
  caught this one.
- `reprint` also has a label printed again that its code doesn't name. The tests caught it.

## 2027-01-07, a second review, at 24b53b0

**One bug found.** It only affects a store that has a name in a right-to-left script. Each case
below starts with tea at 5.00 (0-01B) and jam at 3.00 (0-02C), in that order in aisle 1.

### Bug: an Arabic or Hebrew name swaps names and prices with the label beside it
**Input.** Give `change` this list, and `print` it. Tea's new name is the Arabic word for tea.

```sh
printf 'sku,price,name\ntea,3.90,\330\264\330\247\331\212\njam,1.90,Plum jam\n' > today.csv
```

**The right answer.** Tea's label, 1-01K, has tea's name and 3.90, and jam's, 1-02L, has jam's name
and 1.90. Or else the list is refused. NOTES.md allows UTF-8, and SPEC.md says that the register
never exceeds a price on the shelf.

**What it did.** Both commands exit with 0, with no warning. The page's bytes are in the right
order, but this is how Pango, GTK's text layout library, draws them with its default settings:

```
|                            Plum jam |                        (tea's name) |
| 1.90                                | 3.90                                |
| SKU tea                             | SKU jam                             |
| aisle 1, bay 1, shelf 1       1-01K | aisle 1, bay 4, shelf 2       1-02L |
```

Once staff hang 1-01K in its place, **the shelf says 1.90 while the register charges 3.90**.

With Pango's automatic direction off, the prices stay put and the names still swap, so tea's name is
over 1.90. With FriBidi and the line forced left to right, two Hebrew names side by side swap too.
Ending the name with a left-to-right mark (U+200E) is no way round, since the list is then refused.
I saw this in a drawn page and in FriBidi's output, and had no real printer to try.

### What I tried, on the released program
- 5,400 runs with a SIGKILL, a SIGTERM, an I/O error or a full disk at one system call, going
  through the file calls of `init`, `change`, `place`, `unplace`, `print` and the four reports. Each
  was taken whole or not at all and could be repeated, and no label that came out was forgotten.
  Only errors that can't really happen upset it: a `close` that leaves the printer's pipe open, and
  a disk error from that pipe.
- Six staff and two prints at once for a minute: 5,000 lists, 2,800 labels and 39 killed prints.
  Each item ended with its last list's price as the listed one, no code came out twice, and the
  register was never found above a label.
- Five signals to a print, and a printing program's environment, descendants and terminal.
- Missing files, a store inside another, odd folder names, an empty catalog, the register file's
  owner and mode, and about 35 more odd lists.
- A year of daily lists, with and without confirmations, and `reprint` and recovery of 50,000
  labels. That print took 5 s, and the other commands on those stores at most 1.3 s.

### For the owner to decide, worst first
These follow on from the nine above, which were still open.

10. **Should `change` say when it adds an item?** Start with the SKU 007 at 5.00. List it at 4.00
    with its name and place, from a spreadsheet that has turned 007 into 7. `change` says "In the
    register: 1 price", as for any cut, and the label has the same name and place. Once it's hung
    and confirmed, **007 is charged 5.00 while the shelf says 4.00**, and `status` lists nothing.
    The item 7 can't be removed.
11. **Should `reprint` warn when it ignores a label?** List tea at 6.00, `print` and `confirm S1J`.
    Then `reprint 0-01B`, since the old label had fallen off and was never binned. It exits with 0
    and says "outdated; register 6.00", with a 5.00 label about that `status` doesn't list. The same
    two reports in the other order hold tea at 5.00. The earlier ticket asked for this, but
    README.md says that lost labels still count, and that reports may be out of order.
12. **Should `init` refuse a folder that already has a `sheets` folder?** It overwrites somebody
    else's `sheets/0` with no warning, and the first `print` does the same to `sheets/1`. It does
    refuse a folder where somebody else has a `state`, `last-sheet` or `register.csv`.
13. **Should a long name lose its end?** "Organic extra virgin olive oil cold pressed 500ml" comes
    out as "Organic extra virgin olive oil c...", so the label doesn't say which size it prices.
14. **Should README.md warn against `print | PROGRAM`?** If that program fails without reading a
    short print, `print` still exits with 0, and `status` lists the sheets to hang. They need
    `reprint`. `--via` does notice the failure.
15. **Should a printing program be able to ask for a password?** One that reads the terminal is
    stopped, and its sheet is left in doubt. That's safe, and the message says why, but README.md
    doesn't mention it.

## The owner's answers to both reviews
The bug is fixed, and so are questions 1, 2, 10 and 13. The other questions are settled as built.
README.md and NOTES.md have today's rules.
