# Reviews

## 2027-01-07, at 9f96fa3

**No bug found.** The cases below that could hurt someone are for the owner to decide.

### What I tried, on the built program
- About 2,800 random runs of 70 steps, with lists, moves, displays, jammed prints, late reports and
  cancels. A third began on an older build's store. Where staff told the truth, the register was
  never above a real label. Where they didn't, nothing panicked. Following `status` and `show`
  always ended at the listed prices, and a cancel that was repeated at once changed nothing.
- About 55 odd lists: quotes, byte-order marks, line ends, decimal commas, huge numbers, and wide or
  invisible characters. Also lists from a pipe, the register file as a list, and odd codes and SKUs.
- Each of the store's files cut short, links to the folder and the register, a full or closed
  output, printing programs that are missing or slow, and a cancel and a second print during a
  print.
- 300 SIGKILLs at random moments in a cancel of 3,000 items. Each was taken whole or not at all.
- 50,000 items moved and repriced, and then reported by their own codes. `print` took 5 s, and every
  other command under half a second.

### For the owner to decide, worst first
Each starts with tea at 5.00 (0-01B) and jam at 3.00 (0-02C), both in aisle 1.

1. **Should a sheet's code confirm a cancelled label?** List tea at 6.00 and jam at 35.00, `print`,
   and `cancel jam`. `status` says that S1J has 1 label to hang. Hang tea's and `confirm S1J`. That
   confirms jam's 35.00 label too, forgets 0-02C, and asks for a new 3.00 label. A second
   `cancel jam` then **charges 35.00 while the shelf says 3.00**. README.md says to discard the
   cancelled label first, but the program doesn't insist.
2. **Should `unconfirm` of a sheet succeed when it can't take the mistake back?** List tea at 6.00,
   `print`, and `confirm S1J` by mistake. Do the same with 7.00 and S2T. `unconfirm S1J S2T` exits
   with 0 and **charges 6.00 while the shelf says 5.00**. It only notes that it left out a label,
   where that label's own code is refused with advice to list the shelf's price. The same happens
   after `confirm S1J`, `discard 1-01K`, `unconfirm S1J`. Leaving such labels out is what was asked
   for, but rule 8 in NOTES.md, as it's worded, promises 5.00.
3. **Should `cancel` trust a confirmation that `unconfirm` couldn't take back?** After the first
   case in 2, list tea at 5.00, as README.md advises. A `cancel tea` before its new label is
   confirmed puts the register back up to 6.00.
4. **Should a store that was restored from a backup be detected?** Copy the folder, list tea at
   4.00, `print`, and put the copy back. The register is at 5.00 with a 4.00 label out, and the next
   print uses the code 1-01K again. Only README.md warns of it. Likewise, as it says, nothing
   protects a label that hung at a display before `place`.
5. **Should `cancel` stop part of the way up?** List tea at 6.00, `print`, `reprint 0-01B` and
   `confirm S1J`, so that the lost label holds tea at 5.00. List 0.50 by mistake, and `cancel tea`.
   Tea sells at 0.50 until 0-01B is discarded, though no label says less than 5.00.
6. **Should `cancel` warn that a shelf may be left bare?** List jam at 35.00, `print`, and hang it
   in place of the old label. `cancel jam`, and discard 1-01K as `status` asks. Nothing is left to
   do, and jam has no label. Nor is one printed if `cancel` drops a reprint (the open question in
   NOTES.md), as it does for a label that was reported lost to a build from before `unconfirm`.
7. **Should a printing program be allowed to leave a process running?** With `--via` a script that
   runs `cat >> tray; sleep 5 </dev/null >/dev/null 2>&1 &` and exits with 0, the page comes out,
   but `print` fails with "its output may be truncated". Each retry prints that sheet again and
   fails again. That's safe, but neither the message nor README.md says what's wrong.
8. **Should `print > FILE` sync the file?** strace shows that it doesn't, though it syncs the state
   that says the sheets were taken. A power cut could lose the pages, and they'd need `reprint`.
9. **Should register.csv be allowed to be a link?** If it's a symbolic link out of the folder, a
   `change` exits with 1, as does every later command, and the register keeps its old prices. A hard
   link to it is left with the old prices, with no warning.

### What README.md calls proved
Every claim was still proved after either of these slips, which I made in a scratch copy. README.md
now lists both rules as only tested. The program itself keeps them.
- `unconfirm` forgets what the item's other confirmations replaced. Only `stet test --thorough`
  caught this one.
- `reprint` also has a label printed again that its code doesn't name. The tests caught it.
