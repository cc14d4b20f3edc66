# Reviews

## 2027-01-08, at a8b8625
There are two bugs, both in how invoices are compared. I saw no wrong tax or total, and no panic.

**What I tried,** in the built program on a terminal:
- `a` with other spellings, states that lack the tax, both kinds of refusal, twice in a row, and a restart.
- Odd amounts and rates, and the largest; pastes; and clicks behind a form and a question.
- 60 random runs of 500 keys, forms, clicks and resizes, with odd names. Each workbook opened again.
- A file that was cut short, empty, doubled, edited by hand, linked, or replaced while in use; two runs at
  once; a report with the workbook's path; and four signals just after an edit.
- 27 states with 203 charges and 50 invoices. An edit, `a` and `v` each took about 0.1 s, and `p` took 7 s.

### Bugs
**1. The comparisons take one tax for two if its name differs in case.**
- Input: open a copy of examples/two-states.json, turn to Bahia, rename ICMS to "Icms", and press `v`.
- Right answer: one row for ICMS, with 229,79 for São Paulo and 303,36 for Bahia. It's the same tax, since
  README.md says that names match whatever their case and that each state keeps its own spelling.
- What it did: the table, and `--print` too, shows that each state lacks the other's tax:

      R$      São Paulo    Bahia
      ICMS       229,79        -
      …
      Icms            -   303,36

  The ticket's own case 6 ends this way. Just after `a` has made ICMS-ST the same in Minas, the ICMS-ST row
  has "-" for Minas, like the two states that really lack it. Its 212,20 is 22 rows further down.
- The Previous and Change columns do it too. In São Paulo, move Freight under ICMS, and rename ICMS to
  "Icms". They show Icms +251,74 and ICMS -251,74. There should be one row with no change, since NOTES.md
  says that changing only a name's case counts as leaving it as it was.

**2. Scrolling the table of all states cuts the first digits off amounts, with no mark.**
- Input: open a copy of examples/two-states.json at 80 by 28. With `s`, add Pará, Acre, Goiás, Ceará and
  Piauí. Press `v`, and → twice.
- Right answer: Bahia's total is 1.627,77, its IPI 147,98, its Discount -50,00 and its difference +123,49.
  An amount should be whole, absent or marked as cut, as at the right edge, or it reads as another amount.
- What it did: under the whole heading "Bahia", it shows 27,77, 47,98, 50,00 and 23,49. The rows' names have
  scrolled away too. Only four states fit in 80 columns, so anyone with 27 has to scroll.

### For the owner to decide
I saw each of these. They follow the ticket or NOTES.md, but could hurt.
1. **Should a slip of `a` be recoverable after quitting?** In the example, press `a` on ICMS, then change IPI
   to 6,5%, press `a` and quit. Bahia's own 20,5% is nowhere in the file, and there's nothing to undo. With 27
   states, that's 26 rates lost to one key, which is next to `s` and `q`.
2. **Should work that can't be saved go to a second file?** Make an edit, replace the file from outside, and
   close the terminal while the screen says "Not saved". The work is printed to a terminal that's gone, so
   it's lost. After `q`, Ctrl-C or SIGTERM it's on the screen, to be copied by hand.
3. **Should a run that only looks be told that the file has changed?** Open the example, replace the file
   with one in which IPI is 6,5%, and press `p`. The report has the old 1.504,28, with no warning.
4. **Should adding a charge under a tax replace the previous arrangement?** Move Freight under ICMS, and
   then add a charge of 0,00 under ICMS. The comparison with 1.504,28 is gone, and both totals are 1.538,43.

## 2027-01-08, a second review, at 382b689
There are four more bugs. The first loses work, but only in a rare case, and the other three are small. I saw
no wrong tax or total, and no panic. The code hasn't changed, so the two bugs above are still open.

**What I tried,** in the built program, where the first review didn't say that it had looked:
- Ending a run during a long `p`; Ctrl-Z just after an edit; and saving while a form or a question is open.
- Clicks and Esc during a move, shared bases, a charge with two lines, and redo after turning to another state.
- Several forms typed ahead, a form of 44 fields, odd spaces and accents in names, and a screen of 12 rows.
- 21 files with odd numbers, fields or encodings; and a report that's a pipe, a folder, an empty file or a link.
- By hand: rates that come to 99,999999%, or to 100% by a margin and a reduction; a tie under each
  rounding; and two self-inclusive taxes that both deduct, with one held at zero.

### Bugs
**1. Closing the terminal, or SIGTERM, during a long `p` loses work that isn't saved yet.**
- Input: 27 copies of the example's Bahia, each with a previous arrangement, with 200 more prices beside
  Goods, and 100 invoices. `p` takes about 14 s on it. Press `i` on IPI, and `p` 0.15 s later. After two
  seconds, close the terminal or send SIGTERM.
- Right answer: the edit is in the file. README.md says, under "What's proved", that after a signal the
  changes are saved or the program tries to print them. See also rule 7 of NOTES.md.
- What it did: the screen said "IPI now counts toward its own base", but the file never got the edit. The
  program ended about 5 s after the signal. After SIGTERM it said "stopped: the grace period after a signal
  ran out", with no workbook and no word of unsaved work. With 1.5 s between `i` and `p`, the edit was saved.
- It needs no quick keys if saving has failed. Change the file from outside, press `i`, wait for "Not saved",
  press `p`, and send SIGTERM. The work is neither saved nor printed. Without the `p`, it's printed.

**2. During a move, a click on a tax marked `&` chooses a different base.**
- Input: open a copy of examples/two-states.json. Press End, and add ISS at 5% with `t`. Press Home, and add
  Insurance at 10,00 with `f`. Press `m`, click "& COFINS", and press Enter.
- Right answer: Insurance goes under PIS & COFINS, for a total of 1.524,07, as it does after a click on PIS.
- What it did: it previewed ISS and moved Insurance there, for 1.519,78. A second click on the same row,
  before Enter, does choose PIS & COFINS. If there's no tax further down, the click does nothing.

**3. A move says that a charge is outside every tax while it's still taxed.**
- Input: in the example, add ISS over Freight as above. With `c`, count Goods under ISS too, and press ←.
- Right answer: a message that Goods has left ISS, since it's still under IPI, ICMS, PIS and COFINS.
- What it did: it said "Moved Goods outside every tax." The amounts are right.

**4. Canceling a move selects another tax.**
- Input: in the example, select COFINS, and press `m`, Esc and `i`.
- Right answer: Esc cancels, so COFINS is still selected and `i` changes it, for a total of 1.494,25.
- What it did: Esc selected PIS, so `i` changed PIS, for 1.501,96. Moving COFINS with ← also selects PIS.

### For the owner to decide
1. **Should several presses of `r` count as one change?** Going from half up to down takes two, and each
   replaces the previous arrangement. So the report compares down with half even, which she only passed by.
2. **Should redo turn to the state that it changes?** Press `i` on São Paulo's IPI, then Tab, `u` and `U`.
   Undo turns to São Paulo, but redo turns back to Bahia, and says "Redone." where nothing has changed.
3. **Should `--print --report FILE` write that file, or be refused?** It prints to standard output, writes
   no file and exits with 0, so an old report in FILE could be taken for a new one.
