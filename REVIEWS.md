# Reviews

## 2027-01-08, at a8b8625
There are two bugs, both in how invoices are compared. I saw no wrong tax or total, and no panic.

**What I tried,** in the built program on a terminal:
- `a` with other spellings, states that lack the tax, both kinds of refusal, twice in a row, and a restart.
- Odd amounts and rates, and the largest; pastes; and clicks behind a form and a question.
- 60 random runs of 500 keys, forms, clicks and resizes, with odd names. Each workbook opened again.
- A file that was cut short, empty, doubled, edited by hand, linked, or replaced while in use; two runs at
  once; a report with the workbook's path; and four signals just after an edit.
- 27 states with 203 charges and 50 invoices. An edit, `a` and `v` each took about 0.1 s, and `p` took 7 s.

### Bugs
**1. The comparisons take one tax for two if its name differs in case.**
- Input: open a copy of examples/two-states.json, turn to Bahia, rename ICMS to "Icms", and press `v`.
- Right answer: one row for ICMS, with 229,79 for São Paulo and 303,36 for Bahia. It's the same tax, since
  README.md says that names match whatever their case and that each state keeps its own spelling.
- What it did: the table, and `--print` too, shows that each state lacks the other's tax:

      R$      São Paulo    Bahia
      ICMS       229,79        -
      …
      Icms            -   303,36

  The ticket's own case 6 ends this way. Just after `a` has made ICMS-ST the same in Minas, the ICMS-ST row
  has "-" for Minas, like the two states that really lack it. Its 212,20 is 22 rows further down.
- The Previous and Change columns do it too. In São Paulo, move Freight under ICMS, and rename ICMS to
  "Icms". They show Icms +251,74 and ICMS -251,74. There should be one row with no change, since NOTES.md
  says that changing only a name's case counts as leaving it as it was.

**2. Scrolling the table of all states cuts the first digits off amounts, with no mark.**
- Input: open a copy of examples/two-states.json at 80 by 28. With `s`, add Pará, Acre, Goiás, Ceará and
  Piauí. Press `v`, and → twice.
- Right answer: Bahia's total is 1.627,77, its IPI 147,98, its Discount -50,00 and its difference +123,49.
  An amount should be whole, absent or marked as cut, as at the right edge, or it reads as another amount.
- What it did: under the whole heading "Bahia", it shows 27,77, 47,98, 50,00 and 23,49. The rows' names have
  scrolled away too. Only four states fit in 80 columns, so anyone with 27 has to scroll.

### For the owner to decide
I saw each of these. They follow the ticket or NOTES.md, but could hurt.
1. **Should a slip of `a` be recoverable after quitting?** In the example, press `a` on ICMS, then change IPI
   to 6,5%, press `a` and quit. Bahia's own 20,5% is nowhere in the file, and there's nothing to undo. With 27
   states, that's 26 rates lost to one key, which is next to `s` and `q`.
2. **Should work that can't be saved go to a second file?** Make an edit, replace the file from outside, and
   close the terminal while the screen says "Not saved". The work is printed to a terminal that's gone, so
   it's lost. After `q`, Ctrl-C or SIGTERM it's on the screen, to be copied by hand.
3. **Should a run that only looks be told that the file has changed?** Open the example, replace the file
   with one in which IPI is 6,5%, and press `p`. The report has the old 1.504,28, with no warning.
4. **Should adding a charge under a tax replace the previous arrangement?** Move Freight under ICMS, and
   then add a charge of 0,00 under ICMS. The comparison with 1.504,28 is gone, and both totals are 1.538,43.
