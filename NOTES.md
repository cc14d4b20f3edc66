# Notes

## Open questions about the spec
- Should keys that are typed during a long `p` count as work? For now they wait until it's done, and are
  dropped if a signal ends the run first, since nobody would have seen what they did, or could undo it.

## Rules that must always hold
1. A tax starts from a whole that has what I nested under it, the self-inclusive taxes among itself and
   those that share with it, and nothing else. Its base is that whole × (100% + margin) × (100% - reduction).
2. A self-inclusive tax counts in its whole after its deduction, never below zero, and before its rounding.
3. Nothing is rounded except at a marked step.
4. The printed lines add up to the total.
5. A charge is billed once, however many tax bases it's in.
6. Self-inclusive rates that together reach 100% are refused, and a refused change changes nothing. Each
   counts as rate × (100% + margin) × (100% - reduction), whatever it deducts.
7. My saved work is never lost or overwritten without my being told.
8. An outline is refused, or an invoice left with no total, only for a reason that I'm told and that's true.
9. A move changes the bases of what I moved and nothing else, in that state alone, and is compared with
   the arrangement just before it.
10. No state, sample invoice or charge is removed by a removing key, and nothing that I wrote in a report
    is overwritten, unless I said yes to a question that named it.
11. A question that I decline, or never answer, changes neither my workbook nor any file.
12. Every workbook that an earlier version opened still opens, with the same amounts. One with no margin,
    reduction or deduction prints just as it did before there were any, apart from rows that rule 19 joins.
13. A tax is exactly its rate of its own base, less what it deducts, and never below zero, until it's
    rounded as marked.
14. A tax is deducted at most once, and only by a tax that it's nested under, whatever I edit afterward.
15. `a` changes only taxes of the selected one's name in other states, and no nesting, name or entered amount.
16. One `u` takes back all that one `a` did, in every state, previous arrangements included.
17. An amount on a page is whole, absent or marked as cut, however I scroll.
18. Printing never costs me work that would otherwise have been saved or printed.
19. A tax has one row in a comparison, whatever the case of its name.

## Other rules that a user would notice
- Self-inclusive rates count together on one base, nested, or side by side over one charge. Nested rates
  count together only once a charge is under them all.
- I mark each tax's rounding, and the total is always rounded.
- A negative nested sum gives no total, even with a reduction of 100%, and I'm told which base the
  discounts exceed.
- A deducted tax counts rounded only if it's marked. It's still billed in full, and stays in every base.
- Renaming a deducted tax keeps the deduction. A tax keeps its margin, reduction and deduction when it's
  edited, marked, moved, joined or split, and when its state is copied.
- The table of all states gives the whole of a deducted tax, even if the tax that deducts it was held at
  zero. A state with no total shows no rate, base or setting there, so it adds no row for one.
- Taxes include each other only by sharing a base.
- Every state has the same charges and sample invoices, and its own outline and rates.
- If several states can't take what `a` gives them, the first is named. For `a`, a state lacks a tax that's
  only in its previous arrangement, and taxes agree even if they spell what they deduct differently.
- A new charge starts outside every tax in the other states and in the previous arrangements. Removing a
  charge's last line in one state removes the charge everywhere.
- Removing a tax keeps what was nested under it. Taxes that share a base move together.
- The previous arrangement is the state's outline before its last change, whether that was to the
  nesting or to anything about a tax, even its name. It's saved, and is calculated on today's amounts.
- A new tax is rounded half up, and isn't self-inclusive. A base is never rounded.
- A tax that shares a base with a self-inclusive one starts from the same whole, even if it isn't
  self-inclusive itself. A rate that isn't self-inclusive may be 100% or more.
- If several nested sums are negative, the one that's named is the last in the outline.
- A discount is an amount, and not a percentage. An invoice whose discounts exceed all the rest has no total.
- Amounts have up to two places and no sign, and rates up to six. Either a comma or a point can be the
  decimal mark, but the amount 1.234 is in thousands, and 1,234 is refused.
- Two charges, two states, two sample invoices or two taxes of one state can't have the same name, even
  in different case. There's always at least one state and one sample invoice.
- Changing only a name's case counts as leaving it as it was. Copying a state keeps its taxes' names, even
  one that a form would refuse.
- If the invoice panels have no room for whole amounts, they leave out Previous, and then Change. At 80
  columns, amounts under a billion reais always fit. The worked page has both columns.
- If the first state in sight doesn't fit beside the rows' names, those are cut down to six columns, and
  then the state's name is cut. An amount is only cut once the rows' names are down to their marks.
- A row stays selected when I move it, and is selected again if I cancel or undo its move, or its `c`.
  Undoing a redo goes back to the row that was selected when I pressed `U`.
- If a save fails, or someone else has changed the file, the screen says so and the file is left alone.
  Work that's still unsaved at the end is printed as JSON, and the exit code is 1.
- Once a run has saved, it checks the file every second and at the end. Work that someone has replaced
  counts as unsaved, even if another run built on it, and a file that was removed is saved again.
- `p` first tries to save the workbook. A signal abandons the report, and may leave a hidden part of it
  beside the report's file, until a later `p`.
- A file that isn't a valid workbook is refused, and left alone.
- A paste declines a question, even if it's a y. The mouse doesn't answer one, and nor does a key that
  the program can't recognize, such as the keypad's 5 without Num Lock.
- A report is any file that begins with the report's heading. A yes replaces the report that's in the
  named file by then, even if it was edited again while the question was open.
