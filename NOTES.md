# Notes

## Rules that must always hold
1. A tax is exactly its rate of its own base, less what it deducts, and never below zero, until it's
   rounded as marked. That base is its whole × (100% + margin) × (100% - reduction). The whole has what I
   nested under the tax, the self-inclusive taxes among itself and those that share with it, and nothing
   else. Those count after their deductions, never below zero, and before their rounding.
2. Nothing is rounded except at a marked step.
3. The printed lines add up to the total.
4. A charge is billed once, however many tax bases it's in.
5. Self-inclusive rates that together reach 100% are refused. Each counts as
   rate × (100% + margin) × (100% - reduction), whatever it deducts.
6. A tax is deducted at most once, and only by a tax that it's nested under, whatever I edit afterward.
7. An outline is refused, or an invoice left with no total, only for a reason that I'm told and that's
   true. A refused change changes nothing.
8. A move changes the bases of what I moved and nothing else, in that state alone, and is compared with
   the arrangement just before it.
9. `a` changes only taxes of the selected one's name in other states, and no nesting, name or entered
   amount. One `u` takes back all that it did, in every state, previous arrangements included.
10. My saved work is never lost or overwritten without my being told, and printing never costs me work
    that would otherwise have been saved or printed.
11. No state, sample invoice or charge is removed by a removing key, and nothing that I wrote in a report
    is overwritten, unless I said yes to a question that named it. A question that I decline, or never
    answer, changes neither my workbook nor any file.
12. Every workbook that an earlier version opened still opens, with the same amounts.
13. An amount on a page is whole, absent or marked as cut, however I scroll.
14. A tax has one row in a comparison, whatever the case of its name.

## Other rules that a user would notice
### The calculation
- Self-inclusive rates over one charge count together whether they're nested or side by side. Nested rates
  count together only once a charge is under them all. A rate that isn't self-inclusive may be 100% or more.
- A tax that shares a base with a self-inclusive one starts from the same whole, even if it isn't
  self-inclusive itself. Sharing a base is the only way for taxes to include each other.
- A negative nested sum gives no total, even with a reduction of 100%. I'm told which base the discounts
  exceed, and of several, it's the last in the outline.
- A discount is an amount, and not a percentage.

### Editing
- A new tax is rounded half up, and isn't self-inclusive.
- A tax keeps its margin, reduction and deduction when it's edited, marked, moved, joined or split, and
  when its state is copied.
- Removing a tax keeps what was nested under it. Taxes that share a base move together.
- A new charge starts outside every tax in the other states and in the previous arrangements.
- Any change to a tax replaces the previous arrangement, even a new name. That arrangement is calculated
  on today's amounts.
- If several states can't take what `a` gives them, the first is named. For `a`, a state lacks a tax that's
  only in its previous arrangement, and taxes agree even if they spell what they deduct differently.
- Amounts have up to two places and no sign, and rates up to six. Either a comma or a point can be the
  decimal mark, but the amount 1.234 is in thousands, and 1,234 is refused.
- Names that differ only in case are one name, so changing only a name's case counts as leaving it as it
  was. Copying a state keeps its taxes' names, even one that a form would refuse.

### The screen
- The table of all states gives all of a deducted tax, even if the tax that deducts it was held at zero.
  A state with no total shows no rate, base or setting there, so it adds no row for one.
- If the invoice panels have no room for whole amounts, they leave out Previous, and then Change. At 80
  columns, amounts under a billion reais always fit. The worked page has both columns.
- If the first state in sight doesn't fit beside the rows' names, those are cut down to six columns, and
  then the state's name is cut. An amount is only cut once the rows' names are down to their marks.
- A row stays selected when I move it, and is selected again if I cancel or undo its move, or its `c`.
  Undoing a redo goes back to the row that was selected when I pressed `U`.
- A paste declines a question, even if it's a y. The mouse doesn't answer one, and nor does a key that
  the program can't recognize, such as the keypad's 5 without Num Lock.

### Files
- A file that isn't a valid workbook is refused, and left alone.
- If a save fails, or someone else has changed the file, the screen says so and the file is left alone.
  Work that's still unsaved at the end is printed as JSON, and the exit code is 1.
- Once a run has saved, it checks the file every second and at the end. Work that someone has replaced
  counts as unsaved, even if another run built on it, and a file that was removed is saved again.
- `p` first tries to save the workbook. A signal abandons the report, and may leave a hidden part of it
  beside the report's file, until a later `p`.
- A report is any file that begins with the report's heading. A yes replaces the report that's in the
  named file by then, even if it was edited again while the question was open.
