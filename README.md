# Tax Base Nesting

This is a full-screen terminal program for explaining why the same goods give different invoice totals in
different states of Brazil. You nest prices, freight and discounts under the taxes that apply to them. It
recalculates your sample invoices beside the previous arrangement, and prints a worked calculation for
each one. It knows no rates of its own, so you enter them all.

Your work is kept in one file, called a workbook. Its states share the same charges and sample invoices,
and each has its own outline of taxes and rates.

## Try it
Build the program, and open a copy of the example, whose rates are only illustrations. The terminal needs
at least 60 columns, and 80 are better.

    stet release -o out/taxnest
    cp examples/two-states.json book.json
    out/taxnest book.json

Press End to select Freight, `m` to pick it up, and ↓ twice to see what putting it under ICMS would do.
The top of the screen then shows this:

    ╭ Outline ─────────────────────────╮╭ Small order ─────────────────────────────╮
    │Invoice total ≈                   ││R$            Previous        Now   Change│
    ││ IPI 10% ≈                       ││Goods         1.000,00   1.000,00         │
    ││ │ ICMS 18% incl. ≈              ││Freight         100,00     100,00         │
    ││ │ │ PIS 1,65% incl. ≈           ││Discount        -50,00     -50,00         │
    ││ │ │ & COFINS 7,6% incl. ≈       ││IPI             127,66     139,86   +12,20│
    ││ │ │ │ Goods                     ││ICMS            229,79     251,74   +21,95│
    ││ │ │ │ Discount                  ││PIS              17,27      17,27         │
    │» Freight                         ││COFINS           79,56      79,56         │
    │                                  ││Total         1.504,28   1.538,43   +34,15│

Press Enter to make the move, and `q` to quit. The workbook is saved as it changes. This command then
prints every worked calculation, step by step, in both arrangements:

    out/taxnest book.json --print

To start a workbook of your own, name a file that isn't there yet.

## What you can trust
**The arithmetic is proved,** for every invoice that has a total. Each tax is worked out in exact fractions
from what you nested under it and any self-inclusive taxes on its base, and is rounded only if it's marked.
A charge is billed once, and an invoice's lines add up to its total. Self-inclusive rates that together
reach 100% are refused. It's also proved that a move changes only the bases of what you moved, and that one
undo takes an edit back.

**What you see, and what reaches the disk, are only tested.** That covers the text on the screen and in
the report, every comparison, reading the numbers that you type, which edit a key makes, and saving.

[What's proved](#whats-proved) and the two sections after it give all of this in full.

## The outline and its keys
- A tax's base is everything nested under it, including other taxes, before any margin or reduction.
- `incl.` marks a tax that counts toward its own base, and `&` one that shares the base above it. In the
  example, PIS and COFINS are both taken of (Goods - Discount) ÷ (100% - 1,65% - 7,6%).
- `≈` marks a step that rounds to the centavo, as the total always does. A tax marked `exact` is carried
  onward unrounded. If that leaves the printed lines short of the total, or over it, a "Rounding
  difference" line says so.
- The previous arrangement is the state's outline from just before its last change.

| Keys | What they do |
|-|-|
| ↑ ↓, ← → | Select a row; take it out of its tax, or nest it under the tax beside it |
| `m`, `c` | Move a row under any tax; count a charge under another tax as well |
| `t`, `g`, `f`, `d` | Add a tax over the selected row; add a price of goods, a freight or a discount |
| `i`, `r`, `j` | Mark a tax as self-inclusive; change its rounding; share a base, or stop sharing |
| `b` | Give a tax a margin, a reduction, or another tax to deduct |
| `a` | Make a tax the same in every state that has it |
| Enter, `x`, `u`, `U` | Edit, remove, undo, redo |
| `[` `]`, `n`, `N`, `D` | Turn to another sample invoice; add, edit or remove one |
| Tab, `s`, `S`, `X` | Turn to another state; copy, rename or remove one |
| `w`, `v` | Show this invoice's worked calculation; show it in every state |
| `p` | Print every worked calculation to worked-calculations.txt, or the file that `--report` names |
| `?`, `q` | Help; quit. The workbook is saved as it changes |

## Limits
- A form cuts a field's name that's over 40 columns wide, or sooner if the screen has fewer than 80.
- Undo ends when you quit, even for `a`. The file keeps only one previous arrangement for each state.
- A run that only looks doesn't notice if the file is changed, and goes on showing and printing what it read.
- `--report` is only for `p`. `--print` always prints to standard output, and leaves that file alone.
- Keys that you type during a long `p` wait for it, and are dropped if a signal ends the run first.
- Moving one of a charge's lines to the top level says "outside every tax", even if another of its lines
  is still taxed. The amounts are right.

## Margins, reductions and deductions
examples/special-bases.json shows tax substitution (ICMS-ST), a reduced base and the rate differential
(DIFAL). On a tax, `b` opens the form for them:

| Field | What it takes | To clear it |
|-|-|-|
| Margin | A percentage | `0` |
| Reduction | A percentage of at most 100 | `0` |
| Less | The name of a tax to deduct, in any case | `-`, or more dashes if a tax has that name, as the form says |

- A tax starts from a *whole*: what's nested under it, plus the self-inclusive taxes among itself and
  those that share with it. They count after their deductions, and before their rounding.
- Its base is that whole × (100% + margin) × (100% - reduction). The worked calculation just says "base"
  for a whole where no tax has either.
- The tax is its rate of its base, less the deducted tax, or zero if that's negative. Then it's rounded.
- A deducted tax has to be nested under the one that deducts it, and no other may deduct it too. Any
  change that would break that is refused. It's still billed in full.
- Toward the limit of 100%, a self-inclusive rate counts as rate × (100% + margin) × (100% - reduction).

A `*` marks a tax that has any of these, as in `*ICMS-ST 18% ≈ margin 40%, less ICMS`. If the row is cut
off, select it to read them below. A workbook that uses them doesn't open in an earlier version.

## The same tax in every state
When a federal tax changes, edit it in one state and press `a`. The tax of that name in every other state
gets its rate, whether it's self-inclusive, its rounding, and its margin, reduction and deduction. A
setting that it lacks is cleared in them. The message says how many states changed, and how many lack it.

- Names match whatever their case, and each state keeps its own spelling, of the deducted tax too.
- Each tax stays where it is in its outline, and a state that lacks the tax doesn't gain it.
- In each state that changes, the outline from just before becomes the previous arrangement.
- One `u` takes all of it back. If there's nothing to change, the message says why, and you can still redo.
- If a state can't take the tax, nothing changes anywhere, and the message names the state and the reason:
  its self-inclusive rates would reach 100%, or the tax to deduct isn't nested there or is already deducted.
- It's a copy, made once. Editing the tax afterward changes that state alone.

## Details
**The mouse.** During `m` or `c`, ↑ and ↓ go from base to base. Clicking a tax chooses its base, and
clicking a charge leaves the choice alone.

**Scrolling.** In the table of all states, the rows' names stay in sight, and ← and → go one state at a
time. A line below it says how many more there are on each side. On any page, a `…` marks where text has
been cut.

**Spelling.** A tax has one row in a comparison, whatever the case of its name. Across states, it's
spelled as in the first state that has an amount for it. Beside a previous arrangement, it's spelled as
now, or as previously if there's no total now.

**Asking first.** `p` prints at once if there's no file, or it holds just what this run last printed or is
about to print. It asks before replacing any other report, and never replaces a file that isn't a report.

The program also asks before removing a state, a sample invoice, or a charge's last line in a state, which
takes the charge from every state and invoice. One undo brings any of them back.

At a question, `y` or `Y` goes ahead and Ctrl-C quits. Any other key declines, and does nothing else.

**Names.** A form won't give a charge the name of a tax in any state's outline, present or previous, or a
tax the name of a charge, or either of them "Total", "= Total" or "Rounding difference", whatever the
case. A saved workbook that already has such a name still works, and a form may leave that name as it is.

## What's proved
**The calculation.** On every invoice that has a total:
- A tax's whole has just the charges and taxes that are nested under it, each once, and the
  self-inclusive taxes among itself and those that share its base. These last count after their
  deductions, and unrounded. Its base is exactly that whole, with its own margin and reduction.
- The tax is exactly its rate of that base, less the tax that it deducts, or zero if that's negative.
- A tax goes into other bases, a deduction and the total unrounded, unless it's marked, and then it's
  rounded as marked. The total is the exact sum, rounded half up.
- Each charge has one line, at the amount that was entered, however many lines it has in the outline.
- The lines, with any rounding difference, add up to the total.
- No tax and no total is negative.

An invoice has a total unless what's nested under a tax, or everything, adds up to less than zero, and
then the reason given is true. If the discounts don't exceed the other charges, under any tax or overall,
there's always a total.

**What's refused.** Once its names and numbers have been read, every change and every file is checked.
The checks refuse just these, and the rule that they give as the reason really is broken:
- An outline whose self-inclusive rates, with their margins and reductions, reach 100% on one base or
  over one charge, that has two taxes of one name, or that nests a line under anything but a tax.
- An outline in which a tax deducts anything but a tax nested under it, or two deduct the same one.
- A workbook with no state or no sample invoice; with two charges, states or sample invoices of one
  name; with a charge that hasn't one amount for each invoice; or with an outline, present or previous,
  that lacks one of the charges or has another.
- A charge that's given another charge's name. The reason given is always that the name is taken.

**Names.** A name clashes if both a charge and a tax have it, or if either is called "Total", "= Total"
or "Rounding difference". No form makes a name clash that didn't before, and a name is refused for a
clash only if it would have one. If the refusal names a state, that state has the tax. It names a
previous arrangement only if no present one has the tax.

**Editing.** When an edit is accepted:
- A move takes a row and what's under it out of their old outer bases and into the new ones. Nothing
  else enters or leaves any base, and no name, rate or mark changes.
- Adding, removing or editing a row, and joining or splitting a base, leave the other rows nested as
  they were.
- Adding, renaming or removing a charge touches only that charge's lines, in every outline. But adding
  one under a tax is also a move, so it replaces that state's previous arrangement.
- Renaming a tax changes only its name, there and in the tax that deducts it.
- Apart from `a`, a change to a state's nesting or taxes changes no other state and no entered amount,
  and the outline from just before it becomes the previous arrangement.
- A move gives the outline that was previewed.
- `a` makes the tax of that name in every other state just like the selected one, in that state's own
  spelling. Each state that it changes gets its old outline as the previous arrangement. No other tax,
  nesting, name, entered amount or previous arrangement changes, and nor does the selection.
- One undo brings back the workbook from before the edit.

An edit that's reported as refused, from a key or a form, changes nothing but the message. On a tax,
`a` is only refused for another state that can't take it under the rules for outlines. If it changes
nothing, what can be undone and redone stays as it was. What its message says is only tested.

**Questions.** Asking to remove a state, a sample invoice or a charge's last line changes no workbook.
Declining closes the question and changes nothing else. Agreeing removes what the question is about,
and no other state, sample invoice or charge. Which key does which, and what a question says, are only
tested.

**Saving.** A workbook's JSON reads back as the same workbook. When the screen closes, by a key, a signal
or a failure of the terminal, either your changes are saved as far as the program knows, or it tries to
print the workbook and fails. If the terminal has been closed, that print goes nowhere, and the unsaved
work is lost. What a save puts in the file, and noticing that it's since been replaced, are only tested.
So is getting that far in the five seconds that the program has after a signal, even during `p`.

## Where the proofs stop
- They cover calls that finish, so they don't rule out a panic or running out of memory. That the search
  for which self-inclusive taxes are held at zero always finishes is only tested.
- They end at one invoice's numbers. The text that shows them is only tested, and so is every comparison
  between states or with the previous arrangement.
- They say what an edit does to the row that it's given. That a key or a form makes the edit you meant,
  to the row you selected and with the values you typed, is only tested.
- They take as given which rounding each mark names, how many of a rate's units make 100%, and which
  names the Unicode library counts as the same.

## What's only tested, or checked as it runs
- The printed report. test/model.py works out 2,300 random workbooks with a separate model, and compares
  every line that the built program prints: the worked steps, the invoices, the Previous and Change
  columns, and the table of all states. Its taxes' names differ in case from outline to outline.
- That a fair edit isn't refused. src/small_outlines.tests tries moves, additions, removals, splits and
  joins on some 13,000 outlines of up to five lines, and with a deduction on those of up to four.
- The keys and the screen. After each key of a random run, src/sessions.tests checks what changed, and
  the numbers in the invoice panels, the worked page and the totals of all states. src/view.tests
  checks that the selected state is named.
- That the invoice panels show amounts whole from 60 columns up, in src/invoice_view.tests, and that a
  form shows names whole from 80, in src/form_view.tests.
- That an amount on a page is whole, absent or marked as cut. src/pages.tests scrolls every page of
  generated workbooks, and reads back each row.
- Which row is selected during a move and after it. src/moving.tests tries every row and base of one outline.
- That a form accepts a name that's left as it was, and refuses one more use of a name that already clashes.
- That `p` asks before it replaces a report, and that a question changes no file without a yes.
  src/questions.tests runs the whole program while the report is edited, replaced and removed.
- That printing costs no work. src/printing.tests ends runs while the report's disk is stalled, and
  test/long_print.py ends the built program while it's working out a large report.
- That a rounding difference is at most half a centavo for each unrounded tax and for the total.
- Reading typed numbers, and which names and rates a refusal quotes.
- What reaches the disk: saving as you work, a failing disk, a crash, a power cut, several runs that
  save at once, a file that's replaced or removed meanwhile, and leaving someone else's file alone. Also
  the text that's printed for unsaved work.
- That a fraction keeps its value when it's reduced is checked on every call.

## The code
| In src/ | What it has |
|-|-|
| fraction, numbers, names, clashes | Exact arithmetic, and what the user may type |
| outline, edits | The outline, its rules and the changes to it |
| steps, invoice | The calculation and its claims, and the titles of an invoice's own lines |
| proofs/ | Lemmas for edits and steps, and in billing, that a charge is billed and taxed once |
| workbook, saved, store | The states and sample invoices, their JSON, and the files |
| tables | Tables, and how they're laid out as text |
| comparison, worked | The comparisons and the worked calculations |
| app and its parts in app/ | The state of the interface: selection, undo, moves, tax keys, the forms' changes and questions |
| form, pages | What each form asks and how it's read, and the text of each page |
| view, outline_view, invoice_view, page_view, form_view, question_view | The screen and the keys |
| main | The command line, and when the workbook is saved or printed |

The tests are in the .tests files beside the code, and `stet test` runs them. Three of those files only
have helpers: examples.tests opens the example workbooks, sketch.tests writes an outline on one line, and
typing.tests presses keys and reads the screen.

`stet test --scripts` also runs the scripts in test/ on the built program. The Python ones that type into
it share test/terminal.py. slow/large.sh runs the largest workbook, and `stet prove` proves the claims.
