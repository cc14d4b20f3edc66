# Tax Base Nesting

A full-screen terminal program for explaining why the same goods give different invoice totals in
different states. You nest prices, freight and discounts under the taxes that apply to them, and it
recalculates your sample invoices beside the previous arrangement. It knows no rates of its own.

    stet release -o out/taxnest
    cp examples/two-states.json book.json
    out/taxnest book.json            # a file that isn't there yet starts a new workbook
    out/taxnest book.json --print    # prints every worked calculation, and exits

The example's rates are only illustrations. In it, press End to select Freight, `m` to pick it up, and
↓ twice to see what putting it under ICMS would do:

    Invoice total ≈                R$            Previous        Now   Change
    │ IPI 10% ≈                    Goods         1.000,00   1.000,00
    │ │ ICMS 18% incl. ≈           Freight         100,00     100,00
    │ │ │ PIS 1,65% incl. ≈        Discount        -50,00     -50,00
    │ │ │ & COFINS 7,6% incl. ≈    IPI             127,66     139,86   +12,20
    │ │ │ │ Goods                  ICMS            229,79     251,74   +21,95
    │ │ │ │ Discount               PIS              17,27      17,27
    » Freight                      COFINS           79,56      79,56
                                   Total         1.504,28   1.538,43   +34,15

- A tax's base is everything nested under it, including other taxes.
- `incl.` marks a tax that counts toward its own base, and `&` one that shares the base above it. Here
  PIS and COFINS are both taken of (Goods - Discount) ÷ (100% - 1,65% - 7,6%).
- `≈` marks a step that rounds to the centavo. A tax marked `exact` carries its whole fraction onward.
  If that leaves the printed lines short of the total, or over it, a "Rounding difference" line says so.

| Keys | What they do |
|-|-|
| ↑ ↓, ← → | Select a row; take it out of its tax, or nest it under the tax beside it |
| `m`, `c` | Move a row under any tax; count a charge under another tax as well |
| `t`, `g`, `f`, `d` | Add a tax over the selected row; add a price of goods, a freight or a discount |
| `i`, `r`, `j` | Mark a tax as self-inclusive; change its rounding; share a base, or stop sharing |
| Enter, `x`, `u`, `U` | Edit, remove, undo, redo |
| `[` `]`, `n`, `N`, `D` | Turn to another sample invoice; add, edit or remove one |
| Tab, `s`, `S`, `X` | Turn to another state; copy, rename or remove one |
| `w`, `v` | Show this invoice's worked calculation; show it in every state |
| `p` | Print every worked calculation to worked-calculations.txt, or the file that `--report` names |
| `?`, `q` | Help; quit. The workbook is saved as it changes |

## What's proved
For every invoice that the calculation returns:
- A tax's base has just the charges and taxes that are nested under it, each once, and the
  self-inclusive taxes on that base. The tax is exactly its rate of that base.
- A tax goes into other bases and the total unrounded, unless it's marked, and then it's rounded as
  marked. The total is the exact sum, rounded half up.
- Each charge has one line, at the amount that was entered.
- The lines, with any rounding difference, add up to the total.
- No tax and no total is negative.

No outline can have self-inclusive rates that reach 100% on one base, or over one charge. That holds
because every change and every file is checked, and the check is proved to catch them all.

## What's only tested, or checked as it runs
- That fair outlines are accepted and get a total, and that the printed text has the right numbers.
  test/model.py compares the built program's output for 1,500 random workbooks with a separate model.
- That a rounding difference is at most half a centavo for each unrounded tax and for the total.
- Reading and showing numbers, editing, undo, the comparisons and the screen. A refused change changes
  nothing.
- Saving, including a failing disk and two runs that save at once.
- That a fraction keeps its value when it's reduced is checked on every call.

## The code
| In src/ | What it has |
|-|-|
| fraction, numbers, names | Exact arithmetic, and what the user may type |
| outline, edits | The outline, its rules, and the changes to it |
| steps, invoice | The calculation, and its claims |
| workbook, saved, store | The states and sample invoices, their JSON, and the files |
| comparison, worked | The tables and the worked calculations, as text |
| app, form, pages | The state of the interface |
| view, outline_view, invoice_view, form_view, main | The screen, the keys and the command line |
