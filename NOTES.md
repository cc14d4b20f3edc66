# Notes

## Open questions about the spec
- **Which self-inclusive rates count "together"?** Those that share one base have no answer at 100%.
  Those that are nested one inside another, or that stand side by side over the same charge, do have
  one, but the spec's words cover them too. The program takes the safer reading, and refuses all three.
- **Who marks the rounding steps?** The user does, on each tax. The total is always a marked step,
  since an invoice is paid in whole centavos.
- **What is the tax on a negative base?** The spec doesn't say whether it's nothing or a credit. The
  program gives that invoice no total, and says which base the discounts exceed.
- **Can two taxes on different bases each include the other,** as ICMS and IPI do on a sale to a final
  consumer? Nesting can't say that, so the program can't. Taxes include each other only by sharing a base.

## Rules that must always hold
1. A tax is charged on what I nested under it, and on nothing else.
2. A tax that I marked as self-inclusive is its rate of a total that includes it.
3. Nothing is rounded except at a marked step.
4. The printed lines add up to the total.
5. A charge is billed once, however many tax bases it's in.
6. Self-inclusive rates that together reach 100% are refused, and a refused change changes nothing.
7. My saved work is never lost or overwritten without my being told.
